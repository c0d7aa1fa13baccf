// What a terminal sends for each key.
pub const enter = "\r"
pub const escape = "\x1b"
pub const up = "\x1b[A"
pub const down = "\x1b[B"
pub const right = "\x1b[C"
pub const left = "\x1b[D"

// These lead from the To do queue to another.
pub const to_conflicts = right + right
pub const to_approved = right + right + right

// What a generated test does in the list.
pub type Command =
  | next_word
  | next_queue
  | approve
  | approve_short
  | regroup
  | withdraw
  | intend
  | undo

pub table keys_for(command: Command) -> Text {
  :next_word     => down
  :next_queue    => right
  :approve       => "a"
  :approve_short => "A"
  :regroup       => "{enter}{down}{down}{enter}"
  :withdraw      => "w"
  :intend        => "i"
  :undo          => "u"
}
