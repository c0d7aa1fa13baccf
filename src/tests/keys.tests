// What a terminal sends for each key.
pub const enter = "\r"
pub const escape = "\x1b"
pub const up = "\x1b[A"
pub const down = "\x1b[B"
pub const right = "\x1b[C"
pub const left = "\x1b[D"

// These lead from the To do queue to another.
pub const to_conflicts = right + right
pub const to_approved = right + right + right
