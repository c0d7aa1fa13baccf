// What the last command has to say.
pub type Notice =
  | done(Text)
  | unconfirmed_save(Text)  // the change is in the file, but a power cut could undo it
  | outdated_export(Text)   // it's written, but the approvals file may have newer approvals
  | refused(Text)

// Whether a command that changes approvals says that its change was kept.
pub spec fn says_kept(notice: Notice?) -> Bool { notice is some(:done(_) | :unconfirmed_save(_)) }
