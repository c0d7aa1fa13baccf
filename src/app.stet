// The state of an editing session, and what each command does to it.
import ./words { Word }

pub type App { pub readonly words: List<Word>, pub readonly selected: Size = 0 }

pub fn App.new(take list: List<Word>) -> App { App { words: list } }

pub fn App.select(edit self, row: Size) { @selected = row }
