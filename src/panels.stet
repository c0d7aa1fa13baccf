// A panel's frame, and the room that it takes.
import extra/term_ui as ui

// The rows, or the columns, that a border takes on its two sides together.
pub const border = 2

// The columns between a padded panel's border and its contents, on each side.
const padding = 1

pub fn padded(title: Str, height: ui.Length = :auto, children: fn()) {
  ui.panel(title, height: height, padding: (padding, 0), children)
}

// The columns that a padded panel of this width has for its contents.
pub fn inner_width(columns: Size) -> Int { columns - border - 2 * padding }

// Leaves out the frame, but keeps the children in the columns that a padded panel would give them.
pub fn unframed(children: fn()) { ui.column(padding: (border / 2 + padding, 0), children) }
