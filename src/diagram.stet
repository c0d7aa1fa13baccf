// Draws a draft as a row of parts with its pairs hanging below, and a number in each gap.
//
//     barna 1 bóka 2 safn
//       └───┬───┘      │
//           └──────────┘
import extra/tui { Frame, Style }
import ./drafts { Draft }
import ./trees { Tree }
import ./words { Part }

const gap_width = 3
const line_style = Style { color: :cyan }

// The cell that a group hangs from.
data Anchor { column: Int, row: Int }

// A word that's wider than the frame is scrolled to keep the cursor's gap in view.
pub fn draw(edit frame: Frame, draft: Draft, cursor: Size) {
  parts = draft.groups.flat_map(group => group.parts())
  overflow = width(parts) - gap_width - frame.columns
  scroll = min(width(parts[..cursor]) - frame.columns / 2, overflow)
  var column = -max(scroll, 0)
  draw_gaps(edit frame, parts, column, cursor)
  for group in draft.groups { _ = draw_group(edit frame, group, edit column) }
}

// The columns that the parts take, with a gap after each.
fn width(parts: [Part]) -> Int { parts.sum(part => tui.display_width(part) + gap_width) }

fn draw_gaps(edit frame: Frame, parts: [Part], left_edge: Int, cursor: Size) {
  var end = left_edge
  for gap in 1..parts.size {
    end += width(parts[gap - 1..gap])

    // Only the first nine gaps have a key of their own.
    mark = if gap <= 9 { " {gap} " } else { " · " }
    frame.put(end - gap_width, 0, mark, Style { reverse: gap == cursor, dim: gap != cursor })
  }
}

// Draws the group at `column`, and moves that past it.
fn draw_group(edit frame: Frame, group: Tree, edit column: Int) -> Anchor {
  match group {
    :part(part) => {
      frame.put(column, 0, part, Style { bold: true })
      middle = column + tui.display_width(part) / 2
      column += width([part])
      Anchor { column: middle, row: 0 }
    }
    :pair(left, right) => {
      left_anchor = draw_group(edit frame, left, edit column)
      right_anchor = draw_group(edit frame, right, edit column)
      draw_bracket(edit frame, left_anchor, right_anchor)
    }
  }
}

fn draw_bracket(edit frame: Frame, left: Anchor, right: Anchor) -> Anchor {
  row = max(left.row, right.row) + 1
  for anchor in [left, right] {
    if anchor.row > 0 { frame.put(anchor.column, anchor.row, "┬", line_style) }
    for below in anchor.row + 1..row { frame.put(anchor.column, below, "│", line_style) }
  }

  frame.put(left.column, row, "└{"─".repeat(right.column - left.column - 1)}┘", line_style)
  Anchor { column: (left.column + right.column) / 2, row }
}
