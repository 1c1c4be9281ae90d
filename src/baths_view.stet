// The bench's list of baths, and the line for one bath, which the shelf shows too.
import extra/term_ui as ui
import extra/tui { Run, Style }
import ./bench { Draft }
import ./keys { show_hints }
import ./picture { Ink, accent, dye_dot }
import ./recipe { Bath }

// The list scrolls to keep the chosen bath in sight.
pub fn show(draft: Draft, ink: Ink) {
  baths = draft.recipe.baths
  show_hints([("[ ]", "bath {draft.bath + 1} of {baths.size}")])
  ui.canvas((edit frame) => {
    first = max(draft.bath + 1 - frame.rows, 0)
    for row, bath in baths[first..].first_items(frame.rows) {
      is_chosen = first + row == draft.bath
      line = bath_line(bath, ink, prefix: "{first + row + 1}. ", style: Style { bold: is_chosen })
      frame.put(0, row, if is_chosen { "▸" } else { " " }, accent)
      frame.put_row(2, row, line)
    }
  })
}

// Returns a line such as "● weld      98 tied", with any prefix just before the dye's name.
pub fn bath_line(bath: Bath, ink: Ink, prefix: Str = "", style: Style = Style {}) -> [Run; 2] {
  text = " {prefix}{bath.dye.name.pad_end(10)}{bath.bound_count()} tied"
  [dye_dot(bath.dye, ink), Run { text, style }]
}
