// The palette, and the line that shows what's on the brush.
import extra/term_ui as ui
import extra/tui { Frame, Style }
import ./app { App }
import ./dye { Dye }
import ./keys { pressed_step, show_hints }
import ./palette { Swatch, line_count, row_size }
import ./picture { Ink, muted, pointer_style, solid, strong }
import ./recipe { color_of }

const label_width = 14
const swatch_width = 4

// Each swatch has a bracket or a pointer on either side.
const column_width = swatch_width + 2

pub fn show(edit app: App, current: Swatch, ink: Ink) {
  ui.dialog("palette", "Palette", width: :fixed(78), () => {
    ui.label("Each row is a first dip, and each column a second.", style: muted)
    ui.label("")
    ui.canvas(height: :fixed(2), (edit frame) => put_headings(edit frame, current))
    ui.canvas(height: :fixed(line_count), (edit frame) => put_rows(edit frame, current, ink))
    ui.label("")
    show_dips("Swatch", current.dips(), ink)
    show_hints([("arrows", "move"), ("Enter", "take it"), ("Esc", "keep the old brush")])

    if pressed_step() is some((across, down)) { app.dialog = :palette(current.moved(across, down)) }
    if ui.is_pressed(:escape) { app.dialog = none }
    if ui.is_pressed(:enter) {
      app.bench.load_brush(current.dips())
      app.dialog = none
    }
  })
}

fn line_name(line: Int, without_dye: Str) -> Text {
  if line == 0 { without_dye } else { Dye.all[line - 1].name }
}

// The names are wider than the columns, so they take turns on two rows.
fn put_headings(edit frame: Frame, current: Swatch) {
  for column in 0..line_count {
    style = if column == current.column { strong } else { muted }
    frame.put(label_width + column * column_width, column % 2, line_name(column, "alone"), style)
  }
}

fn put_rows(edit frame: Frame, current: Swatch, ink: Ink) {
  for row in 0..line_count {
    style = if row == current.row { strong } else { muted }
    frame.put(0, row, line_name(row, "plain cotton"), style)
    for column in 0..row_size(row) {
      put_swatch(
        edit frame,
        label_width + column * column_width,
        row,
        Swatch { row, column }.dips(),
        ink,
      )
    }
  }

  left = label_width + current.column * column_width
  frame.put(left - 1, current.row, "▶", pointer_style)
  frame.put(left + swatch_width, current.row, "◀", pointer_style)
}

// Draws the color that these dips give. The brackets show where it is even if it's nearly black.
fn put_swatch(edit frame: Frame, left: Int, top: Int, dips: [Dye], ink: Ink) {
  frame.put(left - 1, top, "[", muted)
  frame.put_row(left, top, [solid(color_of(dips), swatch_width, ink)])
  frame.put(left + swatch_width, top, "]", muted)
}

// Shows the color that these dips give, and names them, on one row.
pub fn show_dips(title: Str, dips: [Dye], ink: Ink) {
  ui.canvas(height: :fixed(1), (edit frame) => {
    frame.put(0, 0, title, strong)
    put_swatch(edit frame, title.size + 2, 0, dips, ink)
    left = title.size + 2 + column_width
    frame.put(left, 0, names(dips, frame.columns - left), Style {})
  })
}

// Names as many of the dips as fit in this many columns, and counts the rest.
fn names(dips: [Dye], width: Int) -> Text {
  if dips.is_empty() { return "plain cotton" }

  // Every name takes a column at least, so there's no use in trying more than `width` of them.
  for count in reverse 1..min(dips.size, width) + 1 {
    named = dips[..count].map(dye => dye.name).join(if dips.size == 2 { " then " } else { ", " })
    text = if count == dips.size { named } else { "{named} +{dips.size - count} more" }
    if text.size <= width { return text }
  }

  ""
}
