// The bench's frame, which has a column for each bundle and a row for each stretch.
import extra/term_ui as ui
import extra/tui { Frame, Style }
import ./app { Mode }
import ./bench { Bench }
import ./dye { Color, rgb }
import ./fold { Cell, cell_count }
import ./picture { Ink, accent, lightness, muted, on_screen, pointer_style, shade, solid, wood }
import ./recipe { color_after }

// The border is drawn on the same canvas as the cells, since the cursor's pointers can lie on it.
pub fn show(bench: Bench, mode: Mode, ink: Ink) {
  ui.canvas(height: :fixed(cell_count + 2), (edit frame) => {
    match mode {
      :tying => put_tying(edit frame, bench, ink)
      :painting => put_painting(edit frame, bench, ink)
    }

    put_cursor(edit frame, bench, mode, ink)
  })
}

fn put_painting(edit frame: Frame, bench: Bench, ink: Ink) {
  put_border(edit frame, "Painting", "tie by hand")
  for stretch in 0..cell_count {
    for bundle in 0..cell_count {
      (left, top) = corner(bundle, stretch)
      frame.put_row(left, top, [solid(cell_color(bench, :painting, bundle, stretch), 2, ink)])
    }
  }
}

fn put_tying(edit frame: Frame, bench: Bench, ink: Ink) {
  put_border(edit frame, "Tied for {bench.draft.current().dye.name}", "paint in colors")
  for stretch in 0..cell_count {
    for bundle in 0..cell_count { put_threads(edit frame, bench, bundle, stretch, ink) }
  }
}

// Draws a cell as two threads, which are crossed if the cell is bound.
fn put_threads(edit frame: Frame, bench: Bench, bundle: Cell, stretch: Cell, ink: Ink) {
  color = cell_color(bench, :tying, bundle, stretch)
  is_bound = bench.draft.current().bindings.has(bundle, stretch)
  style = threads_style(color, is_bound, ink)
  (left, top) = corner(bundle, stretch)

  // A shade can't lie behind a thread as a color does, so the cursor's cell gives up one for it.
  if ink is :shades and (bundle, stretch) == (bench.bundle, bench.stretch) {
    frame.put(left, top, if is_bound { "╪" } else { "│" }, style)
    frame.put(left + 1, top, shade(lightness(color)), Style {})
  } else {
    frame.put(left, top, if is_bound { "╪╪" } else { "││" }, style)
  }
}

fn threads_style(color: Color, is_bound: Bool, ink: Ink) -> Style {
  match ink {
    :shades => Style { dim: not is_bound }
    :color(_) | :numbered => Style {
      color: on_screen(color.blend(contrast(color), if is_bound { 60 } else { 15 }), ink),
      background: on_screen(color, ink),
    }
  }
}

// The cursor is a pointer on each side of its cell. A neighbor's other half still shows all of it.
fn put_cursor(edit frame: Frame, bench: Bench, mode: Mode, ink: Ink) {
  (left, top) = corner(bench.bundle, bench.stretch)
  for (pointer, neighbor, column) in [
    ("▶", bench.bundle - 1, left - 1),
    ("◀", bench.bundle + 1, left + 2),
  ] {
    var style = pointer_style
    if ink is not :shades and Cell.of(neighbor) is some(bundle) {
      color = cell_color(bench, mode, bundle, bench.stretch)
      (style.color, style.background) = (on_screen(contrast(color), ink), on_screen(color, ink))
    }

    frame.put(column, top, pointer, style)
  }
}

fn put_border(edit frame: Frame, title: Str, other_mode: Str) {
  edge = "─".repeat(2 * cell_count)
  frame.put(0, 0, "╭{edge}╮", wood)
  frame.put(1, 0, " {title} ", wood)
  for row in 1..=cell_count {
    frame.put(0, row, "│", wood)
    frame.put(2 * cell_count + 1, row, "│", wood)
  }

  frame.put(0, cell_count + 1, "╰{edge}╯", wood)
  frame.put(1, cell_count + 1, " v", accent)
  frame.put(3, cell_count + 1, " {other_mode} ", muted)
}

// Returns the column and row where a cell starts. It's two columns wide, and inside the border.
fn corner(bundle: Cell, stretch: Cell) -> (Int, Int) { (1 + 2 * bundle, 1 + stretch) }

// A cell is shown as it will come out of the chosen bath, or while painting, out of the last.
fn cell_color(bench: Bench, mode: Mode, bundle: Cell, stretch: Cell) -> Color {
  baths = bench.draft.recipe.baths
  count = if mode is :tying { bench.draft.bath + 1 } else { baths.size }
  color_after(baths[..count], bundle, stretch)
}

fn contrast(color: Color) -> Color {
  if lightness(color) > 128 { rgb(0, 0, 0) } else { rgb(255, 255, 255) }
}
