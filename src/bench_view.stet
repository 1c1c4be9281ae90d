// The dye bench's room: the frame and the baths, beside the warp that they would make.
import extra/term_ui as ui
import extra/tui { Frame, Style }
import ./app { App, Mode }
import ./bench { Bench }
import ./bench_keys
import ./cloth { Cloth, margin, picks_per_segment }
import ./dye { Color, rgb }
import ./fold { Cell, cell_count }
import ./keys { show_hints, unless_dialog }
import ./loom_view { loom_width, show_loom }
import ./palette_view { show_dips }
import ./picture {
  Ink, lightness, muted, on_screen, put_cloth, shade, side_width, solid, swatch, wood,
}
import ./recipe { Slide, color_after }
import ./warp { segment_count, thread_count }

// With this many columns, there's room for the loom beside the preview.
pub const wide_width = side_width + 2 * (loom_width + 2)

pub fn show(edit app: App, ink: Ink) {
  ui.with_size((columns, _) => ui.row(height: :fill, gap: 2, () => {
    ui.column(width: :fixed(side_width), () => {
      show_frame(app.bench, app.mode, ink)
      show_hints([("f", "across: {app.bench.draft.recipe.across.title}")])
      show_hints([("g", "along:  {app.bench.draft.recipe.along.title}")])
      show_baths(app.bench, ink)
    })

    ui.column(width: :fixed(loom_width), () => {
      if app.mode is :painting { show_dips("Brush", app.bench.brush, ink) }
      show_preview(app.bench, ink)
      unless_dialog(app, () => show_slide(app.bench))
    })

    if columns >= wide_width { show_loom(app.loom, none, ink) }
  }))

  bench_keys.handle(edit app)
}

// The border is drawn on the same canvas as the cells, since the cursor's pointers can lie on it.
fn show_frame(bench: Bench, mode: Mode, ink: Ink) {
  ui.canvas(height: :fixed(cell_count + 2), (edit frame) => {
    match mode {
      :tying =>
        put_border(edit frame, "Tied for {bench.draft.current().dye.name}", "paint in colors")
      :painting => put_border(edit frame, "Painting", "tie by hand")
    }

    for stretch in 0..cell_count {
      for bundle in 0..cell_count { put_cell(edit frame, bench, mode, bundle, stretch, ink) }
    }

    put_cursor(edit frame, bench, mode, ink)
  })
}

fn put_border(edit frame: Frame, title: Str, other_mode: Str) {
  edge = "─".repeat(2 * cell_count)
  frame.put(0, 0, "╭{edge}╮", wood)
  frame.put(1, 0, " {title} ", wood)
  for row in 1..=cell_count {
    frame.put(0, row, "│", wood)
    frame.put(2 * cell_count + 1, row, "│", wood)
  }

  frame.put(0, cell_count + 1, "╰{edge}╯", wood)
  frame.put(1, cell_count + 1, " v", Style { color: :yellow })
  frame.put(3, cell_count + 1, " {other_mode} ", muted)
}

// A cell is shown as it will come out of the chosen bath, or while painting, out of the last.
fn cell_color(bench: Bench, mode: Mode, bundle: Cell, stretch: Cell) -> Color {
  baths = bench.draft.recipe.baths
  count = if mode is :tying { bench.draft.bath + 1 } else { baths.size }
  color_after(baths[..count], bundle, stretch)
}

fn contrast(color: Color) -> Color {
  if lightness(color) > 128 { rgb(0, 0, 0) } else { rgb(255, 255, 255) }
}

fn put_cell(edit frame: Frame, bench: Bench, mode: Mode, bundle: Cell, stretch: Cell, ink: Ink) {
  (left, top) = (1 + 2 * bundle, 1 + stretch)
  color = cell_color(bench, mode, bundle, stretch)
  if mode is :painting { return frame.put_row(left, top, [solid(color, 2, ink)]) }

  is_bound = bench.draft.current().bindings[stretch][bundle]
  is_cursor = bundle == bench.bundle and stretch == bench.stretch
  style = match ink {
    :shades => Style { dim: not is_bound }
    :color(_) | :numbered => Style {
      color: on_screen(color.blend(contrast(color), if is_bound { 60 } else { 15 }), ink),
      background: on_screen(color, ink),
    }
  }

  frame.put(left, top, if is_bound { "╪╪" } else { "││" }, style)
  if is_cursor and ink is :shades { frame.put(left + 1, top, shade(lightness(color)), Style {}) }
}

// The cursor is a pointer on each side of its cell. A neighbor's other half still shows all of it.
fn put_cursor(edit frame: Frame, bench: Bench, mode: Mode, ink: Ink) {
  for (pointer, neighbor, left) in [
    ("▶", bench.bundle - 1, 2 * bench.bundle),
    ("◀", bench.bundle + 1, 2 * bench.bundle + 3),
  ] {
    var style = Style { color: :yellow, bold: true }
    if ink is not :shades and Cell.of(neighbor) is some(bundle) {
      color = cell_color(bench, mode, bundle, bench.stretch)
      (style.color, style.background) = (on_screen(contrast(color), ink), on_screen(color, ink))
    }

    frame.put(left, 1 + bench.stretch, pointer, style)
  }
}

fn show_baths(bench: Bench, ink: Ink) {
  baths = bench.draft.recipe.baths
  show_hints([("[ ]", "bath {bench.draft.bath + 1} of {baths.size}")])
  ui.canvas((edit frame) => {
    first = max(bench.draft.bath + 1 - frame.rows, 0)
    for row, bath in baths[first..].first_items(frame.rows) {
      is_chosen = first + row == bench.draft.bath
      label = "{first + row + 1}. {bath.dye.name.pad_end(10)}{bath.bound_count()} tied"
      frame.put(0, row, if is_chosen { "▸" } else { " " }, Style { color: :yellow })
      frame.put_row(2, row, [
        swatch(bath.dye, ink),
        tui.Run { text: " {label}", style: Style { bold: is_chosen } },
      ])
    }
  })
}

fn show_slide(bench: Bench) {
  slide = bench.draft.recipe.slides[bench.bundle]
  way = if slide > 0 { "down" } else { "up" }
  state = if slide == 0 { "isn't slid" } else { "is slid {slide.abs()} {way}" }
  show_hints([(" z Z", "bundle {bench.bundle + 1} {state}")])
}

// Returns how many rows of the preview a slide moves a segment's first pick down, and its last.
fn rows_moved(slide: Slide) -> (Int, Int) {
  (slide.floor_div(picks_per_segment), (slide + picks_per_segment - 1).floor_div(picks_per_segment))
}

// Marks on the edges point at every place that the cursor's cell unfolds and slides to.
fn show_preview(bench: Bench, ink: Ink) {
  recipe = bench.draft.recipe
  ui.canvas(width: :fixed(loom_width), (edit frame) => {
    if frame.rows < 2 { return }
    segments =
      List.filled_by(segment_count, segment => recipe.along.locate(segment).0 == bench.stretch)
    focus = segments.find(true) else panic("every stretch unfolds to some segment")

    (upper, lower) = rows_moved(recipe.slides[bench.bundle])

    // A row of text is one segment long. A margin is left out, except where a bundle is slid into
    // it.
    var top = 0, bottom = segment_count
    for slide in recipe.slides {
      top = min(top, rows_moved(slide).0)
      bottom = max(bottom, segment_count + rows_moved(slide).1)
    }

    // The view scrolls to keep the first mark in sight. It enters the top margin only if it has to,
    // so that Z is seen to move the bundle and not the rest.
    count = min(frame.rows - 1, bottom - top)
    first = min(max(focus - count / 2, 0), min(focus + upper, bottom - count))
    rows = Cloth(recipe)
      .rows()[margin + first * picks_per_segment..]
      .first_items(count * picks_per_segment)
    put_cloth(edit frame, 1, 1, rows, ink)

    mark = Style { color: :yellow }
    for column in 0..thread_count {
      if recipe.across.locate(column).0 == bench.bundle { frame.put(1 + column, 0, "▾", mark) }
    }

    for row in 0..count {
      if segments.get(first + row - upper) == true or segments.get(first + row - lower) == true {
        frame.put(0, 1 + row, "▸", mark)
      }
    }
  })
}
