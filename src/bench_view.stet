// The dye bench's room: the frame and the baths, beside the warp that they would make.
import extra/term_ui as ui
import extra/tui { Style }
import ./app { App }
import ./bench { Bench }
import ./bench_keys
import ./cloth { Cloth, margin, picks_per_segment }
import ./dye
import ./fold
import ./frame_view
import ./keys { show_hints, unless_dialog }
import ./loom_view { loom_width, show_loom }
import ./palette_view { show_dips }
import ./picture { Ink, put_cloth, side_width, swatch }
import ./recipe { Slide }
import ./warp { segment_count, thread_count }

// With this many columns, there's room for the loom beside the preview.
pub const wide_width = side_width + 2 * (loom_width + 2)

pub fn show(edit app: App, ink: Ink) {
  ui.with_size((columns, _) => ui.row(height: :fill, gap: 2, () => {
    ui.column(width: :fixed(side_width), () => {
      frame_view.show(app.bench, app.mode, ink)
      show_hints([("f", "across: {app.bench.draft.recipe.across.title}")])
      show_hints([("g", "along:  {app.bench.draft.recipe.along.title}")])
      show_baths(app.bench, ink)
    })

    ui.column(width: :fixed(loom_width), () => {
      if app.mode is :painting { show_dips("Brush", app.bench.brush, ink) }
      show_preview(app.bench, ink)
      unless_dialog(app, () => show_slide(app.bench))
    })

    if columns >= wide_width { show_loom(app.loom, none, ink) }
  }))

  bench_keys.handle(edit app)
}

fn show_baths(bench: Bench, ink: Ink) {
  baths = bench.draft.recipe.baths
  show_hints([("[ ]", "bath {bench.draft.bath + 1} of {baths.size}")])
  ui.canvas((edit frame) => {
    first = max(bench.draft.bath + 1 - frame.rows, 0)
    for row, bath in baths[first..].first_items(frame.rows) {
      is_chosen = first + row == bench.draft.bath
      label = "{first + row + 1}. {bath.dye.name.pad_end(10)}{bath.bound_count()} tied"
      frame.put(0, row, if is_chosen { "▸" } else { " " }, Style { color: :yellow })
      frame.put_row(2, row, [
        swatch(bath.dye, ink),
        tui.Run { text: " {label}", style: Style { bold: is_chosen } },
      ])
    }
  })
}

fn show_slide(bench: Bench) {
  slide = bench.draft.recipe.slides[bench.bundle]
  way = if slide > 0 { "down" } else { "up" }
  state = if slide == 0 { "isn't slid" } else { "is slid {slide.abs()} {way}" }
  show_hints([(" z Z", "bundle {bench.bundle + 1} {state}")])
}

// Returns how many rows of the preview a slide moves a segment's first pick down, and its last.
fn rows_moved(slide: Slide) -> (Int, Int) {
  (slide.floor_div(picks_per_segment), (slide + picks_per_segment - 1).floor_div(picks_per_segment))
}

// Marks on the edges point at every place that the cursor's cell unfolds and slides to.
fn show_preview(bench: Bench, ink: Ink) {
  recipe = bench.draft.recipe
  ui.canvas(width: :fixed(loom_width), (edit frame) => {
    if frame.rows < 2 { return }
    segments =
      List.filled_by(segment_count, segment => recipe.along.locate(segment).0 == bench.stretch)
    focus = segments.find(true) else panic("every stretch unfolds to some segment")

    (upper, lower) = rows_moved(recipe.slides[bench.bundle])

    // A row of text is one segment long. A margin is left out, except where a bundle is slid into
    // it.
    var top = 0, bottom = segment_count
    for slide in recipe.slides {
      top = min(top, rows_moved(slide).0)
      bottom = max(bottom, segment_count + rows_moved(slide).1)
    }

    // The view scrolls to keep the first mark in sight. It enters the top margin only if it has to,
    // so that Z is seen to move the bundle and not the rest.
    count = min(frame.rows - 1, bottom - top)
    first = min(max(focus - count / 2, 0), min(focus + upper, bottom - count))
    rows = Cloth(recipe)
      .rows()[margin + first * picks_per_segment..]
      .first_items(count * picks_per_segment)
    put_cloth(edit frame, 1, 1, rows, ink)

    mark = Style { color: :yellow }
    for column in 0..thread_count {
      if recipe.across.locate(column).0 == bench.bundle { frame.put(1 + column, 0, "▾", mark) }
    }

    for row in 0..count {
      if segments.get(first + row - upper) == true or segments.get(first + row - lower) == true {
        frame.put(0, 1 + row, "▸", mark)
      }
    }
  })
}
