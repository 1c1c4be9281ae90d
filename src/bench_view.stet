// The dye bench's room: the frame and the baths, beside the warp that they would make.
import extra/term_ui as ui
import ./app { App }
import ./baths_view
import ./bench { Bench }
import ./bench_keys
import ./frame_view
import ./keys { show_hints, unless_dialog }
import ./loom_view { loom_width, show_loom }
import ./palette_view { show_dips }
import ./picture { Ink, side_width }
import ./preview_view

// With this many columns, there's room for the loom beside the preview.
pub const wide_width = side_width + 2 * (loom_width + 2)

pub fn show(edit app: App, ink: Ink) {
  ui.with_size((columns, _) => ui.row(height: :fill, gap: 2, () => {
    ui.column(width: :fixed(side_width), () => {
      frame_view.show(app.bench, app.mode, ink)
      show_hints([("f", "across: {app.bench.draft.recipe.across.title}")])
      show_hints([("g", "along:  {app.bench.draft.recipe.along.title}")])
      baths_view.show(app.bench.draft, ink)
    })

    ui.column(width: :fixed(loom_width), () => {
      if app.mode is :painting { show_dips("Brush", app.bench.brush, ink) }
      preview_view.show(app.bench, ink)
      unless_dialog(app, () => show_slide(app.bench))
    })

    if columns >= wide_width { show_loom(app.loom, none, ink) }
  }))

  bench_keys.handle(edit app)
}

fn show_slide(bench: Bench) {
  slide = bench.draft.recipe.slides[bench.bundle]
  way = if slide > 0 { "down" } else { "up" }
  state = if slide == 0 { "isn't slid" } else { "is slid {slide.abs()} {way}" }
  show_hints([(" z Z", "bundle {bench.bundle + 1} {state}")])
}
