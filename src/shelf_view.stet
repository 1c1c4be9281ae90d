// The shelf's room: the finished lengths, with the chosen one unrolled beside its recipe.
import extra/term_ui as ui
import extra/tui { Run }
import ./app { App, max_unrolled }
import ./cloth { Cloth, pick_count }
import ./keys { is_typed, pressed_step, show_hints }
import ./loom_view { loom_width }
import ./picture { Ink, muted, put_cloth, side_width, strong, swatch, wood }
import ./recipe { Recipe }

pub fn show(edit app: App, ink: Ink) {
  handle_keys(edit app)
  ui.row(height: :fill, gap: 2, () => {
    length =
      app.shelf.current() else return ui.text("Nothing has come off the loom yet.", style: muted)
    cloth = length.cloth
    ui.column(width: :fixed(side_width), gap: 1, () => {
      show_list(edit app)
      ui.column(height: :at_most(10), () => show_recipe(cloth.recipe))
    })

    show_cloth(cloth, app.unrolled, ink)
  })

  show_hints([
    ("↑↓", "choose a length"),
    ("←→", "unroll"),
    ("Enter", "take its recipe to the bench"),
  ])
}

fn handle_keys(edit app: App) {
  if pressed_step() is some((across, down)) {
    app.shelf.select(app.shelf.selected + down)
    app.unroll(across)
  }

  if ui.is_pressed(:enter) { app.reuse_recipe() }
}

fn show_list(edit app: App) {
  lengths = app.shelf.lengths
  selected = ui.list("lengths", lengths.size, app.shelf.selected, takes_focus: false, index => {
    length = lengths[index]
    name = length.saved_as else "unsaved {index + 1}"
    ui.label("{name.pad_end(15)} {length.cloth.character()}")
  })

  app.shelf.select(selected)
}

fn show_recipe(recipe: Recipe) {
  ui.label("Recipe", style: strong)
  ui.label("across: {recipe.across.title}")
  ui.label("along:  {recipe.along.title}")
  for bath in recipe.baths {
    ui.styled_text(
      [swatch(bath.dye), Run { text: " {bath.dye.name.pad_end(10)}{bath.bound_count()} tied" }],
      wraps: false,
    )
  }
}

// The edge beside the cloth marks which part of it is in sight.
fn show_cloth(cloth: Cloth, unrolled: Size, ink: Ink) {
  ui.canvas(width: :fixed(loom_width), (edit frame) => {
    total = pick_count / 2
    count = min(frame.rows, total)
    first = (total - count) * unrolled / max_unrolled
    put_cloth(edit frame, 1, 0, cloth.rows()[2 * first..2 * (first + count)], ink)
    if count == total { return }
    for row in 0..count {
      is_in_sight = first <= row * total / count < first + count
      frame.put(
        loom_width - 1,
        row,
        if is_in_sight { "┃" } else { "│" },
        if is_in_sight { wood } else { muted },
      )
    }
  })
}
