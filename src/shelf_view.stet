// The shelf's room: the finished lengths, with the chosen one unrolled beside its recipe.
import unicode
import extra/term_ui as ui
import extra/tui { display_width }
import ./app { App }
import ./baths_view { bath_line }
import ./cloth { Cloth, pick_count }
import ./keys { Hint, pressed_step }
import ./loom_view { loom_width }
import ./picture { Ink, muted, put_cloth, side_width, strong, wood }
import ./recipe { Recipe }

const lines_per_length = pick_count / 2
const lines_per_press = 6
const listed_baths = 7

// The list keeps a column for its scroll bar.
const list_width = side_width - 1

// A name that's shortened keeps at least this many characters at each end.
const end_size = 7
const name_width = 2 * end_size + 1

pub const hints: List<Hint> = [
  ("↑↓", "choose a length"),
  ("←→", "unroll"),
  ("Enter", "take its recipe to the bench"),
]

pub fn show(edit app: App, ink: Ink) {
  ui.with_size((_, height) => {
    handle_keys(edit app, height)
    ui.row(height: :fill, gap: 2, () => show_lengths(edit app, ink))
  })
}

fn handle_keys(edit app: App, height: Size) {
  if pressed_step() is some((across, down)) {
    app.shelf.select(app.shelf.selected + down)
    app.unrolled = top_line(top_line(app.unrolled, height) + across * lines_per_press, height)
  }

  if ui.is_pressed(:enter) { app.reuse_recipe() }
}

// Returns the first line that's in sight. A length stops unrolling at either of its ends.
fn top_line(unrolled: Int, height: Size) -> Size {
  unrolled.clamp(0, max(lines_per_length - height, 0))
}

fn show_lengths(edit app: App, ink: Ink) {
  length =
    app.shelf.current() else return ui.text("Nothing has come off the loom yet.", style: muted)
  cloth = length.cloth
  ui.column(width: :fixed(side_width), gap: 1, () => {
    show_list(edit app)
    ui.column(() => show_recipe(cloth.recipe, ink))
  })

  show_cloth(cloth, app.unrolled, ink)
}

fn show_list(edit app: App) {
  lengths = app.shelf.lengths
  selected = ui.list("lengths", lengths.size, app.shelf.selected, takes_focus: false, index => {
    length = lengths[index]
    show_entry(length.saved_as else "unsaved {index + 1}", length.cloth.character())
  })

  app.shelf.select(selected)
}

fn show_entry(name: Str, word: Str) {
  room = list_width - 1 - word.size

  // A tab's width would depend on what's cut before it.
  shown = shortened(name.replace("\t", " "), room)
  width = display_width(shown)
  entry = "{shown}{" ".repeat(max(name_width - width, 0))} {word}"

  // In wide characters, even a name's two ends can need a second row.
  if width <= room { ui.label(entry) } else { ui.text(entry) }
}

// Takes characters from the middle until the name fits in this many columns, or just its ends are
// left.
fn shortened(name: Str, columns: Int) -> Text {
  chars = unicode.graphemes(name).list()
  var text = copy name, kept = min(chars.size, columns)
  while display_width(text) > columns and kept > 2 * end_size {
    kept -= 1
    text = chars[..kept - kept / 2].join("") + "…" + chars.last_items(kept / 2).join("")
  }

  text
}

fn show_recipe(recipe: Recipe, ink: Ink) {
  ui.label("Recipe", style: strong)
  ui.label("across: {recipe.across.title}")
  ui.label("along:  {recipe.along.title}")
  slid = recipe.slides.count(slide => slide != 0)
  if slid > 0 { ui.label("{slid.with_noun("bundle", "bundles")} slid") }

  for bath in recipe.baths.first_items(listed_baths) {
    ui.styled_text(bath_line(bath, ink), wraps: false)
  }

  unlisted = recipe.baths.size - listed_baths
  if unlisted > 0 {
    ui.label("and {unlisted.with_noun("more bath", "more baths")}", style: muted)
  }
}

// The edge beside the cloth marks which part of it is in sight.
fn show_cloth(cloth: Cloth, unrolled: Size, ink: Ink) {
  ui.canvas(width: :fixed(loom_width), (edit frame) => {
    count = min(frame.rows, lines_per_length)
    first = top_line(unrolled, frame.rows)
    put_cloth(edit frame, 1, 0, cloth.rows()[2 * first..2 * (first + count)], ink)
    if count == lines_per_length { return }
    for row in 0..count {
      is_in_sight = first <= row * lines_per_length / count < first + count
      frame.put(
        loom_width - 1,
        row,
        if is_in_sight { "┃" } else { "│" },
        if is_in_sight { wood } else { muted },
      )
    }
  })
}
