// The loom's room. As on a warp-weighted loom, the cloth is at the top and the weights hang below.
import extra/term_ui as ui
import extra/tui { Frame, Run, Style }
import ./app { App }
import ./cloth { Row, pick_count }
import ./keys { Hint, is_typed, pressed_step }
import ./loom { Loom }
import ./picture { Ink, muted, on_screen, put_cloth, side_width, strong, dye_dot, wood }
import ./recipe { Recipe }
import ./tension { Weight, threads_per_weight, weight_count }
import ./warp { thread_count }

// The threads, with a post on each side.
pub const loom_width = thread_count + 2

const bare_warp_rows = 1
const weight_rows = 4

pub const hints: List<Hint> = [
  ("←→ 1-8", "choose a weight"),
  ("↑", "add a stone"),
  ("↓", "take one off"),
]

// How a weight's threads hang. `mark` says which way its stones have to go.
table Strain | mark: Str | cords: Str {
  slack      | "↑"       | "╰╮()╭╯"
  even       | "·"       | "╰─╮╭─╯"
  tight      | "↓"       | "╚═╗╔═╝"
}

fn strain_of(excess: Int) -> Strain {
  if excess < 0 { :slack } else if excess > 0 { :tight } else { :even }
}

table strain_style(stones_out: Int) -> Style {
  0     => Style { color: :green, dim: true }
  1..=2 => Style { color: :yellow }
  else  => Style { color: :red }
}

// Returns one character that says which way a weight has to go.
pub fn strain_mark(excess: Int) -> Run {
  Run { text: strain_of(excess).mark, style: strain_style(excess.abs()) }
}

pub fn show(edit app: App, ink: Ink) {
  ui.row(height: :fill, gap: 2, () => {
    ui.column(width: :fixed(side_width), () => show_progress(app, ink))
    show_loom(app.loom, app.weight, ink)
  })

  handle_keys(edit app)
}

fn handle_keys(edit app: App) {
  if pressed_step() is some((across, down)) {
    app.move_weight(across)
    if down != 0 { app.loom.adjust(app.weight, is_heavier: down < 0) }
  }

  for weight in 0..weight_count {
    if is_typed(Char('1' + u8(weight))) { app.weight = weight }
  }
}

fn show_progress(app: App, ink: Ink) {
  cloth = app.loom.cloth
  ui.label("On the loom", style: strong)
  show_dyes(cloth.recipe, ink)
  ui.progress_bar(cloth.picks.size, pick_count, style: wood)
  ui.label("")

  ui.label("Weight {app.weight + 1}", style: strong)
  ui.label(advice(app.loom.tension.excess(app.weight)))
  ui.label("")

  ui.label("Next", style: strong)
  if app.loom.waiting.is_empty() { ui.label("the same again", style: muted) }
  for waiting in app.loom.waiting { show_dyes(waiting, ink) }
}

fn show_dyes(recipe: Recipe, ink: Ink) {
  var runs = List<Run>()
  for bath in recipe.baths {
    runs.push(dye_dot(bath.dye, ink))
    runs.push(Run { text: "{bath.dye.name} " })
  }

  ui.styled_text(runs, wraps: false)
}

fn advice(excess: Int) -> Text {
  stones = excess.abs().with_noun("stone", "stones")
  match strain_of(excess) {
    :slack => "Slack. Add {stones}."
    :even => "Even. Leave it be."
    :tight => "Tight. Take off {stones}."
  }
}

// `selected` is the weight to point at.
pub fn show_loom(loom: Loom, selected: Weight?, ink: Ink) {
  ui.canvas(width: :fixed(loom_width), (edit frame) => {
    shuttle_row = frame.rows - weight_rows - bare_warp_rows - 1
    if shuttle_row < 1 { return }

    rows = loom.cloth.rows()
    woven = loom.cloth.picks.size
    in_sight = (if loom.previous is some(previous) { previous.rows() } else { [] }) + rows[..woven]
    shown = in_sight.last_items(min(2 * (shuttle_row - 1), in_sight.size / 2 * 2))
    put_posts(edit frame)
    put_cloth(edit frame, 1, shuttle_row - shown.size / 2, shown, ink)
    for line in 0..=bare_warp_rows {
      coming = rows[min(woven + 2 * line, pick_count - 1)]
      put_bare_warp(edit frame, shuttle_row + line, coming, ink)
    }

    put_shuttle(edit frame, shuttle_row, woven)
    for weight in 0..weight_count { put_weight(edit frame, loom, weight, selected == weight) }
  })
}

fn put_posts(edit frame: Frame) {
  frame.put(0, 0, "╦{"═".repeat(thread_count)}╦", wood)
  for row in 1..frame.rows {
    frame.put(0, row, "║", wood)
    frame.put(loom_width - 1, row, "║", wood)
  }
}

fn put_bare_warp(edit frame: Frame, top: Int, row: Row, ink: Ink) {
  for column, color in row {
    frame.put(1 + column, top, "┃", Style { color: on_screen(color, ink) })
  }
}

// The shuttle glides from side to side, a little way at each pick.
fn put_shuttle(edit frame: Frame, top: Int, woven: Size) {
  shuttle = "◀████▶"
  stops = 6
  stop = (woven % (2 * stops) - stops).abs()
  frame.put(1 + stop * (thread_count - shuttle.char_count()) / stops, top, shuttle, wood)
}

fn put_weight(edit frame: Frame, loom: Loom, weight: Weight, is_selected: Bool) {
  left = 1 + weight * threads_per_weight
  top = frame.rows - weight_rows
  excess = loom.tension.excess(weight)
  (strain, style) = (strain_of(excess), strain_style(excess.abs()))
  stone = Style { color: if is_selected { :yellow } else { :usual }, dim: not is_selected }

  frame.put(left, top, strain.cords, style)
  frame.put(left + 1, top + 1, " {loom.tension.loads[weight]}● ", Style { ..stone, reverse: true })
  frame.put(left, top + 2, " {strain.name}", style)
  frame.put(left + 1, top + 3, if is_selected { "[{weight + 1}]" } else { " {weight + 1}" }, stone)
}
