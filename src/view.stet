// What the screen shows, and the keys that work everywhere.
import extra/term_ui as ui
import extra/tui { Run, Style }
import ./app { App, Room }
import ./bench_keys
import ./bench_view
import ./cloth { pick_count }
import ./help
import ./keys { Hint, is_typed, show_hints, unless_dialog }
import ./loom_view
import ./notices { notice_time }
import ./palette_view
import ./picture { Ink, muted }
import ./shelf_view
import ./tension { weight_count }

const min_columns = 80
const min_rows = 22

const general_hints: List<Hint> = [
  ("Tab", "next room"),
  ("s", "save a length"),
  ("- +", "pace"),
  ("?", "all keys"),
  ("q", "quit"),
]

// This runs again after every key or timer, so the state may change only inside a handler.
pub fn show(edit app: App, ink: Ink, folder: Path) {
  // Each notice has a timer of its own, which runs whether or not the notice is in sight.
  if app.board.notice is not none and ui.after("notice {app.board.number}", notice_time) {
    app.board.hear(:time_ran_out)
  }

  if ui.every("weave", app.pace.pick_time) { app.weave() }
  ui.with_size((columns, rows) => {
    if columns >= min_columns and rows >= min_rows { return show_room(edit app, ink, columns) }

    // Cloth that was cut off at the edge would seem to have lost some threads.
    ui.text(
      "The loom needs a terminal of {min_columns} by {min_rows}, and this is {columns} by {rows}."
    )
  })

  if ui.is_pressed(:tab) { app.change_room(1) }
  if ui.is_pressed(:tab, mods: :shift) { app.change_room(-1) }
  if is_typed('+') or is_typed('=') { app.change_pace(1) }
  if is_typed('-') { app.change_pace(-1) }
  if is_typed('s') { app.save(folder) }
  if is_typed('?') { app.dialog = :help }
  if is_typed('q') {
    if app.unsaved_work().is_empty() { ui.quit() } else { app.dialog = :quit }
  }

  // Each dialog takes every key while it's open, and closes itself.
  match app.dialog {
    some(:help) => help.show(edit app)
    some(:quit) => confirm_quit(edit app)
    some(:palette(swatch)) => palette_view.show(edit app, swatch, ink)
    none => {}
  }
}

fn show_room(edit app: App, ink: Ink, columns: Size) {
  width = if columns >= bench_view.wide_width + 2 { bench_view.wide_width } else { min_columns - 2 }
  ui.column(height: :fill, padding: ((columns - width) / 2, 0), () => {
    show_header(app)
    match app.room {
      :loom => loom_view.show(edit app, ink)
      :bench => bench_view.show(edit app, ink)
      :shelf => shelf_view.show(edit app, ink)
    }

    show_foot(app)
  })
}

fn confirm_quit(edit app: App) {
  ui.dialog("quit", "Quit, and lose these?", () => {
    for work in app.unsaved_work() { ui.label("- {work}") }
    ui.label("")
    show_hints([("y", "quit"), ("n", "go back")])
    if is_typed('y') { ui.quit() }
    if is_typed('n') or ui.is_pressed(:escape) { app.dialog = none }
  })
}

// The loom keeps working while it's out of sight, so every room shows how it's doing.
fn show_header(app: App) {
  var runs = List<Run>()
  for room in Room.all {
    runs.push(Run {
      text: " {room.title} ",
      style: if room == app.room { Style { reverse: true } } else { muted },
    })
  }

  runs.push(Run { text: "    tension ", style: muted })
  for weight in 0..weight_count {
    runs.push(loom_view.strain_mark(app.loom.tension.excess(weight)))
  }

  runs.push(Run {
    text: "  pick {app.loom.cloth.picks.size} of {pick_count}, {app.pace.name}",
    style: muted,
  })

  ui.styled_text(runs, wraps: false)
}

// The room's own keys, and below them the notice, or else the keys that work everywhere.
fn show_foot(app: App) {
  unless_dialog(app, () => show_hints(room_hints(app)))
  unless_dialog(app, () => match app.notice_text() {
    some(notice) => ui.text(notice, style: Style { color: :cyan })
    none => show_hints(general_hints)
  })
}

fn room_hints(app: App) -> [Hint] {
  match app.room {
    :loom => loom_view.hints
    :bench => if app.mode is :tying { bench_keys.tying_hints } else { bench_keys.painting_hints }
    :shelf => shelf_view.hints
  }
}
