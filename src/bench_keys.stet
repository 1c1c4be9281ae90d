// The dye bench's keys, and the hints that list them.
import extra/term_ui as ui
import ./app { App }
import ./bench { Edit }
import ./keys { Hint, is_typed, pressed_shifted_step, pressed_step }

const edit_keys: List<(Char, Edit)> = [
  ('i', :invert_bindings),
  ('c', :clear_bindings),
  ('d', :change_dye(1)),
  ('D', :change_dye(-1)),
  ('a', :add_bath),
  ('x', :remove_bath),
  ('<', :move_bath(-1)),
  ('>', :move_bath(1)),
  ('f', :fold_across),
  ('g', :fold_along),
  ('z', :slide(1)),
  ('Z', :slide(-1)),
]

pub const tying_hints: List<Hint> = [
  ("Space", "tie"),
  ("Shift-arrow", "drag"),
  ("d", "dye"),
  ("a", "add bath"),
  ("p", "pattern"),
  ("u", "undo"),
  ("Enter", "weave"),
]

pub const painting_hints: List<Hint> = [
  ("Space", "paint"),
  ("Shift-arrow", "drag"),
  ("o", "fill"),
  ("b", "palette"),
  ("e", "pick"),
  ("u", "undo"),
  ("Enter", "weave"),
]

pub fn handle(edit app: App) {
  if pressed_step() is some((across, down)) { app.bench.move_cursor(across, down) }
  match app.mode {
    :tying => {
      if is_typed(' ') { app.bench.apply(:toggle_binding) }
      if pressed_shifted_step() is some((across, down)) { app.bench.apply(:carry(across, down)) }
    }
    :painting => {
      if is_typed(' ') { app.bench.apply(:paint) }
      if pressed_shifted_step() is some((across, down)) {
        app.bench.apply(:paint_next(across, down))
      }

      if is_typed('o') { app.bench.apply(:fill) }
      if is_typed('b') { app.open_palette() }
      if is_typed('e') { app.bench.pick_up() }
    }
  }

  for (key, change) in edit_keys {
    if is_typed(key) { app.bench.apply(change) }
  }

  if is_typed('[') { app.bench.choose_bath(-1) }
  if is_typed(']') { app.bench.choose_bath(1) }
  if is_typed('v') { app.switch_mode() }
  if is_typed('u') { app.undo() }
  if is_typed('p') { app.next_pattern() }
  if ui.is_pressed(:enter) { app.send_draft() }
}
