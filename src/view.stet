// What the screen shows, and the keys that work everywhere.
import extra/term_ui as ui
import ./app { App }
import ./keys { is_typed }
import ./loom_view
import ./picture { Ink }

// This runs again after every key or timer, so the state may change only inside a handler.
pub fn show(edit app: App, ink: Ink) {
  if ui.every("weave", app.pace.pick_time) { app.weave() }
  ui.column(height: :fill, padding: (1, 0), () => loom_view.show(edit app, ink))
  if is_typed('q') { ui.quit() }
}
