// ikat [FOLDER]
//
// Runs the workshop on the terminal until the user quits.
import cli
import io
import screen_io { ScreenIo }
import terminal
import extra/term_ui as ui
import ./app { App }
import ./picture
import ./storage
import ./view

// No part of the program replaces or removes a file.
claim never uses files except [files.read, io.make_folders, io.save_new]

// Tie and dye threads, and tend the loom that weaves them.
data Options {
  folder: cli.File?,  // where lengths are saved, which is ./cloth if you don't say
}

Options is cli.Cli { folder as "FOLDER" }

// How long the program has to finish after a signal such as SIGTERM.
const time_to_stop = 5s

// Takes over the terminal, runs the view until it ends, and then puts the terminal back.
fn run_on_screen(edit app: App, folder: Path) -> ui.Ending {
  ink = picture.ink_for(terminal.palette(:output))
  (ending, received) = terminal.full_screen(time_to_stop, screen => with ScreenIo = screen.io() {
    ui.run(
      edit app,
      ui.Options { uses_mouse: false },
      (edit draft, edit provider) => with ui.View = edit provider {
        view.show(edit draft, ink, folder)
      },
    )
  })

  // If a signal stopped the program, it exits by that signal once main has returned.
  if received is some(signal) { Signals.exit_with_signal(signal) }
  ending
}

fn main() -> u8 {
  options = cli.read<Options>("ikat") catch e { return cli.report(e) }
  folder: Path = if options.folder is some(named) { named.path() } else { "cloth" }
  saved = storage.load(folder) catch e {
    return io.report(1, "ikat: can't read the saved lengths: {e}")
  }

  var app = App(Random.bytes(8).load_le64(0), saved)
  ending = run_on_screen(edit app, folder) catch e {
    return io.report(1, "ikat: can't use the terminal: {e}")
  }

  match ending {
    :quit => 0
    :interrupted => 130  // as a shell reports Ctrl-C
  }
}
