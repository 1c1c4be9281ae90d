// Types into the built program, PROGRAM, on a terminal of its own, and checks what it draws.
import exec
import io
import net
import settings
import tasks
import extra/tui

const home_key = "\x1b[H"

// Plays the program's output on `screen`, which is a terminal emulator, until that shows `text`.
fn wait_for(terminal: net.Conn, edit screen: tui.Pane, text: Str) {
  // The loom never stops drawing, so a limit on each read isn't enough.
  deadline = Clock.monotonic() + 2m
  while not screen.frame(0).text().contains(text) {
    output = if Clock.monotonic() > deadline {
      none
    } else {
      tasks.limit_waits(10s, () => terminal.next()) catch _ { none }
    }

    _ = screen.push(output else panic("it didn't show {text}, but {screen.frame(0).text()}"))
  }
}

// Runs the program, and for each step types its keys and waits for its text. Then it quits.
fn play(steps: [(Str, Str)]) {
  program = settings.program("PROGRAM") else panic("PROGRAM isn't set")
  options = exec.Start {
    input: :terminal,
    output: :terminal,
    rows: 24,
    columns: 80,
    input_permit: exec.any_input(),
  }

  :started(child) = exec.start(program, options) else panic("it didn't start")
  terminal = Exec.stream(child, :input) else panic("it has no terminal")
  var screen = tui.Pane.new(80, 24, 0)
  wait_for(terminal, edit screen, "On the loom")
  for (keys, text) in steps {
    terminal.add(keys.bytes)
    wait_for(terminal, edit screen, text)
  }

  // The y answers the question about unsaved work, if it's asked.
  terminal.add("qy".bytes)

  // Read to the end, since it can't end while the terminal's buffer is full.
  while tasks.limit_waits(10s, () => terminal.next()) is not none {}
  if not exec.wait_for_end(child) is :exited(0) { panic("it didn't end cleanly") }
}

// Returns a saved length with this many baths of weld in place of its own, and no slides.
fn with_baths(saved: Str, count: Size) -> Text {
  (head, _) = saved.cut_text(`"baths":`)
  (_, some(picks)) = saved.cut_text(`"picks":`) else panic("a saved length has picks")
  bath = `{"dye":"weld","bindings":` + "{[[false; 12]; 12]}" + `}`
  head + `"baths":[` + List.filled(count, bath).join(",") + `]},"picks":` + picks
}

fn main() {
  // Send a pattern from the book with our own fold and slide, and save the length that it makes.
  play([("\tpfZZZ\r", "number 1 in line"), ("++\t", "unsaved 2"), ("---js", "Saved as length-001")])

  // It comes back with its recipe, even on a crowded shelf.
  saved = io.read("cloth/length-001.json")
  for number in 2..=1000 {
    io.save("cloth/length-{number.zero_pad(3)}.json", saved, durable: false)
  }

  play([
    ("\t\t", "length-1000"),
    ("", "1 bundle slid"),
    ("\r", "bath 1 of 3"),
    ("", "bundle 1 is slid 3 up"),
    ("]", "Tied for cochineal"),
    ("", "f across: mirror × 2"),
  ])

  // Paint one green cell on a blank, with all the keys typed ahead.
  play([("\tppppvbjjjll\r ]]", "3. woad      143 tied"), ("", "weld then woad")])

  // A recipe may have any number of baths, so a brush may have any number of dips.
  io.save("cloth/length-1001.json", with_baths(saved.utf8_lossy(), 3000))
  play([
    ("\t\t", "and 2,993 more baths"),
    ("\rve", "weld +2996 more"),
    ("xo", "bath 1 of 3000"),
    ("u", "bath 1 of 2999"),
    ("zzzzzz", "bundle 1 is slid 4 down"),
  ])

  // Names as long as a file's can be go by their numbers, so the shelf opens at the highest.
  for number in 1..=1000 {
    io.save("cloth/Zigzags {"and ".repeat(57)}scarf {number}.json", saved, durable: false)
  }

  play([("\t\t", "Zigzags"), ("", "rf 1000 "), (home_key, "length-001")])
}
