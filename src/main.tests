// These tests run the real main on a fake terminal. Time is simulated, so waiting takes no time.
import sockets { FakeSignals }
import system { FakeDisk, FakeEnv, FakeLog, FakeStdin, FakeStdout }
import unix { FakeTerminal }
import ./player { ctrl_c, saved_cloths, to_blank }

with Env = FakeEnv.new(),
  Fs, Disk, FileInfo, FileControl = FakeDisk.new(),
  Log = FakeLog.new(),
  Signals = FakeSignals.new(),
  Stdin = FakeStdin { input: [], stays_open: true },
  Stdout, Console = FakeStdout.new(),
  Terminal = FakeTerminal.new()

test "q quits, and the terminal is put back" {
  // If the q were lost, the program would rightly keep running.
  run_as_written()
  Stdin.after(1s, "+")
  Stdin.after(2s, "q")
  expect main() == 0 and Terminal.mode is :normal
  expect Stdout.out.contains("On the loom")
}

test "Ctrl-C isn't a success" {
  run_as_written()
  Stdin.after(1s, ctrl_c)
  expect main() == 130
}

test "the terminal is put back after SIGTERM" {
  run_as_written()  // If the signal were lost, the program would rightly keep running.
  Signals.after(1s, :term)
  _ = main()
  expect Terminal.mode is :normal and Signals.exit_signal == :term
}

test "it says so if there's no terminal" {
  Terminal.attached = false
  expect main() == 1 and Log.lines.any(line => line.contains("can't use the terminal"))
}

test "a saved length is on the shelf at the next start" {
  run_as_written()
  Env.arguments = ["scarves"]
  Stdin.after(40s, "sq")
  expect main() == 0 and Fs.files.keys() == ["scarves/length-001.json"]

  Stdout.out.clear()
  Stdin.after(1s, "\t\t")
  Stdin.after(2s, "q")
  expect main() == 0 and Stdout.out.contains("length-001")
}

test "README.md's first length is saved, however long the reader takes" {
  run_as_written()
  (reading, waiting) = each((1s, 10s), (30s, 10s), (1s, 20s))
  Stdin.after(reading, "\t{to_blank} LLL\r++")
  Stdin.after(reading + waiting, "sqy")
  expect main() == 0 and Fs.files.keys() == ["cloth/length-001.json"]
  expect saved_cloths()[0].recipe.baths.map(bath => (bath.dye, bath.bound_count()))
    == [(:indigo, 4)]
}

test "a damaged file is reported, and doesn't stop the program" {
  run_as_written()
  Fs.files["cloth/torn.json"] = copy "[".bytes
  Stdin.after(1s, "q")
  expect main() == 0 and Stdout.out.contains("Left 1 file off the shelf. torn.json")
}

test "it says so if the folder isn't one" {
  run_as_written()
  Fs.files["cloth"] = []
  expect main() == 1 and Log.lines.any(line => line.contains("can't read the saved lengths"))
}

test "cloth is drawn in color unless the user has turned that off" {
  run_as_written()
  has_color = each(true, false)
  Env.vars["TERM"] = "xterm-256color"
  if not has_color { Env.vars["NO_COLOR"] = "1" }
  Stdin.after(1s, "q")
  expect main() == 0 and Stdout.out.contains("▀") == has_color
}
