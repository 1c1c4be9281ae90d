// How long a notice stays and what it offers, played by the keys and read off the screen.
import system { FakeDisk }
import ./player { Player }

with Fs, Disk, FileInfo, FileControl = FakeDisk.new()

fn Player.expect_for_six_seconds(edit self, notice: Str) {
  @wait(5.9s)
  expect @screen().contains(notice)
  @wait(0.1s)
  expect not @screen().contains(notice) and @screen().contains("q quit")
}

test "a save that fails again is reported for another 6 seconds" {
  var player = Player()
  Fs.files["cloth"] = []
  player.finish_length()
  expect player.press("s").contains("Not saved")
  player.wait(5.5s)
  _ = player.press("s")
  player.expect_for_six_seconds("Not saved")
}

test "so is having nothing to undo" {
  var player = Player()
  _ = player.press("\tu")
  player.wait(3s)
  _ = player.press("u")
  player.expect_for_six_seconds("There's nothing to undo.")
}

test "a change of wording doesn't start a notice's time again" {
  var player = Player()
  expect player.press("\t\r").contains("+ hurries the loom")
  player.wait(1s)
  expect player.press("++--").contains("+ hurries the loom")
  expect not player.press("++").contains("+ hurries the loom")
  _ = player.press("--")
  player.wait(5s)
  expect player.screen().contains("q quit")
}

test "an edit takes away the offer of u, but not the rest of the notice" {
  var player = Player()
  expect not player.press("\tp ").contains("u to go back")
  player.expect_for_six_seconds("From the pattern book: pomegranates.")
}
