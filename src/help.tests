import system { FakeDisk }
import ./player { Player, at_bench, escape, smallest }

with Fs, Disk, FileInfo, FileControl = FakeDisk.new()

test "the help fits on the screen, and the loom works on behind it" {
  var player = Player()
  screen = player.press("?")
  expect screen.contains("close this page") and not screen.contains("…")
  player.wait_for_picks(3)
  expect player.press("?").contains("pick 39 of 108") and player.app.dialog is none
}

test "on the smallest terminal, the help shows every key" {
  var player = Player(size: smallest)
  screen = player.press("?")
  words = screen.words().list()
  expect not screen.contains("…") and screen.contains("Tied thread keeps its color")
  for key in "←→ 1-8 Space Shift-arrow i c [ ] d D a x < > f g p z Z u Enter v b e o".words() {
    expect words.has(key)
  }

  for key in "Home End Tab s - + q h j k l H J K L Esc".words() { expect words.has(key) }
}

test "each of Enter, q, ? and Esc closes the help, and does nothing else" {
  var player = at_bench()
  screen = player.screen()
  expect player.press("?").contains("close this page")
  expect player.press(each("\r", "q", "?", escape)) == screen
  expect player.app.loom.waiting.is_empty() and not player.session.has_quit()
}
