// When q asks first, and what the answers do.
import io
import system { FakeDisk }
import ./cloth { pick_count }
import ./player { Player, at_bench, at_loom, back_tab, escape }

with Fs, Disk, FileInfo, FileControl = FakeDisk.new()

test "q asks first only if something would be lost" {
  var player = Player()
  expect player.press("\t q").contains("a recipe that hasn't been woven yet")
  player.wait_for_picks(pick_count)
  expect player.screen().contains("1 unsaved length on the shelf") and not player.session.has_quit()
  _ = player.press("nusq")
  expect player.session.has_quit()
}

test "leafing through the pattern book leaves nothing to lose" {
  var player = at_bench("ppq")
  expect player.session.has_quit()
}

test "q asks about a recipe that was sent, all the way from the line to its file" {
  var player = Player()

  // It waits between two of the book's, and is then undone, so the bench has no copy of it.
  _ = player.press("\t\r \ru\r")
  expect player.is_asked_at_quit()
  for _ in 0..2 {
    player.finish_length()
    expect player.press("s").contains("Saved as") and player.is_asked_at_quit()
  }

  expect player.app.loom.cloth.recipe != player.app.bench.draft.recipe
  player.finish_length()
  expect player.is_asked_at_quit()
  expect player.press("s").contains("Saved as length-003") and not player.is_asked_at_quit()
}

test "q asks about a recipe that one from the book or the shelf has replaced on the bench" {
  var player = Player()
  player.finish_length()
  _ = player.press("s\t " + each("p", "pp", "\t\r"))
  expect player.is_asked_at_quit()
}

test "q doesn't ask about the earlier drafts of a recipe that was woven and saved" {
  var player = at_bench(" puf\rp")
  for _ in 0..2 {
    player.finish_length()
    _ = player.press("s")
  }

  expect not player.is_asked_at_quit()
}

test "q asks about one of the book's recipes only while it's slid" {
  var player = Player()
  expect player.press("\tzq").contains("a recipe that hasn't been woven yet")
  expect not player.session.has_quit()
  _ = player.press("nZq")
  expect player.session.has_quit()
}

test "q asks about an older length when the newest is saved, and y quits" {
  var player = Player()
  player.finish_lengths(2)
  expect player.press("sq").contains("1 unsaved length") and not player.session.has_quit()
  _ = player.press("y")
  expect player.session.has_quit()
}

test "q asks about a length whose file has gone, if it couldn't be saved again" {
  var player = at_loom()
  _ = player.press(back_tab)
  player.weave_lengths(1)
  _ = player.press("s")
  io.remove("cloth/length-001.json")
  Fs.free_bytes = 0
  expect player.press("s").contains("Not saved")
  expect player.press("q").contains("1 unsaved length")
}

test "Esc closes the question as n does, and the work is still there" {
  var player = at_bench(" ")
  expect player.press("q").contains("Quit, and lose these?")
  screen = player.press(each("n", escape))
  expect not screen.contains("Quit,") and not player.session.has_quit()
  expect screen.contains("weld      99 tied")
}
