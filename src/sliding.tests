// Whole sessions of sliding bundles, played by the keys and read off the screen.
import system { FakeDisk }
import ./dye { Color, undyed }
import ./patterns { Pattern }
import ./player {
  Player, at_bench, back_tab, down, exact, picks_in, right, shift_right, smallest, tall, to_blank,
}
import ./storage

with Fs, Disk, FileInfo, FileControl = FakeDisk.new()

// These keys tie a bar across the sixth row of a blank frame.
const tie_bar = "{to_blank}{down.repeat(5)} {shift_right.repeat(11)}{right}"

// Returns where a thread is white, apart from its two ends.
fn bands(colors: [Color]) -> List<Int> {
  first = colors.find_where(color => color != undyed) else panic("it has no dye")
  last = colors.find_last_where(color => color != undyed) else panic("it has no dye")
  List.filled_by(last - first, n => first + n).filter(at => colors[at] == undyed)
}

// Checks the bar's bands in the preview. Threads and picks both count from 1.
fn expect_bands(edit player: Player, two_down: [Int], three_up: [Int]) {
  rows = picks_in(player.glyphs())

  // Thread 12 isn't slid, so its dye starts at pick 7.
  top = rows.find_where(row => row[11] != undyed) else panic("thread 12 has no dye")
  for thread in 1..=48 {
    picks = bands(rows.map(row => row[thread - 1])).map(at => at - top + 7)
    if two_down.has(thread) {
      expect picks == [19, 20, 45, 46, 67, 68, 93, 94]
    } else if three_up.has(thread) {
      expect picks == [14, 15, 40, 41, 62, 63, 88, 89]
    } else {
      expect picks == [17, 18, 43, 44, 65, 66, 91, 92]
    }
  }
}

test "z slides a bundle's four threads down in the preview, and the frame stays as it was" {
  var player = at_bench(tie_bar, exact, tall)
  frame = player.glyphs()[1..15].map(line => copy line[..27])
  expect_bands(edit player, [], [])

  screen = player.press("zz")
  expect screen.contains("bundle 1 is slid 2 down") and screen.contains("indigo    12 tied")
  expect_bands(edit player, [1, 24, 25, 48], [])
  expect player.glyphs()[1..15].map(line => copy line[..27]) == frame
}

test "Z slides a bundle up, and slides stay with their bundles under another fold" {
  var player = at_bench(tie_bar, exact, tall)
  expect player.press("zz{right}ZZZ").contains("bundle 2 is slid 3 up")
  expect_bands(edit player, [1, 24, 25, 48], [2, 23, 26, 47])
  expect player.press("f").contains("across: repeat × 2")
  expect_bands(edit player, [1, 2, 25, 26], [3, 4, 27, 28])
}

test "a slide stops at 4, and only the presses that moved it are steps to undo" {
  (key, way) = each(("z", "down"), ("Z", "up"))
  var player = at_bench(tie_bar, exact, tall)
  unslid = player.app.bench
  expect player.press(key.repeat(6)).contains("slid 4 {way}")
  expect player.press("u").contains("slid 3 {way}")
  screen = player.press("uuu")
  expect screen.contains("isn't slid") and screen.contains("indigo    12 tied")
  expect player.app.bench == unslid
}

test "painting keeps a slide, the book has none, and u brings it back" {
  var player = at_bench(tie_bar, exact, tall)
  _ = player.press("zzv")
  player.choose("madder")
  screen = player.press("o")
  expect screen.contains("indigo    12 tied") and screen.contains("madder    132 tied")
  expect screen.contains("bundle 1 is slid 2 down")

  red_bar = player.app.bench.draft
  expect player.press("p").contains("isn't slid")
  expect player.app.bench.draft.recipe == Pattern.lozenges.recipe()
  expect player.press("u").contains("slid 2 down") and player.app.bench.draft == red_bar
}

expect Pattern.all.all(pattern => pattern.recipe().slides == [0; 12])

test "on the smallest terminal, the bench gives the slide of whichever bundle the cursor is in" {
  var player = at_bench(tie_bar, each(exact, :shades), smallest)
  expect player.press(each("", "v") + "zzzz").contains("z Z bundle 1 is slid 4 down")
  expect player.press("h").contains("z Z bundle 12 isn't slid")
  expect player.press("Z").contains("z Z bundle 12 is slid 1 up")
  expect player.press("lj").contains("z Z bundle 1 is slid 4 down")
  expect not player.screen().contains("…")
}

test "z and Z do nothing away from the bench" {
  var player = Player()
  _ = player.press(each("", "\t\t") + each("z", "Z"))
  expect player.app.bench.draft.recipe == Pattern.lozenges.recipe()
}

// Weaves a pick with every weight even, by looking ahead at how the tension will drift.
fn Player.weave_evenly(edit self) {
  var ahead = copy @app.loom
  _ = ahead.advance()
  for weight, need in ahead.tension.needs {
    while @app.loom.tension.loads[weight] != need {
      @app.loom.adjust(weight, is_heavier: @app.loom.tension.loads[weight] < need)
    }
  }

  @app.weave()
}

test "slides are sent, held by even tension, shelved, saved and brought back" {
  var player = at_bench(tie_bar, exact, tall)
  _ = player.press("zzl".repeat(12) + "\rZ")
  player.finish_length()
  for _ in 0..108 { player.weave_evenly() }

  // A pick is 16 steps.
  picks = player.app.shelf.lengths[1].cloth.picks
  expect picks.all(shifts => shifts.all(shift => (Int(shift) + 2 * 16).abs() <= 12))

  screen = player.press("\ts")
  expect screen.contains("length-001      feathered") and screen.contains("12 bundles slid")

  var later = Player(exact, tall, storage.load("cloth"))
  expect later.press(back_tab).contains("12 bundles slid")
  shown = picks_in(later.glyphs())
  expect shown.size == 108 and shown == picks_in(player.glyphs())
  expect later.press("\r").contains("slid 2 down")
    and later.app.bench.draft.recipe.slides == [2; 12]
}
