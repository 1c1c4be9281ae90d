// Whole sessions of painting, played by the keys and read off the screen.
import system { FakeDisk }
import ./dye { Color, rgb, undyed }
import ./patterns { Pattern }
import ./player {
  Player, at_bench, back_tab, exact, from_screen, right, shift_left, shift_right, smallest,
  to_blank,
}
import ./recipe { Recipe, dips_at }
import ./storage
import ./warp { Warp }

with Fs, Disk, FileInfo, FileControl = FakeDisk.new()

const green = rgb(99, 149, 100)
const indigo = rgb(32, 58, 120)

fn tally(recipe: Recipe) -> Text {
  recipe.baths.map(bath => "{bath.dye.name} {bath.bound_count()}").join(", ")
}

fn Player.baths_after(edit self, keys: Str) -> Text {
  _ = @press(keys)
  tally(@app.bench.draft.recipe)
}

// Returns the colors of the frame's 144 cells, row by row.
fn Player.cells(edit self) -> List<Color> {
  lines = @glyphs()
  List.filled_by(144, at => from_screen(lines[2 + at / 12][2 + 2 * (at % 12)].style.background))
}

test "a green cell on indigo gets two new baths, and each u undoes a whole stroke" {
  var player = at_bench("{to_blank}v", exact, smallest)
  player.choose("weld then woad")
  expect player.app.loom.waiting.is_empty()
  expect player.baths_after(" ") == "indigo 1, weld 143, woad 143"
  expect player.screen().contains("bath 1 of 3")
  expect player.cells() == [green] + List.filled(143, indigo)

  expect player.baths_after(shift_left) == "indigo 2, weld 142, woad 142"
  expect player.cells() == [green] + List.filled(10, indigo) + [green] + List.filled(132, indigo)

  _ = player.press("uu")
  expect player.app.bench.draft.recipe == Pattern.blank.recipe()
  expect player.screen().contains("] weld then woad")
}

test "new baths go before the next old one that the brush uses, or else at the end" {
  var player = at_bench("{to_blank}v", exact, smallest)
  player.choose("weld then indigo")
  expect player.baths_after(" ") == "weld 143, indigo 0" and player.screen().contains("bath 2 of 2")
  expect player.cells()[0] == rgb(32, 52, 59)

  player.choose("indigo then weld")
  expect player.baths_after(shift_right) == "weld 143, indigo 0, weld 143"
  expect player.cells() == [rgb(32, 52, 59), rgb(85, 90, 42)] + List.filled(142, indigo)
}

test "given a choice, the first dip takes the old bath" {
  var player = at_bench("v", exact, smallest)
  expect player.baths_after("") == "weld 98, madder 114, indigo 76"
  player.choose("indigo then weld")
  expect player.baths_after(" ") == "weld 99, madder 114, indigo 75, weld 143"
}

test "o turns one indigo band red, and leaves the other indigo cells" {
  var player = at_bench("v{right}{right}e{right}{right}", exact, smallest)
  expect player.screen().contains("] weld then madder")
  before = player.cells()
  red = before[2]
  expect player.baths_after("o") == "weld 42, madder 58, indigo 132"

  after = player.cells()
  changes = List.filled_by(144, at => (before[at], after[at])).filter(((was, now)) => was != now)
  expect changes == List.filled(56, (indigo, red)) and after.count(color => color == indigo) == 12

  _ = player.press("u")
  expect player.app.bench.draft.recipe == Pattern.lozenges.recipe()
}

test "plain cotton all over keeps one bath, which goes once there's another" {
  var player = at_bench("{to_blank}v", exact, smallest)
  expect player.baths_after("o") == "indigo 144" and player.cells() == List.filled(144, undyed)
  player.choose("madder")
  expect player.baths_after(" ") == "madder 143"
}

test "a cell that has the brush's dips from a later bath is left alone, with nothing to undo" {
  var player = at_bench(to_blank, exact, smallest)
  expect player.baths_after("aD[ ") == "indigo 1, indigo 0"
  before = player.app.bench.draft
  _ = player.press("v")
  player.choose("indigo")
  _ = player.press(" ")
  expect player.app.bench.draft == before
  expect player.baths_after("u") == "indigo 0, indigo 0"
}

test "a painted recipe is asked about, woven as it was sent, saved, and there after a restart" {
  var player = at_bench("{to_blank}v", exact, smallest)
  player.choose("weld then woad")
  expect player.press(" q").contains("a recipe that hasn't been woven yet")
  expect player.baths_after("n\r{shift_right}") == "indigo 2, weld 142, woad 142"
  player.finish_lengths(2)
  expect player.press("s").contains("Saved as length-001")

  saved = storage.load("cloth")
  recipe = saved.lengths[0].cloth.recipe
  expect tally(recipe) == "indigo 1, weld 143, woad 143"

  // The folds put the cell in 16 places.
  colors = Warp(recipe).threads.flat_map(thread => copy thread.colors[..])
  expect colors.filter(color => color != indigo) == List.filled(16, green)

  var later = Player(exact, saved: saved)
  _ = later.press("{back_tab}\rv")
  expect later.cells() == [green] + List.filled(143, indigo)
}

test "whatever keys come between, a stroke gives the brush's dips, and u takes it back" (
  choices: List<u8>,
) {
  set_time_limit(120s)
  keys = [
    " ", "o", "L", "J", "e", "bj\r", "bjl\r", "l", "k", "a", "x", "d", "i", "<", "]", "p", "u",
    "v v",
  ]
  var player = at_bench("v", exact, smallest)
  for choice in choices {
    key = keys[choice % keys.size]
    before = player.app.bench
    _ = player.press(key)
    var after = copy player.app.bench
    expect after.brush == before.brush or key == "e" or key.starts_with("b")
    if key is not " " | "o" | "L" | "J" { continue }

    expect dips_at(after.draft.recipe.baths, after.bundle, after.stretch) == before.brush
    if dips_at(before.draft.recipe.baths, after.bundle, after.stretch) != before.brush {
      expect after.undo()
    }

    expect after.draft == before.draft
  }
}
