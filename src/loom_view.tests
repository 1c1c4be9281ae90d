import system { FakeDisk }
import ./player { Glyph, Player, at_bench, at_loom, from_screen, left, picks_in, up }
import ./samples { speckled }

with Fs, Disk, FileInfo, FileControl = FakeDisk.new()

// Returns what's between the loom's posts, from below the beam down to the weights.
fn between_posts(edit player: Player) -> List<List<Glyph>> {
  lines = player.glyphs()
  post = lines[1].find_where(glyph => glyph.char == '╦') else panic("there's no loom")
  lines
    .filter(line => line[post].char == '║' and line[post + 49].char == '║')
    .map(line => copy line[post + 1..post + 49])
}

// Checks every thread on the loom. `earlier` has the picks of the length before this one.
fn expect_true_picture(edit player: Player, earlier: [Row]) {
  lines = between_posts(edit player)
  shuttle =
    lines.find_where(line => line.any(glyph => glyph.char == '◀')) else panic("there's no shuttle")
  rows = player.app.loom.cloth.rows()
  woven = player.app.loom.cloth.picks.size

  // The newest pick lies against the shuttle, and as many older ones as fit are above it.
  history = earlier + rows[..woven]
  height = min(shuttle, history.size / 2)
  expect picks_in(lines[shuttle - height..shuttle]) == history.last_items(2 * height)
  expect picks_in(lines).size == 2 * height

  // Below it, each thread goes on in its own column. The shuttle hides six of them.
  for (below, bare_count) in [(0, 42), (1, 48)] {
    line = lines[shuttle + below]
    coming = rows[min(woven + 2 * below, 107)]
    expect line.count(glyph => glyph.char == '┃') == bare_count
    for column, glyph in line {
      if glyph.char == '┃' { expect from_screen(glyph.style.color) == coming[column] }
    }
  }
}

test "at every pick, the loom shows each thread once, with its colors in order" {
  // The last of these is the loom that stands beside the dye bench.
  (size, keys) = each(((80, 22), ""), ((101, 70), ""), ((132, 31), "\t"))
  var player = at_loom(speckled(), size), earlier = List<Row>()
  _ = player.press("kkk8jj{keys}")
  for _ in 0..pick_count + 20 {
    expect_true_picture(edit player, earlier)
    player.weave_picks(1)
    if player.app.shelf.lengths.last() is some(length) { earlier = length.cloth.rows() }
  }
}

test "the loom weaves by itself, at the chosen pace" {
  var player = Player()
  player.wait_for_picks(4)
  expect player.screen().contains("pick 40 of 108, steady")
  expect player.press("++++").contains("racing")
  player.wait_for_picks(10)
  expect player.screen().contains("pick 50 of 108")
}

test "the pace starts steady, and stops at racing and at slow" {
  var player = Player()
  expect player.screen().contains("of 108, steady")
  for pace in ["brisk", "racing", "racing"] { expect player.press("=").contains("of 108, {pace}") }
  for pace in ["brisk", "steady", "slow", "slow"] {
    expect player.press("-").contains("of 108, {pace}")
  }
}

test "the arrows and digits choose a weight and change its stones" {
  var player = Player()
  _ = player.press("{left}{up}{up}3j")
  expect player.app.loom.tension.loads == [5, 5, 4, 5, 5, 5, 5, 7]
  expect player.press("8").contains("Tight. Take off 2 stones.")
}

// Returns the text that hangs below a weight's six threads.
fn hanging_from(edit player: Player, weight: Weight) -> Text {
  var text = ""
  for line in between_posts(edit player).last_items(3) {
    for glyph in line[6 * weight..6 * weight + 6] { text.push_char(glyph.char) }
    text.push(' ')
  }

  text.words().list().join(" ")
}

test "doing as the screen says evens every weight, from either of its limits" {
  var player = Player()
  overdo = each("j", "k").repeat(8)
  for weight in 0..weight_count {
    _ = player.press("{weight + 1}{overdo}")
    for _ in 0..8 {
      label = hanging_from(edit player, weight)
      expect label.contains("slack") == player.screen().contains("Slack. Add")
      expect label.contains("tight") == player.screen().contains("Tight. Take off")
      if label.contains("slack") { _ = player.press("k") }
      if label.contains("tight") { _ = player.press("j") }
    }

    need = player.app.loom.tension.needs[weight]
    expect hanging_from(edit player, weight) == "{need}● even [{weight + 1}]"
  }

  expect player.app.loom.tension.loads == player.app.loom.tension.needs
  expect player.press("2j7k").contains("tension ·↑····↓·")
}

// Returns the lines below the heading "Next".
fn Player.next_warps(edit self) -> List<Text> {
  (_, some(next)) = @screen().cut_text("Next") else panic("there's no list")
  next.lines()[1..].map(line => copy line)
}

test "with no warp waiting, the next is the same again" {
  var player = Player()
  expect player.next_warps()[0].trim().starts_with("the same again")
}

test "the warps that are waiting are listed in their turn" {
  var player = at_bench("p\rp\r\t\t")
  next = player.next_warps()
  expect next[0].contains("cochineal") and next[1].contains("logwood")
}

test "what was sent is woven as it was, whatever happens at the bench afterward" {
  var player = at_bench("pfd")
  sent = player.app.bench.draft.recipe
  expect player.press("\r").contains("number 1 in line")
  _ = player.press("icax")
  player.wait_for_picks(pick_count)
  expect player.app.loom.cloth.recipe == sent and player.app.bench.draft.recipe != sent
}
