import json
import system { FakeDisk }
import unicode
import extra/tui
import ./cloth { Shift }
import ./dye { Color }
import ./player { Player, at_loom, back_tab, exact, picks_in, right, smallest, to_blank, up }
import ./samples { pulled, speckled }
import ./storage

with Fs, Disk, FileInfo, FileControl = FakeDisk.new()

// Weaves a whole length after these keys, and returns the picks that are then on the screen.
fn Player.picks_after_length(edit self, keys: Str) -> List<List<Color>> {
  _ = @press(keys)
  @weave_lengths(1)
  picks_in(@glyphs())
}

fn Player.picks_after(edit self, keys: Str) -> List<List<Color>> {
  _ = @press(keys)
  picks_in(@glyphs())
}

// Returns the lines to the left of the cloth, with single spaces and no scroll bar.
fn Player.left_column(edit self) -> List<Text> {
  screen = @screen().replace("┃", " ")
  screen.lines()[1..].map(line => line.cut_text("▀").0.words().list().join(" "))
}

test "a length looks the same on the loom, on the shelf, and after a restart" {
  var player = at_loom(size: (80, 70))
  first = player.picks_after_length("kkk")
  second = player.picks_after_length("8jjj")
  expect first.size == 108 and second.size == 108 and first != second
  expect player.picks_after("{back_tab}ks") == first and player.picks_after("js") == second

  var later = Player(exact, (80, 70), storage.load("cloth"))
  expect later.picks_after(back_tab) == second and later.picks_after("k") == first
}

// This many presses unroll a whole length, even on the shortest terminal.
const most_presses = 6

test "unrolling shows every pick as it was woven, from the first to the last" {
  height = each(22, 23, 40, 56, 57)
  var player = at_loom(size: (80, height)), top = 0, seen = 0
  var shown = player.picks_after_length("kkk{back_tab}")
  rows = player.app.shelf.lengths[0].cloth.rows()
  for _ in 0..=most_presses {
    expect shown.size == 2 * (height - 3)

    // No view starts above the top of the last one, or leaves a gap after its bottom.
    starts = List.filled_by(108 - shown.size + 1, start => start)
    top = starts.first_where(start => top <= start <= seen and rows[start..][..shown.size] == shown)
      else panic("the screen doesn't show the next part of the length")
    seen = top + shown.size
    shown = player.picks_after("l")
  }

  expect seen == 108
}

test "a length unrolls from one plain margin to the other" {
  var player = Player()
  player.wait_for_picks(pick_count)
  plain = "█".repeat(48)
  top = player.press(back_tab).lines().map(line => line.contains(plain))
  bottom = player.press("l".repeat(9)).lines().map(line => line.contains(plain))
  expect top[1] and not top[21] and bottom[21] and not bottom[1]
}

test "a length that nearly fits moves at the first press" {
  var player = at_loom(size: (80, 56))
  top = player.picks_after_length(back_tab)
  expect player.picks_after("l") != top
}

test "at any height, each press unrolls a length further until its end is in sight" {
  var player = at_loom()
  _ = player.press(back_tab + "l".repeat(each(0, 3, 9)))
  player.weave_lengths(1)
  _ = player.screen()
  player.session.resize((80, each(22..=58)))
  rows = player.app.shelf.lengths[0].cloth.rows()
  var shown = picks_in(player.glyphs())
  top = rows.first_items(shown.size)
  for (key, end) in [("h", top), ("l", rows.last_items(shown.size)), ("h", top)] {
    for _ in 0..=most_presses {
      before = replace(edit shown, player.picks_after(key))
      expect (shown == before) == (before == end)
    }

    expect shown == end
  }
}

// Returns the edge to the right of the cloth, from the top down.
fn Player.edge(edit self) -> Text {
  @glyphs().map(line => "{line[78].char}").filter(part => part is "┃" | "│").join("")
}

test "the edge beside a length marks the part that's in sight, unless all of it is" {
  var player = Player()
  player.weave_lengths(1)
  _ = player.press(back_tab)
  expect player.edge() == "┃".repeat(9) + "│".repeat(12)
  _ = player.press(right)
  expect player.edge() == "│".repeat(3) + "┃".repeat(8) + "│".repeat(10)
  at_end = player.press(right.repeat(5))
  expect player.edge() == "│".repeat(13) + "┃".repeat(8)
  expect player.press(right) == at_end

  player.session.resize((80, 57))
  expect player.edge() == ""
}

test "a length is shown with its own recipe, and not the bench's" {
  var player = at_loom()
  _ = player.press(back_tab)
  player.weave_lengths(1)
  side = player.left_column()
  heading = side.find("Recipe") else panic("there's no recipe")
  expect side[heading + 1..][..2] == ["across: repeat × 4", "along: unfolded"]
  for index, bath in speckled().baths {
    tied = bath.bindings.value.flat_map(row => row.filter(is_bound => is_bound)).size
    expect side[heading + 3 + index] == "● {bath.dye.name} {tied} tied"
  }
}

test "the baths that are listed and the number that are left add up, even on a full shelf" {
  (count, listed, rest) = each((7, 7, ""), (8, 7, "and 1 more bath"), (12, 7, "and 5 more baths"))
  recipe = Recipe { ..speckled(), baths: List.filled(count, speckled().baths[0]) }
  var player = at_loom(recipe, (80, each(22, 40)))
  player.weave_lengths(each(1, 20))
  _ = player.press(back_tab)

  side = player.left_column()
  expect side.count(line => line.starts_with("● weld") and line.ends_with(" tied")) == listed
  expect side.filter(line => line.contains("more")).join("") == rest
}

test "the slid bundles are counted, if there are any, and crowd nothing off a full shelf" {
  (count, wording) = each((0, ""), (1, "1 bundle slid"), (2, "2 bundles slid"))
  var recipe = Recipe { ..speckled(), baths: List.filled(8, speckled().baths[0]) }
  for bundle in 0..count {
    recipe.slides[bundle] = if bundle == 0 { -3 } else { 3 }
  }

  var player = at_loom(recipe, smallest)
  player.weave_lengths(20)
  _ = player.press(back_tab)

  side = player.left_column()
  expect side.filter(text => text.contains("slid")).join("") == wording
  expect side.has("and 1 more bath") and side.any(text => text.starts_with("unsaved 20"))
}

test "an empty shelf has no recipe to take" {
  var player = Player()
  expect player.press("{back_tab}jkl\rs").contains("Nothing has come off the loom yet.")
  expect Fs.files.is_empty()
}

test "the shelf opens at the newest length, and lists which ones are saved" {
  var player = at_loom()
  player.weave_lengths(3)
  lines = player.press("{back_tab}s").lines()[1..4]
  expect lines.map(line => line.first_bytes(16).trim()) == ["unsaved 1", "unsaved 2", "length-001"]
}

test "finished lengths go to the shelf, and don't disturb someone who's looking through it" {
  var player = Player()
  expect player.press("\tp\r\t").contains("Nothing has come off the loom yet.")
  player.wait_for_picks(2 * pick_count)
  expect player.screen().contains("madder") and player.app.shelf.lengths.size == 2
  expect player.press("j").contains("cochineal") and player.press(up).contains("madder")
}

test "a length's recipe goes back to the bench" {
  var player = Player()
  player.wait_for_picks(pick_count)
  expect player.press("\t{to_blank}\t\r").contains("bath 1 of 3")
  expect player.app.bench.draft.recipe == player.app.shelf.lengths[0].cloth.recipe
}

test "Enter takes a length's own recipe to the bench, before it's saved and after a restart" {
  var player = at_loom()

  // Another recipe follows it onto the loom.
  _ = player.press("\t\r")
  player.weave_lengths(1)
  _ = player.press("\t\rs")
  expect player.app.bench.draft.recipe == speckled(:repeat_four, :flat)

  var later = Player(saved: storage.load("cloth"))
  _ = later.press("{back_tab}\r")
  expect later.app.bench.draft.recipe == speckled(:repeat_four, :flat)
}

// Returns a length whose threads have all strayed by this much.
fn strayed(shift: Shift) -> Cloth { pulled(speckled(), [shift]) }

// Starts at the shelf, with one length in the folder under each of these names.
fn with_names(names: [Str], cloth: Cloth) -> Player {
  for name in names { Fs.write_file("cloth/{name}.json", json.encode(cloth)) }
  var player = Player(exact, smallest, storage.load("cloth"))
  _ = player.press(back_tab)
  player
}

// Returns the rows of the shelf's list.
fn Player.listed(edit self) -> List<Text> {
  side = @left_column()
  heading = side.find("Recipe") else panic("there's no recipe")
  side[..heading].filter(row => not row.is_empty())
}

test "long names lose their middles, and keep the shelf's word" {
  (cloth, rows) = each(
    (strayed(24), ["blue arro…g scarf 1 misty", "blue arro…g scarf 2 misty", "length-001 misty"]),
    (
      strayed(0),
      ["blue ar…scarf 1 feathered", "blue ar…scarf 2 feathered", "length-001 feathered"],
    ),
  )

  long = "blue arrowheads for the long scarf"
  var player = with_names(["{long} 1", "{long} 2", "length-001"], cloth)
  expect player.listed().sorted() == rows.map(row => copy row)
}

test "a name of any length and letters keeps both of its ends, and the word shows whole" {
  cloth = strayed(each(0, 14, 24, 60))
  letters = each("abcdefghijk", "éa\u{301}ßøñ", "青い矢じりの", "a青b🧣c👩‍🎨", "ab\tcd")
  alphabet = unicode.graphemes(letters).list()
  for size in 1..=32 {
    chars = List.filled_by(size, at => alphabet[at % alphabet.size])
    name = chars.join("")
    saved = storage.Contents { lengths: [storage.SavedLength { name, cloth }] }
    var player = Player(exact, smallest, saved)
    _ = player.press(back_tab)

    // Blanks and line breaks don't matter here.
    listed = player.listed().join("").replace(" ", "")
    shown = listed.strip_suffix(cloth.character()) else panic("{listed} has lost its word")
    (head, tail) = shown.cut_text("…")
    if tail is some(end) {
      expect size > 14 and tui.display_width("{name} {cloth.character()}") > 25
      expect head.starts_with(unspaced(chars[..7])) and unspaced(chars).starts_with(head)
      expect end.ends_with(unspaced(chars[size - 7..])) and unspaced(chars).ends_with(end)
      expect head.size + end.size < name.size
    } else {
      expect shown == unspaced(chars)
    }
  }
}

fn unspaced(chars: [Str]) -> Text { chars.join("").replace("\t", "") }

test "the chosen length is in sight among names that take two rows" {
  names = List.filled_by(9, number => "青い矢じりの長いマフラーその一二三四五{number}")
  var player = with_names(names.map(name => name[..]), strayed(0))
  for number in reverse 0..9 {
    expect player.listed().any(row => row.ends_with("{number} feathered"))
    _ = player.press("k")
  }
}

test "the shelf starts in alphabetical order, and new lengths follow at the end" {
  var player =
    with_names(["zig", "scarf 10", "length-1000", "Scarf 2", "length-999", "apple"], strayed(24))
  at_start =
    ["apple", "length-999", "length-1000", "Scarf 2", "scarf 10", "zig"].map(name => "{name} misty")
  expect player.listed() == at_start

  player.finish_length()
  expect player.listed()[..6] == at_start and player.listed()[6].starts_with("unsaved 7")
  _ = player.press("js")
  expect player.listed()[..6] == at_start and player.listed()[6].starts_with("length-001")
}
