import system { FakeDisk }
import ./dye { undyed }
import ./dyeing_model { dyed }
import ./grid { Grid }
import ./player { Player, at_bench, down, right, shift_down, to_blank }
import ./recipe { Bath, Recipe, dips_at }
import ./samples { speckled }

with Fs, Disk, FileInfo, FileControl = FakeDisk.new()

test "bindings are tied with Space, and dragged with Shift" {
  var player = Player()
  screen = player.press("\t{to_blank} l {shift_down}L")
  expect screen.contains("│╪╪╪╪││││") and screen.contains("│││╪▶╪█◀│")
  expect screen.contains("1. indigo    4 tied")
}

test "u goes back to the bath that was edited, and leaves the cursor where it is" {
  var player = at_bench("{to_blank}a {right}{right}[{down}")
  screen = player.press("u")
  expect screen.contains("bath 2 of 2") and screen.contains("woad      0 tied")
  expect (player.app.bench.bundle, player.app.bench.stretch) == (2, 1)
}

// Returns the recipe that goes to the loom after these keys, which start at the second of 5 baths.
fn sent_after(keys: Str) -> Recipe {
  player = at_bench("]{keys}\r", recipe: speckled())
  player.app.loom.waiting[0]
}

test "each key changes the chosen bath, and leaves the others in their order" {
  [a, b, c, d, e] = speckled().baths else panic("it has five baths")
  expect sent_after("<").baths == [b, a, c, d, e]
  expect sent_after(">>").baths == [a, c, d, b, e]
  expect sent_after("x").baths == [a, c, d, e]
  expect sent_after("[[x").baths == [a, b, c, d]
  expect sent_after("a").baths == [a, b, Bath { ..b, dye: :weld }, c, d, e]
  expect sent_after("d").baths == [a, Bath { ..b, dye: :weld }, c, d, e]
  expect sent_after("D").baths == [a, Bath { ..b, dye: :indigo }, c, d, e]
  expect sent_after("c").baths == [a, Bath { ..b, bindings: Grid([[false; 12]; 12]) }, c, d, e]
  expect sent_after("ci").baths == [a, Bath { ..b, bindings: Grid([[true; 12]; 12]) }, c, d, e]
  expect sent_after("ii") == speckled()
}

test "the keys for baths, folds and patterns do the same while painting" {
  keys = each("<", ">", "x", "[x", "a", "d", "D", "c", "i", "f", "g", "p", "au")
  expect sent_after("v{keys}") == sent_after(keys)
}

test "Space and Shift-arrows paint just their own cells, with what e picked up" {
  before = speckled().baths
  after = sent_after("vjjekk HK").baths
  for stretch in 0..12 {
    for bundle in 0..12 {
      is_painted = (bundle, stretch) is (0, 0) | (11, 0) | (11, 11)
      expect dips_at(after, bundle, stretch)
        == if is_painted { dips_at(before, 0, 2) } else { dips_at(before, bundle, stretch) }
    }
  }
}

test "e and o do nothing while tying, and the brush starts as plain cotton" {
  expect sent_after("o") == speckled() and sent_after("vo") != speckled()
  expect dyed(sent_after("jjekkv ").baths, 0, 0) == undyed
  expect dyed(speckled().baths, 0, each(0, 2)) != undyed
}

test "f folds across, and g along" {
  expect sent_after("f") == speckled(across: :flat)
  expect sent_after("gg") == speckled(along: :mirror)
}
