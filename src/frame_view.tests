import system { FakeDisk }
import ./dyeing_model { dyed }
import ./player { Glyph, Player, at_bench, exact, from_screen, smallest, to_cell }
import ./recipe { Bath }
import ./samples { speckled }

with Fs, Disk, FileInfo, FileControl = FakeDisk.new()

// Returns the cursor's pointer, if one belongs on this line and column of the screen.
fn pointer_at(line: Int, column: Int, cursor: (Cell, Cell)) -> Char? {
  if line != 2 + cursor.1 { return none }
  if column == 1 + 2 * cursor.0 { '▶' } else if column == 4 + 2 * cursor.0 { '◀' } else { none }
}

// `baths` ends with the one that's chosen.
fn expect_true_frame(edit player: Player, baths: [Bath], cursor: (Cell, Cell)) {
  lines = player.glyphs()
  for stretch in 0..12 {
    for bundle in 0..12 {
      color = dyed(baths, bundle, stretch)
      binding = if baths[baths.size - 1].bindings.has(bundle, stretch) { '╪' } else { '│' }
      for half, glyph in lines[2 + stretch][2 + 2 * bundle..][..2] {
        if player.ink is :shades and (bundle, stretch) == cursor and half == 1 {
          expect "{glyph.char}" == shade(lightness(color))
        } else {
          expect glyph.char == (pointer_at(2 + stretch, 2 + 2 * bundle + half, cursor) else binding)
        }

        expect not glyph.style.reverse
        expect player.ink is :shades or from_screen(glyph.style.background) == color
      }
    }
  }
}

test "the cursor's two pointers stand out beside any cell, and the frame has no others" {
  var player = at_bench("", each(exact, :shades), smallest, speckled())
  _ = player.press(each("", "v"))
  for stretch in 0..12 {
    for bundle in 0..12 {
      lines = player.glyphs()
      expect lines.sum(line => line.count(glyph => glyph.char is '▶' | '◀')) == 2
      for column in [1 + 2 * bundle, 4 + 2 * bundle] {
        Glyph { char, style } = lines[2 + stretch][column]
        expect char == pointer_at(2 + stretch, column, (bundle, stretch)) and style.bold
        expect style.background is :usual
          or (lightness(from_screen(style.color)) - lightness(from_screen(style.background))).abs()
            > 120
      }

      _ = player.press("l")
    }

    _ = player.press("j")
  }
}

test "a cell shows its binding, and only the dyes that have reached it by the chosen bath" {
  cursor: (Cell, Cell) = each((0, 0), (2, 9), (11, 4))
  recipe = speckled()
  var player = at_bench(to_cell(cursor), each(exact, :shades), smallest, recipe)
  for count in 1..=recipe.baths.size {
    expect_true_frame(edit player, recipe.baths[..count], cursor)
    expect player.screen().contains("Tied for {recipe.baths[count - 1].dye.name}")
    _ = player.press("]")
  }
}

test "while painting, the frame says so, and shows each cell after all the baths" {
  cursor: (Cell, Cell) = each((0, 0), (2, 9), (11, 4))
  baths = speckled().baths
  var player = at_bench(to_cell(cursor), each(exact, :color(4), :shades), smallest, speckled())
  expect player.screen().contains(" v paint in colors ")
  screen = player.press("v]")
  expect screen.contains("╭ Painting ") and screen.contains("v tie by hand")
  expect screen.contains("Enter weave") and not screen.contains("…")

  lines = player.glyphs()
  for stretch in 0..12 {
    for column in 2..26 {
      (glyph, color) = (lines[2 + stretch][column], dyed(baths, column / 2 - 1, stretch))
      if pointer_at(2 + stretch, column, cursor) is some(pointer) {
        expect glyph.char == pointer
        expect player.ink is :shades or from_screen(glyph.style.background) == color
      } else {
        expect glyph.shows(color, player.ink)
      }
    }
  }

  expect player.press("v").contains("Tied for woad")
  expect_true_frame(edit player, baths[..2], cursor)
}
