// Whole sessions with 256 colors, read back as such a terminal would show them.
import system { FakeDisk }
import extra/tui { Run, Style }
import ./dye { Color, Dye, rgb, undyed }
import ./picture { ink_for, solid, wood }
import ./player { Player, at_bench, back_tab, exact, from_screen, picks_in, to_blank }
import ./samples { speckled }
import ./recipe { Bath }
import ./storage

with Fs, Disk, FileInfo, FileControl = FakeDisk.new()

const coarse = ink_for(:ansi256)

// Below 16, a terminal's colors are whatever its theme says.
fn xterm_color(number: Int) -> Color {
  require 16 <= number < 256

  if number >= 232 {
    gray = u8(8 + 10 * (number - 232))
    return rgb(gray, gray, gray)
  }

  levels: [u8; 6] = [0, 95, 135, 175, 215, 255]
  rgb(levels[(number - 16) / 36], levels[(number - 16) / 6 % 6], levels[(number - 16) % 6])
}

// Goes by the escape sequence that the terminal would be sent.
fn seen(color: tui.Color) -> Color {
  sent = tui.format_runs([Run { text: "x", style: Style { color } }], :ansi256)
  (_, some(rest)) = sent.cut_text("38;5;") else panic("it isn't one of the 256 colors")
  xterm_color(rest.cut('m').0.to_int() else panic("it has no number"))
}

fn spread(color: Color) -> Int {
  Int(max(max(color.red, color.green), color.blue)) - min(min(color.red, color.green), color.blue)
}

// In degrees, from -60 to 300.
fn hue(color: Color) -> F64 {
  require spread(color) > 0

  (red, green, blue) = (F64(color.red), F64(color.green), F64(color.blue))
  per_unit = 60.0 / F64(spread(color))
  if red >= green and red >= blue { return (green - blue) * per_unit }
  if green >= blue { 120.0 + (blue - red) * per_unit } else { 240.0 + (red - green) * per_unit }
}

fn has_hue(color: Color, wanted: F64, within: F64) -> Bool {
  if spread(color) == 0 { return false }
  apart = (hue(color) - wanted).abs()

  // The last term is for rounding. Two hues that differ at all differ by much more.
  min(apart, 360.0 - apart) <= within + 1e-9
}

fn Player.pointed_at(edit self) -> Color { seen(@after_pointer()[0].style.color) }

fn swatch_after(keys: Str) -> Color {
  var player = at_bench("vb{keys}", coarse)
  player.pointed_at()
}

test "madder is red, indigo is blue, and logwood and indigo then cochineal are purple" {
  (keys, wanted, within) = each(
    ("jjjjj", 4.0, 20.0),
    ("j", 222.0, 20.0),
    ("jjjjjjj", 281.0, 20.0),
    ("jllllll", 285.0, 30.0),
  )

  expect has_hue(swatch_after(keys), wanted, within)
}

test "plain cotton and the nine dyes alone are ten different colors" {
  expect Set.of(List.filled_by(10, row => swatch_after("j".repeat(row)))).size == 10
}

test "the palette has as many colors as README.md says" {
  pairs = Dye.all.flat_map(first => Dye.all.map(second => undyed.dipped(first).dipped(second)))
  colors = [undyed] + Dye.all.map(dye => undyed.dipped(dye)) + pairs
  expect Set.of(colors.map(color => seen(solid(color, 1, coarse).style.color))).size == 35
}

// Expects the screen's cloth to have just this color, but for `ends` rows at the top.
fn Player.expect_cloth(edit self, color: Color, ends: Size) {
  threads = @glyphs()[ends..].flat_map(line => line.filter(glyph => glyph.char == '▀'))
  expect threads.size >= 48 * 10
  expect threads.all(glyph => seen(glyph.style.color) == color)
  expect threads.all(glyph => seen(glyph.style.background) == color)
}

test "madder is the same red from its swatch to the shelf, and is saved in its true color" {
  var player = at_bench("{to_blank}vbjjjjj", coarse)
  red = player.pointed_at()
  expect has_hue(red, 4.0, 20.0)

  _ = player.press("\ro\r")
  expect player.pointed_at() == red
  player.expect_cloth(red, 0)
  dots = player.glyphs().flat_map(line => line.filter(glyph => glyph.char == '●'))
  expect dots.size == 1 and has_hue(seen(dots[0].style.color), 4.0, 20.0)

  _ = player.press(back_tab)
  player.finish_length()
  player.wait_for_picks(60)
  player.expect_cloth(red, 0)

  player.finish_length()
  _ = player.press("{back_tab}s")
  player.expect_cloth(red, 8)

  var later = Player(exact, saved: storage.load("cloth"))
  _ = later.press(back_tab)
  expect picks_in(later.glyphs()[8..]).all(row => row == List.filled(48, rgb(193, 49, 38)))
}

// The whole rule, written out slowly and apart from the code that draws.
fn expect_true_to(color: Color, shown: Color) {
  is_one_dye = Dye.all.any(dye => color == undyed.dipped(dye) or color == dye.color)
  allowed = List.filled_by(240, number => xterm_color(16 + number)).filter(other => {
    spread(color) < 48 or has_hue(other, hue(color), if is_one_dye { 20.0 } else { 30.0 })
  })

  expect allowed.has(shown)
  expect allowed.all(other => gap(other, color) >= gap(shown, color))
}

fn gap(one: Color, other: Color) -> Int {
  [(one.red, other.red), (one.green, other.green), (one.blue, other.blue)].sum(
    ((from, to)) => (Int(from) - to).pow(2)
  )
}

test "any color is drawn as the nearest of the 256 that keeps its hue" {
  red = u8(15 * each(0..=17))
  for green in 0..=255 by 15 {
    for blue in 0..=255 by 3 {
      color = rgb(red, u8(green), u8(blue))
      expect_true_to(color, seen(solid(color, 1, coarse).style.color))
    }
  }
}

test "on every screen, each color but the wood's is true to the one that 24 bits would show" {
  keys = each("", "\t", "\tlj]]]]]]]]", "\tve", "\tvbjjjjj", back_tab, "{back_tab}k")
  [fine, rough] = [exact, coarse].map(ink => {
    var player = Player(ink, (132, 40)), recipe = speckled()
    player.app.loom.send(recipe)
    for at, dye in [Dye.indigo, :logwood, :walnut, :iron] {
      recipe.baths.insert(0, Bath { ..speckled().baths[at], dye })
    }

    player.app.bench.apply(:start_from(recipe))
    player.app.send_draft()
    player.weave_lengths(3)
    _ = player.press(keys)
    player.all_glyphs()
  }) else panic("there are two inks")

  var pairs = Set<(Color, Color)>()
  for at, glyph in fine {
    expect rough[at].char == glyph.char
    style = rough[at].style
    for (color, drawn) in [
      (glyph.style.color, style.color),
      (glyph.style.background, style.background),
    ] {
      if color is :rgb(_, _, _) and color != wood.color {
        pairs.add((from_screen(color), seen(drawn)))
      }
    }
  }

  expect pairs.size > 30
  for (color, shown) in pairs { expect_true_to(color, shown) }
}
