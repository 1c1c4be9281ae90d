import system { FakeDisk }
import ./dye { Color, undyed }
import ./player {
  Player, at_bench, down, escape, exact, left, right, shift_down, smallest, to_blank, up,
}

with Fs, Disk, FileInfo, FileControl = FakeDisk.new()

// Expects a block of this color between the brackets after `title`, and then just this name.
fn Player.expect_named(edit self, title: Str, name: Str, color: Color) {
  lines = @screen().lines().map(line => copy line)
  at = lines.find_where(line => line.contains("{title} [")) else panic("there's no {title}")
  expect lines[at].cut_text("] ").1?.trim_suffix("│").trim() == name

  glyphs = @glyphs()[at]
  open = glyphs.find_where(glyph => glyph.char == '[') else panic("there's no bracket")
  expect glyphs[open + 1..][..4].all(glyph => glyph.shows(color, @ink))
}

// Checks the open palette's current swatch, takes it, and opens the palette again.
fn Player.expect_swatch(edit self, dips: [Dye], name: Str, color: Color) {
  @expect_named("Swatch", name, color)
  expect @screen().contains("Esc keep the old brush") and not @screen().contains("…")

  glyphs = @after_pointer()
  expect glyphs[..4].all(glyph => glyph.shows(color, @ink)) and glyphs[4].char == '◀'

  _ = @press("\r")
  expect @app.bench.brush == dips
  @expect_named("Brush", name, color)
  _ = @press("b")
}

test "at 80 by 22, the arrows reach all 91 swatches, and each is shown, named and taken" {
  var player = at_bench("v", each(exact, :shades), smallest)

  // Even the darkest are in sight. The current one has its brackets beside its name.
  expect player.press("b").count("[") == 91
  player.expect_swatch([], "plain cotton", undyed)
  for first in Dye.all {
    _ = player.press(down)
    player.expect_swatch([first], first.name, undyed.dipped(first))
    for second in Dye.all {
      _ = player.press(right)
      color = undyed.dipped(first).dipped(second)
      player.expect_swatch([first, second], "{first.name} then {second.name}", color)
    }

    _ = player.press(right)
  }

  expect player.press(down).contains("] plain cotton")
  expect player.press("{up}{left}").contains("] iron then iron")
}

test "Esc keeps the old brush" {
  var player = at_bench("v", size: smallest)
  expect player.press("llebjl").contains("Palette")
  expect not player.press(escape).contains("Palette")
  expect player.app.bench.brush == [:weld, :madder]
}

test "a brush of three dips opens the palette at plain cotton, which only Enter takes" {
  var player = at_bench("{to_blank}aave")
  expect player.screen().contains("] indigo, woad, weld")
  _ = player.press("b")
  player.expect_named("Swatch", "plain cotton", undyed)
  expect player.press(escape).contains("] indigo, woad, weld")
  _ = player.press("b\r")
  player.expect_named("Brush", "plain cotton", undyed)
}

test "while the palette is open, the loom keeps weaving, and no key reaches the bench" {
  var player = at_bench("v", size: smallest)
  _ = player.press(" b")
  before = player.app.bench
  for key in u8(' ')..=u8('~') {
    expect player.press("{Char(key)}").contains("Palette") and player.app.bench == before
  }

  _ = player.press("\t{up}{left}{shift_down}")
  player.wait_for_picks(3)
  expect player.screen().contains("pick 39 of 108") and player.app.bench == before

  _ = player.press("\r")
  expect player.app.loom.waiting.is_empty() and player.app.bench.draft == before.draft
  expect player.app.room is :bench and player.app.mode is :painting and player.app.dialog is none
}

test "b opens no palette while tying, or in another room" {
  var player = at_bench("v", size: smallest)
  _ = player.press(each("v", "\t", "\t\t") + "b")
  expect player.app.dialog is none and not player.screen().contains("Brush")
}

test "e picks up any number of dips, and as many are named as fit" {
  var player = at_bench("v", exact, smallest)
  _ = player.press("{to_blank}{"a".repeat(11)}e")
  dips = Dye.all + Dye.all[..3]
  expect player.app.bench.brush == dips

  var color = undyed
  for dye in dips { color = color.dipped(dye) }
  player.expect_named("Brush", "indigo, woad, weld, saffron +8 more", color)
}

expect names([:weld, :woad, :iron], 16) == "weld, woad, iron"
expect names([:weld, :woad, :iron], 15) == "weld +2 more"

test "the palette can be drawn on a terminal of any size" {
  var player = at_bench("v", size: smallest)
  _ = player.press("bkh")
  player.session.resize((each(0, 5, 14, 20, 79, 200), each(0, 3, 21, 60)))
  _ = player.press("\r")
  expect player.app.bench.brush == [:iron, :iron]
}
