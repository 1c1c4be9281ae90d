import system { FakeDisk }
import ./dye { undyed }
import ./player { Player, back_tab, exact, from_screen }
import ./samples { speckled }
import ./warp { thread_count }

with Fs, Disk, FileInfo, FileControl = FakeDisk.new()

fn drawn(ink: Ink) -> Frame {
  var upper = List.filled(thread_count, undyed), frame = Frame((thread_count, 1))
  upper[0] = rgb(0, 0, 200)
  upper[1] = rgb(100, 0, 0)
  put_cloth(edit frame, 0, 0, [upper, List.filled(thread_count, undyed)], ink)
  frame
}

test "each thread has a column, with one pick above the other" {
  frame = drawn(ink_for(:true_color))
  expect frame.text().trim() == "▀".repeat(thread_count)
  expect frame.runs()[0][0].style
    == Style { color: :rgb(0, 0, 200), background: :rgb(235, 228, 204) }
  expect frame.runs()[0][1].style
    == Style { color: :rgb(96, 0, 0), background: :rgb(244, 237, 212) }
}

test "without color, a dyed thread is darker" {
  expect drawn(:shades).text().trim() == "▒▒" + "█".repeat(thread_count - 2)
}

test "with 256 colors, plain cloth is all one color" {
  expect drawn(ink_for(:ansi256)).runs()[0].size == 3
}

test "with 16 colors or none, cloth is drawn in shades" {
  expect ink_for(each(ColorSupport.ansi16, :no_color, :plain)) == :shades
}

test "every room shows the same cloth with a grain, or in shades, as in exact color" {
  keys = each("", "\t", "\tv", back_tab)
  [plain, grained, shaded] = [exact, :color(4), :shades].map(ink => {
    var player = Player(ink, (132, 30))
    player.app.bench.apply(:start_from(speckled()))
    player.app.send_draft()
    player.weave_lengths(2)
    _ = player.press(keys)
    player.all_glyphs()
  }) else panic("there are three inks")

  expect plain.count(glyph => glyph.char == '▀') >= 48 * 20
  for at, glyph in plain {
    if glyph.char != '▀' { continue }
    (upper, lower) = (from_screen(glyph.style.color), from_screen(glyph.style.background))
    expect "{shaded[at].char}" == shade(lightness(upper.blend(lower, 50)))

    // A thread dips under the weft at one of a cell's two picks.
    expect grained[at].char == '▀'
    expect [(upper.blend(rgb(0, 0, 0), 4), lower), (upper, lower.blend(rgb(0, 0, 0), 4))].has(
      (from_screen(grained[at].style.color), from_screen(grained[at].style.background))
    )
  }
}
