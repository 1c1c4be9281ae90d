import system { FakeDisk }
import ./player { Player, at_bench, exact, from_screen, smallest }
import ./samples { speckled }

with Fs, Disk, FileInfo, FileControl = FakeDisk.new()

test "the list of baths gives each its own number and dye as it scrolls" {
  baths = speckled().baths
  var player = at_bench("", exact, smallest, speckled())
  for index, bath in baths {
    line = player.screen()
        .lines()
        .find_where(line => line.contains("▸ ● {index + 1}. {bath.dye.name}"))
      else panic("the chosen bath isn't listed")
    expect from_screen(player.glyphs()[line][3].style.color) == bath.dye.color
    _ = player.press("]")
  }
}

test "the chosen bath stays in sight in a long sequence" {
  var player = Player()
  screen = player.press("\t" + "a".repeat(20) + "[")
  expect screen.contains("bath 20 of 23") and screen.contains("▸ ● 20. ")
}
