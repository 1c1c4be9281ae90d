import ./dye { undyed }
import ./warp { thread_count }

fn drawn(ink: Ink) -> Frame {
  var upper = List.filled(thread_count, undyed), frame = Frame((thread_count, 1))
  upper[0] = rgb(0, 0, 200)
  upper[1] = rgb(100, 0, 0)
  put_cloth(edit frame, 0, 0, [upper, List.filled(thread_count, undyed)], ink)
  frame
}

test "each thread has a column, with one pick above the other" {
  frame = drawn(ink_for(:true_color))
  expect frame.text().trim() == "▀".repeat(thread_count)
  expect frame.runs()[0][0].style
    == Style { color: :rgb(0, 0, 200), background: :rgb(235, 228, 204) }
  expect frame.runs()[0][1].style
    == Style { color: :rgb(96, 0, 0), background: :rgb(244, 237, 212) }
}

test "without color, a dyed thread is darker" {
  expect drawn(:shades).text().trim() == "▒▒" + "█".repeat(thread_count - 2)
}

test "with 256 colors, plain cloth is all one color" {
  expect drawn(ink_for(:ansi256)).runs()[0].size == 3
}

test "with 16 colors or none, cloth is drawn in shades" {
  expect ink_for(each(ColorSupport.ansi16, :no_color, :plain)) == :shades
}
