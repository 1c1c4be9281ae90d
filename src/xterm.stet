// Chooses which of a terminal's 256 colors stands for a true one. They're so far apart that the
// nearest often has another hue, or is gray, and would pass for another dye.
import ./dye { Color, Dye, rgb, undyed }

// The first 16 are left out, since they depend on the terminal's theme.
const first_number = 16

const levels: [u8; 6] = [0, 95, 135, 175, 215, 255]

// A cube of colors, and then 24 grays.
const choices: List<Color> = List.filled_by(
  216,
  at => rgb(levels[at / 36], levels[at / 6 % 6], levels[at % 6]),
) + List.filled_by(24, at => rgb(u8(8 + 10 * at), u8(8 + 10 * at), u8(8 + 10 * at)))

// Each dye as it is on plain cotton, and as it is in its bath.
const lone_dyes: List<Color> =
  Dye.all.map(dye => undyed.dipped(dye)) + Dye.all.map(dye => dye.color)

// A color with this much chroma is strong, and has to keep its hue.
const strong_chroma = 48

fn may_stand_for(choice: Color, color: Color) -> Bool {
  chroma(color) < strong_chroma
    or is_hue_within(color, choice, if lone_dyes.has(color) { 20 } else { 30 })
}

pub fn number_for(color: Color) -> u8 {
  claim never panics
  claim result >= first_number
  spec chosen = choices[result - first_number]
  claim may_stand_for(chosen, color)
  claim every other in choices {
    if may_stand_for(other, color) {
      squared_distance(color, chosen) <= squared_distance(color, other)
    }
  }

  var best: Size? = none, least = Int.max_value()
  for at, choice in choices {
    invariant if best is some(found) {
      found < at
        and may_stand_for(choices[found], color)
        and least == squared_distance(color, choices[found])
    } else {
      least == Int.max_value()
    }

    invariant every earlier in 0..at {
      if may_stand_for(choices[earlier], color) {
        best is not none and least <= squared_distance(color, choices[earlier])
      }
    }

    apart = squared_distance(color, choice)
    if apart < least and may_stand_for(choice, color) { (best, least) = (at, apart) }
  }

  proof some_choice_will_do(color)
  u8(first_number + (best else panic("every hue is near to that of some choice")))
}

proof fn some_choice_will_do(color: Color) {
  claim any choice in choices { may_stand_for(choice, color) }

  if lone_dyes.has(color) {
    prove every lone in lone_dyes {
      any choice in choices { may_stand_for(choice, lone) }
    }
  } else {
    // These are red, yellow, green, cyan, blue and magenta, which are 60 degrees apart.
    prove [180, 210, 30, 35, 5, 185].any(at => may_stand_for(choices[at], color))
  }
}

fn squared_distance(one: Color, other: Color) -> Int {
  red = Int(one.red) - other.red
  green = Int(one.green) - other.green
  blue = Int(one.blue) - other.blue
  red * red + green * green + blue * blue
}

// How far apart the greatest and least of the channels are, which is 0 for a gray.
fn chroma(color: Color) -> Int {
  Int(max(max(color.red, color.green), color.blue)) - min(min(color.red, color.green), color.blue)
}

// The hue in degrees, from -60 to 300, times the chroma. That's always a whole number.
fn scaled_hue(color: Color) -> Int {
  (red, green, blue) = (Int(color.red), Int(color.green), Int(color.blue))
  if red >= green and red >= blue { return 60 * (green - blue) }
  if green >= blue { return 120 * chroma(color) + 60 * (blue - red) }
  240 * chroma(color) + 60 * (red - green)
}

// A gray has no hue, so it's never within any angle.
fn is_hue_within(one: Color, other: Color, degrees: Int) -> Bool {
  scale = chroma(one) * chroma(other)
  apart = (scaled_hue(one) * chroma(other) - scaled_hue(other) * chroma(one)).abs()
  scale > 0 and min(apart, 360 * scale - apart) <= degrees * scale
}
