// The dyes, and what one dip does to a thread's color.

pub data Color { red: u8, green: u8, blue: u8 }

// The color of cotton that has never been in a bath.
pub const undyed = rgb(244, 237, 212)

pub fn rgb(red: u8, green: u8, blue: u8) -> Color { Color { red, green, blue } }

pub table Dye | color: Color {
  indigo      | rgb(34, 62, 138)
  woad        | rgb(104, 176, 232)
  weld        | rgb(250, 216, 72)
  saffron     | rgb(248, 148, 44)
  madder      | rgb(200, 52, 44)
  cochineal   | rgb(226, 92, 150)
  logwood     | rgb(112, 64, 150)
  walnut      | rgb(128, 86, 54)
  iron        | rgb(48, 46, 54)
}

// Returns the dye that's `steps` places further on, going round from the last to the first.
pub fn Dye.rotated(self, steps: i8) -> Dye { Dye.all[(Int(self) + steps).floor_mod(Dye.all.size)] }

pub type Percent = Int where 0 <= it <= 100

pub spec fn Color.is_between(self, one: Color, other: Color) -> Bool {
  min(one.red, other.red) <= @red <= max(one.red, other.red)
    and min(one.green, other.green) <= @green <= max(one.green, other.green)
    and min(one.blue, other.blue) <= @blue <= max(one.blue, other.blue)
}

// Whether no channel differs by more than a seventh of its range.
pub spec fn Color.is_close_to(self, other: Color) -> Bool {
  (Int(@red) - Int(other.red)).abs() <= 255 / 7
    and (Int(@green) - Int(other.green)).abs() <= 255 / 7
    and (Int(@blue) - Int(other.blue)).abs() <= 255 / 7
}

// Returns the color that's `share` of the way from this one to `other`.
pub fn Color.blend(self, other: Color, share: Percent) -> Color {
  claim result.is_between(self, other)
  claim if share == 0 { result == self }
  claim if share == 100 { result == other }

  rgb(
    blend_channel(@red, other.red, share),
    blend_channel(@green, other.green, share),
    blend_channel(@blue, other.blue, share),
  )
}

fn blend_channel(from: u8, to: u8, share: Percent) -> u8 {
  u8(Int(from) + (Int(to) - Int(from)) * share / 100)
}

// How much of a dye sits on top of the earlier ones. This is why the order of the baths matters.
const coverage = 25

// Returns the color after a dip. Most of a dye acts as a filter, so woad over weld makes green.
pub fn Color.dipped(self, dye: Dye) -> Color {
  filtered = rgb(
    filter_channel(@red, dye.color.red),
    filter_channel(@green, dye.color.green),
    filter_channel(@blue, dye.color.blue),
  )

  filtered.blend(dye.color, coverage)
}

fn filter_channel(light: u8, filter: u8) -> u8 { u8(Int(light) * Int(filter) / 255) }
