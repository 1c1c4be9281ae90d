// A book of recipes to start from.
import ./dye { Dye }
import ./fold { Fold, cell_count }
import ./grid { Grid, nowhere }
import ./recipe { Bath, Recipe }

// A letter for each cell of the frame.
type Chart = [Str; cell_count]

// Each bath names its dye and the letters that are left unbound for it.
fn from_chart(chart: Chart, across: Fold, along: Fold, baths: [(Dye, Str)]) -> Recipe {
  Recipe {
    across,
    along,
    baths: baths.map(((dye, open)) => Bath { dye, bindings: bound(chart, open) }),
  }
}

fn bound(chart: Chart, open: Str) -> Grid {
  var bindings = nowhere
  for stretch, row in chart {
    for bundle, letter in row.bytes { bindings.set(bundle, stretch, not open.bytes.has(letter)) }
  }

  bindings
}

const lozenges: Chart = [
  "yyr.bbbbbbb.",
  "yr.bbbbbbb..",
  "r.bbbbbbb..r",
  ".bbbbbbb..rr",
  "bbbbbbb..rrr",
  "bbbbbb..rrry",
  "bbbbb..rrryy",
  "bbbb..rrryyb",
  "bbb..rrryybb",
  "bb..rrryybbb",
  "b..rrryybbb.",
  "..rrryybbb..",
]

const arrows: Chart = [
  ".bbbbb....r.",
  ".bbbbb.....r",
  ".bbbbbr....r",
  ".bbbb.rr...r",
  ".bbb..rrr..r",
  ".bb...rrrr.r",
  ".b....rrrrr.",
  "b.....rrrrr.",
  "b....brrrrr.",
  "b...bb.rrrr.",
  "b..bbb..rrr.",
  "b.bbbb...rr.",
]

const pomegranates: Chart = [
  "gg.......p.p",
  "yg.......ppp",
  "yg......pppp",
  "gg....pppppp",
  "g....ppppyyy",
  "g...ppppyyvv",
  "g...pppyyvv.",
  "g...ppppyyvv",
  "g....ppppyyy",
  "gg.....ppppp",
  "ygg.gg.....g",
  "yyg..gggg.gg",
]

const rain: Chart = [
  "bb.bbbbbwbbb",
  "bb.bbwbbwbbb",
  "bb.bbwbbwbbb",
  "bb.bbwbbbbb.",
  "wbbbbwbbbbb.",
  "wbbbbbb.bbb.",
  "wbbbbbb.bbb.",
  "wbbwbbb.bbbb",
  "bbbwbbb.bwbb",
  "bbbwbbbbbwbb",
  "bbbwb.bbbwbb",
  "bbbbb.bbbwbb",
]

pub type Pattern = lozenges | pomegranates | arrows | rain | blank

pub fn Pattern.next(self) -> Pattern { Pattern.all[(Int(self) + 1) % Pattern.all.size] }

pub fn Pattern.recipe(self) -> Recipe {
  match self {
    :lozenges => from_chart(lozenges, :mirror_twice, :mirror_twice, [
      (:weld, "yr"),
      (:madder, "r"),
      (:indigo, "b"),
    ])
    :pomegranates => from_chart(pomegranates, :mirror, :repeat_four, [
      (:weld, "yg"),
      (:cochineal, "pv"),
      (:woad, "gv"),
    ])
    :arrows => from_chart(arrows, :mirror_twice, :repeat_four, [(:madder, "r"), (:logwood, "b")])
    :rain => from_chart(rain, :repeat_four, :repeat_four, [(:woad, "wb"), (:indigo, "b")])
    :blank => Recipe {
      across: :mirror_twice,
      along: :mirror_twice,
      baths: [Bath { dye: :indigo, bindings: nowhere }],
    }
  }
}

test "every chart is as wide as the frame" {
  expect each(lozenges, arrows, pomegranates, rain).all(row => row.size == cell_count)
}

test "a chart's letter is unbound only in the baths that name it" {
  baths = Pattern.lozenges.recipe().baths
  expect baths.map(bath => bath.bindings.has(2, 0)) == [false, false, true]
  expect baths.map(bath => bath.bindings.has(3, 0)) == [true, true, true]
}

test "every pattern is different" {
  recipes = Pattern.all.map(pattern => pattern.recipe())
  expect recipes.all(one => recipes.count(other => other == one) == 1)
}
