import ./recipe { color_after }

// A slow model of a stroke, written from the rules in README.md and NOTES.md. It shares no code
// with the real one.

// Returns every way to give each dip an old bath, or none for a new one, with the earliest first.
fn every_choice(baths: [Bath], from: Size, brush: [Dye]) -> List<List<Size?>> {
  dye = brush.first() else return [[]]
  var choices = List<List<Size?>>()
  for at in from..baths.size {
    if baths[at].dye != dye { continue }
    for rest in every_choice(baths, at + 1, brush[1..]) { choices.push([some(at)] + rest) }
  }

  for rest in every_choice(baths, from, brush[1..]) { choices.push([none] + rest) }
  choices
}

data Entry { bath: Bath, is_used: Bool, is_chosen: Bool }

fn model(recipe: Recipe, chosen: Size, area: Grid, brush: [Dye]) -> (Recipe, Size) {
  var cells = List<(Cell, Cell)>()
  for y in 0..12 {
    for x in 0..12 {
      dips = recipe.baths.filter(bath => not bath.bindings.value[y][x]).map(bath => bath.dye)
      if area.value[y][x] and dips != brush { cells.push((x, y)) }
    }
  }

  if cells.is_empty() { return (recipe, chosen) }

  choices = every_choice(recipe.baths, 0, brush)
  fewest = choices.map(choice => choice.count(at => at is none)).min()
  best = choices.first_where(choice => choice.count(at => at is none) == fewest)
    else panic("new baths will always do")

  var entries = List.filled_by(recipe.baths.size, at => {
    Entry { bath: recipe.baths[at], is_used: best.has(at), is_chosen: at == chosen }
  })

  var next_used = entries.size
  for dip, dye in reverse brush {
    if best[dip] is some(at) {
      next_used = at
    } else {
      bath = Bath { dye, bindings: Grid([[true; 12]; 12]) }
      entries.insert(next_used, Entry { bath, is_used: true, is_chosen: false })
    }
  }

  var baths = List<Bath>(), is_past_chosen = false, next: Size? = none
  for edit entry in entries {
    for (x, y) in cells { entry.bath.bindings.value[y][x] = not entry.is_used }
    if entry.is_chosen { is_past_chosen = true }
    if entry.bath.bound_count() == 144 { continue }
    if is_past_chosen and next is none { next = baths.size }
    baths.push(entry.bath)
  }

  if baths.is_empty() { baths.push(entries[0].bath) }
  (Recipe { ..recipe, baths }, next else (baths.size - 1))
}

fn of_baths(baths: [Bath]) -> Recipe { Recipe { across: :mirror, along: :flat, baths } }

// A bath that reaches only these cells of the top row.
fn open_at(dye: Dye, bundles: [Cell]) -> Bath {
  var bindings = everywhere
  for bundle in bundles { bindings.set(bundle, 0, false) }
  Bath { dye, bindings }
}

fn top_row(bundles: [Cell]) -> Grid {
  var area = nowhere
  for bundle in bundles { area.set(bundle, 0, true) }
  area
}

// Returns every list of three dyes that's no longer than this.
fn every_list(longest: Size) -> List<List<Dye>> {
  var lists: List<List<Dye>> = [[]]
  if longest == 0 { return lists }
  for rest in every_list(longest - 1) {
    for dye in Dye.all[..3] { lists.push(rest + [dye]) }
  }

  lists
}

test "every short brush takes the baths that the model's does, in every short sequence" {
  brushes = every_list(4)
  for dyes in every_list(5)[1..] {
    recipe = of_baths(dyes.map(dye => open_at(dye, [1])))
    for brush in brushes {
      expect painted(recipe, dyes.size / 2, top_row([0]), brush)
        == model(recipe, dyes.size / 2, top_row([0]), brush)
    }
  }
}

// With three dyes and three cells, strokes often meet, and often leave a bath with nothing to dye.
type Few = Int where 0 <= it < 3
data Stroke { bundles: List<Few>, brush: List<Few>, chosen: u8 }

test "stroke after stroke agrees with the model" (
  start: List<(Few, List<Few>)>,
  strokes: List<Stroke>,
) {
  baths = start.map(((dye, open)) => open_at(Dye.all[dye], open.first_items(2).map(at => Cell(at))))
  var recipe = of_baths(baths + [open_at(:woad, [])])
  for stroke in strokes {
    area = top_row(stroke.bundles.map(at => Cell(at)))
    brush = stroke.brush.first_items(4).map(dye => Dye.all[dye])
    chosen = stroke.chosen % recipe.baths.size
    after = painted(recipe, chosen, area, brush)
    expect after == model(recipe, chosen, area, brush)
    recipe = after.0
  }
}

test "any area of any recipe is painted as the model paints it" (
  recipe: Recipe,
  area: Grid,
  dyes: List<Dye>,
  chosen: u8,
) {
  (brush, at) = (dyes.first_items(5), chosen % recipe.baths.size)
  expect painted(recipe, at, area, brush) == model(recipe, at, area, brush)
}

test "a dip passes up an old bath if taking it would cost more new ones" {
  recipe = of_baths([open_at(:woad, [1]), open_at(:madder, [1]), open_at(:weld, [1])])
  expect painted(recipe, 0, top_row([0]), [:weld, :woad, :madder]).0.baths
    == [open_at(:weld, [0]), open_at(:woad, [0, 1]), open_at(:madder, [0, 1]), open_at(:weld, [1])]
}

test "if the chosen bath goes, the next is chosen even if it's new, or else the last" {
  recipe = of_baths([open_at(:iron, [1]), open_at(:weld, [0]), open_at(:woad, [2])])
  expect painted(recipe, 1, top_row([0]), [:madder, :woad])
    == (of_baths([open_at(:iron, [1]), open_at(:madder, [0]), open_at(:woad, [0, 2])]), 1)
  expect painted(recipe, 2, top_row([2]), []) == (of_baths(recipe.baths[..2]), 1)
}

test "a bath that's tied everywhere goes only with a stroke that changes something" {
  recipe = of_baths([open_at(:iron, []), Bath { dye: :weld, bindings: nowhere }])
  expect painted(recipe, 0, top_row([0]), [:weld]) == (recipe, 0)
  expect painted(recipe, 0, top_row([0]), []).0.baths.map(bath => bath.dye) == [:weld]
}

// The model of a patch: walks from a cell to each of its sides.
fn walk(baths: [Bath], dips: [Dye], x: Int, y: Int, edit seen: Grid) {
  if not (0 <= x < 12 and 0 <= y < 12) or seen.value[y][x] { return }
  if baths.filter(bath => not bath.bindings.value[y][x]).map(bath => bath.dye) != dips { return }
  seen.value[y][x] = true
  for (across, down) in [(1, 0), (-1, 0), (0, 1), (0, -1)] {
    walk(baths, dips, x + across, y + down, edit seen)
  }
}

test "a patch is all that can be walked to" (layers: [(Bool, Grid); 3], x: Cell, y: Cell) {
  baths = layers[..each(1..=3)].map(((is_weld, bindings)) => Bath {
    dye: if is_weld { :weld } else { :woad },
    bindings,
  })

  var seen = nowhere
  walk(baths, dips_at(baths, x, y), x, y, edit seen)
  expect patch(baths, x, y) == seen
}

test "a patch doesn't cross a corner, or wrap round the frame" {
  var bath = open_at(:weld, [0, 11])
  bath.bindings.set(1, 1, false)
  bath.bindings.set(0, 11, false)
  expect patch([bath], 0, 0) == top_row([0]) and patch([bath], 11, 0) == top_row([11])
}

test "a patch goes by dips, and not by which baths give them or by how they look" {
  expect patch([open_at(:weld, [0, 2]), open_at(:weld, [1, 2])], 0, 0) == top_row([0, 1])

  // After this many dips in iron, one more makes no difference to the color.
  baths = List.filled(8, open_at(:iron, [0, 1])) + [open_at(:iron, [0])]
  expect color_after(baths, 0, 0) == color_after(baths, 1, 0)
  expect patch(baths, 0, 0) == top_row([0])
}
