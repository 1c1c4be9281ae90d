import ./dye { Dye }
import ./fold { Fold, cell_count }
import ./grid { cells_where }
import ./recipe { Bath }
import ./samples { pulled }

// Each stretch is unbound in a bath of its own, so it differs from its neighbors.
fn stripes(slide: Slide = 0) -> Recipe {
  baths = List.filled_by(cell_count, stretch => {
    bindings = cells_where((_, other) => other != stretch)
    Bath { dye: Dye.all[stretch % Dye.all.size], bindings }
  })

  Recipe { across: :flat, along: :repeat_four, baths, slides: [slide; cell_count] }
}

fn column_of(cloth: Cloth, column: Place) -> List<Color> { cloth.rows().map(row => row[column]) }

test "under even tension, the cloth is the warp between two plain margins" {
  var expected = List.filled(margin, undyed)
  for color in Warp(stripes()).threads[5].colors { expected.extend([color, color]) }
  expected.grow_by(margin, undyed)

  cloth = pulled(stripes(), [0])
  expect cloth.is_finished() and column_of(cloth, 5) == expected
}

test "a thread creeps gradually, and leaves its neighbors in line" {
  var cloth = Cloth(stripes()), pulls: Shifts = [0; thread_count]
  pulls[7] = 16
  for _ in 0..5 { cloth.weave(pulls) }
  expect cloth.picks.map(shifts => shifts[7]) == [4, 8, 12, 16, 16]
  expect column_of(cloth, 7)[5..100] == column_of(cloth, 6)[6..101]
}

test "an edge that falls inside a pick is soft" {
  first = Warp(stripes()).threads[0].colors[0]
  colors = column_of(pulled(stripes(), [4]), 0)
  expect colors[margin - 2..margin + 1] == [undyed, undyed.blend(first, 25), first]
}

fn is_on_the_way(color: Color, from: Color, to: Color) -> Bool {
  for share in 0..100 {
    if from.blend(to, share) == color { return true }
  }

  false
}

test "however a thread is pulled, its colors all show, in order" (
  first: Shift,
  rest: List<Shift>,
  slide: Slide,
) {
  cloth = pulled(stripes(slide), [first] + rest, hold: each(1, 7, 54))
  var dyed: List<Color> = [undyed]
  dyed.extend(Warp(stripes()).threads[0].colors)
  dyed.extend([undyed, undyed])

  // Each pick is between the same two colors as the last one, or else between the next two.
  var reached = 0
  for color in column_of(cloth, 0) {
    if not is_on_the_way(color, dyed[reached], dyed[reached + 1]) { reached += 1 }
    expect is_on_the_way(color, dyed[reached], dyed[reached + 1])
  }

  expect reached >= segment_count
}

test "the part that isn't woven yet hangs from where the last pick left each thread" {
  var cloth = Cloth(stripes()), pulls: Shifts = [0; thread_count]
  expect cloth.rows() == pulled(stripes(), [0]).rows()
  pulls[7] = 16
  for _ in 0..4 { cloth.weave(pulls) }
  expect column_of(cloth, 7)[4..pick_count - 1] == column_of(cloth, 6)[5..]
}

expect pulled(stripes(), [14]).character() == "blurred"
  and pulled(stripes(), [-24]).character() == "misty"

expect pulled(stripes(), [3, -3], hold: 9).character() == "feathered"
  and pulled(stripes(), [60, -60], hold: 54).character() == "wild"

test "a slide isn't straying, but creeping back from one is" {
  expect pulled(stripes(slide: 4), [-64]).character() == "feathered"
  expect pulled(stripes(slide: -2), [32 + 14]).character() == "blurred"
  expect pulled(stripes(slide: each(-4, 4)), [0]).character() == "wild"
}

test "a thread creeps from its slid place" {
  expect pulled(stripes(slide: 1), [0]).picks[..5].map(shifts => shifts[7]) == [-12, -8, -4, 0, 0]
}

test "whatever the folds, a slide moves its bundle's four threads, end to end, and no others" {
  recipe = Recipe { ..stripes(), across: each(Fold.all), along: each(Fold.all) }
  (bundle, slide) = each((0, 4), (5, -1), (11, -4))
  var slid = copy recipe
  slid.slides[bundle] = slide
  (before, after) = (Cloth(recipe).rows(), Cloth(slid).rows())
  for column in 0..48 {
    moved = if recipe.across.locate(column).0 == bundle { slide } else { 0 }
    pattern = before[6..102].map(row => row[column])
    expect after.map(row => row[column])
      == List.filled(6 + moved, undyed) + pattern + List.filled(6 - moved, undyed)
  }
}
