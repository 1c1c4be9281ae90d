import ./fold { Fold, Place }
import ./grid { everywhere, nowhere }
import ./recipe { Bath }

// A madder bath in which only the frame's top left cell is bound.
fn one_knot() -> Bath {
  var bindings = nowhere
  bindings.set(0, 0, true)
  Bath { dye: :madder, bindings }
}

fn undyed_spots(warp: Warp) -> List<(Int, Int)> {
  var spots = List<(Int, Int)>()
  for column, thread in warp.threads {
    for segment, color in thread.colors {
      if color == undyed { spots.push((column, segment)) }
    }
  }

  spots
}

test "one binding is mirrored across and repeated along" {
  warp = Warp(Recipe { across: :mirror_twice, along: :repeat_four, baths: [one_knot()] })
  var expected = List<(Int, Int)>()
  for column in [0, 23, 24, 47] {
    for segment in [0, 12, 24, 36] { expected.push((column, segment)) }
  }

  expect undyed_spots(warp) == expected
}

test "a stretch that's untied between baths takes only the later dye" {
  baths: List<Bath> = [one_knot(), Bath { dye: :woad, bindings: nowhere }]
  colors = Warp(Recipe { across: :flat, along: :flat, baths }).threads[0].colors
  expect colors[3] == undyed.dipped(:woad)
  expect colors[4] == undyed.dipped(:madder).dipped(:woad)
}

const all_bound = Bath { dye: :iron, bindings: everywhere }

test "a warp that's bound all over stays undyed" {
  warp = Warp(Recipe { across: each(Fold.all), along: each(Fold.all), baths: [all_bound] })
  expect undyed_spots(warp).size == thread_count * segment_count
}

test "a bath leaves no trace where it was bound" (recipe: Recipe, column: Place, segment: Place) {
  bundle = recipe.across.locate(column).0
  stretch = recipe.along.locate(segment).0
  reached = Recipe {
    ..recipe,
    baths: recipe.baths.filter(bath => not bath.bindings.has(bundle, stretch)) + [all_bound],
  }

  expect Warp(recipe).threads[column].colors[segment]
    == Warp(reached).threads[column].colors[segment]
}
