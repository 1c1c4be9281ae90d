import ./dye { Dye }
import ./patterns { Pattern }

fn after(changes: [Edit]) -> Bench {
  var bench = Bench(Pattern.blank.recipe())
  for change in changes { bench.apply(change) }
  bench
}

fn dyes(bench: Bench) -> List<Dye> { bench.draft.recipe.baths.map(bath => bath.dye) }

// Returns the bundle and the stretch of each binding.
fn knots(bath: Bath) -> List<(Int, Int)> {
  var found = List<(Int, Int)>()
  for stretch, row in bath.bindings.value {
    for bundle, is_bound in row {
      if is_bound { found.push((bundle, stretch)) }
    }
  }

  found
}

test "a binding is carried along, and round the edge of the frame" {
  bench = after([:toggle_binding, :carry(1, 0), :carry(0, -1)])
  expect knots(bench.draft.current()) == [(0, 0), (1, 0), (1, 11)]
}

test "bindings can be inverted and cleared" {
  expect knots(after([:toggle_binding, :invert_bindings]).draft.current()).size == 143
  expect knots(after([:invert_bindings, :clear_bindings]).draft.current()).is_empty()
}

test "a new bath starts with the last one's bindings, and untying them leaves that one alone" {
  bench = after([:toggle_binding, :carry(1, 0), :add_bath, :toggle_binding])
  expect bench.draft.recipe.baths.map(knots) == [[(0, 0), (1, 0)], [(0, 0)]]
}

test "a bath moves in the sequence with its bindings" {
  bench = after([:add_bath, :change_dye(1), :toggle_binding, :move_bath(-1), :move_bath(-1)])
  expect dyes(bench) == [:weld, :indigo] and bench.draft.bath == 0
  expect bench.draft.recipe.baths.map(knots) == [[(0, 0)], []]
}

test "the only bath can't be removed" {
  expect dyes(after([:add_bath, :remove_bath, :remove_bath])) == [:indigo]
}

test "undo goes back through every recipe that was drafted" (changes: List<Edit>) {
  var bench = after([]), seen: List<Recipe> = [Pattern.blank.recipe()]
  for change in changes {
    bench.apply(change)
    seen.push(bench.draft.recipe)
  }

  seen.dedup()
  for index, recipe in reverse seen {
    expect bench.draft.recipe == recipe
    expect bench.undo() == (index > 0)
  }
}
