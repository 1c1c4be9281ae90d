import ./cloth { pick_count }
import ./dye { Dye }
import ./grid { nowhere }
import ./recipe { Bath, Slides }
import ./samples { next_length }
import ./tension { weight_count }

fn plain(dye: Dye) -> Recipe {
  Recipe { across: :flat, along: :flat, baths: [Bath { dye, bindings: nowhere }] }
}

fn total_shift(length: Cloth) -> Int {
  length.picks.sum(shifts => shifts[..].sum(shift => Int(shift).abs()))
}

test "warps are woven in the order that they were sent, and then the last is repeated" {
  var loom = Loom(plain(:indigo), 1), dyes = List<Dye>()
  loom.send(plain(:madder))
  loom.send(plain(:weld))
  for _ in 0..4 {
    length = next_length(edit loom)
    expect length.picks.size == pick_count
    dyes.push(length.recipe.baths[0].dye)
  }

  expect dyes == [:indigo, :madder, :weld, :weld]
}

test "no two lengths from one recipe are alike" {
  var loom = Loom(plain(:indigo), 1)
  first = next_length(edit loom)
  expect next_length(edit loom).picks != first.picks
}

test "tending the weights keeps the pattern much truer" {
  var tended = Loom(plain(:indigo), each(1, 2, 3, 4, 5)), untended = copy tended
  _ = next_length(edit tended, is_tended: true)
  _ = next_length(edit untended)
  expect 2 * total_shift(next_length(edit tended, is_tended: true))
    < total_shift(next_length(edit untended))
}

test "the weights stay as they are from one length to the next" {
  var loom = Loom(plain(:indigo), 1)
  loom.adjust(0, is_heavier: true)
  loom.adjust(7, is_heavier: false)
  if each(false, true) { loom.send(plain(:madder)) }
  _ = next_length(edit loom)
  expect loom.tension.loads == [6, 5, 5, 5, 5, 5, 5, 4]
}

test "a stone moves its own six threads and no others, in this length and the next" {
  weight = each(0..weight_count)
  var loaded = Loom(plain(:indigo), 1), untouched = copy loaded
  loaded.adjust(weight, is_heavier: true)
  for _ in 0..2 {
    (one, other) = (next_length(edit loaded), next_length(edit untouched))
    for column in 0..48 {
      has_moved =
        one.picks.map(shifts => shifts[column]) != other.picks.map(shifts => shifts[column])
      expect has_moved == (6 * weight <= column < 6 * weight + 6)
    }
  }
}

const every_slide: Slides = [-4, 4, -3, 3, -2, 2, -1, 1, 0, 0, 4, -4]

// Weaves a length of indigo with every weight at one of its limits.
fn strained(slides: Slides, is_heavier: Bool, seed: u64) -> Cloth {
  var loom = Loom(Recipe { ..plain(:indigo), slides }, seed)
  for weight in 0..weight_count {
    for _ in 0..4 { loom.adjust(weight, is_heavier) }
  }

  next_length(edit loom)
}

test "a slid thread creeps just as it would unslid, until either reaches the margin" {
  (is_heavier, seed) = (each(false, true), u64(each(1..=5)))
  (slid, unslid) = (strained(every_slide, is_heavier, seed), strained([0; 12], is_heavier, seed))
  for column in 0..48 {
    for pick in 0..108 {
      (one, other) = (Int(slid.picks[pick][column]), Int(unslid.picks[pick][column]))
      if one.abs() == 96 or other.abs() == 96 { break }
      expect one == other - 16 * every_slide[column / 4]
    }
  }
}

test "the furthest slide and the worst tension together push no dye off an end" {
  length = strained(every_slide, each(false, true), u64(each(1..=5)))
  expect length.picks[107].any(shift => Int(shift).abs() == 96)

  // The pattern's 96 picks start 6 down, and a shift of 16 lifts them by one.
  for column in 0..48 {
    expect 6 * 16 - Int(length.picks[0][column]) >= 0
    expect 102 * 16 - Int(length.picks[107][column]) <= 108 * 16
  }
}
