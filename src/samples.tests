// Recipes and lengths for the tests of any module.
import random
import ./cloth { Cloth, Shift, pick_count }
import ./dye { Dye }
import ./fold { Fold }
import ./grid { nowhere }
import ./loom { Loom }
import ./recipe { Bath, Recipe }
import ./tension { weight_count }
import ./warp { thread_count }

// The book's patterns are symmetric, so they could hide a flip. This one is tied at random.
pub fn speckled(across: Fold = :repeat_four, along: Fold = :repeat_four) -> Recipe {
  var rng = random.new(7)
  baths = [Dye.weld, :woad, :cochineal, :saffron, :madder].map(dye => {
    var bindings = nowhere
    for edit row in bindings.value {
      for edit is_bound in row { is_bound = rng.below(2) == 0 }
    }

    Bath { dye, bindings }
  })

  Recipe { across, along, baths }
}

// Weaves to the end of a length. A weaver who tends it makes one adjustment after each pick.
pub fn next_length(edit loom: Loom, is_tended: Bool = false) -> Cloth {
  loop {
    if loom.advance() is some(length) { return length }
    if not is_tended { continue }
    for weight in 0..weight_count {
      excess = loom.tension.excess(weight)
      if excess != 0 {
        loom.adjust(weight, is_heavier: excess < 0)
        break
      }
    }
  }
}

// Weaves a whole length, and pulls every thread by each of the shifts in turn, for `hold` picks.
pub fn pulled(recipe: Recipe, pulls: [Shift], hold: Size = 1) -> Cloth {
  var cloth = Cloth(recipe)
  for pick in 0..pick_count { cloth.weave([pulls[pick / hold % pulls.size]; thread_count]) }
  cloth
}
