// The loom, which weaves the warps that it's sent, one after another, and never stops.
import random { Rng }
import ./cloth { Cloth }
import ./recipe { Recipe }
import ./tension { Tension, Weight }

// `previous` is the length that was finished last, whose end is still in sight.
pub type Loom {
  pub readonly cloth: Cloth,
  pub readonly previous: Cloth? = none,
  pub readonly waiting: List<Recipe> = [],
  pub readonly tension: Tension,
  rng: Rng,
}
  claim not @cloth.is_finished()

pub fn Loom.new(take recipe: Recipe, seed: u64) -> Loom {
  var rng = random.new(seed)
  tension = Tension(edit rng)
  Loom { cloth: Cloth(recipe), tension, rng }
}

pub fn Loom.send(edit self, take recipe: Recipe) {
  claim @waiting == old @waiting + [old recipe] and @cloth == old @cloth

  @waiting.push(recipe)
}

pub fn Loom.adjust(edit self, weight: Weight, is_heavier: Bool) {
  claim @waiting == old @waiting and @cloth == old @cloth

  @tension.adjust(weight, is_heavier)
}

// Weaves one pick. If that finishes a length, it returns the length and ties on the next warp.
pub fn Loom.advance(edit self) -> Cloth? {
  claim match result {
    some(length) => length.is_finished() and length.recipe == old @cloth.recipe
    none => @cloth.picks.size == old @cloth.picks.size + 1
      and @cloth.recipe == old @cloth.recipe
      and @waiting == old @waiting
  }

  // The next warp is the one that has waited longest, or else a repeat of the last.
  claim if result is not none {
    if old @waiting.is_empty() {
      @cloth.recipe == old @cloth.recipe and @waiting.is_empty()
    } else {
      [@cloth.recipe] + @waiting == old @waiting
    }
  }

  @tension.drift(edit @rng)
  @cloth.weave(@tension.pulls())
  if not @cloth.is_finished() { return none }

  next = if @waiting.is_empty() { @cloth.recipe } else { @waiting.remove(0) }
  finished = replace(edit @cloth, Cloth(next))
  @tension.tie_on(edit @rng)
  @previous = finished
  finished
}
