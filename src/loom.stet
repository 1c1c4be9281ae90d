// The loom, which weaves the warps that it's sent, one after another, and never stops.
import random { Rng }
import ./cloth { Cloth }
import ./recipe { Recipe, Slide }
import ./tension { Tension, Weight, threads_per_weight, weight_count }
import ./warp { thread_count }

// `previous` is the length that was finished last, whose end is still in sight.
pub type Loom {
  pub readonly cloth: Cloth,
  pub readonly previous: Cloth? = none,
  pub readonly waiting: List<Recipe> = [],
  pub readonly tension: Tension,
  rng: Rng,
}
  claim not @cloth.is_finished()
  // Only the weaver moves a stone, so a weight stays as it is from one length to the next.
  claim every method except [adjust] { @tension.loads == old @tension.loads }
  // Only weaving changes the cloth, or takes a warp out of the line.
  claim every method except [advance] {
    @cloth == old @cloth
      and @previous == old @previous
      and @waiting.size >= old @waiting.size
      and @waiting[..old @waiting.size] == old @waiting
  }

pub fn Loom.new(take recipe: Recipe, seed: u64) -> Loom {
  var rng = random.new(seed)
  tension = Tension(edit rng)
  Loom { cloth: Cloth(recipe), tension, rng }
}

pub fn Loom.send(edit self, take recipe: Recipe) {
  claim @waiting == old @waiting + [old recipe]

  @waiting.push(recipe)
}

pub fn Loom.adjust(edit self, weight: Weight, is_heavier: Bool) {
  claim @waiting == old @waiting

  // A weight pulls only its own threads, and the other weights keep their stones.
  claim every column in 0..thread_count {
    if column / threads_per_weight != weight {
      every slide: Slide {
        @tension.pull(column, slide) == (old @tension).pull(column, slide)
      }
    }
  }

  claim every other in 0..weight_count {
    if other != weight { @tension.loads[other] == (old @tension.loads)[other] }
  }

  // The right key always brings an uneven weight one stone nearer to even.
  spec excess = (old @tension).excess(weight)
  claim if is_heavier and excess < 0 { @tension.excess(weight) == excess + 1 }
  claim if not is_heavier and excess > 0 { @tension.excess(weight) == excess - 1 }

  @tension.adjust(weight, is_heavier)
}

// Weaves one pick. If that finishes a length, it returns the length and ties on the next warp.
pub fn Loom.advance(edit self) -> Cloth? {
  claim match result {
    some(length) => length.is_finished() and length.recipe == old @cloth.recipe
    none => @cloth.picks.size == old @cloth.picks.size + 1
      and @cloth.recipe == old @cloth.recipe
      and @waiting == old @waiting
  }

  // The next warp is the one that has waited longest, or else a repeat of the last.
  claim if result is not none {
    if old @waiting.is_empty() {
      @cloth.recipe == old @cloth.recipe and @waiting.is_empty()
    } else {
      [@cloth.recipe] + @waiting == old @waiting
    }
  }

  // The picks that were woven stay as they were, and one more joins them.
  claim (result else @cloth).picks.size == old @cloth.picks.size + 1
    and (result else @cloth).picks[..old @cloth.picks.size] == old @cloth.picks

  // In that pick, each thread follows its own tension. Neither the old tension nor the new one is
  // quite that: it drifts before the pick, and if the pick ends a length, new threads are tied on
  // after it. So `on_warp_of` takes the weights from after the call, and the threads from before.
  claim every column in 0..thread_count {
    (result else @cloth).followed(
      column,
      @tension.on_warp_of(old @tension).pull(column, (old @cloth.recipe).slide_at(column)),
    )
  }

  // Even tension keeps a thread near its slid place, from the first pick on.
  claim every column in 0..thread_count {
    if @tension.excess(column / threads_per_weight) == 0
        and (old @cloth).has_kept_its_place(column) {
      (result else @cloth).has_kept_its_place(column)
    }
  }

  // A new warp starts unwoven, below the length that it follows.
  claim if result is none {
    @previous == old @previous
  } else {
    @previous == result and @cloth.picks.is_empty()
  }

  @tension.drift(edit @rng)
  @cloth.weave(@tension.pulls(@cloth.recipe))
  if not @cloth.is_finished() { return none }

  next = if @waiting.is_empty() { @cloth.recipe } else { @waiting.remove(0) }
  finished = replace(edit @cloth, Cloth(next))
  @tension.tie_on(edit @rng)
  @previous = finished
  finished
}
