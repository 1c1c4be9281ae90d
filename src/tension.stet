// The weights that hang from the warp, and how far they pull each thread out of line.
import random { Rng }
import ./cloth { Shift, Shifts, max_shift, slid_place }
import ./fold { Place }
import ./recipe { Recipe, Slide }
import ./warp { thread_count }

pub const weight_count = 8
pub const threads_per_weight = thread_count / weight_count

pub type Weight = Int where 0 <= it < weight_count

// How many stones are on a weight.
pub const min_load = 1
pub const max_load = 9
pub type Load = Int where min_load <= it <= max_load
const usual_load = 5

// Even at the right tension, a thread lies up to this many steps out of line.
const max_offset = 11
type Offset = Int where -max_offset <= it <= max_offset

// How many steps a thread moves for each stone too many or too few.
const min_give = 4
const max_give = 22
type Give = Int where min_give <= it <= max_give

// No two handspun threads are alike, so a group that's pulled unevenly frays as well as slides.
data Fiber { offset: Offset, give: Give }

// The threads of one weight loosen or tighten about once in this many picks.
const picks_per_drift = 10

// `needs` has the load that would hold each weight's threads evenly just now.
pub type Tension {
  pub readonly loads: [Load; weight_count],
  pub readonly needs: [Load; weight_count],
  fibers: [Fiber; thread_count],
}
  // Only the weaver moves a stone.
  claim every method except [adjust] { @loads == old @loads }

pub fn Tension.new(edit rng: Rng) -> Tension {
  Tension {
    loads: [usual_load; weight_count],
    needs: [usual_load; weight_count],
    fibers: spin(edit rng),
  }
}

fn spin(edit rng: Rng) -> [Fiber; thread_count] {
  var fibers = [Fiber { offset: 0, give: min_give }; thread_count]
  for edit fiber in fibers {
    fiber.offset = rng.between(-max_offset, max_offset)
    fiber.give = rng.between(min_give, max_give)
  }

  fibers
}

// Ties a new warp to the weights, which stay as they were.
pub fn Tension.tie_on(edit self, edit rng: Rng) {
  claim @needs == old @needs

  @fibers = spin(edit rng)
}

// These weights, hung from the threads of `other`.
pub spec fn Tension.on_warp_of(self, other: Tension) -> Tension {
  Tension { ..self, fibers: other.fibers }
}

// Returns how many stones too heavy a weight is. That's negative if its threads are slack.
pub fn Tension.excess(self, weight: Weight) -> Int {
  claim @loads[weight] - result == @needs[weight]

  @loads[weight] - @needs[weight]
}

// Adds a stone, or takes one off, unless the weight is at its limit.
pub fn Tension.adjust(edit self, weight: Weight, is_heavier: Bool) {
  // A weight pulls only its own threads.
  claim every column in 0..thread_count {
    if column / threads_per_weight != weight {
      every slide: Slide { @pull(column, slide) == (old self).pull(column, slide) }
    }
  }

  claim @needs == old @needs
  claim every other in 0..weight_count {
    if other != weight { @loads[other] == (old @loads)[other] }
  }

  // Whatever the drift has done, the right key brings a weight one stone nearer to even.
  claim if is_heavier and (old self).excess(weight) < 0 {
    @excess(weight) == (old self).excess(weight) + 1
  }

  claim if not is_heavier and (old self).excess(weight) > 0 {
    @excess(weight) == (old self).excess(weight) - 1
  }

  if Load.of(@loads[weight] + if is_heavier { 1 } else { -1 }) is some(load) {
    @loads[weight] = load
  }
}

// Lets one pick's time pass. A need tends back toward the usual load, so an untended loom wavers
// but doesn't get steadily worse.
pub fn Tension.drift(edit self, edit rng: Rng) {
  if rng.below(picks_per_drift) != 0 { return }
  weight = rng.below(weight_count)
  goal = rng.between(min_load, max_load)
  @needs[weight] += (goal - @needs[weight]).clamp(-2, 2)
}

// Returns the shift that a thread is creeping toward. A heavy weight drags its pattern down.
// A slide uses up some of the margin on its side, so the thread has less room to creep that way.
pub fn Tension.pull(self, column: Place, slide: Slide) -> Shift {
  // Even tension holds a thread within three quarters of a pick of its slid place.
  claim if @excess(column / threads_per_weight) == 0 { -12 <= result - slid_place(slide) <= 12 }

  fiber = @fibers[column]
  steps = slid_place(slide) + fiber.offset - @excess(column / threads_per_weight) * fiber.give
  Shift(steps.clamp(-max_shift, max_shift))
}

// Every stone counts: more weight drags each of its threads further, until the margin runs out.
pub proof fn more_weight_drags_further(
  light: Tension,
  heavy: Tension,
  column: Place,
  slide: Slide,
) {
  require light.fibers == heavy.fibers
  require light.excess(column / threads_per_weight) < heavy.excess(column / threads_per_weight)

  spec before = light.pull(column, slide)
  spec after = heavy.pull(column, slide)
  claim after < before or (after == before and Int(after).abs() == max_shift)
}

pub fn Tension.pulls(self, recipe: Recipe) -> Shifts {
  claim every column, pull in result { pull == @pull(column, recipe.slide_at(column)) }

  var pulls: Shifts = [0; thread_count]
  for column in 0..thread_count { pulls[column] = @pull(column, recipe.slide_at(column)) }
  pulls
}
