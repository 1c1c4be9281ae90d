// The whole workshop's state. This module knows nothing about the screen.
import ./cloth { margin }
import ./loom { Loom }
import ./patterns { Pattern }
import ./tension { Weight, weight_count }

pub table Pace | pick_time: Duration {
  slow         | 1s
  steady       | 400ms
  brisk        | 150ms
  racing       | 40ms
}

// The loom has already been running for this many picks, so there's cloth to see from the start.
const head_start = margin + 30

// `weight` is the one that the keys adjust.
pub data App { loom: Loom, pace: Pace = :steady, weight: Weight = 0 }

pub fn App.new(seed: u64) -> App {
  var app = App { loom: Loom(Pattern.lozenges.recipe(), seed) }
  for _ in 0..head_start { app.weave() }
  app
}

pub fn App.weave(edit self) { _ = @loom.advance() }

pub fn App.move_weight(edit self, steps: i8) { @weight = (@weight + steps).floor_mod(weight_count) }

pub fn App.change_pace(edit self, steps: i8) {
  if Pace.all.get(Int(@pace) + steps) is some(pace) { @pace = pace }
}
