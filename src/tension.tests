import random
import ./patterns { Pattern }

test "a heavy weight drags its six threads down, some more than others" {
  var rng = random.new(1), tension = Tension(edit rng)
  even = tension.pulls(Pattern.blank.recipe())
  for _ in 0..3 { tension.adjust(1, is_heavier: true) }

  moves = List.filled_by(thread_count, column => Int(tension.pull(column, 0)) - Int(even[column]))
  expect moves[6..12].all(move => move < 0) and Set.of(moves[6..12]).size > 1
  expect moves.count(move => move != 0) == 6
}

test "a weight stops at its limits" {
  var rng = random.new(1), tension = Tension(edit rng)
  for _ in 0..20 {
    tension.adjust(0, is_heavier: true)
    tension.adjust(7, is_heavier: false)
  }

  expect tension.loads == [9, 5, 5, 5, 5, 5, 5, 1]
}

test "left alone, the tension becomes uneven" {
  var rng = random.new(each(0..10)), tension = Tension(edit rng)
  for _ in 0..200 { tension.drift(edit rng) }
  expect tension.needs != tension.loads
}
