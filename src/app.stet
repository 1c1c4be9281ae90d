// The whole workshop's state. This module knows nothing about the screen.
import ./bench { Bench }
import ./cloth { margin }
import ./loom { Loom }
import ./patterns { Pattern }
import ./shelf { Shelf }
import ./tension { Weight, weight_count }

pub table Room | title: Str {
  loom         | "Loom"
  bench        | "Dye bench"
  shelf        | "Shelf"
}

pub table Pace | pick_time: Duration {
  slow         | 1s
  steady       | 400ms
  brisk        | 150ms
  racing       | 40ms
}

// The loom has already been running for this many picks, so there's cloth to see from the start.
const head_start = margin + 30

const first_pattern = Pattern.lozenges

// A length on the shelf is unrolled from its top to its bottom in this many moves.
pub const max_unrolled = 6
type Unrolled = Int where 0 <= it <= max_unrolled

pub data App {
  room: Room = :loom,
  loom: Loom,
  pace: Pace = :steady,
  weight: Weight = 0,  // the one that the keys adjust
  bench: Bench,
  pattern: Pattern = first_pattern,  // the page that the pattern book is open at
  shelf: Shelf = Shelf(),
  unrolled: Unrolled = 0,
  notice: Text = "",
}

pub fn App.new(seed: u64) -> App {
  var app = App { loom: Loom(first_pattern.recipe(), seed), bench: Bench(first_pattern.recipe()) }
  for _ in 0..head_start { app.weave() }
  app
}

pub fn App.weave(edit self) {
  @shelf.add(@loom.advance() else return)

  // Someone who's looking through the shelf keeps their place.
  if @room is not :shelf { @shelf.select(@shelf.lengths.size - 1) }
}

pub fn App.move_weight(edit self, steps: i8) { @weight = (@weight + steps).floor_mod(weight_count) }

pub fn App.change_pace(edit self, steps: i8) {
  if Pace.all.get(Int(@pace) + steps) is some(pace) { @pace = pace }
}

pub fn App.change_room(edit self, steps: i8) {
  @room = Room.all[(Int(@room) + steps).floor_mod(Room.all.size)]
}

pub fn App.undo(edit self) {
  if not @bench.undo() { @notice = "There's nothing to undo." }
}

pub fn App.next_pattern(edit self) {
  @pattern = @pattern.next()
  @bench.apply(:start_from(@pattern.recipe()))
  @notice = "From the pattern book: {@pattern.name}. Press u to go back."
}

pub fn App.send_draft(edit self) {
  @loom.send(@bench.draft.recipe)
  @notice = "Dyed and sent. It's number {@loom.waiting.size} in line, and + hurries the loom."
}

pub fn App.unroll(edit self, steps: i8) {
  if Unrolled.of(@unrolled + steps) is some(unrolled) { @unrolled = unrolled }
}

pub fn App.reuse_recipe(edit self) {
  length = @shelf.current() else return
  @bench.apply(:start_from(length.cloth.recipe))
  @room = :bench
  @notice = "That length's recipe is on the bench. Press u to go back."
}
