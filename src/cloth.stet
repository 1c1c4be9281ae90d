// A length of cloth, which records how far out of line each thread lay at each pick of the weft.
//
// Distances along a thread are in steps, which are much finer than a pick. That's what makes the
// pattern's edges soft.
import json { Json }
import ./dye { Color, undyed }
import ./fold { Place }
import ./recipe { Recipe, Slide, Slides }
import ./warp { Thread, Warp, segment_count, thread_count }

pub const steps_per_pick = 16
pub const picks_per_segment = 2
const steps_per_segment = steps_per_pick * picks_per_segment

// Each thread has this many picks of plain cotton at both ends. That's as far as it can shift, by
// its slide and its creep together, so its whole pattern always lands in the cloth.
pub const margin = 6
pub const pick_count = margin + segment_count * picks_per_segment + margin
pub const max_shift = margin * steps_per_pick

// How many steps a thread can creep in one pick. It's less than a pick, so no thread runs backward.
const max_creep = 4

// How many steps a thread's pattern is ahead of the middle of the length, slide included.
pub type Shift = i8 where -max_shift <= it <= max_shift
pub type Shifts = [Shift; thread_count]
pub type Pick = Int where 0 <= it < pick_count

// Returns the shift of a thread that lies just where it was slid to.
pub fn slid_place(slide: Slide) -> Shift { Shift(-slide * steps_per_pick) }

fn slid_places(recipe: Recipe) -> Shifts {
  var places: Shifts = [0; thread_count]
  for column in 0..thread_count { places[column] = slid_place(recipe.slide_at(column)) }
  places
}

// A point of a thread, in steps from its pattern's start.
type Position = Int where -2 * max_shift <= it < pick_count * steps_per_pick

pub type Cloth { pub readonly recipe: Recipe, pub readonly picks: List<Shifts> }
  claim @picks.size <= pick_count
  claim every pick in 1..@picks.size {
    every column in 0..thread_count {
      -max_creep <= Int(@picks[pick][column]) - Int(@picks[pick - 1][column]) <= max_creep
    }
  }

pub Cloth is Json { is_saved = true }

// Returns a warp that's dyed by this recipe, with nothing woven yet.
pub fn Cloth.new(take recipe: Recipe) -> Cloth { Cloth { recipe, picks: [] } }

pub fn Cloth.is_finished(self) -> Bool { @picks.size == pick_count }

// Whether the newest pick brought a thread as near to `pull` as it can creep. It starts from its
// slid place.
pub spec fn Cloth.followed(self, column: Place, pull: Int) -> Bool {
  newest = @picks.last() else return false
  from = if @picks.size == 1 {
    Int(slid_place(@recipe.slide_at(column)))
  } else {
    Int(@picks[@picks.size - 2][column])
  }

  to = Int(newest[column])
  min(from, pull) <= to <= max(from, pull) and (to == pull or (to - from).abs() == max_creep)
}

// Whether a thread has lain within three quarters of a pick of its slid place at every pick so far.
pub spec fn Cloth.has_kept_its_place(self, column: Place) -> Bool {
  slide = @recipe.slides[@recipe.across.locate(column).0]
  every shifts in @picks { -12 <= Int(shifts[column]) + slide * steps_per_pick <= 12 }
}

// Weaves one pick, in which each thread creeps toward the shift that its tension pulls it to.
pub fn Cloth.weave(edit self, pulls: Shifts) {
  require not @is_finished()
  claim @recipe == old @recipe
  claim @picks.size == old @picks.size + 1 and @picks[..old @picks.size] == old @picks
  claim every column in 0..thread_count { @followed(column, pulls[column]) }

  var shifts = pulls
  for column in 0..thread_count { shifts[column] = crept(@latest_shift(column), pulls[column]) }

  @picks.push(shifts)
}

fn crept(shift: Shift, pull: Shift) -> Shift {
  Shift(Int(pull).clamp(Int(shift) - max_creep, Int(shift) + max_creep))
}

// Returns where the last pick left a thread, or before the first, its slid place.
fn Cloth.latest_shift(self, column: Place) -> Shift {
  newest = @picks.last() else return slid_place(@recipe.slide_at(column))
  newest[column]
}

// The part of a thread that isn't woven yet hangs from where the last pick left it.
fn Cloth.shift(self, pick: Pick, column: Place) -> Shift {
  if pick < @picks.size { @picks[pick][column] } else { @latest_shift(column) }
}

// Returns the point of a thread that lies at the top of a pick.
fn Cloth.position(self, pick: Pick, column: Place) -> Position {
  // A pick that's woven lies as it was recorded, whatever is woven after it.
  claim if pick < @picks.size {
    result - @picks[pick][column] == (pick - margin) * steps_per_pick
  }

  (pick - margin) * steps_per_pick + @shift(pick, column)
}

fn segment_at(position: Int) -> Int { position.floor_div(steps_per_segment) }

// Each pick is further along a thread than the one before, and no segment is jumped over.
pub proof fn colors_keep_their_order(cloth: Cloth, pick: Pick, column: Place) {
  require pick > 0

  spec before = cloth.position(pick - 1, column)
  spec after = cloth.position(pick, column)
  claim before < after
  claim 0 <= segment_at(after) - segment_at(before) <= 1
}

// The cloth starts before a thread's pattern does, and lasts until it has ended.
pub proof fn no_color_falls_off_an_end(cloth: Cloth, column: Place) {
  claim cloth.position(0, column) <= 0
  claim cloth.position(pick_count - 1, column) + steps_per_pick >= segment_count * steps_per_segment
}

fn segment_color(thread: Thread, segment: Int) -> Color {
  if 0 <= segment < segment_count { thread.colors[segment] } else { undyed }
}

// How many steps of a segment lie in the pick that starts at `position`.
spec fn overlap(position: Int, segment: Int) -> Int {
  start = max(position, segment * steps_per_segment)
  end = min(position + steps_per_pick, (segment + 1) * steps_per_segment)
  max(end - start, 0)
}

// A thread that's creeping fast can pass a segment without any pick lying wholly inside it.
const nearly_a_pick = steps_per_pick * 7 / 8

// Returns how the pick's length of thread that starts at `position` looks. Where two segments meet
// in it, the eye sees a mix of the two.
fn pick_color(thread: Thread, position: Position) -> Color {
  // It shows no color but those of the thread where it starts and ends.
  claim result.is_between(
    segment_color(thread, segment_at(position)),
    segment_color(thread, segment_at(position + steps_per_pick - 1)),
  )

  // A segment that fills the pick gives it its own color, and one that nearly does, nearly.
  claim every index, color in thread.colors {
    if overlap(position, index) == steps_per_pick { result == color }
  }

  claim every index, color in thread.colors {
    if overlap(position, index) >= nearly_a_pick { result.is_close_to(color) }
  }

  claim if position + steps_per_pick <= 0 or position >= segment_count * steps_per_segment {
    result == undyed
  }

  segment = segment_at(position)
  overhang = max(position.floor_mod(steps_per_segment) + steps_per_pick - steps_per_segment, 0)
  share = overhang * 100 / steps_per_pick
  segment_color(thread, segment).blend(segment_color(thread, segment + 1), share)
}

pub type Row = List<Color> where it.size == thread_count

// Returns a row of colors for every pick, including those that are still to be woven.
pub fn Cloth.rows(self) -> List<Row> {
  claim result.size == pick_count

  // A column shows one thread of the warp from top to bottom, and nothing else.
  claim every pick, row in result {
    every column, color in row {
      color == pick_color(Warp(@recipe).threads[column], @position(pick, column))
    }
  }

  dyed = Warp(@recipe)
  List.filled_by(pick_count, pick => {
    List.filled_by(
      thread_count,
      column => pick_color(dyed.threads[column], @position(pick, column)),
    )
  })
}

// Before it's woven, new slides move each thread down by just the change in its own bundle's, with
// the same colors.
pub proof fn threads_slide_with_their_bundle(
  recipe: Recipe,
  slides: Slides,
  column: Place,
  from: Pick,
  to: Pick,
) {
  spec bundle = recipe.across.locate(column).0
  claim if to - from == slides[bundle] - recipe.slides[bundle] {
    Cloth(Recipe { ..recipe, slides }).rows()[to][column] == Cloth(recipe).rows()[from][column]
  }
}

// However a thread was pulled, each of its colors can be seen in its column of the cloth.
pub proof fn every_color_shows(cloth: Cloth, column: Place, segment: Place) {
  claim any row in cloth.rows() {
    row[column].is_close_to(Warp(cloth.recipe).threads[column].colors[segment])
  }

  pick = cloth.pick_showing(column, segment, 0)
  prove cloth.rows()[pick][column].is_close_to(Warp(cloth.recipe).threads[column].colors[segment])
}

// The first pick from `from` on that a segment nearly fills.
spec fn Cloth.pick_showing(self, column: Place, segment: Place, from: Pick) -> Pick {
  require @position(from, column) + nearly_a_pick <= (segment + 1) * steps_per_segment
  claim overlap(@position(result, column), segment) >= nearly_a_pick
  decreases pick_count - from

  if overlap(@position(from, column), segment) >= nearly_a_pick { return from }
  @pick_showing(column, segment, from + 1)
}

// Returns a word for how far the threads strayed from their slid places, on the whole.
pub fn Cloth.character(self) -> Str {
  places = slid_places(@recipe)
  var strayed = 0
  for shifts in @picks {
    for column, shift in shifts { strayed += (Int(shift) - places[column]).abs() }
  }

  character_for(strayed / (pick_count * thread_count))
}

table character_for(average_shift: Int) -> Str {
  0..=9   => "feathered"
  10..=17 => "blurred"
  18..=28 => "misty"
  else    => "wild"
}
