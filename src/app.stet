// The whole workshop's state. This module knows nothing about the screen.
import ./bench { Bench }
import ./cloth { margin, pick_count }
import ./loom { Loom }
import ./notices { Board, Situation }
import ./palette { Swatch }
import ./patterns { Pattern }
import ./recipe { Recipe }
import ./shelf { Shelf }
import ./storage
import ./tension { Weight, weight_count }

pub table Room | title: Str {
  loom         | "Loom"
  bench        | "Dye bench"
  shelf        | "Shelf"
}

pub table Pace | pick_time: Duration {
  slow         | 1s
  steady       | 400ms
  brisk        | 150ms
  racing       | 40ms
}

// The loom has already been running for this many picks, so there's cloth to see from the start.
const head_start = margin + 30

const first_pattern = Pattern.lozenges

// What the bench's frame shows, and so what Space does to a cell.
pub type Mode = tying | painting

pub type Dialog = help | quit | palette(Swatch)

pub data App {
  room: Room = :loom,
  loom: Loom,
  pace: Pace = :steady,
  weight: Weight = 0,  // the one that the keys adjust
  bench: Bench,
  mode: Mode = :tying,
  pattern: Pattern = first_pattern,  // the page that the pattern book is open at
  shelf: Shelf,
  unrolled: Size = 0,  // how many lines of the shelf's length have gone off the top
  board: Board = Board(),
  dialog: Dialog? = none,
}

pub fn App.new(seed: u64, saved: storage.Contents) -> App {
  var app = App {
    loom: Loom(first_pattern.recipe(), seed),
    bench: Bench(first_pattern.recipe()),
    shelf: Shelf(saved.lengths),
  }

  for _ in 0..head_start { app.weave() }
  if saved.problems.first() is some(problem) {
    files = saved.problems.size.with_noun("file", "files")
    app.board.announce(:plain("Left {files} off the shelf. {problem}"))
  } else {
    app.board.announce(:opening)
  }

  app
}

// The recipe of every warp in its turn: those on the shelf, the one on the loom, and those in line.
spec fn App.warps(self) -> [Recipe] {
  @shelf.lengths.map(length => length.cloth.recipe) + [@loom.cloth.recipe] + @loom.waiting
}

pub fn App.weave(edit self) {
  // No warp is lost or overtaken on its way to the shelf. Only an idle loom adds one of its own.
  claim @warps() == (old self).warps()
    or (old @loom.waiting.is_empty() and @warps() == (old self).warps() + [old @loom.cloth.recipe])

  // The cloth grows by a pick, and goes to the shelf as it was woven when that's its last.
  spec woven = old @loom.cloth.picks
  claim if woven.size + 1 < pick_count {
    @loom.cloth.picks.size == woven.size + 1 and @shelf.lengths == old @shelf.lengths
  } else {
    @shelf.lengths.size == old @shelf.lengths.size + 1
      and @shelf.lengths.last() is some(length)
      and length.cloth.is_finished()
      and length.cloth.picks[..woven.size] == woven
      and length.saved_as is none
  }

  @shelf.add(@loom.advance() else return)

  // Someone who's looking through the shelf keeps their place.
  if @room is not :shelf { @shelf.select(@shelf.lengths.size - 1) }
  @board.announce(:length_finished)
}

// Returns the words of the notice that's up, if there is one.
pub fn App.notice_text(self) -> Text? {
  notice = try @board.notice
  notice.wording(Situation {
    is_at_bench: @room is :bench,
    undo_count: @bench.undo_count(),
    can_hurry: @pace is not :racing,
    would_save_newest: @length_to_save() == @shelf.lengths.size - 1,
  })
}

pub fn App.move_weight(edit self, steps: i8) { @weight = (@weight + steps).floor_mod(weight_count) }

pub fn App.change_pace(edit self, steps: i8) {
  if Pace.all.get(Int(@pace) + steps) is some(pace) { @pace = pace }
}

pub fn App.change_room(edit self, steps: i8) {
  @room = Room.all[(Int(@room) + steps).floor_mod(Room.all.size)]
  @board.hear(:room_changed)
}

pub fn App.switch_mode(edit self) {
  @mode = if @mode is :tying { :painting } else { :tying }
}

pub fn App.open_palette(edit self) { @dialog = :palette(Swatch.for_brush(@bench.brush)) }

pub fn App.undo(edit self) {
  if @bench.undo() {
    @board.hear(:undone(@bench.undo_count()))
  } else {
    @board.announce(:plain("There's nothing to undo."))
  }
}

// A recipe that's on the bench already leaves no step to undo.
fn App.start_from(edit self, recipe: Recipe, message: Str) {
  is_new = recipe != @bench.draft.recipe
  @bench.apply(:start_from(recipe))
  @board.announce(
    if is_new { :recipe_replaced(message, @bench.undo_count()) } else { :plain(message) }
  )
}

pub fn App.next_pattern(edit self) {
  @pattern = @pattern.next()
  @start_from(@pattern.recipe(), "From the pattern book: {@pattern.name}.")
}

pub fn App.send_draft(edit self) {
  claim @warps() == (old self).warps() + [old @bench.draft.recipe]

  @loom.send(@bench.draft.recipe)
  @board.announce(:sent(@loom.waiting.size))
}

pub fn App.reuse_recipe(edit self) {
  length = @shelf.current() else return
  @start_from(copy length.cloth.recipe, "That length's recipe is on the bench.")
  @room = :bench
}

// At the shelf that's the chosen length, and anywhere else the one that was finished last.
fn App.length_to_save(self) -> Size? {
  if @room is :shelf and not @shelf.lengths.is_empty() { return @shelf.selected }
  if @loom.previous is none { none } else { @shelf.lengths.size - 1 }
}

pub fn App.save(edit self, folder: Path) {
  index = @length_to_save() else {
    @board.announce(:plain("A length can be saved once it comes off the loom."))
    return
  }

  name = @shelf.save(index, folder) catch e {
    @board.announce(:plain("Not saved: {e}"))
    return
  }

  @board.announce(:plain("Saved as {name}, with its recipe."))
}

// Whether a recipe can be had again, from the pattern book or from a length on the shelf.
spec fn App.has_record_of(self, recipe: Recipe) -> Bool {
  (any pattern in Pattern.all { pattern.recipe() == recipe })
    or (any length in @shelf.lengths { length.cloth.recipe == recipe })
}

// Returns a line for each kind of work that quitting would lose.
pub fn App.unsaved_work(self) -> List<Text> {
  claim result.is_empty()
    == ((every length in @shelf.lengths { length.saved_as is not none })
      and @has_record_of(@bench.draft.recipe)
      and (every recipe in @bench.set_aside() { @has_record_of(recipe) })
      and @has_record_of(@loom.cloth.recipe)
      and (every recipe in @loom.waiting { @has_record_of(recipe) }))

  var work = List<Text>()
  unsaved = @shelf.unsaved_count()
  if unsaved > 0 {
    work.push("{unsaved.with_noun("unsaved length", "unsaved lengths")} on the shelf")
  }

  // The book's patterns are there at every start, and a shelved recipe is covered above.
  book = Pattern.all.map(pattern => pattern.recipe())
  unwoven = @loom.waiting + [@loom.cloth.recipe, @bench.draft.recipe] + @bench.set_aside()
  is_new = unwoven.any(recipe => {
    not book.has(recipe) and not @shelf.lengths.any(length => length.cloth.recipe == recipe)
  })

  if is_new { work.push("a recipe that hasn't been woven yet") }
  work
}
