// The bench's preview of the warp that its recipe would make. Marks on the edges point at every
// place that the cursor's cell unfolds and slides to.
import extra/term_ui as ui
import extra/tui { Frame }
import ./bench { Bench }
import ./cloth { Cloth, margin, picks_per_segment }
import ./fold { Cell, Place }
import ./loom_view { loom_width }
import ./picture { Ink, accent, picks_per_row, put_cloth }
import ./recipe { Recipe, Slide }
import ./warp { segment_count, thread_count }

// Rows of text, from `start` up to but not including `end`. Row 0 is the top of a pattern that
// isn't slid, so the rows of the top margin are negative.
data Rows { start: Int, end: Int }

fn Rows.size(self) -> Int { @end - @start }

pub fn show(bench: Bench, ink: Ink) {
  recipe = bench.draft.recipe
  slide = recipe.slides[bench.bundle]
  ui.canvas(width: :fixed(loom_width), (edit frame) => {
    // The top row and the left column are for the marks.
    height = frame.rows - 1
    if height < 1 { return }

    segments = segments_of(recipe, bench.stretch)
    shown = scrolled(extent(recipe), height, segments[0], slide)
    put_warp(edit frame, recipe, shown, ink)
    mark_threads(edit frame, recipe, bench.bundle)
    for segment in segments { mark_rows(edit frame, rows_of(segment, slide), shown) }
  })
}

// Returns the segments that a stretch unfolds to, from the top down. There's always at least one.
fn segments_of(recipe: Recipe, stretch: Cell) -> List<Place> {
  var segments = List<Place>()
  for segment in 0..segment_count {
    if recipe.along.locate(segment).0 == stretch { segments.push(segment) }
  }

  segments
}

// Returns the rows that a segment lies in. An odd slide leaves it across two.
fn rows_of(segment: Place, slide: Slide) -> Rows {
  first_pick = segment * picks_per_segment + slide
  last_pick = first_pick + picks_per_segment - 1
  Rows { start: first_pick.floor_div(picks_per_row), end: last_pick.floor_div(picks_per_row) + 1 }
}

// Returns all the rows that the preview can show. A margin is left out, except where a bundle is
// slid into it.
fn extent(recipe: Recipe) -> Rows {
  var furthest_up: Slide = 0, furthest_down: Slide = 0
  for slide in recipe.slides {
    (furthest_up, furthest_down) = (min(furthest_up, slide), max(furthest_down, slide))
  }

  Rows { start: rows_of(0, furthest_up).start, end: rows_of(segment_count - 1, furthest_down).end }
}

// Returns the part of `whole` to show, which has this segment in sight. So that Z is seen to move
// the bundle and not the rest, it's centered on where the segment would lie unslid, and it enters
// the top margin only if it has to.
fn scrolled(whole: Rows, height: Int, segment: Place, slide: Slide) -> Rows {
  size = min(height, whole.size())
  centered = max(rows_of(segment, 0).start - size / 2, 0)
  latest = min(rows_of(segment, slide).start, whole.end - size)
  start = min(centered, latest)
  Rows { start, end: start + size }
}

fn put_warp(edit frame: Frame, recipe: Recipe, shown: Rows, ink: Ink) {
  picks = Cloth(recipe).rows()
  (from, to) = (margin + shown.start * picks_per_row, margin + shown.end * picks_per_row)
  put_cloth(edit frame, 1, 1, picks[from..to], ink)
}

fn mark_threads(edit frame: Frame, recipe: Recipe, bundle: Cell) {
  for column in 0..thread_count {
    if recipe.across.locate(column).0 == bundle { frame.put(1 + column, 0, "▾", accent) }
  }
}

fn mark_rows(edit frame: Frame, marked: Rows, shown: Rows) {
  for row in max(marked.start, shown.start)..min(marked.end, shown.end) {
    frame.put(0, 1 + row - shown.start, "▸", accent)
  }
}
