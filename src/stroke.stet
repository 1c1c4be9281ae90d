// Works out the baths and bindings that give some cells a brush's dips, and leave the rest theirs.
import arrays
import ./dye { Dye }
import ./fold { Cell, cell_count }
import ./recipe { Bath, Recipe, dips_at, tied_everywhere }

// Whether a stroke covers each cell of the frame, by stretch and then by bundle.
pub type Area = [[Bool; cell_count]; cell_count]

const nowhere: Area = [[false; cell_count]; cell_count]

// Returns what `at(bundle, stretch)` says of each cell.
fn grid(at: fn(Cell, Cell) -> Bool) -> Area {
  arrays.filled_by(stretch => arrays.filled_by(bundle => at(bundle, stretch)))
}

pub fn one_cell(bundle: Cell, stretch: Cell) -> Area {
  var area = nowhere
  area[stretch][bundle] = true
  area
}

// Returns a cell, and all that are joined to it, side to side, through cells with the same dips.
pub fn patch(baths: [Bath], bundle: Cell, stretch: Cell) -> Area {
  spread(one_cell(bundle, stretch), cells_with(baths, dips_at(baths, bundle, stretch)))
}

fn cells_with(baths: [Bath], dips: [Dye]) -> Area {
  grid((bundle, stretch) => dips_at(baths, bundle, stretch) == dips)
}

// Grows an area from side to side through the open cells, as far as it will go.
fn spread(start: Area, open: Area) -> Area {
  var area = start
  loop {
    wider = widened(area, open)
    if wider == area { return area }
    area = wider
  }
}

fn widened(area: Area, open: Area) -> Area {
  grid((bundle, stretch) => {
    area[stretch][bundle] or (open[stretch][bundle] and is_beside(area, bundle, stretch))
  })
}

// Unlike the cursor, this doesn't wrap round the frame.
fn is_beside(area: Area, bundle: Cell, stretch: Cell) -> Bool {
  (bundle > 0 and area[stretch][bundle - 1])
    or (bundle < cell_count - 1 and area[stretch][bundle + 1])
    or (stretch > 0 and area[stretch - 1][bundle])
    or (stretch < cell_count - 1 and area[stretch + 1][bundle])
}

// A bath in the new sequence, before the painted cells are tied or untied for it.
data Step {
  bath: Bath,
  old_index: Size?,  // none for a bath that the stroke adds
  is_used: Bool,     // whether it gives one of the brush's dips
}

// Returns the recipe after a stroke, and which of its baths is then the chosen one.
pub fn painted(recipe: Recipe, chosen: Size, area: Area, brush: [Dye]) -> (Recipe, Size) {
  require chosen < recipe.baths.size

  cells = cells_to_change(recipe.baths, area, brush)
  if cells == nowhere { return (recipe, chosen) }

  steps = plan(recipe.baths, brush)
  baths = steps.map(step => step.retied(cells))
  kept = without_idle(baths)
  place = steps.find_where(step => step.old_index == chosen) else panic("a plan has every old bath")
  (Recipe { ..recipe, baths: kept }, min(baths[..place].count(dyes_something), kept.size - 1))
}

// A cell that has the brush's dips already is left alone, whichever baths it has them from.
fn cells_to_change(baths: [Bath], area: Area, brush: [Dye]) -> Area {
  grid((bundle, stretch) => area[stretch][bundle] and dips_at(baths, bundle, stretch) != brush)
}

// Returns all the old baths in their order, among the fewest new ones that the brush needs.
fn plan(baths: [Bath], brush: [Dye]) -> List<Step> {
  allowed = allowed_baths(baths, brush)
  var steps = List<Step>(), next_bath: Size = 0, next_dip: Size = 0
  for dip, dye in brush {
    // If the earliest bath of this dye leaves too few for the later dips, so do all the others.
    at = next_bath + (baths[next_bath..].find_where(bath => bath.dye == dye) else continue)
    if not allowed[dip][next_bath] { continue }

    steps += passed_over(baths, next_bath, at) + added(brush[next_dip..dip])
    steps.push(Step { bath: baths[at], old_index: at, is_used: true })
    (next_bath, next_dip) = (at + 1, dip + 1)
  }

  steps + passed_over(baths, next_bath, baths.size) + added(brush[next_dip..])
}

fn passed_over(baths: [Bath], from: Size, to: Size) -> List<Step> {
  List.filled_by(to - from, n => Step {
    bath: baths[from + n],
    old_index: from + n,
    is_used: false,
  })
}

fn added(dyes: [Dye]) -> List<Step> {
  dyes.map(dye => {
    Step { bath: Bath { dye, bindings: tied_everywhere }, old_index: none, is_used: true }
  })
}

// `result[dip][from]` says whether that dip can take the first bath of its dye in `baths[from..]`,
// and still leave the fewest new baths to add. This is a longest common subsequence.
fn allowed_baths(baths: [Bath], brush: [Dye]) -> List<List<Bool>> {
  var allowed = List.filled(brush.size, List.filled(baths.size, false))

  // How many of the dips after this one can have old baths, from each bath on.
  var later = List.filled(baths.size + 1, 0)
  for dip, dye in reverse brush {
    var most = List.filled(baths.size + 1, 0), if_taken = 0
    for from, bath in reverse baths {
      if bath.dye == dye { if_taken = 1 + later[from + 1] }
      allowed[dip][from] = if_taken >= later[from]
      most[from] = max(if_taken, later[from])
    }

    later = most
  }

  allowed
}

fn Step.retied(self, cells: Area) -> Bath {
  bindings = grid((bundle, stretch) => {
    if cells[stretch][bundle] { not @is_used } else { @bath.bindings[stretch][bundle] }
  })

  Bath { dye: @bath.dye, bindings }
}

fn dyes_something(bath: Bath) -> Bool { bath.bindings != tied_everywhere }

// A recipe needs a bath, so the first stays if none of them dyes anything.
fn without_idle(baths: [Bath]) -> List<Bath> {
  kept = baths.filter(dyes_something)
  if kept.is_empty() { [baths[0]] } else { kept }
}
