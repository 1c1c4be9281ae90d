// Works out the baths and bindings that give some cells a brush's dips, and leave the rest theirs.
import ./dye { Dye }
import ./fold { Cell, cell_count }
import ./grid { Grid, cells_where, everywhere, nowhere }
import ./recipe { Bath, Recipe, dips_at, dyes_reaching }

pub fn one_cell(bundle: Cell, stretch: Cell) -> Grid {
  claim every y in 0..cell_count {
    every x in 0..cell_count { result.has(x, y) == (x == bundle and y == stretch) }
  }

  var area = nowhere
  area.set(bundle, stretch, true)
  area
}

spec fn is_within(inner: Grid, outer: Grid) -> Bool {
  every stretch in 0..cell_count {
    every bundle in 0..cell_count { outer.has(bundle, stretch) or not inner.has(bundle, stretch) }
  }
}

// Whether the area has both or neither of any two open cells that are side by side.
spec fn is_closed(area: Grid, open: Grid) -> Bool {
  every a in 0..cell_count {
    every b in 1..cell_count {
      (if open.has(b - 1, a) and open.has(b, a) { area.has(b - 1, a) == area.has(b, a) })
        and (if open.has(a, b - 1) and open.has(a, b) { area.has(a, b - 1) == area.has(a, b) })
    }
  }
}

// Returns a cell, and all that are joined to it, side to side, through cells with the same dips.
pub fn patch(baths: [Bath], bundle: Cell, stretch: Cell) -> Grid {
  spec alike = cells_with(baths, dips_at(baths, bundle, stretch))
  claim result.has(bundle, stretch) and is_within(result, alike) and is_closed(result, alike)

  // It's the smallest such area, so it has no cell that isn't joined to the first.
  claim every other: Grid {
    if other.has(bundle, stretch) and is_closed(other, alike) { is_within(result, other) }
  }

  spread(one_cell(bundle, stretch), cells_with(baths, dips_at(baths, bundle, stretch)))
}

fn cells_with(baths: [Bath], dips: [Dye]) -> Grid {
  claim every stretch in 0..cell_count {
    every bundle in 0..cell_count {
      result.has(bundle, stretch) == (dyes_reaching(baths, bundle, stretch) == dips)
    }
  }

  cells_where((bundle, stretch) => dips_at(baths, bundle, stretch) == dips)
}

// Grows an area from side to side through the open cells, as far as it will go.
fn spread(start: Grid, open: Grid) -> Grid {
  proved require is_within(start, open)
  claim is_within(start, result) and is_within(result, open) and is_closed(result, open)
  claim every other: Grid {
    if is_within(start, other) and is_closed(other, open) { is_within(result, other) }
  }

  var area = start
  loop {
    invariant is_within(start, area) and is_within(area, open)
    invariant every other: Grid {
      if is_within(start, other) and is_closed(other, open) { is_within(area, other) }
    }

    wider = widened(area, open)
    if wider == area { return area }
    area = wider
  }
}

fn widened(area: Grid, open: Grid) -> Grid {
  claim every stretch in 0..cell_count {
    every bundle in 0..cell_count {
      result.has(bundle, stretch)
        == (area.has(bundle, stretch)
          or (open.has(bundle, stretch) and is_beside(area, bundle, stretch)))
    }
  }

  cells_where((bundle, stretch) => {
    area.has(bundle, stretch) or (open.has(bundle, stretch) and is_beside(area, bundle, stretch))
  })
}

// Unlike the cursor, this doesn't wrap round the frame.
fn is_beside(area: Grid, bundle: Cell, stretch: Cell) -> Bool {
  (bundle > 0 and area.has(bundle - 1, stretch))
    or (bundle < cell_count - 1 and area.has(bundle + 1, stretch))
    or (stretch > 0 and area.has(bundle, stretch - 1))
    or (stretch < cell_count - 1 and area.has(bundle, stretch + 1))
}

// A bath in the new sequence, before the painted cells are tied or untied for it.
data Step {
  bath: Bath,
  old_index: Size?,  // none for a bath that the stroke adds
  is_used: Bool,     // whether it gives one of the brush's dips
}

// Whether each cell of the area has exactly the brush's dips, and every other cell has kept its
// own.
pub spec fn is_painted(before: [Bath], after: [Bath], area: Grid, brush: [Dye]) -> Bool {
  every stretch in 0..cell_count {
    every bundle in 0..cell_count {
      dyes_reaching(after, bundle, stretch)
        == if area.has(bundle, stretch) { brush } else { dyes_reaching(before, bundle, stretch) }
    }
  }
}

pub spec fn is_tidy(baths: [Bath]) -> Bool {
  baths.size == 1 or every bath in baths { bath.bindings != everywhere }
}

// Returns the recipe after a stroke, and which of its baths is then the chosen one.
pub fn painted(recipe: Recipe, chosen: Size, area: Grid, brush: [Dye]) -> (Recipe, Size) {
  require chosen < recipe.baths.size
  claim is_painted(recipe.baths, result.0.baths, area, brush)
  claim result.0.across == recipe.across and result.0.along == recipe.along
  claim result.0.slides == recipe.slides
  claim result.1 < result.0.baths.size

  // A stroke that has nothing to do changes nothing, and any other leaves no bath that's of no use.
  claim if is_painted(recipe.baths, recipe.baths, area, brush) {
    result == (recipe, chosen)
  } else {
    is_tidy(result.0.baths)
  }

  cells = cells_to_change(recipe.baths, area, brush)
  if cells == nowhere { return (recipe, chosen) }

  steps = plan(recipe.baths, brush)
  baths = steps.map(step => step.retied(cells))
  kept = without_idle(baths)
  prove every stretch in 0..cell_count {
    every bundle in 0..cell_count {
      dyes_reaching(baths, bundle, stretch)
        == if cells.has(bundle, stretch) {
          brush
        } else {
          dyes_reaching(recipe.baths, bundle, stretch)
        }
    }
  } by {
    retying_gives_dips(steps, cells, bundle, stretch)
  }

  place = steps.find_where(step => step.old_index == chosen) else panic("a plan has every old bath")
  (Recipe { ..recipe, baths: kept }, min(baths[..place].count(dyes_something), kept.size - 1))
}

// A cell that has the brush's dips already is left alone, whichever baths it has them from.
fn cells_to_change(baths: [Bath], area: Grid, brush: [Dye]) -> Grid {
  claim every stretch in 0..cell_count {
    every bundle in 0..cell_count {
      result.has(bundle, stretch)
        == (area.has(bundle, stretch) and dyes_reaching(baths, bundle, stretch) != brush)
    }
  }

  cells_where(
    (bundle, stretch) => area.has(bundle, stretch) and dips_at(baths, bundle, stretch) != brush
  )
}

spec fn old_baths(steps: [Step]) -> [Bath] {
  steps.filter(step => step.old_index is not none).map(step => step.bath)
}

spec fn used_dyes(steps: [Step]) -> [Dye] {
  steps.filter(step => step.is_used).map(step => step.bath.dye)
}

spec fn new_baths_are_tied(steps: [Step]) -> Bool {
  every step in steps {
    step.old_index is not none or step.bath.bindings == everywhere
  }
}

// Returns all the old baths in their order, among the fewest new ones that the brush needs.
fn plan(baths: [Bath], brush: [Dye]) -> List<Step> {
  claim old_baths(result) == baths and used_dyes(result) == brush and new_baths_are_tied(result)

  allowed = allowed_baths(baths, brush)
  var steps = List<Step>(), next_bath: Size = 0, next_dip: Size = 0
  for dip, dye in brush {
    invariant next_bath <= baths.size and next_dip <= dip and new_baths_are_tied(steps)
    invariant old_baths(steps) == baths[..next_bath] and used_dyes(steps) == brush[..next_dip]

    // If the earliest bath of this dye leaves too few for the later dips, so do all the others.
    at = next_bath + (baths[next_bath..].find_where(bath => bath.dye == dye) else continue)
    if not allowed[dip][next_bath] { continue }

    steps += passed_over(baths, next_bath, at) + added(brush[next_dip..dip])
    prove old_baths(steps) == baths[..at] and used_dyes(steps) == brush[..dip]
    steps.push(Step { bath: baths[at], old_index: at, is_used: true })
    (next_bath, next_dip) = (at + 1, dip + 1)
  }

  steps + passed_over(baths, next_bath, baths.size) + added(brush[next_dip..])
}

fn passed_over(baths: [Bath], from: Size, to: Size) -> List<Step> {
  require from <= to <= baths.size
  claim old_baths(result) == baths[from..to]
    and used_dyes(result) == []
    and new_baths_are_tied(result)

  List.filled_by(to - from, n => Step {
    bath: baths[from + n],
    old_index: from + n,
    is_used: false,
  })
}

fn added(dyes: [Dye]) -> List<Step> {
  claim old_baths(result) == [] and used_dyes(result) == dyes and new_baths_are_tied(result)

  dyes.map(dye => {
    Step { bath: Bath { dye, bindings: everywhere }, old_index: none, is_used: true }
  })
}

// `result[dip][from]` says whether that dip can take the first bath of its dye in `baths[from..]`,
// and still leave the fewest new baths to add. This is a longest common subsequence.
fn allowed_baths(baths: [Bath], brush: [Dye]) -> List<List<Bool>> {
  var allowed = List.filled(brush.size, List.filled(baths.size, false))

  // How many of the dips after this one can have old baths, from each bath on.
  var later = List.filled(baths.size + 1, 0)
  for dip, dye in reverse brush {
    var most = List.filled(baths.size + 1, 0), if_taken = 0
    for from, bath in reverse baths {
      if bath.dye == dye { if_taken = 1 + later[from + 1] }
      allowed[dip][from] = if_taken >= later[from]
      most[from] = max(if_taken, later[from])
    }

    later = most
  }

  allowed
}

fn Step.retied(self, cells: Grid) -> Bath {
  claim result.dye == @bath.dye
  claim every stretch in 0..cell_count {
    every bundle in 0..cell_count {
      result.bindings.has(bundle, stretch)
        == if cells.has(bundle, stretch) {
          not @is_used
        } else {
          @bath.bindings.has(bundle, stretch)
        }
    }
  }

  bindings = cells_where((bundle, stretch) => {
    if cells.has(bundle, stretch) { not @is_used } else { @bath.bindings.has(bundle, stretch) }
  })

  Bath { dye: @bath.dye, bindings }
}

proof fn retying_gives_dips(steps: [Step], cells: Grid, bundle: Cell, stretch: Cell) {
  require new_baths_are_tied(steps)
  claim dyes_reaching(steps.map(step => step.retied(cells)), bundle, stretch)
    == if cells.has(bundle, stretch) {
      used_dyes(steps)
    } else {
      dyes_reaching(old_baths(steps), bundle, stretch)
    }

  if not steps.is_empty() {
    retying_gives_dips(steps[..steps.size - 1], cells, bundle, stretch)
  }
}

fn dyes_something(bath: Bath) -> Bool { bath.bindings != everywhere }

// A recipe needs a bath, so the first stays if none of them dyes anything.
fn without_idle(baths: [Bath]) -> List<Bath> {
  require not baths.is_empty()
  claim is_tidy(result)
  claim every stretch in 0..cell_count {
    every bundle in 0..cell_count {
      dyes_reaching(result, bundle, stretch) == dyes_reaching(baths, bundle, stretch)
    }
  } by {
    idle_baths_give_no_dips(baths, bundle, stretch)
  }

  kept = baths.filter(dyes_something)
  if kept.is_empty() { [baths[0]] } else { kept }
}

proof fn idle_baths_give_no_dips(baths: [Bath], bundle: Cell, stretch: Cell) {
  claim dyes_reaching(baths.filter(dyes_something), bundle, stretch)
    == dyes_reaching(baths, bundle, stretch)

  if not baths.is_empty() {
    idle_baths_give_no_dips(baths[..baths.size - 1], bundle, stretch)
  }
}
