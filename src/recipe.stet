// A recipe says how a warp is folded, how it's bound for each of its dye baths, and how far each
// bundle is then slid.
import ./dye { Color, Dye, undyed }
import ./fold { Cell, Fold, Place, cell_count }
import ./grid { Grid }

// `bindings` has the cells that are bound for this bath, which its dye doesn't reach.
pub data Bath { dye: Dye, bindings: Grid }

pub fn Bath.bound_count(self) -> Int { @bindings.count() }

// How many picks a bundle is slid down the cloth, once it's dyed and unfolded. Up is negative.
const max_slide = 4
pub type Slide = Int where -max_slide <= it <= max_slide
pub type Slides = [Slide; cell_count]

pub const no_slides: Slides = [0; cell_count]

// Files that were saved before there were slides rely on the default.
pub data Recipe { across: Fold, along: Fold, baths: List<Bath>, slides: Slides = no_slides }
  where not baths.is_empty(), "a recipe needs a bath"

// Returns the slide of the thread in this column, which is its bundle's.
pub fn Recipe.slide_at(self, column: Place) -> Slide { @slides[@across.locate(column).0] }

// The color of plain cotton that has been dipped in each of these dyes in turn.
pub spec fn after_dips(dyes: [Dye]) -> Color {
  last = dyes.last() else return undyed
  after_dips(dyes[..dyes.size - 1]).dipped(last)
}

// The same, for code to call.
pub fn color_of(dips: [Dye]) -> Color {
  claim result == after_dips(dips)

  var color = undyed
  for done, dye in dips {
    invariant color == after_dips(dips[..done])

    color = color.dipped(dye)
  }

  color
}

// The dyes of the baths in which this stretch of this bundle is unbound.
pub spec fn dyes_reaching(baths: [Bath], bundle: Cell, stretch: Cell) -> [Dye] {
  baths.filter(bath => not bath.bindings.has(bundle, stretch)).map(bath => bath.dye)
}

// Returns a cell's dips.
pub fn dips_at(baths: [Bath], bundle: Cell, stretch: Cell) -> List<Dye> {
  claim result == dyes_reaching(baths, bundle, stretch)

  baths.filter_map(bath => if bath.bindings.has(bundle, stretch) { none } else { bath.dye })
}

// Returns the color of one stretch of a bundle after these baths.
pub fn color_after(baths: [Bath], bundle: Cell, stretch: Cell) -> Color {
  claim result == after_dips(dyes_reaching(baths, bundle, stretch))

  // No dye gets under a binding that stays on throughout.
  claim if baths.all(bath => bath.bindings.has(bundle, stretch)) { result == undyed }

  color_of(dips_at(baths, bundle, stretch))
}
