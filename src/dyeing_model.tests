// What the tests expect of dyeing. It stays apart from recipe.stet, so that no slip can change
// both.
import ./dye { Color, undyed }
import ./fold { Cell }
import ./recipe { Bath }

// The spec's first rule, written out apart from the code that the views call.
pub fn dyed(baths: [Bath], bundle: Cell, stretch: Cell) -> Color {
  var color = undyed
  for bath in baths.filter(bath => not bath.bindings.value[stretch][bundle]) {
    color = color.dipped(bath.dye)
  }

  color
}
