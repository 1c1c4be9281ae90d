// A set of the frame's cells, such as those that are bound for a bath, or that a stroke covers.
import ./fold { Cell, cell_count }

// A cell is named by its bundle and then its stretch, like a column and a row on the screen. It's
// stored the other way round, since a saved file lists the frame row by row, so use the methods.
pub type Grid = distinct [[Bool; cell_count]; cell_count]

pub const nowhere = Grid([[false; cell_count]; cell_count])
pub const everywhere = Grid([[true; cell_count]; cell_count])

// Returns the cells for which `is_in(bundle, stretch)` is true.
pub fn cells_where(is_in: fn(Cell, Cell) -> Bool) -> Grid {
  var rows = nowhere.value
  for stretch in 0..cell_count {
    var row = [false; cell_count]
    for bundle in 0..cell_count { row[bundle] = is_in(bundle, stretch) }
    rows[stretch] = row
  }

  Grid(rows)
}

pub fn Grid.has(self, bundle: Cell, stretch: Cell) -> Bool {
  // Other claims speak of cells through this method, so this one pins down which cell it means.
  claim result == @value[stretch][bundle]

  @value[stretch][bundle]
}

pub fn Grid.set(edit self, bundle: Cell, stretch: Cell, is_in: Bool) {
  @value[stretch][bundle] = is_in
}

pub fn Grid.count(self) -> Int { @value.sum(row => row.count(is_in => is_in)) }

pub fn Grid.invert(edit self) {
  for edit row in @value {
    for edit is_in in row { is_in = not is_in }
  }
}
