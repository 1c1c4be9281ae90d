// The palette's swatches. Plain cotton has the top row to itself, and then each dye has a row: that
// dye alone, and that dye followed by each dye.
import ./dye { Dye }

// The number of rows, and of columns. Number 0 stands for no dip, and the rest for the dyes.
pub const line_count = Dye.all.size + 1

type Line = Int where 0 <= it < line_count

pub data Swatch { row: Line = 0, column: Line = 0 } where row > 0 or column == 0

pub fn row_size(row: Int) -> Int {
  if row == 0 { 1 } else { line_count }
}

// A brush of more than two dips has no swatch of its own, so the palette opens at plain cotton.
pub fn Swatch.for_brush(brush: [Dye]) -> Swatch {
  match brush {
    [only] => Swatch { row: Int(only) + 1 }
    [first, second] => Swatch { row: Int(first) + 1, column: Int(second) + 1 }
    else => Swatch {}
  }
}

pub fn Swatch.dips(self) -> List<Dye> {
  [@row, @column].filter(line => line > 0).map(line => Dye.all[line - 1])
}

pub fn Swatch.moved(self, across: i8, down: i8) -> Swatch {
  row = (@row + down).floor_mod(line_count)
  Swatch { row, column: (@column + across).floor_mod(row_size(row)) }
}
