// Folding, which turns the few cells of the tying frame into repeats and mirror images.
//
// The same folds work in both directions. Across the warp, a place is a thread and a cell is a
// bundle. Along it, a place is a short segment of a thread and a cell is a stretch of the bundle.

pub const cell_count = 12
pub const ply_count = 4
pub const place_count = cell_count * ply_count

// A column or a row of the tying frame.
pub type Cell = Int where 0 <= it < cell_count

// Tells apart the places that lie in one cell, and so are tied together.
pub type Ply = Int where 0 <= it < ply_count

// A position on the unfolded warp.
pub type Place = Int where 0 <= it < place_count

pub table Fold | title: Str   | layers: Int | is_mirrored: Bool {
  flat         | "unfolded"   | 1           | false
  mirror       | "mirror"     | 2           | true
  mirror_twice | "mirror × 2" | 4           | true
  repeat_two   | "repeat × 2" | 2           | false
  repeat_four  | "repeat × 4" | 4           | false
}

pub fn Fold.next(self) -> Fold { Fold.all[(Int(self) + 1) % Fold.all.size] }

// Returns where a place lies once the warp is folded.
pub fn Fold.locate(self, place: Place) -> (Cell, Ply) {
  layer_size = place_count / @layers
  plies_per_layer = ply_count / @layers
  layer = place / layer_size
  is_reversed = @is_mirrored and layer % 2 == 1
  offset = if is_reversed { layer_size - 1 - place % layer_size } else { place % layer_size }
  (offset / plies_per_layer, layer * plies_per_layer + offset % plies_per_layer)
}

// Folding never puts two places in the same spot.
pub proof fn places_stay_apart(fold: Fold, a: Place, b: Place) {
  claim if a != b { fold.locate(a) != fold.locate(b) }
}

// Every spot in the folded warp is filled.
pub proof fn no_spot_is_empty(fold: Fold, cell: Cell, ply: Ply) {
  claim any place in 0..place_count { fold.locate(place) == (cell, ply) }

  plies_per_layer = ply_count / fold.layers
  layer_size = place_count / fold.layers
  layer = ply / plies_per_layer
  offset = cell * plies_per_layer + ply % plies_per_layer
  is_reversed = fold.is_mirrored and layer % 2 == 1
  unfolded = layer * layer_size + if is_reversed { layer_size - 1 - offset } else { offset }
  prove 0 <= unfolded < place_count and fold.locate(unfolded) == (cell, ply)
}
