// The shelf, which has every length that has come off the loom, the oldest first.
import ./cloth { Cloth }

pub data Length { cloth: Frozen<Cloth> }

pub type Shelf { pub readonly lengths: List<Length> = [], pub readonly selected: Size = 0 }
  claim @selected < @lengths.size or @selected == 0

pub fn Shelf.new() -> Shelf { Shelf {} }

pub fn Shelf.add(edit self, take cloth: Cloth) { @lengths.push(Length { cloth: Frozen.of(cloth) }) }

// Does nothing if there's no such length.
pub fn Shelf.select(edit self, index: Int) {
  if 0 <= index < @lengths.size { @selected = index }
}

// Returns none if the shelf is empty.
pub fn Shelf.current(self) -> read Length? { @lengths.get(@selected) }
