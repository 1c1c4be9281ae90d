// The shelf, which has every length that has come off the loom, the oldest first.
import ./cloth { Cloth }
import ./storage

// `saved_as` is the name of its file, once it has one.
pub data Length { cloth: Frozen<Cloth>, saved_as: Text? = none }

pub type Shelf { pub readonly lengths: List<Length> = [], pub readonly selected: Size = 0 }
  claim @selected < @lengths.size or @selected == 0
  // No length is ever changed, moved or dropped.
  claim every method {
    @lengths.size >= old @lengths.size
      and every index, length in old @lengths { @lengths[index].cloth == length.cloth }
  }
  // Only saving a length marks it as saved.
  claim every method except [save] {
    every index, length in old @lengths { @lengths[index].saved_as == length.saved_as }
  }

pub fn Shelf.new(saved: [storage.SavedLength]) -> Shelf {
  lengths = saved.map(length => Length { cloth: Frozen.of(length.cloth), saved_as: length.name })
  Shelf { lengths, selected: max(lengths.size - 1, 0) }
}

pub fn Shelf.add(edit self, take cloth: Cloth) {
  claim @lengths.size == old @lengths.size + 1
  claim @lengths.last() is some(added) and added.cloth.value == old cloth and added.saved_as is none

  @lengths.push(Length { cloth: Frozen.of(cloth) })
}

// Does nothing if there's no such length.
pub fn Shelf.select(edit self, index: Int) {
  if 0 <= index < @lengths.size { @selected = index }
}

// Returns none if the shelf is empty.
pub fn Shelf.current(self) -> read Length? { @lengths.get(@selected) }

// Saves a length unless it's saved already, and returns its name.
pub fn Shelf.save(edit self, index: Size, folder: Path) -> Text {
  require index < @lengths.size

  // It saves the length that was asked for, and only if that has no file yet.
  spec asked = (old @lengths)[index]
  claim before storage.save(_, cloth) { cloth == asked.cloth.value and asked.saved_as is none }

  // A length is marked as saved only once it has been.
  claim every at, was in old @lengths {
    @lengths[at].saved_as == was.saved_as or (at == index and storage.save returned _)
  }

  claim if succeeds { @lengths[index].saved_as == result }

  // It only gives a name that it has just written this length under, or just read it back from.
  claim if succeeds {
    (any storage.save(_, cloth) returned name { name == result and cloth == asked.cloth.value })
      or (any storage.holds(_, name, cloth) returned true {
        name == result and cloth == asked.cloth.value
      })
  }

  edit length = @lengths[index]
  name = length.saved_as else storage.save(folder, length.cloth)
  length.saved_as = name
  name
}

pub fn Shelf.unsaved_count(self) -> Int { @lengths.count(length => length.saved_as is none) }
