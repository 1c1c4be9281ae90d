// The shelf, which has the lengths that were saved before, and then each that comes off the loom.
import ./cloth { Cloth }
import ./storage

// `saved_as` is the name of its file, once it has one.
pub data Length { cloth: Frozen<Cloth>, saved_as: Text? = none }

pub type Shelf { pub readonly lengths: List<Length> = [], pub readonly selected: Size = 0 }
  claim @selected < @lengths.size or @selected == 0
  // No length is ever changed, moved or dropped.
  claim every method {
    @lengths.size >= old @lengths.size
      and every index, length in old @lengths { @lengths[index].cloth == length.cloth }
  }
  // Only saving a length marks it as saved.
  claim every method except [save] {
    every index, length in old @lengths { @lengths[index].saved_as == length.saved_as }
  }

pub fn Shelf.new(saved: [storage.SavedLength]) -> Shelf {
  lengths = saved.map(length => Length { cloth: Frozen.of(length.cloth), saved_as: length.name })
  Shelf { lengths, selected: max(lengths.size - 1, 0) }
}

pub fn Shelf.add(edit self, take cloth: Cloth) {
  claim @lengths.size == old @lengths.size + 1
  claim @lengths.last() is some(added) and added.cloth.value == old cloth and added.saved_as is none

  @lengths.push(Length { cloth: Frozen.of(cloth) })
}

// Does nothing if there's no such length.
pub fn Shelf.select(edit self, index: Int) {
  if 0 <= index < @lengths.size { @selected = index }
}

// Returns none if the shelf is empty.
pub fn Shelf.current(self) -> read Length? { @lengths.get(@selected) }

// Saves a length unless its file still holds it, and returns its name.
pub fn Shelf.save(edit self, index: Size, folder: Path) -> Text {
  require index < @lengths.size

  // It saves the length that was asked for, and only if that has no file.
  spec asked = (old @lengths)[index]
  claim before storage.save(_, cloth) {
    cloth == asked.cloth.value and (asked.saved_as is none or storage.holds returned false)
  }

  // A length is marked as saved only once it has been, and not after a save of it has failed.
  claim if fails { @lengths[index].saved_as is none }
  claim if succeeds { @lengths[index].saved_as == result }

  // It only gives a name that it has just written this length under, or just read it back from.
  claim if succeeds {
    (any storage.save(_, cloth) returned name { name == result and cloth == asked.cloth.value })
      or (any storage.holds(_, name, cloth) returned true {
        name == result and cloth == asked.cloth.value
      })
  }

  // Another length loses its name only if this one has taken it.
  claim every at, was in old @lengths {
    at == index
      or @lengths[at].saved_as == was.saved_as
      or (succeeds and was.saved_as == result and @lengths[at].saved_as is none)
  }

  cloth = @lengths[index].cloth
  if @lengths[index].saved_as is some(name) and storage.holds(folder, name, cloth) { return name }

  @lengths[index].saved_as = none
  name = storage.save(folder, cloth)

  // The name was free, so any length that had it has lost its file.
  for edit length in @lengths {
    if length.saved_as == name { length.saved_as = none }
  }

  @lengths[index].saved_as = name
  name
}

pub fn Shelf.unsaved_count(self) -> Int { @lengths.count(length => length.saved_as is none) }
