// Saves lengths in a folder, each as a JSON file of its own that also holds its recipe.
import io
import json
import ./cloth { Cloth }
import ./name_order

const extension = ".json"

// `name` is the file's name without its extension.
pub data SavedLength { name: Text, cloth: Cloth }

// `problems` has a message for each file that couldn't be read as a length.
pub data Contents { lengths: List<SavedLength> = [], problems: List<Text> = [] }

type Unfinished {}

fn encode(cloth: Cloth) -> Text {
  claim json.try_decode<Cloth>(result) == cloth

  json.encode(cloth)
}

// Saves a length under the first name that's free, and returns that name.
pub fn save(folder: Path, cloth: Cloth) -> Text {
  // Nothing that's already there is replaced or removed.
  claim never uses files except [files.read, io.make_folders, io.save_new]

  // It writes this length and nothing else, and doesn't say that it has unless it has.
  claim before io.save_new(_, written, _) { written == encode(cloth).bytes }
  claim if succeeds { io.save_new returned _ }

  io.make_folders(folder)
  taken = Set.of(io.list_names(folder))
  contents = encode(cloth)
  var number = 0
  loop {
    number += 1
    name = "length-{number.zero_pad(3)}"
    file = name + extension
    if taken.has(file) { continue }

    // Another run may have taken the name since the folder was listed.
    io.save_new("{folder}/{file}", contents) catch io.Error { reason: :exists, .. } { continue }
    return name
  }
}

// Whether the file of that name would give this length back now. One that can't be read wouldn't.
pub fn holds(folder: Path, name: Str, cloth: Cloth) -> Bool {
  claim if result {
    any io.read(_, _) returned contents { decode(contents) returned cloth }
  }

  (decode(io.read("{folder}/{name}{extension}")) == cloth) catch _ { false }
}

// A folder that doesn't exist yet is empty. This fails if the folder can't be listed.
pub fn load(folder: Path) -> Contents {
  files = io.list_names(folder) catch io.Error { reason: :missing, .. } { return Contents {} }
  var contents = Contents {}
  for name in name_order.sorted(files.filter_map(file => file.strip_suffix(extension))) {
    file = name + extension
    cloth = decode(io.read("{folder}/{file}")) catch e {
      contents.problems.push(match e {
        io.Error(problem) => "{problem}"
        json.Error(problem) => "{file}: {problem}"
        Unfinished(_) => "{file}: part of the cloth is missing"
      })

      continue
    }

    contents.lengths.push(SavedLength { name, cloth })
  }

  contents
}

fn decode(contents: [u8]) -> Cloth {
  // Every length that can be saved comes back exactly, and no unfinished one gets in.
  claim every length: Cloth {
    if length.is_finished() and contents == encode(length).bytes { succeeds and result == length }
  }

  claim if succeeds { result.is_finished() }

  cloth = json.decode_saved<Cloth>(contents)
  if not cloth.is_finished() { fail Unfinished {} }
  cloth
}
