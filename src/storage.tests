import sim
import system { FakeDisk }
import tasks
import ./dye { rgb }
import ./loom { Loom }
import ./patterns { Pattern }
import ./recipe { Recipe, Slides, no_slides }
import ./samples { next_length }

with Fs, Disk, FileInfo, FileControl = FakeDisk.new()

fn woven(pattern: Pattern, slides: Slides = no_slides) -> Cloth {
  var loom = Loom(Recipe { ..pattern.recipe(), slides }, 1)
  next_length(edit loom)
}

test "lengths come back as they were saved, in order" {
  expect load("cloth") == Contents {}
  first = woven(:rain)
  second = woven(:arrows)
  expect save("cloth", first) == "length-001" and save("cloth", second) == "length-002"
  expect load("cloth") == Contents {
    lengths: [
      SavedLength { name: "length-001", cloth: first },
      SavedLength { name: "length-002", cloth: second },
    ],
  }
}

test "a file that isn't a length is reported, and is left alone" {
  good = encode(woven(:blank))
  bad = each(
    "shopping list",
    good.first_bytes(5000),
    good.replace("indigo", "neon"),
    good.replace(`"picks":[[`, `"picks":[[90,`),
    encode(Cloth(Pattern.rain.recipe())),
    `{"recipe":{"across":"flat","along":"flat","baths":[]},"picks":[]}`,
  )

  Fs.files["cloth/length-001.json"] = copy bad.bytes
  Fs.files["cloth/notes.txt"] = []
  expect save("cloth", woven(:rain)) == "length-002"
  contents = load("cloth")
  expect contents.lengths.size == 1 and contents.problems.size == 1
  expect contents.problems[0].starts_with("length-001.json: ")
  expect Fs.files["cloth/length-001.json"] == bad.bytes
}

test "a file in which a thread jumps backward is refused" {
  (before, some(picks)) = encode(woven(:blank)).cut_text(`"picks":[[`) else panic("it has no picks")
  (_, some(after)) = picks.cut(',') else panic("it has only one thread")
  Fs.files["cloth/edited.json"] = concat([before, `"picks":[[90,`, after])
  expect load("cloth").lengths.is_empty() and load("cloth").problems.size == 1
}

test "slides come back with their recipe" {
  slides: Slides = [-4, -3, -2, -1, 0, 1, 2, 3, 4, 0, 0, 1]
  _ = save("cloth", woven(:rain, slides))
  expect load("cloth").lengths.map(length => length.cloth.recipe.slides) == [slides]
}

test "a file is reported and left alone unless each bundle has one slide within the limit" {
  bad = encode(woven(:blank))
    .replace(`"slides":[0,`, `"slides":[` + each("5,", "-5,", "1.5,", "", "0,0,"))
  Fs.write_file("cloth/edited.json", bad)
  contents = load("cloth")
  expect contents.lengths.is_empty() and contents.problems.size == 1
  expect contents.problems[0].starts_with("edited.json: ")
    and contents.problems[0].contains("slides")
  expect Fs.files["cloth/edited.json"] == bad.bytes
}

test "saves at the same time all get a file of their own" {
  lengths = [woven(:rain), woven(:arrows), woven(:blank)]
  names = tasks.map(lengths, length => save("cloth", length))
  saved = load("cloth").lengths
  expect saved.size == 3
  for index, name in names {
    expect saved.has(SavedLength { name, cloth: lengths[index] })
  }
}

test "whatever fails, a length is saved whole or not at all, and an earlier one is kept" {
  earlier = woven(:rain)
  later = woven(:blank)
  _ = save("cloth", earlier)
  is_saved = simulate(() => {
    _ = save("cloth", later) catch _ { return false }
    true
  })

  Disk.restart(Sim.below(9))
  contents = load("cloth")
  cloths = contents.lengths.map(length => length.cloth)
  expect contents.problems.is_empty()
  expect cloths == [earlier, later] or (not is_saved and cloths == [earlier])
}

test "a power cut at any point of a save damages nothing, and doesn't stop the next save" {
  earlier = woven(:rain)
  later = woven(:blank)
  _ = save("cloth", earlier)
  Fs.power_loss_after = each(0..=Fs.changes_tried)
  is_saved = (save("cloth", later) == "length-002") catch _ { false }

  Disk.restart(each(0..4))
  last = woven(:arrows)
  _ = save("cloth", last)
  contents = load("cloth")
  cloths = contents.lengths.map(length => length.cloth)
  expect contents.problems.is_empty()
  expect cloths == [earlier, later, last] or (not is_saved and cloths == [earlier, last])
}

test "a save takes the first free name, and the shelf goes by number" {
  for number in ["1000", "001", "999", "003"] {
    Fs.write_file("cloth/length-{number}.json", encode(woven(:blank)))
  }

  expect save("cloth", woven(:rain)) == "length-002"
  expect load("cloth").lengths.map(length => length.name)
    == ["length-001", "length-002", "length-003", "length-999", "length-1000"]
}

test "a name that can't be read is reported, and doesn't hide the lengths after it" {
  Fs.write_file("cloth/length-001.json/notes.txt", "this one is a folder")
  expect save("cloth", woven(:rain)) == "length-002"
  contents = load("cloth")
  expect contents.lengths.map(length => length.name) == ["length-002"]
  expect contents.problems.size == 1 and contents.problems[0].contains("length-001.json")
}

// A file holds no colors. They're worked out again from its recipe and its shifts, so a change to
// what those mean would alter every length that has been saved, and still pass a round trip.
test "a file that was saved earlier still gives the same cloth" {
  bare = "[false{",false".repeat(11)}]"
  knotted = "[false,true{",false".repeat(10)}]"
  pick = "[0,0,0,0,0,16,-8{",0".repeat(41)}]"
  Fs.files["cloth/old.json"] = concat([
    `{"recipe":{"across":"flat","along":"mirror","baths":[{"dye":"weld","bindings":[`,
    List.filled(12, bare).join(","),
    `]},{"dye":"indigo","bindings":[`,
    "{knotted},{List.filled(11, bare).join(",")}",
    `]}]},"picks":[`,
    List.filled(108, pick).join(","),
    `]}`,
  ])

  expect load("cloth").lengths[0].cloth.recipe.slides == [0; 12]
  rows = load("cloth").lengths[0].cloth.rows()
  (cotton, yellow, dark) = (rgb(244, 237, 212), rgb(241, 204, 62), rgb(32, 52, 59))
  expect rows.map(row => row[3])
    == List.filled(6, cotton) + List.filled(96, dark) + List.filled(6, cotton)

  // These three were tied. One is in line, the next a pick ahead and the last half a pick behind.
  expect rows[5][4..7] == [cotton, yellow, cotton]
  expect rows[10][4..7] == [dark, dark, rgb(137, 128, 61)]
  expect rows[101][4..7] == [yellow, cotton, yellow]
}
