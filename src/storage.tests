import sim
import system { FakeDisk }
import tasks
import ./loom { Loom }
import ./patterns { Pattern }

with Fs, Disk, FileInfo, FileControl = FakeDisk.new()

fn woven(pattern: Pattern) -> Cloth {
  var loom = Loom(pattern.recipe(), 1)
  loop {
    if loom.advance() is some(length) { return length }
  }
}

test "lengths come back as they were saved, in order" {
  expect load("cloth") == Contents {}
  first = woven(:rain)
  second = woven(:arrows)
  expect save("cloth", first) == "length-001" and save("cloth", second) == "length-002"
  expect load("cloth") == Contents {
    lengths: [
      SavedLength { name: "length-001", cloth: first },
      SavedLength { name: "length-002", cloth: second },
    ],
  }
}

test "a file that isn't a length is reported, and is left alone" {
  good = encode(woven(:blank))
  bad = each(
    "shopping list",
    good.first_bytes(5000),
    good.replace("indigo", "neon"),
    good.replace(`"picks":[[`, `"picks":[[90,`),
    encode(Cloth(Pattern.rain.recipe())),
    `{"recipe":{"across":"flat","along":"flat","baths":[]},"picks":[]}`,
  )

  Fs.files["cloth/length-001.json"] = copy bad.bytes
  Fs.files["cloth/notes.txt"] = []
  expect save("cloth", woven(:rain)) == "length-002"
  contents = load("cloth")
  expect contents.lengths.size == 1 and contents.problems.size == 1
  expect contents.problems[0].starts_with("length-001.json: ")
  expect Fs.files["cloth/length-001.json"] == bad.bytes
}

test "a file in which a thread jumps backward is refused" {
  (before, some(picks)) = encode(woven(:blank)).cut_text(`"picks":[[`) else panic("it has no picks")
  (_, some(after)) = picks.cut(',') else panic("it has only one thread")
  Fs.files["cloth/edited.json"] = concat([before, `"picks":[[90,`, after])
  expect load("cloth").lengths.is_empty() and load("cloth").problems.size == 1
}

test "saves at the same time all get a file of their own" {
  lengths = [woven(:rain), woven(:arrows), woven(:blank)]
  names = tasks.map(lengths, length => save("cloth", length))
  saved = load("cloth").lengths
  expect saved.size == 3
  for index, name in names {
    expect saved.has(SavedLength { name, cloth: lengths[index] })
  }
}

test "whatever fails, a length is saved whole or not at all, and an earlier one is kept" {
  earlier = woven(:rain)
  later = woven(:blank)
  _ = save("cloth", earlier)
  is_saved = simulate(() => {
    _ = save("cloth", later) catch _ { return false }
    true
  })

  Disk.restart(Sim.below(9))
  contents = load("cloth")
  cloths = contents.lengths.map(length => length.cloth)
  expect contents.problems.is_empty()
  expect cloths == [earlier, later] or (not is_saved and cloths == [earlier])
}
