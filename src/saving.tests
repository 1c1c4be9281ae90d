// What s saves, and what the next start makes of the folder. storage.tests tries the disk itself.
import io
import json
import system { FakeDisk }
import ./cloth { pick_count }
import ./patterns { Pattern }
import ./player { Player, at_loom, back_tab, exact, picks_in, saved_cloths, tall, up }
import ./samples { pulled, speckled }
import ./storage

with Fs, Disk, FileInfo, FileControl = FakeDisk.new()

test "s saves the newest length, or at the shelf the chosen one, and only once" {
  var player = Player()
  expect player.press("s").contains("once it comes off the loom") and Fs.files.is_empty()
  player.wait_for_picks(2 * pick_count)
  expect player.press("ss").contains("Saved as length-001")
  expect player.press("{back_tab}{up}s").contains("Saved as length-002")

  shelved = player.app.shelf.lengths.map(length => length.cloth.value)
  expect saved_cloths() == shelved.reversed()
}

test "away from the shelf, s saves the newest length even if an older one is chosen" {
  var player = Player()
  player.finish_lengths(2)
  _ = player.press("{back_tab}{up}\ts")
  expect player.app.shelf.selected == 0
  expect saved_cloths() == [player.app.shelf.lengths[1].cloth.value]
}

test "a length from an earlier run isn't saved again, or asked about" {
  var player = Player()
  player.finish_length()
  _ = player.press("s")

  var later = Player(saved: storage.load("cloth"))
  expect later.press("s").contains("once it comes off the loom")
  expect later.press("{back_tab}s").contains("Saved as length-001") and Fs.files.size == 1
  expect not later.is_asked_at_quit()
}

test "a length that couldn't be saved stays on the shelf, to be tried again" {
  var player = Player()
  player.wait_for_picks(pick_count)
  Fs.free_bytes = 0
  expect player.press("s").contains("Not saved") and player.app.shelf.unsaved_count() == 1
  Fs.free_bytes = 1_000_000
  expect player.press("s").contains("Saved as length-001")
}

test "s saves a length again if its file has gone" {
  var player = at_loom()
  _ = player.press(back_tab)
  player.weave_lengths(1)
  expect player.press("s").contains("Saved as length-001")
  io.remove("cloth/length-001.json")
  expect player.press("s").contains("Saved as length-001")
  expect saved_cloths() == [player.app.shelf.lengths[0].cloth.value]
}

// What the player does at the shelf, and what someone else does to its folder meanwhile.
type Nth = Int where 0 <= it < 3
type Meddling = save(Nth) | remove(Nth) | damage(Nth) | rename(Nth, Nth)

fn file_for(number: Nth) -> Path { "cloth/length-00{number + 1}.json" }

test "whatever happens to the folder, s leaves its length in the file it names" (
  steps: List<Meddling>,
) {
  var player = at_loom()
  player.weave_lengths(3)
  _ = player.press("{back_tab}sksks")
  for step in steps {
    match step {
      :remove(number) => io.remove(file_for(number))
      :damage(number) => io.save(file_for(number), "[")
      :rename(from, to) => if io.exists(file_for(from)) { io.rename(file_for(from), file_for(to)) }
      :save(index) => {
        screen = player.press("kk{"j".repeat(index)}s")
        lengths = player.app.shelf.lengths
        name = lengths[index].saved_as else panic("it isn't marked as saved")
        expect screen.contains("Saved as {name}")
        expect storage.load("cloth").lengths
          .has(storage.SavedLength { name, cloth: lengths[index].cloth.value })
        expect lengths.count(length => length.saved_as == name) == 1
      }
    }
  }
}

// Saves an unslid length, puts `edited` in place of its slides, and starts the program again.
fn restarted_with(edit player: Player, edited: Str) -> Player {
  player.finish_length()
  _ = player.press("{back_tab}s")
  saved = Fs.files["cloth/length-001.json"].utf8_lossy()
  (head, some(tail)) =
    saved.cut_text(`,"slides":[0,0,0,0,0,0,0,0,0,0,0,0]`) else panic("it has no slides")
  Fs.write_file("cloth/length-001.json", head + edited + tail)
  Player(exact, tall, storage.load("cloth"))
}

test "a length from before there were slides looks the same, and comes to the bench with none" {
  var player = Player(exact, tall), later = restarted_with(edit player, "")
  expect not later.press("\tzz\t").contains("slid")
  shown = picks_in(later.glyphs())
  expect shown.size == 108 and shown == picks_in(player.glyphs())
  _ = later.press("\r")
  expect later.app.bench.draft.recipe == Pattern.lozenges.recipe()
}

test "a length with a slide of 5 picks is reported, and left off the shelf" {
  var player = Player(), later = restarted_with(edit player, `,"slides":[2,2,2,5,2,2,2,2,2,2,2,2]`)
  expect later.screen().contains("Left 1 file off the shelf. length-001.json")
  expect later.app.shelf.lengths.is_empty()
}

test "files that aren't whole lengths are counted, the first is named, and none is changed" {
  length = pulled(speckled(), [0])
  whole = json.encode(length)
  Fs.write_file("cloth/length-001.json", whole)
  Fs.write_file("cloth/a.json", whole.trim_suffix(",{json.encode(length.picks[107])}]}") + "]}")
  Fs.write_file("cloth/b.json", "[")
  files = copy Fs.files

  var player = Player(saved: storage.load("cloth"))
  expect player.screen()
    .contains("Left 2 files off the shelf. a.json: part of the cloth is missing")
  expect player.press(back_tab).contains("length-001") and player.app.shelf.lengths.size == 1
  expect Fs.files == files
}
