import system { FakeDisk }
import ./patterns { Pattern }
import ./player { Player, at_bench, back_tab, exact, picks_in }

with Fs, Disk, FileInfo, FileControl = FakeDisk.new()

test "a terminal that's too small for every thread says so" {
  var player = Player()
  player.session.resize(each((79, 24), (80, 21)))
  expect player.screen().contains("needs a terminal of 80 by 22")
  player.session.resize((80, 22))
  expect player.screen().contains("╦{"═".repeat(48)}╦")
}

test "a terminal that's too small takes none of a room's keys" {
  var player = at_bench()
  player.session.resize((60, 20))
  expect player.screen().words().list().join(" ")
    == "The loom needs a terminal of 80 by 22, and this is 60 by 20."

  _ = player.press(" p\r")
  player.session.resize((80, 24))
  expect player.screen().contains("Tied for weld")
  expect player.app.bench.draft.recipe == Pattern.lozenges.recipe()
  expect player.app.loom.waiting.is_empty()
  expect player.press("u").contains("There's nothing to undo.")
  expect not player.is_asked_at_quit()
}

type Step = press(u8) | wait | resize(u8, u8)

// No key or resize touches the cloth, and only Enter at the bench changes the line of warps.
fn expect_work_is_kept(before: App, after: App, event: tui.Event?) {
  is_sent = before.room is :bench and before.dialog is none and event is some(:key(:enter, _))
  var waiting = copy before.loom.waiting
  if is_sent { waiting.push(before.bench.draft.recipe) }
  expect after.loom.waiting == waiting and after.loom.cloth == before.loom.cloth
  expect before.room is :loom or after.loom.tension.loads == before.loom.tension.loads
  expect after.shelf.lengths.map(length => length.cloth)
    == before.shelf.lengths.map(length => length.cloth)
}

test "any keys at any size leave the loom and the shelf sound" (steps: List<Step>) {
  var player = Player()

  // The first length is about to come off the loom.
  player.weave_picks(70)
  for step in steps {
    before = copy player.app
    var event: tui.Event? = none
    match step {
      :press(choice) => {
        events = player.session.active_events()
        event = events[choice % events.size]
        player.session.send_event(events[choice % events.size])
      }
      :wait => player.wait_for_picks(3)
      :resize(columns, rows) => player.session.resize((Int(columns), Int(rows) / 3))
    }

    _ = player.screen()
    if step is not :wait { expect_work_is_kept(before, player.app, event) }
    if player.session.has_quit() { break }
  }

  lengths = player.app.shelf.lengths
  expect lengths.all(length => length.cloth.is_finished())
  expect Fs.files.size == lengths.size - player.app.shelf.unsaved_count()
}

test "no width of terminal cuts a thread off" {
  var player = Player(exact)
  player.weave_lengths(1)
  _ = player.press(each("", "\t", "\tv", back_tab))
  for width in 78..=135 {
    player.session.resize((width, 22))
    widths = Set.of(picks_in(player.glyphs()).map(row => row.size)).keys()
    if width < 80 {
      expect widths.is_empty()
    } else if player.app.room is :bench and width >= 132 {
      // The preview is beside the loom's cloth, and goes on down past its weights. While
      // painting, it starts a line lower, below the brush.
      expect widths == if player.app.mode is :tying { [2 * 48, 48] } else { [48, 2 * 48] }
    } else {
      expect widths == [48]
    }
  }
}
