import system { FakeDisk }
import ./player {
  Player, at_bench, back_tab, end_key, exact, from_screen, left, picks_in, saved_cloths, shift_down,
  smallest, to_blank, up,
}

with Fs, Disk, FileInfo, FileControl = FakeDisk.new()

test "a notice gives way to the keys again" {
  var player = Player()
  expect player.press("\tu").contains("There's nothing to undo.")
  player.wait_for_picks(16)
  expect player.screen().contains("q quit")
}

test "a terminal that's too small for every thread says so" {
  var player = Player()
  player.session.resize(each((79, 24), (80, 21)))
  expect player.screen().contains("needs a terminal of 80 by 22")
  player.session.resize((80, 22))
  expect player.screen().contains("╦{"═".repeat(48)}╦")
}

type Step = press(u8) | wait | resize(u8, u8)

// No key or resize touches the cloth, and only Enter at the bench changes the line of warps.
fn expect_work_is_kept(before: App, after: App, event: tui.Event?) {
  is_sent = before.room is :bench and before.dialog is none and event is some(:key(:enter, _))
  var waiting = copy before.loom.waiting
  if is_sent { waiting.push(before.bench.draft.recipe) }
  expect after.loom.waiting == waiting and after.loom.cloth == before.loom.cloth
  expect before.room is :loom or after.loom.tension.loads == before.loom.tension.loads
  expect after.shelf.lengths.map(length => length.cloth)
    == before.shelf.lengths.map(length => length.cloth)
}

test "any keys at any size leave the loom and the shelf sound" (steps: List<Step>) {
  var player = Player()

  // The first length is about to come off the loom.
  player.weave_picks(70)
  for step in steps {
    before = copy player.app
    var event: tui.Event? = none
    match step {
      :press(choice) => {
        events = player.session.active_events()
        event = events[choice % events.size]
        player.session.send_event(events[choice % events.size])
      }
      :wait => player.wait_for_picks(3)
      :resize(columns, rows) => player.session.resize((Int(columns), Int(rows) / 3))
    }

    _ = player.screen()
    if step is not :wait { expect_work_is_kept(before, player.app, event) }
    if player.session.has_quit() { break }
  }

  lengths = player.app.shelf.lengths
  expect lengths.all(length => length.cloth.is_finished())
  expect Fs.files.size == lengths.size - player.app.shelf.unsaved_count()
}

test "no width of terminal cuts a thread off" {
  var player = Player(exact)
  player.weave_lengths(1)
  _ = player.press(each("", "\t", "\tv", back_tab))
  for width in 78..=135 {
    player.session.resize((width, 22))
    widths = Set.of(picks_in(player.glyphs()).map(row => row.size)).keys()
    if width < 80 {
      expect widths.is_empty()
    } else if player.app.room is :bench and width >= 132 {
      // The preview is beside the loom's cloth, and goes on down past its weights. While
      // painting, it starts a line lower, below the brush.
      expect widths == if player.app.mode is :tying { [2 * 48, 48] } else { [48, 2 * 48] }
    } else {
      expect widths == [48]
    }
  }
}

test "u isn't offered as the way back from a recipe that was on the bench already" {
  var player = at_bench(" \r")
  player.finish_lengths(2)
  expect not player.press("\t\r").contains("Press u to go back")
}

test "s isn't offered for a new length while it would save an older one" {
  var player = Player()
  player.finish_length()
  _ = player.press("{back_tab}s")
  player.finish_length()
  expect player.screen().contains("A length has come off the loom")
  expect not player.screen().contains("where s saves it")
  expect player.screen().contains("press End and then s")
  expect player.press("{end_key}s").contains("Saved as length-002")
}

// These are the steps that bring up a notice, or change what its key would do.
type Errand = next_room | choose_older | tie | undo | pattern | enter | hurry | finish_length

test "for as long as a notice offers a key, that key does what the notice says" {
  set_time_limit(120s)
  var player = Player()
  player.weave_lengths(2)
  _ = player.press("+" + each("", "\t", back_tab))
  var way_back = player.app.bench.draft
  for _ in 0..each(1..=3) {
    errand = each(Errand.all)
    before = player.app.bench.draft
    _ = player.press(match errand {
      :next_room => "\t"
      :choose_older => "k"
      :tie => " "
      :undo => "u"
      :pattern => "p"
      :enter => "\r"
      :hurry => "+"
      :finish_length => {
        // A length is only announced if no other notice is up.
        player.app.notice = none
        player.weave_lengths(1)
        ""
      }
    })

    if errand is :pattern | :enter and player.app.bench.draft != before { way_back = before }
  }

  screen = player.screen()
  if screen.contains("u to go back") {
    _ = player.press("u")
    expect player.app.bench.draft == way_back
  } else if screen.contains("Keep the weights even") {
    loads = player.app.loom.tension.loads
    _ = player.press(up)
    expect player.app.loom.tension.loads != loads and player.press("\t").contains("Tied for")
  } else if screen.contains("A length has come off") {
    _ = player.press(if screen.contains("End and then s") { "{end_key}s" } else { "s" })
    expect player.app.shelf.lengths.last() is some(newest) and newest.saved_as is not none
  } else if screen.contains("+ hurries") {
    pick_time = player.app.pace.pick_time
    _ = player.press("+")
    expect player.app.pace.pick_time < pick_time
  } else if player.app.notice is some(notice) {
    // A notice that makes some other offer needs a case above.
    words = player.app.wording(notice).words().map(word => word.trim_chars(ascii_set(".,")))
    expect not words.any(word => word is "Press" | "press" | "Tab" | "u" | "s" | "+" | "?")
  }
}

test "u isn't still offered as the way back once it has gone back" {
  var player = Player()
  expect player.press("\t p").contains("Press u to go back")
  expect not player.press("u").contains("Press u to go back")
}
