// How long a notice stays and what it offers, played by the keys and read off the screen.
import random
import system { FakeDisk }
import ./app { App }
import ./cloth { pick_count }
import ./player { Player, at_bench, back_tab, end_key, escape, home_key, smallest, up }
import ./storage

with Fs, Disk, FileInfo, FileControl = FakeDisk.new()

fn Player.has_notice(edit self) -> Bool { not @screen().contains("Tab next room") }

fn Player.is_foot_blank(edit self) -> Bool {
  @glyphs().last_items(2).all(line => line.all(glyph => glyph.char == ' '))
}

fn Player.expect_for_six_seconds(edit self, notice: Str) {
  @wait(5.9s)
  expect @screen().contains(notice)
  @wait(0.1s)
  expect not @screen().contains(notice) and @screen().contains("q quit")
}

test "a notice gives way to the keys again" {
  var player = Player()
  expect player.press("\tu").contains("There's nothing to undo.")
  player.wait_for_picks(16)
  expect player.screen().contains("q quit")
}

test "a save that fails again is reported for another 6 seconds" {
  var player = Player()
  Fs.files["cloth"] = []
  player.finish_length()
  expect player.press("s").contains("Not saved")
  player.wait(5.5s)
  _ = player.press("s")
  player.expect_for_six_seconds("Not saved")
}

test "having nothing to undo is reported for another 6 seconds if u is pressed again" {
  var player = at_bench("u")
  player.wait(3s)
  _ = player.press("u")
  player.expect_for_six_seconds("There's nothing to undo.")
}

test "a length that's finished while the last one's notice is up doesn't start it again" {
  var player = Player()
  player.finish_length()
  player.wait(4s)
  player.weave_lengths(1)
  player.wait(1.9s)
  expect player.screen().contains("A length has come off the loom")
  player.wait(0.1s)
  expect not player.has_notice()
}

test "a change of wording doesn't start a notice's time again" {
  var player = Player()
  expect player.press("\t\r").contains("+ hurries the loom")
  player.wait(1s)
  expect player.press("++--").contains("+ hurries the loom")
  expect not player.press("++").contains("+ hurries the loom")
  _ = player.press("--")
  player.wait(5s)
  expect player.screen().contains("q quit")
}

test "the opening notice goes for good once I leave the loom" {
  var player = Player()
  expect player.screen().contains("Keep the weights even")
  (away, back) = each(("\t", back_tab), (back_tab, "\t"))
  expect player.press(away).contains("q quit") and player.press(back).contains("q quit")
}

test "a report of files that were left off the shelf follows me from the loom" {
  var player = Player(saved: storage.Contents { problems: ["torn.json"] })
  _ = player.press("\t")
  player.expect_for_six_seconds("Left 1 file off the shelf.")
}

test "u isn't offered as the way back from a recipe that was on the bench already" {
  var player = at_bench(" \r")
  player.finish_lengths(2)
  expect not player.press("\t\r").contains("Press u to go back")
}

test "u isn't still offered as the way back once it has gone back" {
  var player = Player()
  expect player.press("\t p").contains("Press u to go back")
  expect not player.press("u").contains("Press u to go back")
}

test "an edit takes away the offer of u, but not the rest of the notice" {
  var player = Player()
  expect not player.press("\tp ").contains("u to go back")
  player.expect_for_six_seconds("From the pattern book: pomegranates.")
}

test "away from the bench a notice drops its offer of u, which returns if I do" {
  var player = at_bench(" ")
  tied = player.app.bench.draft
  _ = player.press("p")
  for is_at_bench in [false, false, true] {
    player.wait(1s)
    screen = player.press("\t")
    expect screen.contains("From the pattern book: pomegranates.")
    expect screen.contains("Press u to go back") == is_at_bench
  }

  if each(true, false) {
    expect player.press("u").contains("q quit") and player.app.bench.draft == tied
  } else {
    player.wait(2.9s)
    expect player.press("\t").contains("From the pattern book")
    player.wait(0.1s)
    expect player.screen().contains("q quit")
  }
}

test "s isn't offered for a new length while it would save an older one" {
  var player = Player()
  player.finish_length()
  _ = player.press("{back_tab}s")
  player.finish_length()
  expect player.screen().contains("A length has come off the loom")
  expect not player.screen().contains("where s saves it")
  expect player.screen().contains("press End and then s")
  expect player.press("{end_key}s").contains("Saved as length-002")
}

test "the quit question hides the hints and the notice, until it's answered" {
  var player = Player()
  player.finish_length()
  notice = "A length has come off the loom and onto the shelf, where s saves it."
  expect player.screen().contains(notice)
  expect player.press("q").contains("Quit, and lose these?") and player.is_foot_blank()
  player.wait(1s)
  expect player.press("n").contains(notice) and player.screen().contains("choose a weight")
  expect player.press("s").contains("Saved as length-001")
}

test "with no notice up, the quit question hides the hint for s" {
  var player = Player()
  player.finish_length()
  player.wait(6s)
  expect player.screen().contains("s save a length")
  expect not player.press("q").contains("s save a length")
}

test "the help hides the offer of u, which works again once it's closed" {
  var player = at_bench(" ", size: (80, 30))
  tied = player.app.bench.draft
  expect not player.press("p?").contains("u to go back") and player.is_foot_blank()
  player.wait(1s)
  expect player.press(escape).contains("Press u to go back")
  _ = player.press("u")
  expect player.app.bench.draft == tied
}

test "a notice's time runs out behind the help" {
  var player = at_bench(" p?", size: (80, 30))
  player.wait(7s)
  expect not player.press(escape).contains("pattern book") and not player.has_notice()
}

test "while the palette is open, no hint or notice offers one of the bench's keys" {
  var player = at_bench("v", size: smallest)
  for (keys, is_offered) in [("p", true), ("b", false), (escape, true), ("b", false)] {
    screen = player.press(keys)
    expect screen.contains("u to go back") == is_offered
    expect screen.contains("Enter weave") == is_offered
    expect screen.contains("z Z") == is_offered
  }

  // The notice's time runs out meanwhile.
  player.wait_for_picks(16)
  expect player.press(escape).contains("q quit")
}

test "whichever key opens a dialog, in any room, nothing is offered at the foot of the screen" {
  var start = Player(size: each((80, 30), (132, 50))), opened = 0
  start.finish_length()
  start.wait(each(0s, 6s))
  _ = start.press(each("", "\t", "\tp", "\tv", "\t\t"))
  for key in u8(' ')..=u8('~') {
    var player = copy start
    screen = player.press("{Char(key)}")
    if player.app.dialog is none { continue }
    opened += 1
    expect player.is_foot_blank() and not screen.contains("z Z bundle")
  }

  expect opened >= 2
}

// What raises a notice, rewords it or hides it. `is_combined` marks the acts that are tried in
// every order, which would take too long with them all.
table Act       | keys: Str | is_combined: Bool {
  next_room     | "\t"      | true
  older         | "k"       | true
  oldest        | home_key  | false
  tie           | " "       | true
  undo          | "u"       | true
  pattern       | "p"       | true
  enter         | "\r"      | true
  save          | "s"       | false
  faster        | "++"      | true
  slower        | "--"      | false
  last_pick     | ""        | false
  finish_length | ""        | true
  small_or_not  | ""        | false
}

fn Player.is_small(edit self) -> Bool { @screen().contains("The loom needs a terminal") }

fn Player.act(edit self, act: Act) {
  match act {
    :last_pick => @weave_picks(pick_count - 1 - @app.loom.cloth.picks.size)
    :finish_length => {
      // A length is only announced if no other notice is up.
      @app.board.hear(:time_ran_out)
      @weave_lengths(1)
    }
    :small_or_not => {
      size = if @is_small() { (80, 24) } else { (40, 10) }
      @session.resize(size)
    }
    else => {}
  }

  _ = @press(act.keys)
}

test "for as long as a notice offers a key, that key does what the notice says" {
  set_time_limit(120s)
  var player = Player()
  player.weave_lengths(2)
  _ = player.press("+" + each("", "\t", back_tab))
  var way_back = player.app.bench.draft
  for _ in 0..each(1..=3) {
    act = each(Act.all.filter(one => one.is_combined))
    before = player.app.bench.draft
    player.act(act)
    if act is :pattern | :enter and player.app.bench.draft != before { way_back = before }
  }

  screen = player.screen()
  if screen.contains("u to go back") {
    _ = player.press("u")
    expect player.app.bench.draft == way_back
  } else if screen.contains("Keep the weights even") {
    loads = player.app.loom.tension.loads
    _ = player.press(up)
    expect player.app.loom.tension.loads != loads and player.press("\t").contains("Tied for")
  } else if screen.contains("A length has come off") {
    _ = player.press(if screen.contains("End and then s") { "{end_key}s" } else { "s" })
    expect player.app.shelf.lengths.last() is some(newest) and newest.saved_as is not none
  } else if screen.contains("+ hurries") {
    pick_time = player.app.pace.pick_time
    _ = player.press("+")
    expect player.app.pace.pick_time < pick_time
  } else if player.app.notice_text() is some(notice) {
    // A notice that makes some other offer needs a case above.
    words = notice.words().map(word => word.trim_chars(ascii_set(".,")))
    expect not words.any(word => word is "Press" | "press" | "Tab" | "u" | "s" | "+" | "?")
  }
}

// Whether this act has a notice for an answer, wherever the player is now.
fn is_answered(app: App, act: Act, is_small: Bool) -> Bool {
  // A terminal that's too small shows no room, and takes none of a room's keys.
  if is_small { return act is :save | :finish_length }
  match act {
    :save | :finish_length => true
    :pattern => app.room is :bench
    :undo => app.room is :bench and app.bench.undo_count() == 0
    :enter => app.room is :bench or (app.room is :shelf and not app.shelf.lengths.is_empty())
    else => false
  }
}

test "whatever is done meanwhile, a notice stays for just 6 seconds from what raised it" {
  set_time_limit(120s)
  var player = Player(), rng = random.new(each(0..8)), is_small = false, time_left = 0s

  // If the notice tells of a recipe that was replaced, this many undos would bring that back.
  var way_back: Int? = none
  player.wait(6s)
  for _ in 0..240 {
    act = Act.all[rng.below(Act.all.size)]
    before = copy player.app
    player.act(act)
    if act is :small_or_not { is_small = not is_small }

    new_steps = player.app.bench.undo_count() - before.bench.undo_count()
    way_back = way_back.map(count => count + new_steps)
    if is_answered(before, act, is_small) {
      (time_left, way_back) = (6s, if new_steps > 0 { 1 } else { none })
    } else if way_back == 0 {
      (time_left, way_back) = (0s, none)
    }

    for _ in 0..rng.below(5) {
      expect is_small or player.has_notice() == (time_left > 0s)
      shelved = player.app.shelf.lengths.size
      player.session.advance(0.5s)
      _ = player.screen()
      time_left -= 0.5s
      if time_left <= 0s and player.app.shelf.lengths.size > shelved {
        (time_left, way_back) = (6s, none)
      }
    }
  }
}
