// Plays the whole program in a Session, which runs the view with no terminal, and reads its screen.
import extra/term_ui as ui
import extra/tui { Frame, Style }
import ./app { App }
import ./cloth { Cloth, pick_count }
import ./dye { Color, rgb }
import ./fold { Cell }
import ./loom { Loom }
import ./patterns { Pattern }
import ./picture { Ink, lightness, on_screen, shade }
import ./recipe { Recipe }
import ./samples { speckled }
import ./storage
import ./view

// What a terminal sends for each key that isn't a character. Tab is "\t", and Enter is "\r".
pub const up = "\x1b[A"
pub const down = "\x1b[B"
pub const right = "\x1b[C"
pub const left = "\x1b[D"
pub const shift_down = "\x1b[1;2B"
pub const shift_right = "\x1b[1;2C"
pub const shift_left = "\x1b[1;2D"
pub const home_key = "\x1b[H"
pub const end_key = "\x1b[F"
pub const back_tab = "\x1b[Z"
pub const escape = "\x1b"
pub const ctrl_c = "\x03"

// At the bench, these leaf through the pattern book to its blank frame.
pub const to_blank = "pppp"

// Returns the keys that take the bench's cursor from where it starts to this bundle and stretch.
pub fn to_cell(cell: (Cell, Cell)) -> Text { "l".repeat(cell.0) + "j".repeat(cell.1) }

pub const smallest: (Int, Int) = (80, 22)

// This terminal is tall enough for the whole warp.
pub const tall: (Int, Int) = (80, 60)

pub data Player { app: App, session: ui.Session, ink: Ink }

// With no grain, the screen has the threads' exact colors.
pub const exact = Ink.color(0)

pub fn Player.new(
  ink: Ink = :shades,
  size: (Int, Int) = (80, 24),
  saved: storage.Contents = storage.Contents {},
) -> Player {
  var player = Player { app: App(1, saved), session: ui.Session(size), ink }
  _ = player.screen()
  player
}

// Starts at the loom, in exact color, with this recipe on it and nothing woven yet.
pub fn at_loom(recipe: Recipe = speckled(along: :flat), size: (Int, Int) = (80, 24)) -> Player {
  var player = Player(exact, size)
  player.app.loom = Loom(recipe, 1)
  player
}

// Starts at the bench with this recipe on it, and then presses the keys.
pub fn at_bench(
  keys: Str = "",
  ink: Ink = :shades,
  size: (Int, Int) = (80, 24),
  recipe: Recipe = Pattern.lozenges.recipe(),
) -> Player {
  var player = Player(ink, size)
  player.app.bench.apply(:start_from(recipe))
  _ = player.press("\t{keys}")
  player
}

fn Player.frame(edit self) -> Frame {
  Player { app, session, ink } = edit self
  session.render((edit provider) => with ui.View = edit provider {
    view.show(edit app, ink, "cloth")
  })
}

pub fn Player.screen(edit self) -> Text { @frame().text() }

// Returns the screen after these keys.
pub fn Player.press(edit self, keys: Str) -> Text {
  @session.send_keys(keys)
  @screen()
}

// Looks through the palette for the swatch of this name, and takes it.
pub fn Player.choose(edit self, name: Str) {
  _ = @press("b")
  for key in ("l".repeat(10) + "j").repeat(10).chars {
    if @press("{key}")
        .lines()
        .any(line => line.contains("Swatch") and line.contains("] {name}  ")) {
      _ = @press("\r")
      return
    }
  }

  panic("there's no such swatch")
}

pub fn Player.wait_for_picks(edit self, count: Size) {
  for _ in 0..count {
    @session.advance(@app.pace.pick_time)
    _ = @screen()
  }
}

const moment = 100ms

// Lets time pass a moment at a time, so that every timer goes off when it should.
pub fn Player.wait(edit self, time: Duration) {
  for _ in 0..time.ms() / moment.ms() {
    @session.advance(moment)
    _ = @screen()
  }
}

// Waits until the length that's on the loom comes off.
pub fn Player.finish_length(edit self) { @wait_for_picks(pick_count - @app.loom.cloth.picks.size) }

pub fn Player.finish_lengths(edit self, count: Size) {
  for _ in 0..count { @finish_length() }
}

// Weaves with no time passing and nothing drawn, which is much quicker than waiting.
pub fn Player.weave_picks(edit self, count: Size) {
  for _ in 0..count { @app.weave() }
}

pub fn Player.weave_lengths(edit self, count: Size) { @weave_picks(count * pick_count) }

// Returns whether q asks first. If it does, this answers no.
pub fn Player.is_asked_at_quit(edit self) -> Bool {
  is_asked = @press("q").contains("Quit, and lose these?")
  expect is_asked != @session.has_quit()
  if is_asked {
    expect not @press("n").contains("Quit,") and not @session.has_quit()
  }

  is_asked
}

// Returns what's in the player's folder.
pub fn saved_cloths() -> List<Cloth> { storage.load("cloth").lengths.map(length => length.cloth) }

pub data Glyph { char: Char, style: Style }

// Returns every cell of the screen, by line and then by column.
pub fn Player.glyphs(edit self) -> List<List<Glyph>> {
  frame = @frame()
  frame.runs().map(runs => {
    var line =
      runs.flat_map(run => run.text.char_list().map(char => Glyph { char, style: run.style }))
    line.grow_to(frame.columns, Glyph { char: ' ', style: Style {} })
    line
  })
}

pub fn Player.all_glyphs(edit self) -> List<Glyph> { @glyphs().flat_map(line => line) }

// Returns the cells that follow the last left-hand pointer, which is the palette's if that's open.
pub fn Player.after_pointer(edit self) -> List<Glyph> {
  glyphs = @all_glyphs()
  at = glyphs.find_last_where(glyph => glyph.char == '▶') else panic("there's no pointer")
  copy glyphs[at + 1..]
}

pub fn from_screen(color: tui.Color) -> Color {
  :rgb(red, green, blue) = color else panic("a thread is drawn in a color of its own")
  rgb(red, green, blue)
}

// Whether this is part of a solid block of that color.
pub fn Glyph.shows(self, color: Color, ink: Ink) -> Bool {
  match ink {
    :color(_) | :numbered => @style
      == Style { color: on_screen(color, ink), background: on_screen(color, ink) }
    :shades => "{@char}" == shade(lightness(color)) and @style == Style {}
  }
}

// Reads back all the cloth that these lines show in color, as a row of colors for each pick.
pub fn picks_in(lines: [List<Glyph>]) -> List<List<Color>> {
  var picks = List<List<Color>>()
  for line in lines {
    blocks = line.filter(glyph => glyph.char == '▀')
    if blocks.is_empty() { continue }
    picks.push(blocks.map(block => from_screen(block.style.color)))
    picks.push(blocks.map(block => from_screen(block.style.background)))
  }

  picks
}
