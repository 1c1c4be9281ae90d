// The page that explains the craft and lists every key.
import extra/term_ui as ui
import ./app { App }
import ./keys { is_typed, show_hints }
import ./picture { strong }

const introduction = """
  Tied thread keeps its color, and bare thread takes the bath's dye. Folds
  repeat and mirror what you tie. On the loom, uneven threads creep.
  """

pub fn show(edit app: App) {
  ui.dialog("help", "Threads Dyed Before Weaving", width: :fixed(78), () => {
    ui.text(introduction)
    heading("Loom")
    show_hints([
      ("←→ 1-8", "choose a weight"),
      ("↑", "add a stone if slack"),
      ("↓", "take one off if tight"),
    ])

    heading("Dye bench")
    show_hints([
      ("arrows", "move"),
      ("Space", "tie or untie"),
      ("Shift-arrow", "drag"),
      ("i", "invert"),
      ("c", "untie all"),
    ])
    show_hints([
      ("[ ]", "choose a bath"),
      ("d D", "change its dye"),
      ("a", "add"),
      ("x", "remove"),
      ("< >", "earlier, later"),
    ])
    show_hints([
      ("f", "fold across"),
      ("g", "fold along"),
      ("p", "pattern book, which ends in a blank"),
    ])
    show_hints([
      ("z Z", "slide a bundle down, up"),
      ("u", "undo"),
      ("Enter", "dye and send to the loom"),
    ])
    show_hints([("v", "paint in finished colors, or go back to tying. While you're painting:")])
    show_hints([
      ("b", "palette"),
      ("e", "pick up a cell's dips"),
      ("Space Shift-arrow", "paint"),
      ("o", "fill"),
    ])

    heading("Shelf")
    show_hints([
      ("↑↓ Home End", "choose"),
      ("←→", "unroll it"),
      ("Enter", "take its recipe to the bench"),
    ])

    heading("Anywhere")
    show_hints([
      ("Tab", "next room"),
      ("s", "save a length"),
      ("- +", "the loom's pace"),
      ("q", "quit"),
    ])
    show_hints([("h j k l", "arrows"), ("H J K L", "Shift-arrows"), ("Esc", "close this page")])
    if ui.is_pressed(:escape) or ui.is_pressed(:enter) or is_typed('?') or is_typed('q') {
      app.dialog = none
    }
  })
}

fn heading(title: Str) {
  ui.label("")
  ui.label(title, style: strong)
}
