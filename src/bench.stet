// The dye bench, where a recipe is drafted: bindings are tied on a frame, for one bath at a time,
// or its cells are painted in their finished colors.
import ./dye { Dye }
import ./fold { Cell, cell_count }
import ./grid { nowhere }
import ./recipe { Bath, Recipe, Slide, dips_at, dyes_reaching }
import ./stroke { is_painted, is_tidy, one_cell, painted, patch }

// A recipe, and which of its baths the frame shows the bindings for.
pub data Draft { recipe: Recipe, bath: Size } where bath < recipe.baths.size

// A draft is set aside when another recipe takes its place, as opposed to being edited further.
data Earlier { draft: Frozen<Draft>, is_set_aside: Bool }

// `bundle` and `stretch` are the cursor, and `history` has the drafts that undo goes back to.
pub type Bench {
  pub readonly draft: Draft,
  pub readonly bundle: Cell = 0,
  pub readonly stretch: Cell = 0,
  pub readonly brush: List<Dye> = [],  // the dips that a painted cell gets
  history: List<Earlier> = [],
}
  claim every method except [load_brush, pick_up] { @brush == old @brush }
  claim every method except [apply, undo] {
    @draft.recipe == old @draft.recipe and @history == old @history
  }

pub type Edit =
  | toggle_binding
  // Moves the cursor, and ties or unties the cell that it reaches to match the one that it left.
  | carry(i8, i8)
  | paint
  // Moves the cursor, and paints the cell that it reaches.
  | paint_next(i8, i8)
  // Paints the cursor's cell, and all that are joined to it through cells with the same dips.
  | fill
  | invert_bindings
  | clear_bindings
  | change_dye(i8)
  | add_bath
  | remove_bath
  | move_bath(i8)
  | fold_across
  | fold_along
  // Slides the cursor's bundle this many picks further down, unless that's beyond the limit.
  | slide(i8)
  | start_from(Recipe)

pub fn Bench.new(take recipe: Recipe) -> Bench { Bench { draft: Draft { recipe, bath: 0 } } }

pub fn Draft.current(self) -> read Bath { @recipe.baths[@bath] }

pub fn Bench.move_cursor(edit self, across: i8, down: i8) {
  @bundle = (@bundle + across).floor_mod(cell_count)
  @stretch = (@stretch + down).floor_mod(cell_count)
}

pub fn Bench.choose_bath(edit self, steps: i8) {
  @draft.bath = (@draft.bath + steps).floor_mod(@draft.recipe.baths.size)
}

pub fn Bench.load_brush(edit self, take dips: List<Dye>) { @brush = dips }

pub fn Bench.pick_up(edit self) {
  claim @brush == dyes_reaching(@draft.recipe.baths, @bundle, @stretch)

  @brush = dips_at(@draft.recipe.baths, @bundle, @stretch)
}

// The drafts that undo goes back to, with the latest last.
spec fn Bench.past(self) -> [Draft] { @history.map(earlier => earlier.draft.value) }

pub fn Bench.apply(edit self, change: Edit) {
  // Tying or untying reaches only the cursor's cell, and only for the chosen bath.
  spec before = old @draft
  claim if change is :toggle_binding | :carry(_, _) {
    @draft.recipe.baths.size == before.recipe.baths.size
      and every index, bath in @draft.recipe.baths {
        every stretch in 0..cell_count {
          every bundle in 0..cell_count {
            bath.bindings.has(bundle, stretch)
                == before.recipe.baths[index].bindings.has(bundle, stretch)
              or (index == before.bath and stretch == @stretch and bundle == @bundle)
          }
        }
      }
  }

  // Space turns its cell over, and a drag copies the cell that it left.
  spec was_bound = before.current().bindings.has(old @bundle, old @stretch)
  claim if change is :toggle_binding {
    @draft.current().bindings.has(@bundle, @stretch) != was_bound
  }

  claim if change is :carry(_, _) {
    @draft.current().bindings.has(@bundle, @stretch) == was_bound
  }

  // A stroke gives its cells the brush's dips, and every other cell keeps its own.
  claim if change is :paint | :paint_next(_, _) {
    is_painted(before.recipe.baths, @draft.recipe.baths, one_cell(@bundle, @stretch), @brush)
  }

  claim if change is :fill {
    is_painted(
      before.recipe.baths,
      @draft.recipe.baths,
      patch(before.recipe.baths, @bundle, @stretch),
      @brush,
    )
  }

  // A stroke that has nothing to do changes nothing, and any other leaves no bath that's of no use.
  claim if change is :paint | :paint_next(_, _) | :fill {
    if dyes_reaching(before.recipe.baths, @bundle, @stretch) == @brush {
      @draft == before
    } else {
      is_tidy(@draft.recipe.baths)
    }
  }

  // A slide moves only the cursor's bundle, and only if that leaves it within 4 picks.
  claim if change is :slide(picks) {
    every bundle, was in before.recipe.slides {
      @draft.recipe.slides[bundle]
        == if bundle == old @bundle and -4 <= was + picks <= 4 { was + picks } else { was }
    }
  }

  // It changes no bath or fold, and so no cell's dips.
  claim if change is :slide(_) {
    @draft.recipe == Recipe { ..before.recipe, slides: @draft.recipe.slides }
      and @draft.bath == before.bath
  }

  // Another recipe brings its own slides, and every other edit leaves them alone.
  claim if change is :start_from(other) { @draft.recipe == other }
  claim if change is not :slide(_) | :start_from(_) { @draft.recipe.slides == before.recipe.slides }

  // Any change to the recipe is one step to undo, and an edit that changes nothing is none.
  claim if @draft.recipe == before.recipe {
    @past() == (old self).past()
  } else {
    @past() == (old self).past() + [before]
  }

  // A recipe that another replaces isn't forgotten.
  claim if change is :start_from(other) and other != before.recipe {
    @set_aside() == (old self).set_aside() + [before.recipe]
  } else {
    @set_aside() == (old self).set_aside()
  }

  var recipe = @draft.recipe, at = @draft.bath
  is_bound = @draft.current().bindings.has(@bundle, @stretch)
  match change {
    :toggle_binding => recipe.baths[at].bindings.set(@bundle, @stretch, not is_bound)
    :carry(across, down) => {
      @move_cursor(across, down)
      recipe.baths[at].bindings.set(@bundle, @stretch, is_bound)
    }
    :paint => (recipe, at) = painted(recipe, at, one_cell(@bundle, @stretch), @brush)
    :paint_next(across, down) => {
      @move_cursor(across, down)
      (recipe, at) = painted(recipe, at, one_cell(@bundle, @stretch), @brush)
    }
    :fill => (recipe, at) = painted(recipe, at, patch(recipe.baths, @bundle, @stretch), @brush)
    :invert_bindings => recipe.baths[at].bindings.invert()
    :clear_bindings => recipe.baths[at].bindings = nowhere
    :change_dye(steps) => recipe.baths[at].dye = recipe.baths[at].dye.rotated(steps)
    :add_bath => {
      // Bindings stay on from one bath to the next, until they're untied.
      recipe.baths.insert(at + 1, Bath { ..@draft.current(), dye: @draft.current().dye.rotated(1) })
      at += 1
    }
    :remove_bath => if recipe.baths.size > 1 {
      _ = recipe.baths.remove(at)
      at = min(at, recipe.baths.size - 1)
    }
    :move_bath(steps) => if 0 <= at + steps < recipe.baths.size {
      recipe.baths.swap(at, at + steps)
      at += steps
    }
    :fold_across => recipe.across = recipe.across.next()
    :fold_along => recipe.along = recipe.along.next()
    :slide(picks) => if Slide.of(recipe.slides[@bundle] + picks) is some(slide) {
      recipe.slides[@bundle] = slide
    }
    :start_from(other) => (recipe, at) = (other, 0)
  }

  if recipe != @draft.recipe {
    @history.push(Earlier { draft: Frozen.of(@draft), is_set_aside: change is :start_from(_) })
  }

  @draft = Draft { recipe, bath: at }
}

pub fn Bench.undo_count(self) -> Size { @history.size }

// Returns false if there's nothing to undo.
pub fn Bench.undo(edit self) -> Bool {
  claim result == ((old self).past().size > 0)
  claim if result { @past() + [@draft] == (old self).past() } else { self == old self }

  @draft = (@history.pop() else return false).draft.into_owned()
  true
}

// Returns the recipes that others have replaced, which only undo can bring back.
pub fn Bench.set_aside(self) -> List<Recipe> {
  @history.filter(earlier => earlier.is_set_aside).map(earlier => earlier.draft.recipe)
}
