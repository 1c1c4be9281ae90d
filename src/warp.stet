// A warp is the dyed threads, unfolded and laid side by side for the loom.
import ./dye { Color, undyed }
import ./fold { Cell, Ply, cell_count, place_count, ply_count }
import ./recipe { Recipe, after_dips, color_after, dyes_reaching }

pub const thread_count = place_count
pub const segment_count = place_count

// `bundle` and `ply` say which of the prepared threads this is. It has a color for each segment.
pub data Thread { bundle: Cell, ply: Ply, colors: [Color; segment_count] }

pub type Warp { pub readonly threads: [Thread; thread_count] }
  // Every prepared thread appears,
  claim every bundle in 0..cell_count {
    every ply in 0..ply_count {
      any thread in @threads { thread.bundle == bundle and thread.ply == ply }
    }
  }
  // and none appears twice.
  claim every a in 0..thread_count {
    every b in 0..a {
      @threads[a].bundle != @threads[b].bundle or @threads[a].ply != @threads[b].ply
    }
  }

// Folds, binds and dyes a warp as the recipe says, and then unfolds it.
pub fn Warp.new(recipe: Recipe) -> Warp {
  claim every column, thread in result.threads {
    (thread.bundle, thread.ply) == recipe.across.locate(column)
  }

  claim every thread in result.threads {
    every segment, color in thread.colors {
      color
        == after_dips(dyes_reaching(recipe.baths, thread.bundle, recipe.along.locate(segment).0))
    }
  }

  bundles = List.filled_by(cell_count, bundle => bundle_colors(recipe, bundle))
  var threads = [Thread { bundle: 0, ply: 0, colors: bundles[0] }; thread_count]
  for column in 0..thread_count {
    (bundle, ply) = recipe.across.locate(column)
    threads[column] = Thread { bundle, ply, colors: bundles[bundle] }
  }

  proof {
    prove every bundle in 0..cell_count {
      every ply in 0..ply_count {
        any column in 0..thread_count { recipe.across.locate(column) == (bundle, ply) }
      }
    } by {
      fold.no_spot_is_empty(recipe.across, bundle, ply)
    }
  }

  Warp { threads }
}

// A bundle's threads are tied and dipped together, so they all have these colors.
fn bundle_colors(recipe: Recipe, bundle: Cell) -> [Color; segment_count] {
  claim every segment, color in result {
    color == after_dips(dyes_reaching(recipe.baths, bundle, recipe.along.locate(segment).0))
  }

  stretches = List.filled_by(cell_count, stretch => color_after(recipe.baths, bundle, stretch))
  var colors = [undyed; segment_count]
  for segment in 0..segment_count { colors[segment] = stretches[recipe.along.locate(segment).0] }
  colors
}
