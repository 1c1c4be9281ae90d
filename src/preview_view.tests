import system { FakeDisk }
import ./dye { Color, undyed }
import ./dyeing_model { dyed }
import ./fold { Fold }
import ./player { at_bench, exact, picks_in, smallest, to_cell }
import ./samples { speckled }

with Fs, Disk, FileInfo, FileControl = FakeDisk.new()

// Returns the stretch of a bundle that's this many picks below the top of an unslid pattern.
fn stretch_at(recipe: Recipe, bundle: Cell, pick: Int) -> Cell? {
  unslid = pick - recipe.slides[bundle]
  if 0 <= unslid < 96 { recipe.along.locate(unslid / 2).0 } else { none }
}

// Returns the picks that these segments of the warp would make if no thread crept.
fn unfolded(recipe: Recipe, first: Int, count: Size) -> List<List<Color>> {
  List.filled_by(2 * count, pick => List.filled_by(48, column => {
    bundle = recipe.across.locate(column).0
    dyed(recipe.baths, bundle, stretch_at(recipe, bundle, 2 * first + pick) else return undyed)
  }))
}

fn expect_true_preview(recipe: Recipe, cursor: (Cell, Cell), height: Int) {
  var player = at_bench(to_cell(cursor), exact, (80, height), recipe)

  // This is the preview, with its marks along the top and down the left.
  lines = player.glyphs()[1..height - 3].map(line => copy line[29..78])

  // It can show the 48 rows between the margins, and any other that a bundle is slid into.
  rows = List.filled_by(54, row => row - 3).filter(row => {
    0 <= row < 48 or recipe.slides.any(slide => 2 * row + 1 >= slide and 2 * row < 96 + slide)
  })

  count = min(lines.size - 1, rows.size)
  shown = picks_in(lines.map(line => copy line[1..]))
  marked = lines[1..][..count].map(line => line[0].char == '▸')

  // It may have scrolled, but it's one unbroken piece of the warp, with the cursor's stretch in it.
  expect marked.has(true)
  expect rows[..rows.size - count + 1].any(first => {
    stretches = List.filled_by(2 * count, pick => stretch_at(recipe, cursor.0, 2 * first + pick))
    marked == stretches.chunks(2).map(pair => pair.has(cursor.1))
      and shown == unfolded(recipe, first, count)
  })

  expect lines[0][1..].map(glyph => glyph.char == '▾')
    == List.filled_by(48, column => recipe.across.locate(column).0 == cursor.0)
}

test "the preview is the whole warp, right way up, whatever the folds" {
  expect_true_preview(speckled(each(Fold.all), each(Fold.all)), (2, 9), 60)
}

test "a short preview follows the cursor along the warp" {
  expect_true_preview(speckled(:mirror, each(Fold.all)), (5, each(0, 3, 7, 11)), 22)
}

test "the preview shows the ends of bundles that are slid into the margins" {
  recipe = Recipe {
    ..speckled(:mirror, each(Fold.flat, :mirror_twice)),
    slides: [-4, 4, -1, 3, 0, 0, 0, 0, 0, 0, 0, 0],
  }

  expect_true_preview(recipe, (each(0..5), each(0, 11)), each(22, 60))
}

test "a short preview holds still while a cell that's in sight slides" {
  var player = at_bench(to_cell((0, 5)), exact, smallest, speckled())
  neighbor = picks_in(player.glyphs()).map(row => row[1])
  for key in "ZZZZzzzzzzzz".chars {
    _ = player.press("{key}")
    expect picks_in(player.glyphs()).map(row => row[1]) == neighbor
  }
}

type Height = Int where 22 <= it <= 60

test "the preview is true to any recipe" (recipe: Recipe, cursor: (Cell, Cell), height: Height) {
  expect_true_preview(recipe, cursor, height)
}
