# Ikat: threads dyed before weaving

This is a full-screen terminal toy for making ikat cloth, whose pattern is dyed into its threads before they're woven. You tie up parts of the threads so that the dye can't reach them, dip them in a series of dye baths, and send them to a loom that never stops. As the cloth grows, the threads creep out of line and feather the pattern's edges, and you keep them in hand with weights. You can save each finished piece with the recipe that made it.

## The words it uses
- The **warp** is the 48 threads that run down the cloth, side by side. They're what you dye.
- A **pick** is one pass of the crosswise thread, which makes one row of cloth. A **length** is a finished piece of 108 picks.
- For dyeing, the warp is folded into 12 **bundles** of four threads, and each bundle has 12 **stretches**. The folds turn what you tie into repeats and mirror images.
- The **frame** shows the folded warp, with a column for each bundle and a row for each stretch. A **cell** is one stretch of one bundle.
- A **binding** keeps one bath's dye off a cell. A cell's **dips** are the dyes that do reach it, in order.
- A **recipe** is the folds, the baths with their bindings, and how far each bundle is slid along the cloth.

## Weave and save a first length
You need a terminal of at least 80 columns by 22 rows. Build the program, and start it:

    stet build
    tmp/main

It opens at the loom, which is already weaving a pattern from its book.

1. Press Tab to go to the dye bench.
2. Press `p` four times, to leaf through the pattern book to a blank frame with one bath of indigo.
3. Press Space to tie a cell, and then a capital `L` three times to drag the binding to the right. The bath now says "4 tied", and the preview shows white bars on blue.
4. Press Enter to dye the warp and send it to the loom.
5. Press `+` twice, so that the top line says "racing".
6. Wait ten seconds, while the loom finishes the length that it was weaving, and then yours. Waiting longer does no harm, since it goes on repeating yours.
7. Press `s`. The bottom line says "Saved as length-001, with its recipe."
8. Press `q`. It asks about the lengths that you didn't save, so press `y`.

Your length is now in `cloth/length-001.json`, and will be on the shelf the next time you start. To keep lengths in another folder, name it, as in `tmp/main scarves`.

## Playing
Tab goes from room to room, and `-` and `+` set the loom's pace. `s` saves the length that was finished last, and `?` lists every key. `q` quits, but asks first if that would lose work. `h`, `j`, `k` and `l` work as arrows, and their capitals as Shift with an arrow.

**At the loom,** eight weights hold six threads each, and the threads keep going slack or tight. Choose a weight with ← and →, or with `1` to `8`. Then ↑ adds a stone, and ↓ takes one off. Keep the weights even for a fine feathered edge, or pull them out on purpose.

**At the dye bench,** the cursor's cell lies between ▶ and ◀. Space ties or unties it for the chosen bath, and Shift with an arrow drags that along. `a` adds a bath, `[` and `]` choose one, and `d` changes its dye. `f` and `g` fold the warp across and along. `p` leafs through the pattern book, `u` undoes, and Enter sends the warp to the loom. For a second color, tie a shape, press `a`, and untie part of the shape.

**To paint instead of tying,** press `v` at the bench, and `v` again to go back. The frame then shows each cell's finished color, and the baths and bindings are worked out for you, as an ordinary recipe.
- The brush is a list of dips, and starts as plain cotton. `e` picks up the dips of the cursor's cell.
- `b` opens a palette, where the arrows move, Enter takes a swatch and Esc keeps the old brush. For green, take weld then woad.
- Space paints the cursor's cell, and Shift with an arrow paints as you move. `o` fills the patch of joined cells that have the same dips.
- Each of those is a *stroke*. It uses the baths that are there, adds as few as it can, and removes any that are tied everywhere. One `u` undoes all of that.

**To slide a bundle** one pick down the cloth, press `z` at the bench, or `Z` for one pick up. It goes as far as 4 either way, and its four threads all move the same way, whatever the folds. The frame stays as it is, but the preview shows the slides, and the line below that gives the cursor's. Slides are undone, sent and saved with the rest of the recipe. For arrowheads, tie one straight row across the blank frame, and slide each bundle a little further than its neighbor.

**The shelf** starts with the saved lengths in alphabetical order, and each length that's finished comes after them. Here `s` saves the chosen length, and Enter takes its recipe back to the bench. You may rename the files.

## Limits
- The program looks best in 24-bit color. At 132 columns, it shows the loom beside the dye bench.
- With 256 colors, a strong color keeps its hue to within 30 degrees, or 20 for one dye alone, and plain cotton and the nine dyes all differ. But some mixes must look alike: the palette's 91 swatches share 35 colors, and a dull mix may be gray.
- With 16 colors or none, cloth is drawn in just five shades, so many colors look alike, such as indigo and madder. A swatch's name still tells it apart, and a length is always saved in its true colors.
- Tension drifts without warning, so even a well-tended thread can stray more than three quarters of a pick.
- On the shelf, a name that's too long loses its middle to "…", so names that differ only in the middle can look alike.
- `q` trusts that a length which was saved still is. It doesn't notice a file that has gone or been damaged since.
- A saved file is checked each time that it's read. One that's malformed or unfinished, or in which a thread jumps or a slide is beyond 4 picks, is reported and left alone. There's no checksum, so a change that leaves it a possible length isn't noticed.

## What's proved
`stet prove` shows that these rules hold for every input. They're about the workshop behind the screen, since no proof reaches what's drawn or what a key does.

**Dyeing**
- A cell takes color from just the baths in which it was unbound, in their order. One that's bound throughout stays undyed.
- Tying or untying a cell changes no other binding, in any bath.
- Every prepared thread appears exactly once across the cloth, whatever the folds.

**Painting**
- A painted cell gets exactly the brush's dips, in order, and every other cell keeps its own.
- A fill reaches just the cells that are joined to the cursor's, side to side, through the same dips.
- A stroke with nothing to do changes nothing. After any other, no bath is tied everywhere, unless it's the only bath.
- A swatch's color comes from its dips by the same rule as a thread's.
- No edit or undo changes the brush.

**Sliding**
- Sliding changes just the slide of the cursor's bundle, and keeps it within 4 picks. It changes no bath or fold.
- A recipe that replaces another brings its own slides, and no other edit changes one.
- Before it's woven, a thread is moved by just its own bundle's slide, and keeps its colors.

**Undo**
- Each edit that changes the recipe is one step, even a whole stroke. An edit that changes nothing leaves no step.
- Undoing a step gives back exactly the recipe and the chosen bath from before it.

**Weaving**
- A thread starts from its slid place, and at each pick it creeps toward where its own tension pulls it. The picks already woven stay as they were.
- Until its weight is first uneven in a length, a thread lies within three quarters of a pick of its slid place.
- However a thread is slid and pulled, its colors keep their order, and none is jumped over or falls off an end.
- At each pick, a thread shows only its color there, or a mix where two of its colors meet.
- Each of a thread's colors shows nearly pure in some pick, to within a seventh of the range of red, green and blue.

**Weights**
- A weight pulls only its own threads. More stones pull them further, as far as the length's plain margin allows.
- An uneven weight can always be moved a stone nearer to even.
- The loom never moves a stone by itself, even between lengths.

**From the bench to the shelf**
- The loom weaves the warps in the order that they were sent, each with the recipe that it was sent with.
- Every finished length goes to the shelf, which never changes or drops one.

**Saving and quitting**
- A saved length reads back exactly, with its recipe.
- A length is marked as saved only once the save has succeeded.
- Saving a length again reads its file back, and writes a new one if that no longer holds it.
- The program never replaces or removes a file.
- Just two things count as work that quitting would lose. One is a length that isn't marked as saved. The other is a recipe that's in neither the book nor the shelf, whether it's on the bench, was replaced there by another, is waiting or is on the loom.

**256 colors**
- Every color has a stand-in among the 256, and it's the nearest one that keeps a strong color's hue within its limit.

## What's only tested
`stet test --thorough --scripts` tries all of these, but no proof covers them.

- **The keys.** Tests check that each key does the right thing to the right cell, weight or length, and that none gets past the palette.
- **The screen.** Tests read the colors back, cell by cell, from the loom, both frames, all 91 swatches, the preview and the shelf. They also try each room in shades, with a grain, with 256 colors, and at widths from 78 to 135.
- **Dyeing.** Tests check what one dip does to a color, which repeats and mirror images each fold makes, and the bench's other edits.
- **Painting.** A slow model checks that a stroke finishes, that it adds the fewest baths, where they go, and which is then chosen.
- **Sliding.** Tests check that the book's recipes have no slides, and that a slide doesn't count as straying.
- **Weaving.** Tests check how the tension drifts, and the exact mix where two colors meet.
- **The shelf.** Tests check that nothing else disturbs the loom or the shelf, and that a length's own recipe is what goes back to the bench. They also check the list's order, and that a long name keeps its ends.
- **Saving.** Tests check how files are named, and found at the next start, and that one from before there were slides keeps its colors. They try several saves at once, a failing disk, a power cut at each step, and files that are removed, renamed or damaged during a run.
- **256 colors.** A slow model checks the sums for strength, hue and nearness, the limits on hue, and the list of the terminal's colors.
- **Notices,** which are the messages on the bottom line. Tests check that each stays for 6 seconds, that a key does what a notice offers it for, and that every dialog hides the notice and the hints.
