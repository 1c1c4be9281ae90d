# Ikat: threads dyed before weaving

A full-screen terminal toy. Tie bindings on folded bundles of thread, dip them in a sequence of dye baths, and send the warp to a loom that never stops. As the cloth grows, the threads creep out of line and feather the pattern's edges, and you keep them in hand with weights.

    stet build
    tmp/main            # saves lengths in ./cloth
    tmp/main scarves    # or in a folder that you name

It needs a terminal of at least 80 by 22, and looks best in 24-bit color. At 132 columns, the loom is shown beside the dye bench.

With 256 colors, a strong color keeps its hue to within 30 degrees, or 20 for one dye alone, and plain cotton and the nine dyes all differ. But some mixes must look alike: the palette's 91 swatches share 35 colors, and a dull mix may be gray. With 16 colors or none, cloth is drawn in just five shades, so many colors look alike, such as indigo and madder. A swatch's name still tells it apart, and a length is always saved in its true colors.

## Playing
Tab goes from room to room, `-` and `+` set the loom's pace, `s` saves the length that was finished last, `?` lists every key and `q` quits. `h`, `j`, `k` and `l` work as arrows.

- **Loom.** Eight weights hold six threads each, and the threads keep going slack or tight. Choose a weight with ← and → or `1` to `8`. Then ↑ adds a stone and ↓ takes one off. Keep them even for a fine feathered edge, or pull them out on purpose.
- **Dye bench.** Each column of the frame is a bundle, and each row is a stretch of it. A warp has 48 threads in 12 bundles, and a length has 108 picks. The cursor's cell lies between ▶ and ◀. Space ties or unties a cell for the chosen bath, and Shift with an arrow drags that along. `a` adds a bath, `[` and `]` choose one, and `d` changes its dye. `f` and `g` fold the warp across and along. `p` leafs through a pattern book, `u` undoes, and Enter sends the warp to the loom.
- **Painting.** At the bench, `v` switches between tying and painting. While you paint, the frame shows each cell's finished color, and the baths and bindings are worked out for you. A cell's *dips* are the dyes that reach it, in order, and the brush is such a list, which starts as plain cotton. `b` opens a palette, where the arrows move, Enter takes a swatch and Esc keeps the old brush. `e` picks up the dips of the cursor's cell. Space paints that cell, Shift with an arrow paints as you move, and `o` fills the patch of joined cells that have the same dips. A stroke uses the baths that are there, adds as few as it can, and removes any that are tied everywhere. One `u` undoes all of that, and the result is an ordinary recipe.
- **Sliding.** While you tie or paint, `z` slides the cursor's bundle one pick down the cloth and `Z` one pick up, as far as 4 either way. Its four threads all move the same way, whatever the folds, and the frame stays as it is. The preview shows the slides, and the line below it gives the cursor's. Each press is a step to undo, and slides are sent and saved with the recipe. On the loom, a thread creeps from its slid place, but never so far that its pattern leaves the length.
- **Shelf.** It starts with the saved lengths in alphabetical order, and every finished length comes here after them. `s` saves it with its recipe as a JSON file, and Enter takes the recipe back to the bench. You may rename the files. A name that's too long loses its middle to "…", so names that differ only in the middle can look alike.

For a first cloth of your own, press Tab, and `p` four times for a blank frame. Press Space and drag out a shape, which will stay white. Press `a` for a second bath, untie part of the shape to turn it pale blue, and press Enter.

Or paint it. On the blank frame, press `v` and `b`, and choose weld then woad, which makes green. Draw with Space and Shift-arrows, press `v` to see how it's tied, and press Enter.

For arrowheads, tie one straight row across the blank frame, and slide each bundle a little further than its neighbor.

## What's proved
No proof reaches the screen or the keys. So what's drawn, and that each key does the right thing to the right cell, weight or length, are only tested. Where a proof stops short in another way, its line ends by saying so.

- **Dye.** A stretch of thread takes color from just the baths in which it was unbound, in their order. One that's bound throughout stays undyed. Tying or untying a cell changes no other binding, in that bath or another. What one dip does to a color is only tested.
- **Painting.** A painted cell gets exactly the brush's dips, in order, and every other cell keeps its own. A swatch's color comes from its dips by the same rule as a thread's. A fill reaches just the cells that are joined to the cursor's, side to side, through the same dips. A stroke with nothing to do changes nothing. After any other, no bath is tied everywhere, unless it's the only bath. No edit or undo changes the brush. That a stroke always finishes, that it adds the fewest baths, where they go and which is then chosen are only tested, against a slow model.
- **Sliding.** Sliding changes just the cursor's bundle's slide, and only within 4 picks either way. It changes no bath or fold, and so no cell's dips. Replacing the recipe replaces its slides, and no other edit changes one. Before it's woven, each thread is moved by just its own bundle's slide, and keeps its colors, whatever the folds. That the book has no slides, and that a slide doesn't count as straying, are only tested.
- **Undo.** Each edit that changes the recipe, a whole stroke included, is one step, and undoing it gives back exactly the recipe and the chosen bath from before. An edit that changes nothing leaves no step.
- **Threads.** Every prepared thread appears exactly once across the cloth, whatever the folds. Which repeats and mirror images each fold makes is only tested.
- **Order of colors.** However a thread is slid and pulled, its colors keep their order, and none is jumped over or falls off an end. A pick shows only the color of the thread that lies in it, or a mix where two colors meet. Each of a thread's colors shows nearly pure in some pick: to within a seventh of the range of red, green and blue. The exact mix at a soft edge is only tested.
- **256 colors.** Every color has a stand-in among the 256, and it's the nearest one that keeps a strong color's hue within its limit. The sums that measure strength, hue and nearness, the limits themselves and the list of the terminal's colors are only tested, against a slow model.
- **Weaving.** A thread starts from its slid place, and at each pick it creeps toward where its own tension pulls it. The picks already woven stay as they were. From a length's first pick until its weight is first uneven, a thread lies within three quarters of a pick of its slid place. Tension drifts without warning, so even a well-tended thread can stray further. How it drifts is only tested.
- **Weights.** Changing a weight changes the pull on no threads but its own, and more stones pull those further, as far as the plain margin at the length's end allows. A weight that's uneven can always be moved a stone nearer to even. The loom never moves a stone by itself, even between lengths.
- **From bench to shelf.** The loom weaves the warps in the order that they were sent, each with the recipe that it was sent with. Every finished length goes to the shelf, which never changes or drops one. That nothing else in the program disturbs the loom or the shelf, and that a length's own recipe is what goes back to the bench, are only tested.
- **Saving.** A saved length reads back exactly, with its recipe. It's marked as saved only once the save has succeeded. If you save it again, its file is read back, and if that no longer holds it, it's written anew. The program only reads files and creates new ones, so it never replaces or removes one. Naming the files, and finding and ordering them at the next start, are only tested.
- **Quitting.** Just two things count as work that quitting would lose. One is a length that isn't marked as saved. The other is a recipe that's in neither the book nor the shelf, whether it's on the bench, was replaced there by another, is waiting or is on the loom. The mark is trusted, so a file that has gone since it was saved isn't noticed.

## What's only tested
As well as what's named above:
- **The screen.** Tests read the colors back, cell by cell, from the loom at every pick, the tying frame at every bath, the painting frame, all 91 swatches, the preview under every pair of folds and with slides, and the shelf as it unrolls and after a restart. They also try each room in shades, with a grain, and at widths from 78 to 135. With 256 colors, they compare each cell of each room with its 24-bit color.
- **The bench's other edits,** and that no key gets past the palette.
- **Notices:** that each stays for 6 seconds from what raised it, that a key does what a notice offers it for, for as long as it's offered, and that notices and the foot's hints are hidden behind every dialog.
- **The shelf's list:** its order, and that a name of any length keeps its ends and the shelf's word.
- **The disk:** several saves at once, a failing disk, files that are removed, renamed or damaged while the program runs, a power cut at each step of a save, and that a file from before there were slides keeps its colors.

## What's checked as it runs
A saved file is checked as it's read. One that's malformed or unfinished, or in which a thread jumps or a slide is beyond 4 picks, is reported and left alone. There's no checksum, so a change that leaves it a possible length isn't noticed.
