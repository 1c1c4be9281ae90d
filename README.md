# Ikat: threads dyed before weaving

A full-screen terminal toy. Tie bindings on folded bundles of thread, dip them in a sequence of dye baths, and send the warp to a loom that never stops. As the cloth grows, the threads creep out of line and feather the pattern's edges, and you keep them in hand with weights.

    stet build
    tmp/main            # saves lengths in ./cloth
    tmp/main scarves    # or in a folder that you name

It needs a terminal of at least 80 by 22, and looks best in 24-bit color. At 132 columns, the loom is shown beside the dye bench.

## Playing
Tab goes from room to room, `-` and `+` set the loom's pace, `s` saves a length, `?` lists every key and `q` quits. `h`, `j`, `k` and `l` work as arrows.

- **Loom.** Eight weights hold six threads each, and the threads keep going slack or tight. Choose a weight with ← and → or `1` to `8`. Then ↑ adds a stone and ↓ takes one off. Keep them even for a fine feathered edge, or pull them out on purpose.
- **Dye bench.** Each column of the frame is a bundle, and each row is a stretch of it. Space ties or unties a cell for the chosen bath, and Shift with an arrow drags that along. `a` adds a bath, `[` and `]` choose one, and `d` changes its dye. `f` and `g` fold the warp across and along. `p` leafs through a pattern book, `u` undoes, and Enter sends the warp to the loom.
- **Shelf.** Every finished length comes here. `s` saves it with its recipe as a JSON file, and Enter takes the recipe back to the bench.

For a first cloth of your own, press Tab, and `p` four times for a blank frame. Press Space and drag out a shape, which will stay white. Press `a` for a second bath, untie part of the shape to turn it pale blue, and press Enter.

## What's proved
- A stretch of thread takes color from just the baths in which it was unbound, in their order. One that's bound throughout stays undyed.
- Every prepared thread appears exactly once across the cloth, whatever the folds.
- Each pick lies further along a thread than the one before, no stretch is jumped over or falls off an end, and a pick shows only the colors of the thread that lies in it.
- The loom weaves the warps in the order that they were sent, each with the recipe that it was sent with.
- Changing a weight changes the pull on no threads but its own, and a weight that's uneven can always be moved a stone nearer to even.
- A length and its recipe read back from their JSON exactly. The compiler checks that saving only ever creates new files.

## What's only tested
How dyes mix, which repeats and mirror images each fold makes, how tension drifts and how far it moves the threads, the bench's edits and undo, the keys, and drawing the cloth on the screen. So are writing and finding the files, including several saves at once, a failing disk and a power cut.

A saved file is checked as it's read. One that's damaged, or in which a thread jumps, is reported and left alone.
