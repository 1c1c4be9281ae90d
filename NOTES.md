# Notes

## Rules that must always hold
1. A stretch of thread takes color only from the baths in which I left it unbound, in the order that I chose. That's so whether I tied it or painted it, so what I paint is what's woven.
2. Weaving may shift a thread, but it never changes the order of its colors, and none of them is lost.
3. Every thread that I prepared appears exactly once across the cloth.
4. Every warp that I send is woven, in the order that I sent them, just as it was when I sent it.
5. A weight pulls only its own threads, and I can always bring them back to an even tension.
6. A length that I save comes back as it was woven, with its recipe, even if I saved it before there were slides. Saving never overwrites another.
7. A cell that I paint gets exactly the brush's dips, in order, and every other cell keeps its own. A cell's dips are the dyes of the baths where it's unbound.
8. Undo gives me back exactly the recipe that I had.
9. Sliding a bundle moves no other bundle's threads, and changes no cell's dips.
10. A notice gets its full time, and never offers a key that won't do what it says.

## Other rules
### Dyeing and painting
- A dye mostly filters the color below it, and partly covers it, so the later of two baths shows more.
- A recipe has at least one bath, and there's no upper limit. A bath that `a` adds starts with the bindings of the one that was chosen.
- A stroke leaves alone a cell that has the brush's dips already.
- A stroke keeps the old baths in their order, and adds the fewest new ones, tied everywhere else. Each dip in turn takes the earliest old bath that still allows that fewest. New baths go just before the next old bath that the brush uses, or else at the end. Painted cells are unbound in just those baths.
- If a stroke leaves every bath tied everywhere, the first is the one that stays. The chosen bath stays chosen, or if it went, the next that remains, which may be one that the stroke added, or else the last.
- Only `b` and `e` change the brush, and only `v` switches between tying and painting. Neither the brush nor the mode is saved.
- The palette opens at the brush's swatch, or at plain cotton if the brush has more than two dips. Its arrows wrap round.
- The preview's marks follow the cursor's cell as it slides. The preview reaches into a margin only as far as a bundle is slid into it.

### Weaving
- A length has a margin of 6 picks of plain cotton at each end. A thread never shifts further than that, by its slide and its creep together. So one that's slid 4 down can creep only 2 further down, even though that can earn its length a milder word.
- A weight has 1 to 9 stones.
- A warp that's sent waits until the length on the loom is finished. An idle loom weaves its last recipe again.

### The shelf and its files
- Only a finished length can be saved. It takes the first free name from length-001.json on. The shelf calls a length unsaved again once another has taken its name.
- If the disk fails at the very end of a save, the program says "Not saved" and leaves the doubtful file alone, so trying again may make a second copy.
- A saved file that gives no slides has none. Its picks say where each thread lay, slide included, so editing a slide by hand changes the recipe, and moves nothing in that length.
- The shelf starts with every .json file in the folder, and the last of them is chosen. Its order ignores case and accents, compares numbers by value, and settles ties by exact spelling. Saving a length doesn't move it.
- If the folder is there but can't be listed, the program exits with 1.
- The shelf calls a length feathered, blurred, misty or wild, by how far its threads strayed from their slid places on average.
- A name that loses its middle keeps at least its first 7 and last 7 characters, and the shelf's word always shows whole. If wide characters leave no room for both, the entry runs onto another row.
- The shelf lists a recipe's first 7 baths, and says how many more there are. The bench has them all. The shelf also says how many bundles are slid, if any are.

### Quitting
- `q` doesn't ask about an earlier draft that I went on to edit.
- Ctrl-C, a signal or a closed terminal ends the program at once, and unsaved work is lost.

### Notices and dialogs
- While the palette, the help or the quit question is open, the loom keeps weaving and only that dialog's keys work. The hints at the foot of the screen, the line below the preview and any notice are hidden.
- A notice stays for 6 seconds from the key or event that raised it, even if it repeats the one that's up, unless a key raises another. Its time runs while it's hidden, as by a terminal that's too small, and a change of wording doesn't start it again.
- A length that's finished while a notice is up isn't announced, and doesn't start that notice again, even if it tells of the length before.
- The notice of a recipe from the book or the shelf offers `u` only at the bench, and while one `u` would bring back the recipe that it replaced. It goes once that has been done.
- The opening notice goes when I leave the loom.

### Colors
- A color is strong if the greatest and least of its red, green and blue are 48 or more apart. With 256 colors, a strong one is never gray. "One dye alone" is a single dip on plain cotton, or a bath's dot.
- Within README.md's limits on hue, a color is drawn as the nearest of the terminal's colors 16 to 255, by straight distance in red, green and blue. That goes for the cloth, the bare warp, both frames, the brush, the palette and the dots.
- With 16 colors or none, the painting frame, the brush and the palette are drawn in shades of gray, as cloth is. The tying frame then shows a shade only in the cursor's cell.
