# Notes

## Open questions
- Should a length that's finished while the last one's notice is up start that notice again? Only a racing loom finishes two within 6 seconds, and then the notice would hide the hints for good. So here it doesn't.

## Rules that must always hold
1. A stretch of thread takes color only from the baths in which I left it unbound, in the order that I chose.
2. Weaving may shift a thread, but it never changes the order of its colors, and none of them is lost.
3. Every thread that I prepared appears exactly once across the cloth.
4. Every warp that I send is woven, in the order that I sent them, just as it was when I sent it.
5. A weight pulls only its own threads, and I can always bring them back to an even tension.
6. A length that I save comes back as it was woven, with its recipe, and saving never overwrites another.
7. A cell that I paint gets exactly the brush's dips, in order, and every other cell keeps its own. A cell's dips are the dyes of the baths where it's unbound.
8. Painted color comes only from the baths where a stretch was unbound, so what I paint is what's woven.
9. Undo gives me back exactly the recipe that I had.
10. Sliding a bundle moves no other bundle's threads, and changes no cell's dips.
11. A length that I saved before there were slides looks just as it did.
12. A notice gets its full time, and never offers a key that won't do what it says.
13. What's done for 256 colors changes no length's look with 24-bit color or in shades, and no saved file.

## Other rules
- A warp has 48 threads in 12 bundles, and a length has 108 picks, of which 6 at each end are plain cotton. A thread never shifts further than that margin, by its slide and its creep together. So one that's slid 4 down can creep only 2 further down, even though that can earn its length a milder word.
- A slide belongs to a bundle, and moves all four of its threads the same way along their whole length, whatever the folds. Only `z` and `Z` change one, and a press beyond 4 picks leaves nothing to undo. The book's recipes have none.
- A thread starts from its slid place, and even tension holds it within three quarters of a pick of there.
- The preview's marks follow the cursor's cell as it slides. The preview reaches into a margin only as far as a bundle is slid into it.
- No dye bleeds under a binding. Where two colors of one thread meet inside a pick, the screen shows a mix of the two.
- A dye mostly filters the color below it, and partly covers it, so the later of two baths shows more.
- A recipe has at least one bath, and there's no upper limit. A bath that `a` adds starts with the bindings of the one that was chosen.
- A stroke leaves alone a cell that has the brush's dips already. If that's all of its cells, nothing changes, and there's nothing to undo.
- A stroke keeps the old baths in their order, and adds the fewest new ones, tied everywhere else. Each dip in turn takes the earliest old bath that still allows that fewest. New baths go just before the next old bath that the brush uses, or else at the end. Painted cells are unbound in just those baths.
- After a stroke, every bath that's tied everywhere goes. If that's all of them, the first stays. The chosen bath stays chosen, or if it went, the next that remains, which may be one that the stroke added, or else the last.
- The brush starts as plain cotton, and only `b` and `e` change it. Only `v` switches between tying and painting. Neither the brush nor the mode is saved.
- The palette opens at the brush's swatch, or at plain cotton if the brush has more than two dips. Its arrows wrap round.
- While the palette, the help or the quit question is open, the loom keeps weaving and only that dialog's keys work. The hints at the foot of the screen, the line below the preview and any notice are hidden.
- A weight has 1 to 9 stones, and stays as it is from one length to the next.
- A warp that's sent waits until the length on the loom is finished. Only a finished length can be saved.
- An idle loom weaves its last recipe again, and can't be stopped.
- Away from the shelf, `s` saves the length that was finished last. A length is saved as the first free name from length-001.json on, and again only if its file has gone, has changed or can't be read. The shelf calls a length unsaved again once another has taken its name.
- If the disk fails at the very end of a save, the program says "Not saved" and leaves the doubtful file alone, so trying again may make a second copy.
- A saved file has no checksum, so it can be edited by hand. One that gives no slides has none, and one with a slide beyond 4 picks is reported and left alone.
- A file's picks say where each thread lay, slide included. So editing a slide by hand changes the recipe, and moves nothing in that length.
- The shelf starts with every .json file in the folder, in alphabetical order. Case and accents are ignored, numbers are compared by value, and ties go by exact spelling. The last of them is chosen. Lengths that are finished later follow at the end, and saving one doesn't move it.
- If the folder is there but can't be listed, the program exits with 1.
- The shelf calls a length feathered, blurred, misty or wild, by how far its threads strayed from their slid places on average.
- `q` asks first if there's an unsaved length, or a recipe of your own that hasn't been woven. That includes one that a recipe from the book or the shelf has replaced on the bench, but not an earlier draft that you went on to edit.
- `q` doesn't read saved files back, so it doesn't ask about one that was removed or damaged while the program ran.
- Ctrl-C, a signal or a closed terminal ends the program at once, and unsaved work is lost.
- A notice stays for 6 seconds from the key or event that raised it, even if it repeats the one that's up, unless a key raises another. Its time runs while it's hidden, as by a terminal that's too small, and a change of wording doesn't start it again.
- A finished length isn't announced over another notice, even one of the length before.
- The notice of a recipe from the book or the shelf offers `u` only at the bench, and while one `u` would bring back the recipe that it replaced. It goes once that has been done.
- The opening notice goes when I leave the loom.
- A name that doesn't fit on the shelf loses its middle, and keeps at least its first 7 and last 7 characters. The shelf's word always shows whole. If wide characters leave no room for both, the entry runs onto another row.
- The shelf lists a recipe's first 7 baths, and says how many more there are. The bench has them all.
- The shelf says how many of a recipe's bundles are slid, if any are.
- A color is strong if the greatest and least of its red, green and blue are 48 or more apart. With 256 colors, a strong one is never gray, and keeps its hue to within 30 degrees. One dye alone, which is a single dip on plain cotton or a bath's dot, keeps it to within 20.
- Within those limits, a color is drawn as the nearest of the terminal's colors 16 to 255, by straight distance in red, green and blue. That goes for the cloth, the bare warp, both frames, the brush, the palette and the dots.
- With 16 colors or none, cloth, the painting frame, the brush and the palette are drawn in shades of gray. The tying frame then shows a shade only in the cursor's cell.
