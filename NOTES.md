# Notes

## Open questions
- The spec's loom "keeps working", but it doesn't say on what once it has woven all that was sent. Here it weaves a fresh warp from the last recipe, and it can't be stopped. So unsaved repeats pile up on the shelf, and `q` asks about them. Should it wait for a new warp instead?
- If the disk fails at the very end of a save, the program says "Not saved" although a whole file may be there, and trying again makes a second copy. Should it tidy that up? Here it doesn't, since it can't trust the first copy and never removes a file.
- Should `q` read the saved files back first? Here only `s` does, so if a length's file is removed or damaged while the program runs, `q` doesn't ask about it. Checking would also ask about every file that was moved on purpose.
- Should Ctrl-C ask as `q` does, and should a signal or a closed terminal save anything? Here they end the program at once, and unsaved work is lost.
- Should a saved file have a checksum? Here it has none, so a file can be edited by hand, and damage that leaves a possible length isn't noticed.

## Rules that must always hold
1. A stretch of thread takes color only from the baths in which I left it unbound, in the order that I chose.
2. Weaving may shift a thread, but it never changes the order of its colors, and none of them is lost.
3. Every thread that I prepared appears exactly once across the cloth.
4. Every warp that I send is woven, in the order that I sent them, just as it was when I sent it.
5. A weight pulls only its own threads, and I can always bring them back to an even tension.
6. A length that I save comes back as it was woven, with its recipe, and saving never overwrites another.

## Other rules
- A warp has 48 threads in 12 bundles, and a length has 108 picks, of which 6 at each end are plain cotton. A thread never shifts further than that margin.
- No dye bleeds under a binding. Where two colors of one thread meet inside a pick, the screen shows a mix of the two.
- A dye mostly filters the color below it, and partly covers it, so the later of two baths shows more.
- A recipe has at least one bath, and there's no upper limit. A new bath starts with the bindings of the one that was chosen.
- A weight has 1 to 9 stones, and stays as it is from one length to the next.
- A warp that's sent waits until the length on the loom is finished. Only a finished length can be saved.
- Away from the shelf, `s` saves the length that was finished last. A length is saved as the first free name from length-001.json on, and again only if its file has gone, has changed or can't be read. The shelf calls a length unsaved again once another has taken its name.
- The shelf starts with every .json file in the folder. If the folder is there but can't be listed, the program exits with 1.
- The shelf calls a length feathered, blurred, misty or wild, by how far its threads strayed on average.
- `q` asks first if there's an unsaved length, or a recipe of your own that hasn't been woven. That includes one that a recipe from the book or the shelf has replaced on the bench, but not an earlier draft that you went on to edit.
- A notice stays for 6 seconds, and offers a key only while that key does what it says. A finished length isn't announced over another notice.
- The shelf lists a recipe's first 7 baths, and the bench has them all.
- With 16 colors or none, cloth is drawn in shades of gray.
