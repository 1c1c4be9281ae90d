# Reviews

## 2027-01-08, after sliding (0baa780)
**No bug found.**

### What I tried
All of it was on the built program, in a terminal.
- **Sliding:** the ticket's bar, with the preview's colors read back; both ways, past the limit, another fold, painting, the book, undo, `q`, weaving and saving; the bench and the help at 80 by 22 in shades.
- **An old length,** saved by the build from before slides. All 108 picks have the same colors in this one.
- **Twenty edited files:** slides of 5, -5, 260, 1.5 and null, 11 or 13 slides, a misspelled field, no baths, 107 or 109 picks, a jump, and files that are empty, cut short or doubled. Each of those was reported. One that was only reformatted loaded.
- **Folders:** a pipe, a folder and links named *.json, odd and non-UTF-8 names, a linked or missing folder, and two runs saving to the same one.
- **Size and chance:** 5,001 lengths and a recipe of 3,000 baths, where no step took a second, and 14,400 random keys while resizing between 1 by 1 and 200 by 70.

### For the owner to decide
I saw each of these, and each could fairly be meant. Those that can lose work come first.
1. **`q` trusts an earlier save.** Save a length, remove its file and press `q`. It quits without asking, and the last copy is gone. Ctrl-C never asks. NOTES.md names both.
2. **What's undone can't be had back.** Tie the bar, press `u` 12 times and then `q`. There's no redo, and it quits without asking. Holding `u` down too long loses a design.
3. **A slide can improve the shelf's word.** This follows from the open question in NOTES.md. With 8 stones on every weight, three lengths of the bar were "wild", unslid or with every bundle 4 up. With every bundle 4 down, all three were "misty", and in the one that I measured, threads were stopped at the margin 53% of the time. They do stray less, but the ticket says that a slide doesn't count toward the word.
4. **On the frame's top row, `Z` seems to move the other bundles.** At the start, press Tab and `Z`. The preview scrolls, so on the screen the slid threads go 1 pick *down*, and the other 44 go 2 down. After a second `Z`, the slid threads are the only ones that are where they began. They're right relative to each other, but this is the first `Z` that a newcomer sees.
5. **A player can't keep every weight even throughout, as the ticket's case 6 supposes.** When tension drifts, a pick is woven before the screen shows it, so that case's test looks ahead. I evened each weight as soon as it showed. The length was "feathered", but at 5 of its 108 picks a thread lay beyond three quarters of a pick, at worst 15/16.
6. **In shades, indigo and madder look the same.** Case 4's red bar, and so its slide, can't be seen in the preview or the painting frame. The line below the preview still gives the slide.
7. **Slides that are edited by hand within the limit aren't noticed.** I changed a saved length's slides from 2 to -4, and in another copy removed them. Each loaded with no warning, with a recipe that didn't make it, and went from "blurred" to "wild". NOTES.md names this.
8. **Only the first bad file is named.** With four of them, the notice counts four and names one, for 6 seconds.

## 2027-01-08, a second look (ab22786)
**Three small bugs, all in notices.** None loses work or gives a wrong cloth.

### Bugs
NOTES.md says: "A notice stays for 6 seconds, and offers a key only while that key does what it says."

1. **"Press u to go back" stays up in rooms where `u` does nothing.**
   - Input: at the start, Tab, Space, `p`, Tab and `u`, within 6 seconds of the `p`.
   - Right: by that rule, either `u` brings back the recipe that was replaced, or the notice doesn't offer it away from the bench.
   - Seen: the shelf says "From the pattern book: pomegranates. Press u to go back." `u` does nothing there, or at the loom, and the bench still has the pomegranates.
2. **A notice offers its key while the quit question or the help is open, where the key does nothing.**
   - Input: wait for "A length has come off the loom and onto the shelf, where s saves it.", and press `q` and then `s`.
   - Right: by that rule, either `s` saves the length, or the offer is hidden, as it is behind the palette.
   - Seen: the offer stays in plain sight below "Quit, and lose these?", and `s` writes no file. The question still counts the length as unsaved. Likewise at 80 by 30, after Tab, Space, `p` and `?`, "Press u to go back" shows below the help, and `u` does nothing.
3. **A notice that repeats the one that's up gets only the rest of that one's time, so a failed save can just flash by.**
   - Input: start the program, make a plain file named `cloth`, and wait for a length. Press `s`, and again 5.7 seconds later.
   - Right: the second "Not saved" stays for 6 seconds, as any notice does.
   - Seen: it went after 0.3 seconds, and the usual hints came back, as if the second try had worked. "There's nothing to undo." does the same: it stayed for 3 seconds when repeated after 3.

### What I tried
All of it was on the built program, in a terminal. Only the notices went wrong.
- **The bench, against a model of my own:** 30,000 random steps of tying, painting, filling, the palette, baths, folds, slides and undo, at five sizes from 80 by 22 to 140 by 70. After every tenth I compared the frame, the chosen bath, and the preview's colors and marks. Each run's last recipe was woven and saved, and the file's baths and slides matched.
- **The shelf:** every color of a length with slides of 4 and -4 under extreme weights, and of one saved by the first finished build (2a88d60). Also Home, End and the page keys, renamed and copied files, a byte order mark, and a million `[`.
- **Saving:** a folder that's nested, odd in name or given after `--`; one that's removed, moved or replaced by a file during a run; and a write that fails part way, which left no file behind.
- **The terminal:** four signals, closing it, Ctrl-Z and `fg`, 15 seconds unread, a paste, no terminal, a dumb one, 256 colors, and saving and quitting in one that's too small.
- **Load:** 1,000 warps in line, and 3,000 baths on the bench and a racing loom at once, where 31 keys took under a second.

### For the owner to decide
1. **Esc is lost if another key follows within about 50 ms,** as may happen over a slow link. In the palette, ↓, Esc, `l` and Enter took the swatch, where slower typing keeps the old brush and sends the warp.
2. **A warp can't be taken out of the line.** Every Enter sends one, so holding it down for a second or two puts tens of lengths ahead of the next design, at 43 seconds each at the usual pace.
3. **Long file names look alike on the shelf.** "blue arrowheads for the long scarf 1" and "… 2" both show as "blue arrowheads for the …", without the shelf's word. Renamed files are listed shortest name first, so "zig" comes before "length-001".
4. **With 256 colors, the palette's 91 swatches have only 36 colors between them.** Their names still tell them apart.
