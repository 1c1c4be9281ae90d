# Reviews

## 2027-01-08, after sliding (0baa780)
**No bug found.**

### What I tried
All of it was on the built program, in a terminal.
- **Sliding:** the ticket's bar, with the preview's colors read back; both ways, past the limit, another fold, painting, the book, undo, `q`, weaving and saving; the bench and the help at 80 by 22 in shades.
- **An old length,** saved by the build from before slides. All 108 picks have the same colors in this one.
- **Twenty edited files:** slides of 5, -5, 260, 1.5 and null, 11 or 13 slides, a misspelled field, no baths, 107 or 109 picks, a jump, and files that are empty, cut short or doubled. Each of those was reported. One that was only reformatted loaded.
- **Folders:** a pipe, a folder and links named *.json, odd and non-UTF-8 names, a linked or missing folder, and two runs saving to the same one.
- **Size and chance:** 5,001 lengths and a recipe of 3,000 baths, where no step took a second, and 14,400 random keys while resizing between 1 by 1 and 200 by 70.

### For the owner to decide
I saw each of these, and each could fairly be meant. Those that can lose work come first.
1. **`q` trusts an earlier save.** Save a length, remove its file and press `q`. It quits without asking, and the last copy is gone. Ctrl-C never asks. NOTES.md names both.
2. **What's undone can't be had back.** Tie the bar, press `u` 12 times and then `q`. There's no redo, and it quits without asking. Holding `u` down too long loses a design.
3. **A slide can improve the shelf's word.** This follows from the open question in NOTES.md. With 8 stones on every weight, three lengths of the bar were "wild", unslid or with every bundle 4 up. With every bundle 4 down, all three were "misty", and in the one that I measured, threads were stopped at the margin 53% of the time. They do stray less, but the ticket says that a slide doesn't count toward the word.
4. **On the frame's top row, `Z` seems to move the other bundles.** At the start, press Tab and `Z`. The preview scrolls, so on the screen the slid threads go 1 pick *down*, and the other 44 go 2 down. After a second `Z`, the slid threads are the only ones that are where they began. They're right relative to each other, but this is the first `Z` that a newcomer sees.
5. **A player can't keep every weight even throughout, as the ticket's case 6 supposes.** When tension drifts, a pick is woven before the screen shows it, so that case's test looks ahead. I evened each weight as soon as it showed. The length was "feathered", but at 5 of its 108 picks a thread lay beyond three quarters of a pick, at worst 15/16.
6. **In shades, indigo and madder look the same.** Case 4's red bar, and so its slide, can't be seen in the preview or the painting frame. The line below the preview still gives the slide.
7. **Slides that are edited by hand within the limit aren't noticed.** I changed a saved length's slides from 2 to -4, and in another copy removed them. Each loaded with no warning, with a recipe that didn't make it, and went from "blurred" to "wild". NOTES.md names this.
8. **Only the first bad file is named.** With four of them, the notice counts four and names one, for 6 seconds.
