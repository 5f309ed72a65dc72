# Reviews

## 2027-01-06, at 86f8806
**No bug found.**

### What was tried
All of it was typed into the built program, on a terminal.
- Correcting weights: at 4 t and 32 t, with an empty quay, in the ballast panel, on the voyage, with undo, and under a suggestion that stays, moves or is withdrawn.
- About 10,800 random keys on 48 load lists of 30 to 999 boxes, at five sizes of terminal. After each key, the saved boxes, undo, the verdict, the table's GM, trims and extra lifts, and any suggestion with its figures and rank were compared with a separate model. They differed once, harmlessly: a kept slot that the model had as steadiest, to within 1e-12, was called "one of 19 such slots".
- 17 odd files, including empty, cut short, doubled, with a byte-order mark, and with repeated, misspelled or unknown names. Each opened properly or was refused with a reason.
- Links, odd file names, a missing folder, a file edited or deleted while open, two copies on one file, and signals and a kill while saving.
- Keys typed ahead, a paste, and shrinking the terminal under a suggestion. With 999 boxes of 32 t, `a` took 0.13 s, and 2,000 saved corrections took 6 s.

### For the owner to decide
NOTES.md allows each of these, but each could catch a user out. They start from a new plan.
1. **The news that a slot is no longer safe only lasts until the next `+`,** and a correction of a few tonnes takes several. Press `a`, `t`, `++lflflf`, `t`, `h`, Space and `s`, which suggests 10-06-04 for #417. The third `+` says that no slot is safe. From the fourth on, the message only gives the new weight, and the cursor is still on 10-06-04. Enter then puts her over her load line, which is flagged and can be undone. If the suggestion moved instead, the next `+` drops the line that says so. Should that news stay until the correction is over?
2. **One `+` too many can cost an extra lift, even once it's put right.** Press `a`, Space and `s`, which suggests 10-06-04 for #403, with no extra lifts up to 31 t. Press `+` four times and `-` once. It's 31 t again, but Enter now takes 10-02-06: "1 extra lift, but s now finds a slot with fewer". This is where NOTES.md's two open questions meet.
3. **Ctrl-C and Shift-Q can lose a plan that the title calls saved.** Press `a`, delete plan.json, and press either. The program ends with no warning and no file, and Shift-Q exits with 0. Only `q` looks at the file. Should they say that it's gone as they leave?

## 2027-01-06, a second look, at 78b0a10
**One small bug: a message that's out of date.** Nothing is lost by it.

### The bug
**The message can say that a saved plan isn't saved.** In a new plan, press `-`, move plan.json away, and press `q`, which is refused. Shrink the terminal to 70 by 20, move the file back, and press `j`, which saves the plan. Enlarge the terminal again.
- Right: the warning is gone, since the file is there and holds the plan. At 80 by 24, `j` always clears it.
- Seen: the title says "saved", but the message says "The file is gone. The plan isn't saved. Q quits without it." The next key clears it.

### What was tried
This looked where the review above didn't, again with the built program on a terminal.
- Both pictures, with their marks and stack weights, on 1,800 screens: 40 random plans, in every bay and at every stage of the voyage, at 40 sizes from 80 by 24 to 400 by 100. All matched a separate model. So did the extra lifts and the tonnes pumped in each call's message, and the list of boxes in the way, scrolled through on three of the plans.
- 160 requests for water, compared with trying every setting. The 155 proposals had the least water and the right figures, and were saved as shown. The 5 refusals were right.
- Ctrl-Z with the file edited and the terminal resized meanwhile, a closed terminal, a limit on the file's size, a locked file or folder, and the help at sizes from 0 by 0 to 1,000 by 300.
- Esc followed quickly by another key, function and keypad keys, invalid bytes, odd arguments, and redirected input or output.
- 16 files with no cargo, or with fractions, huge numbers, nulls, repeated fields or control characters. Each opened properly or was refused with a reason.
- `a` on 120 lists of 999 boxes, some with a part load or ballast. The slowest took 0.9 s. With 20 of the sample's weights changed by up to 3 t, it left from 1 to 4 boxes on the quay in 3 of 40 tries, which NOTES.md allows.

### For the owner to decide
NOTES.md allows each of these. They start from a new plan.
1. **Shift-W can replace a plan that was written after the warning.** Press `-`, delete plan.json, and press `q`. In a second copy, press `a` and `q`, which saves 120 boxes aboard. The first copy still says "The file is gone", above its usual line about replacing the file. Shift-W then overwrites the second plan, for good. Should it ask again if the file has changed since the warning?
2. **After Dunmere, "Within limits" can stand beside a flagged gauge.** Press `lll`, Enter twice, `h`, Enter twice, `tlfjfjfjf`, and `v` eight times. The gauge reads `4.7° port!`, since the cargo has gone and the water that balanced it hasn't. No message says why, and the program's own proposals can lead there too. Should the last message warn of it?
3. **On the voyage, the warning can point the other way from the gauges.** Press `tlfjjjlf`, and `v` seven times. Arriving at Dunmere, the gauge reads `4.7° stbd!`, and the warning says "On the leg to Alder, she lists too far to port. Move weight to starboard." Should a fault of the leg on show come first?
