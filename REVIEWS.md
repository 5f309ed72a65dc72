# Reviews

## 2027-01-06, at 86f8806
**No bug found.**

### What was tried
All of it was typed into the built program, on a terminal.
- Correcting weights: at 4 t and 32 t, with an empty quay, in the ballast panel, on the voyage, with undo, and under a suggestion that stays, moves or is withdrawn.
- About 10,800 random keys on 48 load lists of 30 to 999 boxes, at five sizes of terminal. After each key, the saved boxes, undo, the verdict, the table's GM, trims and extra lifts, and any suggestion with its figures and rank were compared with a separate model. They differed once, harmlessly: a kept slot that the model had as steadiest, to within 1e-12, was called "one of 19 such slots".
- 17 odd files, including empty, cut short, doubled, with a byte-order mark, and with repeated, misspelled or unknown names. Each opened properly or was refused with a reason.
- Links, odd file names, a missing folder, a file edited or deleted while open, two copies on one file, and signals and a kill while saving.
- Keys typed ahead, a paste, and shrinking the terminal under a suggestion. With 999 boxes of 32 t, `a` took 0.13 s, and 2,000 saved corrections took 6 s.

### For the owner to decide
NOTES.md allows each of these, but each could catch a user out. They start from a new plan.
1. **The news that a slot is no longer safe only lasts until the next `+`,** and a correction of a few tonnes takes several. Press `a`, `t`, `++lflflf`, `t`, `h`, Space and `s`, which suggests 10-06-04 for #417. The third `+` says that no slot is safe. From the fourth on, the message only gives the new weight, and the cursor is still on 10-06-04. Enter then puts her over her load line, which is flagged and can be undone. If the suggestion moved instead, the next `+` drops the line that says so. Should that news stay until the correction is over?
2. **One `+` too many can cost an extra lift, even once it's put right.** Press `a`, Space and `s`, which suggests 10-06-04 for #403, with no extra lifts up to 31 t. Press `+` four times and `-` once. It's 31 t again, but Enter now takes 10-02-06: "1 extra lift, but s now finds a slot with fewer". This is where NOTES.md's two open questions meet.
3. **Ctrl-C and Shift-Q can lose a plan that the title calls saved.** Press `a`, delete plan.json, and press either. The program ends with no warning and no file, and Shift-Q exits with 0. Only `q` looks at the file. Should they say that it's gone as they leave?
