# Notes

## Rules that must always hold
1. No container ever vanishes or appears twice, and every one weighs from 4 t to 32 t.
2. No box hangs in the air or sticks out of the ship, on any leg.
3. Correcting a weight changes no other box's weight, no box's number, port or slot, and no water.
4. The extra lifts at a port are exactly the boxes in the way there, including those on hatch covers.
5. A suggested slot never overloads a stack, and never leaves GM, trim, list or draft outside the ship's limits at either end of any leg.
6. Proposed ballast keeps GM, trim, list and draft within limits at both ends of its leg, and no less water would.
7. No tank holds less than nothing or more than its size, and pumping never moves a box.
8. A saved plan reopens as it was, and a damaged file isn't opened or touched.
9. What another program wrote is only replaced by Shift-W, after a warning about those very contents, save for an editor's write in the instant of saving.
10. `q` never quits on a plan that was changed or opened, unless the file held that plan when it was pressed.
11. The screen always says that it's for practice only, and never says both that the plan is saved and that it isn't.
12. The screen says "Within limits" exactly when she's within them at both ends of every leg. While the leg on the gauges is outside a limit, the warning is never about another leg.
13. A list beyond 15° never has a figure, and is always flagged, with its side.
14. At any size of terminal that shows the plan, no figure on the gauges or in the table covers or runs into another, or loses its `!`.

## Other rules

### Editing the plan
- The load list is ordered by last port first, and then heaviest first.
- The user may overload a stack or break a stability limit. Such a plan is flagged, and is saved and opened like any other.
- When a box is lifted from the middle of a stack, those above it come down. Editing never counts as an extra lift, and a hold can be edited while its cover is loaded.
- A swap that's half made is called off by any change to the plan, by a suggestion, by opening the ballast panel or sailing, and by Esc or a second `x` on the same box.
- Undo takes back the last change, of boxes, of a weight or of water, as far as the start of this run. It doesn't bring advice back, open or close the ballast panel, or move the panel's cursor.
- A correction or pumping that changes nothing says so, and leaves nothing to undo.

### The voyage
- All cargo is loaded at Hythe, and the plan can't be changed while the voyage is on show. Boxes with no slot stay on the quay, and don't count in any figure.
- A shifted box is one extra lift, though the crane takes it off and puts it back. Lifting a hatch cover isn't counted. The box goes back into its own stack, in the same order, and comes down by the boxes that left, so it may be in the way again later.
- After a call where the water changes, the message gives the tonnes pumped in and out, summed over the tanks.
- She isn't judged in port, even after Dunmere. There the gauges show her with the water and the fuel that she arrived with.
- GM is rounded down, draft up, and trim and list away from zero. So a list that's even slightly beyond 15° reads `>15°`.

### The warning
It takes the last line of the message, and is the first of these that applies:
1. The reason that the plan isn't saved.
2. Nothing, if a slot is being suggested.
3. The leg on the gauges, if that's outside a limit at either end. After Dunmere, it's the first of GM, trim and list that's flagged, with advice to pump out ballast.
4. The first leg that's outside a limit.
5. An overloaded stack.

For a leg, it gives a fault of GM, trim or list on arrival, or else one as she sails, or else the load line.

### Suggestions
- Of the safe slots with the fewest extra lifts, `s` suggests the one that leaves GM, trim and list furthest from their limits over both ends of all four legs. It doesn't plan for later boxes, so loading out of order can cost lifts.
- A plan that's outside the stability limits is only offered a slot that brings every leg back inside them. If there's none, the message says what's wrong. An overloaded stack doesn't stop suggestions for the others.
- `a` goes down the load list, and then again for the boxes that it passed over, until none of them has a safe slot.
- Suggestions count the water as it's set, and never change it. `s` and `a` mention `t` if a box is refused a stack only because of GM, trim, list or draft, even when `a` has placed others.
- After `s`, whether or not it found a slot, every `+` and `-` gives advice for the new weight, until any other key. A slot that's still safe is kept, and its explanation says if it's no longer the steadiest or another has fewer lifts. Otherwise the advice is what `s` would say.
- Once a correction loses a slot, a line above the advice says so, with the weight at which it was lost. It stays until that slot is suggested again, another is lost, or `s` starts afresh. If a correction is refused, the reason takes that line for that press alone. Either pushes out the line about the stacks passed over.

### Ballast
- The panel always opens on Alder's Fore tank. While it's open, the pictures show her at Hythe, and the keys for boxes and the load list are refused.
- Of the settings with the least water, the one proposed is the steadiest over both ends of its leg, judged as for slots, so draft doesn't count. A tie goes to the least in Fore, then in Aft, and then in Port. Its GM and list are given on arrival, and its draft as she sails.
- Enter only takes a proposal that's on show, and any other key drops it. With `a`, a leg that has no proposal keeps its water.

### The file
- A new plan's file is made at the first change, or by `w`. A save lists only the tanks that have water, and leaves out "ballast" if none has.
- A file's containers are numbered from 1 to 999. A file isn't opened if it has a repeated number, a shared or unknown slot, or an unsupported box. Nor is one whose ballast lists a leg's tank twice, even with 0 t, names an unknown leg or tank, or gives an amount that the keys couldn't.
- While the plan isn't saved, every key but Shift-Q tries again, and Shift-Q quits with exit code 1. If the file has been put back just as this run last read or wrote it, any of those keys saves the plan, including Shift-W. Every word that it isn't saved then goes.
- The warning that another program changed the file is about what the file held when the warning appeared. Shift-W replaces those contents, or a file that's gone. If it finds others, it writes nothing and says "The file has changed again.", which is a new warning about those. If it can't read the file, it says why, and a later Shift-W can still answer the warning.
- No other key renews that warning while it's on show, or only covered by the help or a small terminal. One that comes back after "Can't save" is a new one.
- A key that comes within 50 ms of a refused save was typed ahead. It neither answers the warning nor wipes "The file has changed again."
- `q` reads the file before it quits. If that's gone, can't be read, or isn't byte for byte what this run last read or wrote, `q` leaves it alone, and that counts as a refused save. If `q` has to save the plan, it takes another to quit. A new plan that was never changed or saved quits whatever is in its file's place, unless a `w` was refused. Shift-Q and Ctrl-C quit without that look at the file.
- On a terminal smaller than 80 by 24, only the keys that quit do their job, though the others still try again to save.
