# Notes

## Rules that must always hold
1. No container ever vanishes or appears twice.
2. No box hangs in the air or sticks out of the ship, on any leg.
3. A suggested slot never overloads a stack, and never leaves GM, trim, list or draft outside the ship's limits at either end of any leg.
4. The extra lifts at a port are exactly the boxes in the way there, including those on hatch covers.
5. A saved plan reopens as it was, and a file that's damaged, or that someone else has changed, is never overwritten without asking.
6. The screen always says that it's for practice only.
7. The screen never gives a figure for a list beyond 15°, and such a list is always flagged, with its side.
8. At any size of terminal that shows the plan, no figure on the gauges or in the table covers or runs into another, or loses its `!`.
9. The screen says "Within limits" exactly when she's within them at both ends of every leg.
10. `q` never quits on a plan that was changed or opened, unless the file held that plan when it was pressed.
11. Proposed ballast keeps GM, trim, list and draft within limits at both ends of its leg, and no less water would.
12. No tank holds less than nothing, or more than its size.
13. Pumping never moves a box.
14. Correcting a weight changes no other box's weight, no box's number, port or slot, and no water.
15. Every box weighs from 4 t to 32 t.
16. Shift-W never replaces contents that the user hasn't been warned about, save for an editor's write in the very instant of saving.
17. While the leg on the gauges is outside a limit, the warning is never about another leg.
18. The screen never says both that the plan is saved and that it isn't.

## Other rules
- All cargo is loaded at Hythe, and none along the way.
- A shifted box is one extra lift, though the crane takes it off and puts it back. Lifting a hatch cover isn't counted.
- A shifted box goes back into its own stack, in the same order, and comes down by the boxes that left. So it may be in the way again at a later port.
- A plan that's outside the stability limits is offered only a slot that brings every leg back inside them. If there's none, the program says what's wrong, and suggests nothing.
- The user may overload a stack or break a stability limit. The screen flags it, and the plan is still saved.
- A stack that the user has overloaded doesn't stop suggestions for the other stacks.
- When a box is lifted from the middle of a stack, those above it come down. Editing the plan never counts as an extra lift, and a hold can be edited while its cover is loaded.
- The load list is ordered by last port first, and then heaviest first.
- While planning, `+` and `-` correct the selected box's weight by 1 t. Like any other change, that calls off a swap that's half made. Undoing it doesn't bring a suggestion back.
- After `s` on a box, whether or not it found a slot, every `+` and `-` gives advice, until any other key. With no suggestion on show, each answers as `s` would at the new weight. Enter may still place a box unsafely.
- A suggestion stays through `+` and `-` for as long as its slot is safe, and then gives way to what `s` would say. Its explanation is for the new weight, only calls it the steadiest if it still is, and says if another slot now has fewer lifts.
- Once a slot is lost, the line that says so stays first, with the weight at which it was lost, until that slot is suggested again or another is lost. Another `s` starts afresh, without that line.
- If `+` at 32 t or `-` at 4 t is refused, the reason takes that line's place for that press alone, above the same advice. Either line pushes out the one about the stacks passed over.
- Of the safe slots with the fewest extra lifts, the one that `s` suggests leaves GM, trim and list furthest from their limits over both ends of all four legs. It doesn't plan for later boxes, so loading out of order can cost lifts.
- `a` goes down the load list, and then again for the boxes that it passed over, until none of them has a safe slot.
- Each leg is judged at both ends. She sails with 200, 160, 120 and 80 t of fuel, and arrives with 40 t less. She isn't judged while she's being worked in port.
- The warning is about the leg on the gauges if that's outside a limit at either end, or else the first leg that is. It gives a fault of GM, trim or list on arrival, or else one as she sails, or else the load line. An overloaded stack comes after all of the legs.
- The gauges show her as she sails on the next leg, while planning and after a call, and as she arrives when she's arriving. After Dunmere she has the water and the 40 t of fuel that she arrived with.
- If a gauge is flagged after Dunmere, the warning names the first of GM, trim and list that is, ahead of any leg or stack, and says to pump out ballast. That doesn't count in the verdict, a suggestion or a proposal.
- GM is rounded down, draft up, and trim and list away from zero. So a list that's even slightly beyond 15° reads `>15°`.
- Suggestions for boxes count the water as it's set, and never change it. `s` and `a` mention `t` if a box is refused a stack only because of GM, trim, list or draft, even when `a` has placed others. They don't if every stack is full or would be overloaded.
- The ballast panel always opens on Alder's Fore tank, and calls off a swap that's half made. While it's open, the gauges show the cursor's leg as she sails, and the pictures still show her at Hythe. The keys that change bays still work, and those for boxes and the load list are refused.
- Of the settings with the least water, the one proposed is the steadiest over both ends of its leg, judged as for slots, so draft doesn't count. A tie goes to the least in Fore, then in Aft, and then in Port. Its GM and list are given on arrival, and its draft as she sails.
- In the panel, Enter only takes a proposal that's on show, and any other key drops it.
- Undo takes back the last change, of boxes, of a weight or of water, whether or not the panel is open. It doesn't open or close the panel, or move the panel's cursor.
- Pumping that changes nothing says so, and leaves nothing to undo. After a call where the water changes, the message gives the tonnes pumped in and out, summed over the tanks.
- The plan can't be changed while the voyage is on show. Boxes with no slot stay on the quay, and don't count in any figure.
- A new plan's file is made at the first change, or by `w`. Undo only goes back to the start of this run.
- If another program has changed the file, nothing is saved until Shift-W is pressed after the warning. A plain `w` never replaces that file. A Shift-W that comes within 50 ms of a refused save was typed ahead, and doesn't count. If the plan isn't saved, `q` refuses and `Q` quits without writing, with exit code 1.
- A warning is about what the file held when it appeared. If Shift-W finds other contents, it writes nothing, and says "The file has changed again." That's a new warning, about those contents. Those words stay until a key that wasn't typed ahead.
- No other key renews a warning that's on show, or is only covered by the help or a small terminal. One that comes back after "Can't save" is a new one.
- If the file is put back just as this run last read or wrote it, Shift-W saves the plan, like any other key.
- If the file is gone, Shift-W writes at once, unless it was typed ahead. If the file can't be read, it writes nothing and says why, and a later Shift-W can still answer the warning.
- `q` looks at the file before it quits. If that's gone, can't be read, or isn't byte for byte what this run last read or wrote, `q` leaves it alone, and it counts as a refused save. A `q` that finds the plan not saved tries to save it, as other keys do, and it takes another to quit.
- `q` quits a new plan that was never changed or saved, whatever is in its file's place, unless a `w` was refused. `Q` and Ctrl-C don't look at the file.
- While the plan isn't saved, the reason takes the last line of the message, even from a suggestion's explanation. Once it's saved, every word that it isn't goes, even if a key saved it on a terminal that's too small.
- A file's containers are numbered from 1 to 999, and weigh 4 to 32 t. A file with a repeated number, a shared or unknown slot, or an unsupported box isn't opened. Nor is one whose ballast lists a leg's tank twice, even with 0 t, names an unknown leg or tank, or gives an amount that the keys couldn't. A plan that's too deep still opens.
- A save lists only the tanks that have water, and leaves out "ballast" if none has.
- On a terminal smaller than 80 by 24, the only keys that work are those that quit. Any other still tries again to save a plan that isn't saved.
