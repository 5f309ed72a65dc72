# Container ship stowage planner
Arrange 120 containers for four ports on a made-up ship, and watch trim, list, stability, stack weights and the extra lifts that your plan causes. **It's for practice only.** The stability model is simplified, and mustn't be used for real cargo.

```
MV Halcyon  plan.json saved                 FOR PRACTICE ONLY: simplified model
[Hythe]──  A  Alder ──  B  Brora ──  C  Corran ──  D  Dunmere      Within limits
Bay 10 from astern, port at left     Side view bow at left, rows fanned out  ╻
      06   04   02   01   03   05               ··AA·· ······ ······ ······ ▪▪▟
≤50t 17t  27t  28t  48t  17t  18t        ··AB·· ··AB·· ··AAB· ··AAA· ··AA·· ███
86    ·    ·    ·    ·    ·    ·     ▄▄▖ AABBAA AABBBA AAACBA AABBAA ·AABAA ███
84    ·    ·   A 4  A25  B 5   ·     ███████████████████████████████████████████
82   A17  A27  A24  C23  B12  A18    ▜███BBCCCB█BBCCCB█BB*D*·█·BCCBB█BBCCB·█████
   ▄ ━━━━━━━━━━━━━━ ━━━━━━━━━━━━━━ ▄  ▜███CDDC██CCDDCC█CD*DCC█CCDDCB█BCCDCB████▛
06 █ B 8  B25  D 9* D 5 [D32*] ·   █ ≈≈▜███DD████DDDD██CDBDDC█CDDDDC██DDDD████▛≈
04 █ C 9  D 6  D22* D23  C15  C 4  █ ≈≈≈▜█ 02 ███ 06 ███[10]███ 14 ███ 18 ███▛≈≈
02 █ C16  D14  B14  D30  D14  C14  █ GM   0.54 m       ┄┄┄●━━━━━━━━━ min 0.50
≈≈≈▝▀▀▀▀▀▀▀▀▀▀▀▀▀▀▀▀▀▀▀▀▀▀▀▀▀▀▀▀▀▀▀▘ Trim 0.52 m aft   ┄┄┄━━━●━━━┄┄┄ 0.30F–1.20A
≤75t 33t  45t  45t  58t  61t  18t    List 3.0° stbd    ┄┄━━━━━━━━●┄┄ max 3.0°
10-03-06 #401 (32 t for Dunmere), stack 61 of 75 t, shifted at C
Load list 0 of 120 on the quay       Leg to        GM   Trim    List Extra lifts
  All aboard.                        A Alder     0.54  0.52A   3.0°S           0
                                     B Brora     1.39  0.38A   1.4°S           2
                                     C Corran    2.06  0.32A   1.1°S           1
                                     D Dunmere   2.69  0.24A   0.9°S           0
Placed #401 (32 t for Dunmere) in 10-03-06.
```

## Running it
It needs a terminal of at least 80 by 24, and grows with a larger one.

    stet build
    tmp/main              # opens plan.json, or starts it with the sample cargo
    tmp/main monday.json  # the same, for another plan

| Key | What it does |
|-|-|
| Arrows, or `h` `j` `k` `l` | Move around the bay |
| `[` `]`, or `1` to `5` | Change bays |
| `n` `p`, Tab | Select the next or previous box on the load list, or the next port's boxes |
| Enter | Place that box on top of the stack at the cursor |
| Space | Lift the box at the cursor back to the quay, and select it |
| `x`, then `x` | Swap two boxes, even between bays |
| `s` | Suggest a slot for the selected box, and say why. Enter takes it |
| `a` | Take the suggestions for all of the boxes that are left |
| `u` | Undo |
| `v` `b`, Esc | Step on or back through the voyage, or return to the plan |
| `w`, `?`, `q` | Save now, help, quit |
| Shift-W | After a warning that another program has changed the file, replace it with this plan |

`B25` is a 25-tonne box for port B. `*` marks a box that has to be shifted, `↑` one that leaves at this port, and `!` a figure that's outside its limit.

The plan is saved after each change. Its file is JSON with a line for each container, so you can edit it to set cargo of your own.

## The ship
MV Halcyon has 164 slots for 40-foot boxes, in five bays of six rows. Each bay has two hatch covers, of three rows each. A stack may weigh 75 t in the hold and 50 t on deck. On every leg she needs a GM of at least 0.50 m, a trim from 0.30 m by the head to 1.20 m by the stern, and a list of at most 3°.

The model treats angles as small, so it gives no list beyond 15°. A larger one has no figure, just its side: `>15° port!` or `>15° stbd!` on the gauge, and `>15°P!` or `>15°S!` in the table. If she can't stay upright at all, the gauge reads `capsizes!` and the table `keels!`.

## What's proved
The proofs take the ship's shape from src/ship.stet, and the stability model from src/textbook.stet, which gives it exactly and shares no sum or limit with the code. They're about calls that return, and don't rule out a panic. "On every leg" means as each leg ends. As it starts she has more fuel, and is 0.13 m deeper by the stern, which may be outside the limit.

- **No container vanishes or appears twice.** In every plan, each container of the cargo is either on the quay or in one slot, and no key changes the cargo, even undo. Placing, lifting and swapping leave the other boxes in their stacks and in order, and the load list stays in order. On the voyage, a box stays in its stack until its own port, and no longer.
- **No stack is taller than the ship has room for,** at any stage of the voyage. A stack is a list from the bottom up, so a box can't hang in the air.
- **GM, trim and list are the model's,** with each box that's aboard on that leg counted once, in its own slot, and that leg's fuel. Each is rounded toward danger, and rounding never hides a fault or makes one up.
- **A suggested slot is safe, and no safe slot adds fewer extra lifts.** It's right on top of a stack that has room, and on every leg that stack is within its weight, and GM, trim and list are within the limits. This holds because each stack is checked on every request. A suggestion is only refused if no stack is safe.
- **`s` and then Enter puts that box in that slot,** and moves no other. No key leaves a suggestion on show that's out of date.
- **Loading the rest gives each box such a slot,** and no box that it leaves on the quay has a safe slot. It doesn't move a box that's aboard, or make a safe plan unsafe.
- **The extra lifts at a port are exactly the boxes in the way,** each counted once: those that stay aboard, and are above a box that leaves, or on the hatch cover over one.
- **The boxes that get a `*` are those same boxes:** for any port before sailing, and for the port on show after that. A box that's been picked for a swap gets an `x` instead.
- **The verdict is "Within limits" exactly if** GM, trim, list and every stack's weight are within their limits on every leg. Each of GM, trim and list is flagged exactly if it's outside its own limit, and a list beyond 15° is put into words with its side and no figure.
- **A saved plan reopens as it was.** A file opens exactly if it's JSON of the right shape, with no repeated number, shared or unknown slot, or unsupported box, and each container is then where the file says.
- **A save only replaces the file as this run last read or wrote it,** unless Shift-W asked for it after a conflict was found. Nothing else writes a file. After a try at saving, either the plan is flagged as not saved, or it's the one that was last read or written. Another program may have changed the file since.

The proofs about the screen stop at the words and marks that are chosen, and those about keys cover one key at a time. Drawing them, the terminal library's loop from one key to the next, and that a save is tried after each change, are only tested.

## What's checked as it runs
- Each save reads back its text once the line breaks are in, and writes the JSON on one line if they changed its meaning. The proof that a plan reopens relies on that check.
- The library compares the file just before it replaces it. Copies of this program take turns, but what an editor writes in the instant after that comparison could still be lost.

## What's only tested
- The model's figures are compared with the formulas in meters and degrees, the extra lifts with a simulated crane, and the ship's shape with a drawing of it.
- That the suggestion is the steadiest of the slots with the fewest extra lifts, and the counts in its explanation, are compared with trying every stack. That the explanation names the box and slot that Enter uses, and that `a` does what `s` and Enter would, are tried on generated plans.
- That both pictures show each box and its mark in the right place, and that the stack weights are right and flagged. They're read back and compared with the crane, for generated plans, stages and sizes of terminal.
- That the screen gives no figure for a list beyond 15° anywhere, and that each figure on the gauges and in the table is whole, has its flag, and is clear of the next. They're read back in the same way.
- What happens on the disk: a full or failing one, a power cut, a damaged file, and several copies of the program on one file, even saving at once.
- That the warning about another program's file is on show before Shift-W can replace it.
- The other keys and the rest of the screen, including the practice label.
