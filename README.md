# Container ship stowage planner
Arrange 120 containers for four ports on a made-up ship, and watch trim, list, stability, stack weights and the extra lifts that your plan causes. Pump ballast to keep her within her limits. **It's for practice only.** The stability model is simplified, and mustn't be used for real cargo.

```
MV Halcyon  plan.json saved                 FOR PRACTICE ONLY: simplified model
[Hythe]──  A  Alder ──  B  Brora ──  C  Corran ──  D  Dunmere      Within limits
Bay 10 from astern, port at left     Side view bow at left, rows fanned out  ╻
      06   04   02   01   03   05               ···A·· ···A·· ······ ······ ▪▪▟
≤50t 20t  12t  28t  43t  12t  19t        ·AAA·· ··AA·· ··AA·· ··AA·· ··AA·· ███
86    ·    ·    ·   A 9   ·    ·     ▄▄▖ ABBBBA AABBAA ABCCBA AABBAA AABAAA ███
84    ·    ·   A24  A28   ·    ·     ███████████████████████████████████████████
82   A20  B12  C 4  C 6  B12  A19    ▜███BBCCBB█BBCCCB█·C*CC·█BCCCBB█BBCBBB█████
   ▄ ━━━━━━━━━━━━━━ ━━━━━━━━━━━━━━ ▄  ▜███CDDC██CCDDDC█·C*DCC█BCDDCB█BCDDCB████▛
06 █  ·   C 8 [D28*]C18  C 8   ·   █ ≈≈▜███DD████DDDD██DDCDDD█CDDDDC██DDDC████▛≈
04 █  ·   C22  D24* D23  C22  C 4  █ ≈≈≈▜█ 02 ███ 06 ███[10]███ 14 ███ 18 ███▛≈≈
02 █ D 4  D15  C15  D30  D14  D 4  █ GM   0.58 m       ┄┄┄●━━━━━━━━━ min 0.50
≈≈≈▝▀▀▀▀▀▀▀▀▀▀▀▀▀▀▀▀▀▀▀▀▀▀▀▀▀▀▀▀▀▀▀▘ Trim 0.55 m aft   ┄┄┄━━━━●━━┄┄┄ 0.30F–1.20A
≤75t  4t  45t  67t  71t  44t   8t    List 0.1° port    ┄┄━━━━●━━━━┄┄ max 3.0°
10-02-06 #403 (28 t for Dunmere), stack 67 of 75 t, shifted at C
Load list 0 of 120 on the quay       Leg to      GM Dep.trim Arr.trim List Lifts
  All aboard.                        A Alder    0.56   0.55A  0.42A   0.1°P    0
                                     B Brora    1.43   0.47A  0.33A   0.1°P    0
                                     C Corran   2.07   0.39A  0.25A   0.2°S    2
                                     D Dunmere  2.70   0.32A  0.19A   0.1°P    0
Swapped the boxes in 10-02-02 and 10-02-06.
```

## Running it
It needs a terminal of at least 80 by 24, and grows with a larger one.

    stet build
    tmp/main              # opens plan.json, or starts it with the sample cargo
    tmp/main monday.json  # the same, for another plan

| Key | What it does |
|-|-|
| Arrows, or `h` `j` `k` `l` | Move around the bay |
| `[` `]`, or `1` to `5` | Change bays |
| `n` `p`, Tab | Select the next or previous box on the load list, or the next port's boxes |
| `+` `-` | Make that box 1 t heavier or lighter, from 4 t to 32 t. Lift it first if it's aboard |
| Enter | Place that box on top of the stack at the cursor |
| Space | Lift the box at the cursor back to the quay, and select it |
| `x`, then `x` | Swap two boxes, even between bays |
| `s` | Suggest a slot for the selected box, and say why. Enter takes it |
| `a` | Take the suggestions for all of the boxes that are left |
| `t` | Open the ballast panel |
| `u` | Undo |
| `v` `b`, Esc | Step on or back through the voyage, or return to the plan |
| `w`, `?`, `q` | Save now, help, quit |
| Shift-W | After a warning that another program has changed or deleted the file, write this plan there. If the file has changed again, it asks again |
| Shift-Q | Quit without writing, even if the plan isn't saved |

`B25` is a 25-tonne box for port B. `*` marks a box that has to be shifted, `↑` one that leaves at this port, and `!` a figure that's outside its limit.

After `s`, the advice follows each `+` and `-`, even if no slot was safe, until you press another key. A suggestion stays, with its explanation brought up to date. If the new weight makes that slot unsafe, the message says so, and suggests another if there is one. That news stays first until the slot is suggested again or another is lost.

The gauges show her as she sails on the next leg, or as she arrives when she's arriving. The table gives each leg's trim at departure and on arrival, and its GM and list on arrival. If the leg on the gauges is outside a limit, the warning is about that leg. Otherwise it's about the first one that is. After Dunmere, the ballast that balanced her cargo may put a gauge outside its limit. The warning then says so, though she isn't judged in port, and the verdict stays as it was.

The plan is saved after each change, and `q` only quits if the file still holds it. The file is JSON with a line for each container, so you can edit it to set cargo of your own. If you do that while the plan is open, Shift-Q quits and keeps your edit.

## Ballast
`t` opens this panel in place of the load list. It gives the tonnes in each tank on each leg, and her draft as she sails, with a `!` if that's too deep. The gauges show the cursor's leg as she sails.

```
Ballast  Fore Port Stbd Aft   Draft
Alder     10~ 200 [190~]100   5.48
Brora      0    0    0    0   4.49
Corran     0    0    0    0   4.02
Dunmere    0    0    0    0   3.53
```

| Key | What it does in the panel |
|-|-|
| Arrows, or `h` `j` `k` `l` | Move between tanks and legs |
| `+` `-`, `f`, `e` | Pump 10 t in or out, fill the tank, empty it |
| `s` | Propose the least water that keeps this leg within limits. Enter takes it |
| `a` | Take the proposal for every leg that has one, as one change |
| Esc or `t`, `v` | Close the panel, or close it and sail |

Undo, saving, help and quitting work as usual. `~` marks a slack tank, which is neither empty nor full. It lowers GM by its free surface divided by her whole weight.

| Tank | Holds | Above the keel | Where | Free surface |
|-|-|-|-|-|
| Fore, Aft | 100 t each | 2.0 m | 36 m forward and aft of the tipping center | 50 t·m |
| Port, Stbd | 200 t each | 0.7 m | 4.5 m either side of the centerline | 200 t·m |

Beside "containers", the file may have `"ballast":[{"leg":"alder","tank":"fore","tonnes":40}]`. The other tanks are "port", "starboard" and "aft", and one that isn't listed is empty.

## The ship
MV Halcyon has 164 slots for 40-foot boxes, in five bays of six rows. Each bay has two hatch covers, of three rows each. A stack may weigh 75 t in the hold and 50 t on deck. At both ends of every leg she needs a GM of at least 0.50 m, a trim from 0.30 m by the head to 1.20 m by the stern, a list of at most 3°, and a draft of at most 5.50 m, which is her load line. She sinks a centimeter for each 11 t. She leaves Hythe with 200 t of fuel and burns 40 t on each leg, so she sails about 0.13 m deeper by the stern than she arrives.

The model treats angles as small, so it gives no list beyond 15°. A larger one has no figure, just its side: `>15° port!` or `>15° stbd!` on the gauge, and `>15°P!` or `>15°S!` in the table. If she can't stay upright at all, the gauge reads `capsizes!` and the table `keels!`.

## What's proved
The proofs take the ship's shape from src/ship.stet, and the stability model from src/textbook.stet, which gives it exactly and shares no sum or limit with the code. They're about calls that return, and don't rule out a panic. "On every leg" means at both of its ends: as she sails, and as she arrives.

- **No container vanishes or appears twice.** In every plan, each container of the cargo is either on the quay or in one slot, and no key adds one, removes one or changes its number or port, even undo. Placing, lifting and swapping leave the other boxes in their stacks and in order, and the load list stays in order. On the voyage, a box stays in its stack until its own port, and no longer.
- **Correcting a weight changes nothing else in the plan.** While planning, `+` and `-` change the selected box by 1 t, keep it selected, and remember the earlier plan for undo. They change no other box's weight, no box's number, port or slot, and no water. Apart from undo, no other key changes a weight.
- **Every box weighs from 4 t to 32 t.** A weight's type allows no other. A `+` or `-` that would go beyond that, or that has no box to correct, leaves the plan alone and adds nothing to undo.
- **No stack is taller than the ship has room for,** at any stage of the voyage. A stack is a list from the bottom up, so a box can't hang in the air.
- **GM, trim, list and draft are the model's,** with each box that's aboard on that leg counted once, in its own slot, that leg's water and slack tanks, and the fuel that she has at that end of it. Each is rounded toward danger, and rounding never hides a fault or makes one up. The gauges are given the figures for the stage on show, or for the ballast panel's leg. GM and list are never outside their limits only as she sails, so the table hides no fault by giving those on arrival.
- **A suggested slot is safe, and when it's first suggested, no safe slot adds fewer extra lifts.** It's right on top of a stack that has room, and on every leg that stack is within its weight, and GM, trim, list and draft are within the limits, with the water as it's set. This holds because each stack is checked on every request. A suggestion is only refused if no stack is safe.
- **`s` and then Enter puts that box in that slot,** and moves no other. No key leaves a suggestion on show that's unsafe for the selected box, or isn't where Enter would put it.
- **A suggestion stays through `+` and `-` exactly if its slot is safe at the new weight.** Otherwise they suggest another, whenever one is safe. Enter takes either. One that stays may no longer have the fewest extra lifts. If no slot was safe, they go on advising, and suggest one as soon as it is. The advice remembers the last slot that was lost, and at what weight, until it's suggested again.
- **Loading the rest gives each box a safe slot with the fewest extra lifts at its turn,** which may not be the fewest for the whole load. No box that it leaves on the quay has a safe slot. It doesn't move a box that's aboard, or make a safe plan unsafe.
- **Proposed water keeps GM, trim, list and draft within limits at both ends of its leg, and no less water would.** That's among all of the settings in steps of 10 t, and holds because they're checked on every request, from the least up. A proposal is only refused if no setting will do. Enter gives it to that leg and no other, and no key leaves one on show that's out of date. In the panel, `a` gives each leg such water, and a leg that has none keeps what it had.
- **No tank holds less than nothing, or more than its size.** `+`, `-`, `f` and `e` pump the cursor's tank as they say, and no other.
- **Pumping never moves a box.** Apart from undo, no key moves a box while the ballast panel is open, and none changes the water while it's closed.
- **The extra lifts at a port are exactly the boxes in the way,** each counted once: those that stay aboard, and are above a box that leaves, or on the hatch cover over one.
- **The boxes that get a `*` are those same boxes:** for any port before sailing, and for the port on show after that. A box that's been picked for a swap gets an `x` instead.
- **The verdict is "Within limits" exactly if** GM, trim, list, draft and every stack's weight are within their limits on every leg. Each GM, trim and list on the gauges or in the table is flagged exactly if it's outside its own limit, and a list beyond 15° is put into words with its side and no figure.
- **While the leg on the gauges is outside a limit, the warning that's chosen names that leg.** If a gauge is flagged after Dunmere, it's the one that begins "Now that she's empty". That leaves out the times when a suggestion, or the reason that the plan isn't saved, takes the warning's place.
- **A saved plan reopens as it was.** A file opens exactly if it's JSON of the right shape, with no repeated number, shared or unknown slot, unsupported box, repeated tank or amount that a tank can't hold. Each container is then where the file says, and each tank has the water that it says.
- **A save only replaces the file if it's unchanged since this run last read or wrote it,** unless Shift-W finds it gone, or holding what was read from it when the latest warning was raised. Only Shift-W renews a warning that still stands, and it then gives "The file has changed again." as its news. That relies on a check as it runs, described below. Nothing else writes a file. After a try at saving, either the plan is flagged as not saved, or it's the one that this run last read or wrote. Another program may have changed the file since.
- **`q` only quits a plan that was opened or changed if it has just read the file, and that holds the plan.** If it finds the file gone or different, or can't read it, it writes nothing and flags the plan as not saved. It does quit if the plan is saved and the file is unchanged. It also quits a new plan that was never changed or saved, unless a save was refused. Shift-Q on a plan that isn't saved writes nothing.
- **The news of a refused save or quit only stays while the plan is flagged as not saved.** No key or save leaves it behind, at any size of terminal.

### Where the proofs stop
- **The screen.** It's proved what the figures are, and which flags, marks and verdict they call for. Writing the figures out, putting each in its place with its `!` or `*`, and what the messages and explanations say are only tested.
- **The keys.** The proofs cover one key at a time, with the help closed, on a terminal of at least 80 by 24. Getting the keys from the terminal, and that they change nothing on a smaller one, are only tested. So is that Enter, Space and `x` act at the cursor, and that `u` takes a change back.
- **Saving and quitting.** It's proved what a save or a request to quit does. That each change starts a save, that `w`, Shift-W, `q` and Shift-Q are acted on, and that the program ends just when it's allowed to quit, are only tested.

## What's checked as it runs
- Each save reads back its text once the line breaks are in, and writes the JSON on one line if they changed its meaning. The proof that a plan reopens relies on that check.
- The library compares the file just before it replaces it. Copies of this program take turns, but what an editor writes in the instant after that comparison could still be lost.

## What's only tested
- The model's figures are compared with the formulas in meters and degrees, the extra lifts with a simulated crane, and the ship's shape with a drawing of it.
- That a new suggestion is the steadiest of the slots with the fewest extra lifts, and the counts in its explanation, are compared with trying every stack. The explanation's bounds are compared with both ends of every leg. That the explanation names the box and slot that Enter uses, and that `a` does what `s` and Enter would, are tried on generated plans.
- After a correction, the explanation's stack weight, and what it says about steadier slots and fewer lifts, are compared with trying every stack. So is the line about a lost slot, after each press of generated corrections. The other messages of `+` and `-`, and undoing them, are tried on examples.
- That proposed water is the steadiest of the settings with the least is compared with trying them all. The panel's tonnes, `~`, drafts and `!` are read back for generated water and sizes of terminal.
- The words and figures of a proposal, the legs that `a` names, the tonnes pumped at a call, the mention of `t` in a refusal, the order of the warnings, and undoing a change of water are tried on examples.
- That both pictures show each box and its mark in the right place, and that the stack weights are right and flagged. They're read back and compared with the crane, for generated plans, stages and sizes of terminal.
- That the screen gives no figure for a list beyond 15° anywhere, and that each figure on the gauges and in the table is whole, has its flag, and is clear of the next. They're read back in the same way.
- That the warning on the screen is about the gauges' leg, and never sends weight toward a side or an end that's flagged. It's read back for generated plans and water, on every leg. So is the fault that it names after Dunmere.
- What happens on the disk: a full or failing one, a power cut, a damaged file, and several copies of the program on one file, even saving at once.
- The warnings and exit codes when `q` finds the file deleted, changed or unreadable, also on a terminal that's too small.
- That the warning about another program's file is on show before Shift-W can replace it, that Shift-W then does, and that keys which were typed ahead neither answer a warning nor wipe it. The screen and the file are read back after generated keys and changes to the file.
- That the screen's words never say both that the plan is saved and that it isn't. They're read back at two sizes, after generated keys and changes to the file.
- The other keys and the rest of the screen, including the practice label.
