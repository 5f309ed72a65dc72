# Container ship stowage planner
This is a terminal program in which a deck officer or a cadet can practice loading a container ship. You arrange 120 containers for four ports on a made-up ship, and pump ballast to keep her within her limits. The screen shows her trim, list, stability and stack weights, and the extra lifts that your plan causes at each port.

**It's for practice only.** The stability model is simplified, and mustn't be used for real cargo.

## A first voyage
You need Stet, and a terminal of at least 80 by 24. The screen grows with a larger one. Build the program, and start it on a file that doesn't exist yet, which gives you the sample cargo. If you name no file, it uses plan.json.

    stet build
    tmp/main tmp/first.json

1. Press `s` to ask where the first box should go. The message begins "Enter puts #401 in 06-02-02", which is a bay, a row and a tier. Press Enter to put it there.
2. Press `a` to load the other 119 boxes in the same way. The plan is within limits, and has no extra lifts.
3. Now make a mistake. Press `x` to pick the box at the cursor, `k` twice to go up, and `x` to swap the two. A box for Corran is now under two for Dunmere, so the crane will have to shift those. Each gets a `*`, and the table counts 2 lifts at Corran.

```
MV Halcyon  tmp/first.json saved            FOR PRACTICE ONLY: simplified model
[Hythe]──  A  Alder ──  B  Brora ──  C  Corran ──  D  Dunmere      Within limits
Bay 06 from astern, port at left     Side view bow at left, rows fanned out  ╻
      06   04   02   01   03   05               ···A·· ···A·· ······ ······ ▪▪▟
≤50t 25t  28t  39t  39t  27t  18t        ·AAA·· ··AA·· ··AA·· ··AA·· ··AA·· ███
86    ·    ·    ·   A 4   ·    ·     ▄▄▖ ABBBBA AABBAA ABCCBA AABBAA AABAAA ███
84    ·    ·   A10  A11   ·    ·     ███████████████████████████████████████████
82   A25  A28  B29  B24  A27  A18    ▜███BBCCBB█BB*CCB█·CCCC·█BCCCBB█BBCBBB█████
   ▄ ━━━━━━━━━━━━━━ ━━━━━━━━━━━━━━ ▄  ▜███CDDC██CC*DDC█·CDDCC█BCDDCB█BCDDCB████▛
06 █ B 9  B24 [D32*]C30  C15  B10  █ ≈≈▜███DD████DCDD██DDDDDD█CDDDDC██DDDC████▛≈
04 █ C10  C23  D22* D13  D 7  C 9  █ ≈≈≈▜█ 02 ███[06]███ 10 ███ 14 ███ 18 ███▛≈≈
02 ██████ D11  C17  D26  D16  ██████ GM   0.58 m       ┄┄┄●━━━━━━━━━ min 0.50
≈≈≈▝▀▀▀▀▀▀▀▀▀▀▀▀▀▀▀▀▀▀▀▀▀▀▀▀▀▀▀▀▀▀▀▘ Trim 0.55 m aft   ┄┄┄━━━━●━━┄┄┄ 0.30F–1.20A
≤75t 19t  58t  71t  69t  38t  19t    List 0.1° port    ┄┄━━━━●━━━━┄┄ max 3.0°
06-02-06 #401 (32 t for Dunmere), stack 71 of 75 t, shifted at C
Load list 0 of 120 on the quay       Leg to      GM Dep.trim Arr.trim List Lifts
  All aboard.                        A Alder    0.56   0.55A  0.42A   0.1°P    0
                                     B Brora    1.43   0.47A  0.33A   0.1°P    0
                                     C Corran   2.07   0.39A  0.25A   0.2°S    2
                                     D Dunmere  2.70   0.32A  0.19A   0.1°P    0
Swapped the boxes in 06-02-02 and 06-02-06.
```

4. Press `v` five times to sail as far as Corran. Each port is shown as she arrives, and again after its boxes have left. The panel reads "In the way at Corran: 2", and lists those boxes.
5. Press `v` three more times. The message ends "The voyage took 2 extra lifts in all."
6. Press `q` to quit. The plan was saved after each change, so the same command opens it again.

## Reading the screen
`B24` is a 24-tonne box for port B. `*` marks a box that has to be shifted, `↑` one that leaves at this port, and `!` a figure that's outside its limit. GM is how firmly she rights herself, trim is how much deeper she floats forward or aft, and list is how far she leans.

The gauges show her as she sails on the next leg, or as she arrives when she's arriving. The table gives each leg's trim at departure and on arrival, and its GM and list on arrival. If she's outside a limit, a warning below the message says what's wrong.

## The keys
| Key | What it does |
|-|-|
| Arrows, or `h` `j` `k` `l` | Move around the bay |
| `[` `]`, or `1` to `5` | Change bays |
| `n` `p`, Tab | Select the next or previous box on the load list, or the next port's boxes |
| `+` `-` | Make that box 1 t heavier or lighter, from 4 t to 32 t. Lift it first if it's aboard |
| Enter | Place that box on top of the stack at the cursor |
| Space | Lift the box at the cursor back to the quay, and select it |
| `x`, then `x` | Swap two boxes, even between bays |
| `s` | Suggest a slot for the selected box, and say why. Enter takes it |
| `a` | Take the suggestions for all of the boxes that are left |
| `t` | Open the ballast panel |
| `u` | Undo |
| `v` `b`, Esc | Step on or back through the voyage, or return to the plan |
| `w`, `?`, `q` | Save now, help, quit |
| Shift-W | After a warning that another program has changed or deleted the file, write this plan there. If the file has changed again, it asks again |
| Shift-Q | Quit without writing, even if the plan isn't saved |

## Ballast
`t` opens this panel in place of the load list. It gives the tonnes in each tank on each leg, and her draft as she sails. The gauges show the cursor's leg as she sails. To get this picture, reopen the plan above and type `t+lflf-`.

```
Ballast  Fore Port Stbd Aft   Draft
Alder     10~ 200 [190~]  0   5.39
Brora      0    0    0    0   4.49
Corran     0    0    0    0   4.02
Dunmere    0    0    0    0   3.53
```

| Key | What it does in the panel |
|-|-|
| Arrows, or `h` `j` `k` `l` | Move between tanks and legs |
| `+` `-`, `f`, `e` | Pump 10 t in or out, fill the tank, empty it |
| `s` | Propose the least water that keeps this leg within limits. Enter takes it |
| `a` | Take the proposal for every leg that has one, as one change |
| Esc or `t`, `v` | Close the panel, or close it and sail |

Undo, saving, help, quitting and changing bays work as usual. `~` marks a slack tank, which is neither empty nor full. It lowers GM by its free surface divided by her whole weight.

| Tank | Holds | Above the keel | Where | Free surface |
|-|-|-|-|-|
| Fore, Aft | 100 t each | 2.0 m | 36 m forward and aft of the tipping center | 50 t·m |
| Port, Stbd | 200 t each | 0.7 m | 4.5 m either side of the centerline | 200 t·m |

## The ship
MV Halcyon has 164 slots for 40-foot boxes, in five bays of six rows. Each bay has two hatch covers, of three rows each. A stack may weigh 75 t in the hold and 50 t on deck. At both ends of every leg she needs a GM of at least 0.50 m, a trim from 0.30 m by the head to 1.20 m by the stern, a list of at most 3°, and a draft of at most 5.50 m, which is her load line. She sinks a centimeter for each 11 t. She leaves Hythe with 200 t of fuel and burns 40 t on each leg, so she sails about 0.13 m deeper by the stern than she arrives.

The model treats angles as small, so it gives no list beyond 15°. A larger one has no figure, just its side: `>15° port!` or `>15° stbd!` on the gauge, and `>15°P!` or `>15°S!` in the table. If she can't stay upright at all, the gauge reads `capsizes!` and the table `keels!`.

## The plan's file
The file is JSON with a line for each container, so you can edit it to set cargo of your own. A container with no "slot" is on the quay. The ports are "alder", "brora", "corran" and "dunmere". The tanks are "fore", "port", "starboard" and "aft", and one that isn't listed is empty.

    {"containers":[
      {"number":101,"destination":"alder","tonnes":30,"slot":"10-02-02"},
      {"number":102,"destination":"brora","tonnes":12}
    ],"ballast":[{"leg":"alder","tank":"fore","tonnes":40}]}

If the file is changed while the plan is open, the program warns you and stops saving. Shift-W then replaces the file with the plan, and Shift-Q quits and keeps the file.

## What's proved, and what's only tested
A proof covers every input, while a test tries examples or generated ones. The proofs are about calls that return, so they don't rule out a panic. They cover one key at a time, on a terminal that's large enough, and reading the keys is only tested. They take the ship's shape from src/ship.stet and the exact stability model from src/textbook.stet, and both of those are only tested.

**Boxes.** It's proved that no container vanishes or appears twice, that none hangs in the air or sticks out of the ship, and that each stays in its stack until its own port. Correcting a weight changes that box by 1 t, within 4 t to 32 t, and nothing else in the plan. It's only tested that Enter, Space and `x` act at the cursor, and that `u` takes a change back.

**Extra lifts.** It's proved that those at a port are exactly the boxes in the way, including those on hatch covers, and that the same boxes are due a `*`, unless one has been picked for a swap. Drawing the boxes and their marks is only tested.

**Stability.** It's proved that GM, trim, list and draft are the model's, rounded toward danger, and that the verdict is "Within limits" exactly if those and every stack's weight are within limits at both ends of every leg. Each GM, trim and list is flagged exactly if it's outside its limit, and a list beyond 15° gets no figure. Unless a suggestion or a warning about the file takes its place, the warning names the gauges' leg if that's at fault, and a gauge that's flagged after Dunmere gets its own. Putting the figures and flags on the screen, the rest of the warning, and the rest of the screen, including the practice label, are only tested.

**Suggestions.** It's proved that `s` finds a slot whenever one is safe, that no safe slot adds fewer extra lifts, and that Enter puts the box there. A safe slot supports the box, and keeps its stack and the ship within limits on every leg, which is checked for each stack on every request. `a` does the same for each box in turn, which may not give the fewest lifts for the whole load. Through `+` and `-`, a suggestion stays exactly if its slot is still safe, even if another now has fewer lifts. That the slot is the steadiest, and what the explanation says, are only tested.

**Ballast.** It's proved that water is proposed whenever some will keep the leg within limits, that it's the least that will, and that Enter gives it to that leg alone. The settings are checked on every request, from the least up. No tank holds less than nothing or more than its size, and pumping never moves a box. That the water is the steadiest, and what the panel and its messages say, are only tested.

**Saving and quitting.** It's proved that a saved plan reopens as it was, and that a file only opens if it's a valid plan. A save only replaces the file as this run last read or wrote it, unless Shift-W finds it gone, or as it was when the warning was raised. `q` only quits a plan that was opened or changed if it has just found that plan in the file. It's only tested that each change starts a save, that the keys which save and quit are acted on, that the warning is on show before Shift-W can answer it, and that the screen's words agree on whether the plan is saved. So is what happens with a full or failing disk, a power cut, or several copies of the program.

Two of those proofs rely on a check that's made on every save. The text is read back before it's written, and goes on one line if its line breaks changed its meaning. The file is compared just before it's replaced, so what an editor writes in the instant after that could still be lost.

To run the proofs and the tests, use `stet prove` and `stet test --scripts`. NOTES.md has the finer rules, and AGENTS.md has a map of the code.
