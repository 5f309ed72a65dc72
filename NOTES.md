# Notes

## Open questions
- **Is a shifted box one extra lift or two?** The crane takes it off and puts it back. The spec says that the count must match the boxes in the way, so it counts as one. Lifting a hatch cover isn't counted.
- **Where does a shifted box go?** It goes back into its own stack, in the same order, and comes down by the boxes that left. So it may be in the way again at a later port.
- **What may be suggested when the plan is already outside the stability limits?** Only a slot that brings every leg back inside them. If there's none, the program says what's wrong, and suggests nothing.
- **Is cargo loaded along the way?** No. The spec plans "before sailing", so everything is loaded at the first port.

## Rules that must always hold
1. No container ever vanishes or appears twice.
2. No box hangs in the air or sticks out of the ship, on any leg.
3. A suggested slot never overloads a stack, and never leaves GM, trim or list outside the ship's limits on any leg.
4. The extra lifts at a port are exactly the boxes in the way there, including those on hatch covers.
5. A saved plan reopens as it was, and a file that can't be read is never overwritten.
6. The screen always says that it's for practice only.
