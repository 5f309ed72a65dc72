// The slot that's on offer for a box, and what becomes of it as the box's weight is corrected.
import ./advice { Advice }
import ./cargo { Container, Tonnes }
import ./ship { Slot }

// A slot that was suggested, and the corrected weight that made it unsafe.
pub data Loss { slot: Slot, tonnes: Tonnes }

pub data Offer {
  slot: Slot?,         // none if no slot is safe
  lost: Loss? = none,  // the last slot that was lost, until it's suggested again
}

// `found` is the advice for the box at its new weight. A slot is kept for as long as it's safe.
pub fn Offer.after_correction(self, box: Container, found: Advice) -> Offer {
  best = found.best?.slot
  match @slot {
    some(slot) if found.choice_at(slot) is not none => self
    some(slot) => Offer { slot: best, lost: Loss { slot, tonnes: box.tonnes } }
    none if best == @lost?.slot => Offer { slot: best, lost: none }
    none => Offer { slot: best, lost: @lost }
  }
}
