// What the pictures of the ship show, at each stage of the voyage.
import ./app { App, Cursor }
import ./cargo { Container, Port }
import ./plan { Stowage }
import ./ship { Cover, Slot }
import ./stability { Condition }
import ./voyage

pub data Scene {
  aboard: Stowage,
  cursor: Cursor,
  condition: Condition,
  leg: Port?,  // the leg that `condition` is for, or none once the voyage is over
  working: Port? = none,  // the port whose boxes are about to leave
  shifts: List<(Port, voyage.Shift)>,  // those that are marked
  suggested: Slot? = none,
  swap_from: Slot? = none,
}

fn shifts_at(departure: Stowage, call: Port) -> List<(Port, voyage.Shift)> {
  voyage.shifts_at(departure, call).map(shift => (call, shift))
}

pub fn of(app: App) -> Scene {
  departure = app.plan.stacks
  match app.stage {
    :planning => Scene {
      aboard: departure,
      cursor: app.cursor,
      condition: stability.on_leg(departure, :alder),
      leg: :alder,
      shifts: Port.all.flat_map(call => shifts_at(departure, call)),
      swap_from: app.swap_from,
      suggested: if app.notice is some(:suggested(slot, _)) { slot } else { none },
    }
    :arriving(call) => Scene {
      aboard: voyage.arriving_at(departure, call),
      cursor: app.cursor,
      condition: stability.on_leg(departure, call),
      leg: call,
      working: call,
      shifts: shifts_at(departure, call),
    }
    :after(call) => {
      aboard = voyage.after_call(departure, call)
      leg = Port.all.get(Int(call) + 1)
      condition = stability.condition(aboard, leg else call)
      Scene { aboard, cursor: app.cursor, condition, leg, shifts: shifts_at(departure, call) }
    }
  }
}

pub table Mark | symbol: Str {
  leaving      | "↑"
  swapping     | "x"
  shifted      | "*"
}

pub fn Scene.mark(self, box: Container) -> Mark? {
  if @swap_from is some(slot) and plan.box_at(@aboard, slot) == box { return :swapping }
  if box.destination == @working { return :leaving }
  if @shifts.any(((_, shift)) => shift.box == box) { :shifted } else { none }
}

pub fn Scene.is_opening(self, cover: Cover) -> Bool {
  @working is some(call) and voyage.must_open(@aboard, cover, call)
}
