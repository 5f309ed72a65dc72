// What the pictures of the ship show, at each stage of the voyage.
import ./app { App, Cursor, Stage }
import ./cargo { Container, Port }
import ./plan { Stowage }
import ./ship { Cover, Slot }
import ./stability { Condition }
import ./textbook
import ./voyage

pub data Scene {
  aboard: Stowage,
  cursor: Cursor,
  condition: Condition,
  leg: Port?,  // the leg that `condition` is for, or none once the voyage is over
  working: Port? = none,  // the port whose boxes are about to leave
  shifts: List<(Port, voyage.Shift)>,  // those that are marked
  suggested: Slot? = none,
  swap_from: Slot? = none,
}

fn shifts_at(departure: Stowage, call: Port) -> List<(Port, voyage.Shift)> {
  claim result.size == voyage.count_in_the_way(departure, call)
  claim every box: Container {
    result.any(((_, shift)) => shift.box == box) == voyage.is_shifted_at(departure, box, call)
  }

  voyage.shifts_at(departure, call).map(shift => (call, shift))
}

// Before sailing, the marks are for the whole voyage. After that, they're for the port on show.
spec fn needs_shifting(app: App, box: Container) -> Bool {
  match app.stage {
    :planning | :ballasting(_) => any call: Port {
      voyage.is_shifted_at(app.plan.stacks, box, call)
    }
    :arriving(call) | :after(call) => voyage.is_shifted_at(app.plan.stacks, box, call)
  }
}

spec fn is_still_aboard(box: Container, stage: Stage) -> Bool {
  match stage {
    :planning | :ballasting(_) => true
    :arriving(call) => Int(box.destination) >= Int(call)
    :after(call) => Int(box.destination) > Int(call)
  }
}

pub fn of(app: App) -> Scene {
  // A box is marked as shifted exactly if it's an extra lift, unless it's been picked for a swap.
  claim every box: Container {
    (result.mark(box) == :shifted) == needs_shifting(app, box) or result.mark(box) == :swapping
  }

  claim every box: Container {
    (result.mark(box) == :swapping)
      == (app.stage is :planning
        and app.swap_from is some(slot)
        and plan.box_at(app.plan.stacks, slot) == box)
  }

  // It shows the boxes that haven't left yet, each in its own stack, and none sticks out of the
  // ship.
  claim every stack in 0..ship.stack_count {
    result.aboard[stack] == app.plan.stacks[stack].filter(box => is_still_aboard(box, app.stage))
      and result.aboard[stack].size <= ship.capacity(stack)
  }

  // The gauges are for those boxes, as she arrives or else as she sails on the next leg. After the
  // last call, she has the water and the fuel that she arrived with. In the ballast panel they're
  // for the cursor's leg as she sails, with the boxes that she has then.
  claim result.condition.matches(match result.leg {
    some(leg) if app.stage is :ballasting(_) =>
      textbook.on_leg(app.plan.stacks, app.plan.ballast.on(leg), leg, :sailing)
    some(leg) if app.stage is :arriving(_) =>
      textbook.of_ship(result.aboard, app.plan.ballast.on(leg), leg, :arriving)
    some(leg) => textbook.of_ship(result.aboard, app.plan.ballast.on(leg), leg, :sailing)
    none => textbook.of_ship(result.aboard, app.plan.ballast.on(:dunmere), :dunmere, :arriving)
  })

  claim result.leg == match app.stage {
    :planning => Port.all.first()
    :ballasting(cursor) => cursor.leg
    :arriving(call) => call
    :after(call) => Port.all.get(Int(call) + 1)
  }

  departure = app.plan.stacks
  ballast = app.plan.ballast
  match app.stage {
    :planning => Scene {
      aboard: departure,
      cursor: app.cursor,
      condition: stability.on_leg(departure, ballast, :alder).sailing,
      leg: :alder,
      shifts: Port.all.flat_map(call => shifts_at(departure, call)),
      swap_from: app.swap_from,
      suggested: app.suggested_slot(),
    }
    :ballasting(cursor) => Scene {
      aboard: departure,
      cursor: app.cursor,
      condition: stability.on_leg(departure, ballast, cursor.leg).sailing,
      leg: cursor.leg,
      shifts: Port.all.flat_map(call => shifts_at(departure, call)),
    }
    :arriving(call) => Scene {
      aboard: voyage.arriving_at(departure, call),
      cursor: app.cursor,
      condition: stability.on_leg(departure, ballast, call).arriving,
      leg: call,
      working: call,
      shifts: shifts_at(departure, call),
    }
    :after(call) => {
      aboard = voyage.after_call(departure, call)
      leg = Port.all.get(Int(call) + 1)
      ends = stability.with_cargo(aboard, ballast.on(leg else call), leg else call)
      condition = if leg is none { ends.arriving } else { ends.sailing }
      Scene { aboard, cursor: app.cursor, condition, leg, shifts: shifts_at(departure, call) }
    }
  }
}

pub table Mark | symbol: Str {
  leaving      | "↑"
  swapping     | "x"
  shifted      | "*"
}

pub fn Scene.mark(self, box: Container) -> Mark? {
  if @swap_from is some(slot) and plan.box_at(@aboard, slot) == box { return :swapping }
  if box.destination == @working { return :leaving }
  if @shifts.any(((_, shift)) => shift.box == box) { :shifted } else { none }
}

pub fn Scene.is_opening(self, cover: Cover) -> Bool {
  @working is some(call) and voyage.must_open(@aboard, cover, call)
}
