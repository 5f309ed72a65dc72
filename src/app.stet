// The state of the interface, and what the user can do to it. Nothing here draws or saves.
import ./advice
import ./ballast_advice
import ./cargo { Container, Port, Tonnes }
import ./explanation
import ./offer { Offer }
import ./plan { Plan }
import ./saving { Saving }
import ./ship { Bay, Row, Slot, Stack, Tier }
import ./tanks { Ballast, Tank, Water }
import ./wording

// The cursor goes anywhere in the cross section, even where the ship has no slot.
pub data Cursor { bay: Bay, row: Row, tier: Tier }

pub fn Cursor.slot(self) -> Slot? { ship.slot_at(@bay, @row, @tier) }
pub fn Cursor.stack(self) -> Stack { ship.stack_at(@bay, @row, ship.level_of_tier(@tier)) }

pub data TankCursor { leg: Port, tank: Tank }

// The cursor stops at the edges of the ballast panel.
pub fn TankCursor.moved(self, right: Int, down: Int) -> TankCursor {
  TankCursor {
    leg: Port.all.get(Int(@leg) + down) else @leg,
    tank: Tank.all.get(Int(@tank) + right) else @tank,
  }
}

// The part of the voyage that's on show. Before sailing, the user works on the boxes or in the
// ballast panel. Each call is shown twice: before its work, and after.
pub type Stage = planning | ballasting(TankCursor) | arriving(Port) | after(Port)

// What came of the last key. Words about a plan that isn't saved are `unsaved`, so that they go
// once it is.
pub type Notice =
  | done(Text)
  | refused(Text)
  | unsaved(saving.News)
  | advised(Offer, Text)
  | proposed(Water, Text)

// What the user has asked to have done with the file. Only `overwrite` may replace what another
// program wrote, and `quit` is only granted if the file still holds the plan.
pub type Request = save | overwrite | quit

// What undo goes back to.
pub data Version { plan: Frozen<Plan>, cursor: Cursor, selected: Size }

pub data App {
  plan: Plan,
  cursor: Cursor = Cursor { bay: 2, row: 2, tier: 0 },
  stage: Stage = :planning,
  selected: Size = 0,       // a position on the quay
  swap_from: Slot? = none,  // the first box of a swap that's half made
  past: List<Version> = [],
  notice: Notice? = none,
  file_name: Text = "",
  saving: Saving = :new,
  request: Request? = none,
  shows_help: Bool = false,
  has_quit: Bool = false,
}

pub fn App.suggested_slot(self) -> Slot? {
  if @notice is some(:advised(offered, _)) { offered.slot } else { none }
}

// A suggestion that's on show is a safe slot for the selected box, and is where Enter would put it.
pub spec fn App.suggestion_stands(self) -> Bool {
  slot = @suggested_slot() else return true
  @selected_box() is some(box)
    and advice.is_safe(@plan.stacks, @plan.ballast, box, slot.stack)
    and slot.height == @plan.stacks[slot.stack].size
    and @cursor.slot() == slot
    and @stage is :planning
    and not @shows_help
}

// A proposal that's on show is the least water that will do for the leg at the panel's cursor.
pub spec fn App.proposal_stands(self) -> Bool {
  some(:proposed(water, _)) = @notice else return true
  @stage is :ballasting(cursor)
    and ballast_advice.is_least_that_will_do(@plan.stacks, water, cursor.leg)
    and not @shows_help
}

// What's true between keys: any suggestion or proposal stands, and undo can't change the cargo,
// apart from its weights.
pub spec fn App.is_consistent(self) -> Bool {
  @suggestion_stands()
    and @proposal_stands()
    and every version in @past { plan.are_same_boxes(version.plan.cargo, @plan.cargo) }
}

pub fn App.is_unsaved(self) -> Bool { @saving is :conflict(_, _) | :failed(_, _, _) }

// The message only says that the plan isn't saved while the title does.
pub spec fn App.unsaved_news_stands(self) -> Bool {
  @notice is not some(:unsaved(_)) or @is_unsaved()
}

// This only asks to quit, since it takes a look at the file to know that the plan is safe.
pub fn App.quit(edit self) {
  @request = :quit
  if @is_unsaved() { @notice = :unsaved(:not_saved) }
}

// The cursor stops at the edges of the ship.
pub fn App.move_cursor(edit self, bays: Int = 0, rows: Int = 0, tiers: Int = 0) {
  @cursor = Cursor {
    bay: (@cursor.bay + bays).clamp(0, ship.bay_count - 1),
    row: (@cursor.row + rows).clamp(0, ship.row_count - 1),
    tier: (@cursor.tier + tiers).clamp(0, ship.tier_count - 1),
  }
}

fn App.move_to(edit self, slot: Slot) {
  claim if slot.height < ship.capacity(slot.stack) { @cursor.slot() == slot }

  @cursor = Cursor { bay: ship.bay_of(slot.stack), row: ship.row_of(slot.stack), tier: slot.tier() }
}

pub fn App.selected_box(self) -> Container? { @plan.quay.get(@selected) }

// The selection stops at the ends of the list.
pub fn App.select_by(edit self, steps: Int) {
  @selected = max(min(@selected + steps, @plan.quay.size - 1), 0)
}

// Selects the first box for the next port down the list, or else the top of the list.
pub fn App.select_next_port(edit self) {
  current = @selected_box() else return
  @selected = @plan.quay.find_where(box => Int(box.destination) < Int(current.destination)) else 0
}

pub fn App.refuse(edit self, reason: Str) { @notice = :refused(reason) }

// Every change to the plan goes through here, so that it can be undone.
fn App.replace_plan(edit self, take changed: Plan) {
  @past.push(Version {
    plan: Frozen.of(replace(edit @plan, changed)),
    cursor: @cursor,
    selected: @selected,
  })

  @swap_from = none
  @select_by(0)
}

fn App.change_to(edit self, take changed: Plan, report: Str) {
  @replace_plan(changed)
  @notice = :done(report)
}

const nothing_to_load = "Every box is aboard. Lift one to move it."

// Puts the selected box on top of the stack that the cursor is in.
pub fn App.place(edit self) {
  box = @selected_box() else return @refuse(nothing_to_load)
  var changed = @plan
  slot = changed.place(box, @cursor.stack()) catch _ {
    return @refuse("That stack is full. Move to another, or lift a box from it.")
  }

  @change_to(changed, "Placed {box.description()} in {slot.label()}.")
  @move_to(slot)
}

pub fn App.suggest(edit self) {
  box = @selected_box() else return @refuse(nothing_to_load)
  found = advice.advise(@plan.stacks, @plan.ballast, box)
  offered = Offer { slot: found.best?.slot }
  @show_advice(offered, explanation.of_offer(@plan, box, found, offered))
}

// `refusal` is the reason that the box's weight couldn't be corrected, if it couldn't.
fn App.renew_advice(edit self, box: Container, earlier: Offer, refusal: Text? = none) {
  found = advice.advise(@plan.stacks, @plan.ballast, box)
  offered = earlier.after_correction(box, found)
  preface = explanation.preface(box, offered.lost, refusal)
  @show_advice(offered, preface + explanation.of_offer(@plan, box, found, offered))
}

// The cursor goes to a suggested slot, so that placing the box takes the advice.
fn App.show_advice(edit self, offered: Offer, take words: Text) {
  if offered.slot is some(slot) {
    @move_to(slot)
    @swap_from = none
  }

  @notice = :advised(offered, words)
}

// Makes the selected box heavier, or lighter if `tonnes` is negative. `shown` is the notice that
// was on the screen when the key was pressed. If that was advice, so is the new one.
pub fn App.correct_weight(edit self, tonnes: Int, shown: Notice?) {
  box = @selected_box() else return @refuse("Every box is aboard. Lift one to correct its weight.")
  weight = Tonnes.of(box.tonnes + tonnes) else {
    extreme = if tonnes > 0 { "heavy" } else { "light" }
    reason = "Nothing changed. {box.description()} is as {extreme} as a box can be."
    if shown is some(:advised(earlier, _)) { return @renew_advice(box, earlier, reason) }
    return @refuse(reason)
  }

  corrected = @reweigh(box, weight)
  if shown is some(:advised(earlier, _)) { return @renew_advice(corrected, earlier) }
  @notice = :done("{box.label()} now weighs {weight} t.")
}

// Returns the box as it now is. It stays selected as it moves in the load list.
fn App.reweigh(edit self, box: Container, weight: Tonnes) -> Container {
  var changed = @plan
  corrected = changed.reweigh(box, weight) catch _ { panic("the selected box is on the quay") }
  @replace_plan(changed)
  @selected = @plan.quay.find(corrected) else panic("it's still on the quay")
  corrected
}

pub fn App.load_the_rest(edit self) {
  if @plan.quay.is_empty() { return @refuse(nothing_to_load) }
  var changed = @plan
  advice.load_the_rest(edit changed)
  (left, placed) = (changed.quay.size, @plan.quay.size - changed.quay.size)
  is_held_back = advice.is_held_back_by_limits(changed)
  if placed == 0 {
    return @refuse("No box on the quay has a safe slot. {explanation.remedy(is_held_back)}")
  }

  remainder = if left == 0 { "" } else { ", and found none for {left}" }
  or_ballast = if is_held_back { ", or t for ballast" } else { "" }
  @change_to(
    changed,
    "Placed {wording.boxes(placed)} in suggested slots{remainder}. Press u to undo that{or_ballast}.",
  )
}

// Returns the slot at the cursor and the box in it.
fn App.box_at_cursor(self) -> (Slot, Container)? {
  slot = try @cursor.slot()
  (slot, try plan.box_at(@plan.stacks, slot))
}

// Puts the box at the cursor back on the quay and selects it, so that it can be placed at once.
pub fn App.lift(edit self) {
  (slot, box) = @box_at_cursor() else return @refuse("There's no box here to lift.")
  var changed = @plan
  _ = changed.lift(slot) catch _ { panic("the slot has a box") }
  @change_to(changed, "Lifted {box.description()}. Enter places it again.")
  @selected = @plan.quay.find(box) else panic("a lifted box is on the quay")
}

// The first call picks a box, and the second swaps it with the one at the cursor.
pub fn App.swap(edit self) {
  (slot, _) = @box_at_cursor() else return @refuse("There's no box here to swap.")
  first = @swap_from else {
    @swap_from = slot
    return
  }

  if first == slot { return @cancel() }
  var changed = @plan
  changed.swap(first, slot) catch _ { panic("any change to the plan calls off a swap") }
  @change_to(changed, "Swapped the boxes in {first.label()} and {slot.label()}.")
}

// Drops a swap that's half made, and goes back to planning.
pub fn App.cancel(edit self) { (@swap_from, @stage) = (none, :planning) }

pub fn App.open_ballast_panel(edit self) {
  (@swap_from, @stage) = (none, :ballasting(TankCursor { leg: :alder, tank: :fore }))
}

// Every change of water goes through here, so one that changes nothing leaves nothing to undo.
fn App.change_ballast(edit self, ballast: Ballast, report: Str, if_unchanged: Str) {
  if ballast == @plan.ballast { return @refuse("Nothing changed. {if_unchanged}") }
  var changed = @plan
  changed.ballast = ballast
  @change_to(changed, report)
}

fn App.change_water(edit self, leg: Port, water: Water, report: Str, if_unchanged: Str) {
  var ballast = copy @plan.ballast
  ballast.set(leg, water)
  @change_ballast(ballast, report, if_unchanged)
}

// Pumps water in, or out if `tonnes` is negative. The pump stops when the tank is full or empty.
pub fn App.pump(edit self, cursor: TankCursor, tonnes: Int) {
  TankCursor { leg, tank } = cursor
  level = (@plan.ballast.on(leg).tonnes(tank) + tonnes).clamp(0, tank.max_tonnes)
  water = @plan.ballast.on(leg).with_tonnes(tank, level) else panic("it pumps in whole steps")
  name = "{leg.title}'s {tank.title} tank"
  stop = if tonnes > 0 { "full" } else { "empty" }
  @change_water(leg, water, "{name} now has {level} t.", "{name} is already {stop}.")
}

pub fn App.propose_water(edit self, leg: Port) {
  water = ballast_advice.propose(@plan.stacks, leg) else return @refuse(explanation.no_water([leg]))
  @notice = :proposed(water, explanation.proposal(@plan.stacks, water, leg))
}

// `shown` is the notice that was on the screen when the key was pressed.
pub fn App.take_proposal(edit self, leg: Port, shown: Notice?) {
  some(:proposed(water, _)) =
    shown else return @refuse("There's no proposal to take. Press s for one.")
  @change_water(
    leg,
    water,
    "{leg.title}'s tanks now have {wording.tank_levels(water)}.",
    "{leg.title}'s tanks already have that water.",
  )
}

pub fn App.ballast_every_leg(edit self) {
  var ballast = copy @plan.ballast
  hopeless = ballast_advice.take_proposals(@plan.stacks, edit ballast)
  outcome = explanation.every_leg(hopeless)
  @change_ballast(ballast, "{outcome} Press u to undo that.", outcome)
}

pub fn App.undo(edit self) {
  version = @past.pop() else return @refuse("There's nothing to undo.")
  (@plan, @cursor, @selected) = (version.plan, version.cursor, version.selected)
  @swap_from = none
  @notice = :done("Undid the last change.")
}

// Goes forward or back through the voyage, and stops at its ends.
pub fn App.step_voyage(edit self, steps: Int) {
  var stages: List<Stage> = [:planning]
  for call in Port.all { stages.extend([:arriving(call), :after(call)]) }

  here: Stage = if @stage is :ballasting(_) { :planning } else { @stage }
  current = stages.find(here) else panic("every stage is listed")
  @stage = stages.get(current + steps) else return
  @swap_from = none
}
