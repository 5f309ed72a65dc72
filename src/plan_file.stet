// A plan as it's saved: JSON that lists every container, with its slot if it has one.
//
// People may edit these files, so a plan is read by placing its boxes one by one. That way no file
// can make a plan that the keys couldn't.
import json { Json }
import ./cargo { Container, Number, Port, Tonnes }
import ./plan { Plan }
import ./ship

data Entry { number: Number, destination: Port, tonnes: Tonnes, slot: Text? }
data SavedPlan { containers: List<Entry> }

SavedPlan is Json { is_saved = true }

pub data Invalid { reason: LogLine }

fn Entry.container(self) -> Container {
  Container { number: @number, destination: @destination, tonnes: @tonnes }
}

// Each container has a line of its own.
pub fn encode(stowed: Plan) -> Text {
  var labels = Map<Number, Text>()
  for slot in ship.all_slots() {
    if plan.box_at(stowed.stacks, slot) is some(box) { labels[box.number] = slot.label() }
  }

  containers = stowed.cargo.map(box => Entry {
    number: box.number,
    destination: box.destination,
    tonnes: box.tonnes,
    slot: labels.get(box.number),
  })

  json.encode(SavedPlan { containers }).replace(`{"number"`, "\n  " + `{"number"`) + "\n"
}

pub fn decode(source: [u8]) -> Plan {
  saved = json.decode_saved<SavedPlan>(source) catch e { fail Invalid { reason: "{e}" } }
  var stowed = Plan.new(saved.containers.map(entry => entry.container())) catch e {
    fail Invalid { reason: "container {e.number} is listed twice" }
  }

  var by_label = Map<Text, Container>()
  for entry in saved.containers {
    label = entry.slot else continue
    if by_label.has(label) {
      fail Invalid { reason: "two containers are in slot {label}" }
    }

    by_label[label] = entry.container()
  }

  for slot in ship.all_slots() {
    box = by_label.swap_remove(slot.label()) else continue
    landed = stowed.place(box, slot.stack) catch _ { panic("each box and slot comes up once") }
    if landed != slot {
      fail Invalid { reason: "container {box.number} has nothing under it" }
    }
  }

  if by_label.keys().first() is some(label) {
    fail Invalid { reason: "the ship has no slot {label}" }
  }

  stowed
}
