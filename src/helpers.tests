// Builds plans for the other tests.
import ./cargo { Container, Port, Tonnes }
import ./plan { Plan }
import ./ship { Stack }

pub data Load { stack: Stack, destination: Port, tonnes: Tonnes = 10 }

// Returns a plan whose boxes are numbered from 1, and placed in order. A box whose stack is full
// stays on the quay, and so do those in `waiting`, whose numbers follow.
pub fn plan_with(loads: [Load], waiting: [(Port, Tonnes)] = []) -> Plan {
  kinds = loads.map(load => (load.destination, load.tonnes)) + waiting
  var boxes = List<Container>()
  for index, (destination, tonnes) in kinds {
    boxes.push(Container { number: index + 1, destination, tonnes })
  }

  var built = Plan.new(boxes)
  for index, load in loads {
    if built.free_slot(load.stack) is not none { _ = built.place(boxes[index], load.stack) }
  }

  built
}

pub fn numbers(boxes: [Container]) -> List<Int> { boxes.map(box => Int(box.number)) }

// Returns the numbers of the boxes on the quay and aboard, in order.
pub fn numbers_found(searched: Plan) -> List<Int> {
  (numbers(searched.quay) + searched.stacks.flat_map(boxes => numbers(boxes))).sorted()
}
