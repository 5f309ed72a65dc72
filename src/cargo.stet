// The ports of the voyage, and the containers that are bound for them.

pub const home_port = "Hythe"

// The ports of call, in the order that the ship reaches them. A leg of the voyage is known by the
// port at its end.
pub table Port | letter: Str | title: Str {
  alder        | "A"         | "Alder"
  brora        | "B"         | "Brora"
  corran       | "C"         | "Corran"
  dunmere      | "D"         | "Dunmere"
}

pub type Number = Int where 1 <= it <= 999
pub type Tonnes = Int where 4 <= it <= 32  // from an empty 40-foot box to a full one

pub data Container { number: Number, destination: Port, tonnes: Tonnes }

pub fn Container.label(self) -> Text { "#{@number.zero_pad(3)}" }

pub fn Container.description(self) -> Text { "{@label()} ({@tonnes} t for {@destination.title})" }

// Planners load the last port's boxes first, and the heavy ones before the light ones.
pub fn Container.loading_order(self) -> (Int, Int, Int) { (-Int(@destination), -@tonnes, @number) }

// Alder's boxes are the heaviest, and have to come off first. So the easy way to avoid extra lifts
// puts a lot of weight up high.
fn sample_weights(destination: Port) -> List<Tonnes> {
  match destination {
    :alder => [
      30, 29, 28, 28, 27, 26, 26, 25, 24, 24, 23, 22, 22, 21, 20,
      19, 18, 18, 17, 16, 15, 14, 12, 11, 10, 9, 8, 6, 4, 4,
    ]
    :brora => [
      29, 28, 27, 25, 24, 24, 23, 22, 21, 20, 20, 19, 18, 17, 16,
      16, 15, 14, 13, 12, 12, 11, 10, 9, 8, 7, 6, 5, 4, 4,
    ]
    :corran => [
      30, 28, 27, 26, 25, 24, 23, 22, 22, 21, 20, 19, 19, 18, 17,
      16, 15, 15, 14, 13, 12, 11, 10, 9, 8, 8, 7, 6, 4, 4,
    ]
    :dunmere => [
      32, 30, 28, 27, 26, 25, 24, 23, 22, 21, 20, 20, 19, 18, 17,
      16, 15, 14, 14, 13, 12, 11, 10, 9, 8, 7, 6, 5, 4, 4,
    ]
  }
}

// Returns the cargo that a new plan starts with. Alder's numbers start at 101, Brora's at 201, and
// so on.
pub fn sample() -> List<Container> {
  var containers = List<Container>()
  for destination in Port.all {
    for index, tonnes in sample_weights(destination) {
      containers.push(Container {
        number: 100 * Int(destination) + 101 + index,
        destination,
        tonnes,
      })
    }
  }

  containers
}

test "the sample has thirty boxes for each port, each with its own number" {
  for destination in Port.all {
    expect sample().count(box => box.destination == destination) == 30
  }

  expect Set.of(sample().map(box => box.number)).size == 120
}

test "the last port's heaviest box is loaded first" {
  expect sample().min_by(box => box.loading_order())?.description() == "#401 (32 t for Dunmere)"
}
