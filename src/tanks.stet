// The ship's ballast tanks, and the water that's in them on each leg.
import ./cargo { Port }

pub const step_tonnes = 10
const end_steps = 10
const side_steps = 20
pub const max_steps = 2 * end_steps + 2 * side_steps  // with all four tanks full

// Water is counted in steps, so a tank can't be given an amount that it couldn't hold.
type EndSteps = Int where 0 <= it <= end_steps
type SideSteps = Int where 0 <= it <= side_steps

pub table Tank | title: Str | max_tonnes: Int {
  fore         | "Fore"     | 100
  port         | "Port"     | 200
  starboard    | "Stbd"     | 200
  aft          | "Aft"      | 100
}

// What's in the four tanks on one leg.
pub type Water { fore: EndSteps, port: SideSteps, starboard: SideSteps, aft: EndSteps }

pub const no_water = Water { fore: 0, port: 0, starboard: 0, aft: 0 }

// Whether the keys could give a tank this amount.
pub spec fn can_hold(tank: Tank, tonnes: Int) -> Bool {
  tonnes % 10 == 0 and 0 <= tonnes <= if tank is :fore | :aft { 100 } else { 200 }
}

pub fn Water.tonnes(self, tank: Tank) -> Int {
  // No tank holds less than nothing, or more than its size.
  claim can_hold(tank, result)

  step_tonnes * match tank {
    :fore => @fore
    :port => @port
    :starboard => @starboard
    :aft => @aft
  }
}

// Returns the water with this amount in one tank, or none if that tank can't hold it.
pub fn Water.with_tonnes(self, tank: Tank, tonnes: Int) -> Water? {
  claim (result is not none) == can_hold(tank, tonnes)
  claim if result is some(water) {
    every other: Tank {
      water.tonnes(other) == if other == tank { tonnes } else { @tonnes(other) }
    }
  }

  if tonnes % step_tonnes != 0 { return none }
  steps = tonnes / step_tonnes
  match tank {
    :fore => Water { ..self, fore: try EndSteps.of(steps) }
    :port => Water { ..self, port: try SideSteps.of(steps) }
    :starboard => Water { ..self, starboard: try SideSteps.of(steps) }
    :aft => Water { ..self, aft: try EndSteps.of(steps) }
  }
}

pub fn Water.is_slack(self, tank: Tank) -> Bool { 0 < @tonnes(tank) < tank.max_tonnes }

pub spec fn Water.total_tonnes(self) -> Int {
  @tonnes(:fore) + @tonnes(:port) + @tonnes(:starboard) + @tonnes(:aft)
}

// Whether these are the ways to share the steps that come before this point in the search.
spec fn has_ways_before(ways: [Water], steps: Int, fore: Int, aft: Int, port: Int) -> Bool {
  every water: Water {
    ways.has(water)
      == (water.total_tonnes() == 10 * steps
        and (water.fore, water.aft, water.port) < (fore, aft, port))
  }
}

// Returns every way to share this many steps of water among the tanks.
pub fn ways_to_share(steps: Size) -> List<Water> {
  claim every water: Water { result.has(water) == (water.total_tonnes() == 10 * steps) }

  var ways = List<Water>()
  for fore in 0..end_steps + 1 {
    for aft in 0..end_steps + 1 {
      for port in 0..side_steps + 1 {
        invariant has_ways_before(ways, steps, fore, aft, port)

        starboard = SideSteps.of(steps - fore - aft - port) else continue
        ways.push(Water { fore, port, starboard, aft })
      }
    }
  }

  ways
}

// The water for the whole voyage.
pub data Ballast { legs: [Water; 4] }

pub const no_ballast = Ballast { legs: [no_water; 4] }

pub fn Ballast.on(self, leg: Port) -> Water { @legs[Int(leg)] }
pub fn Ballast.set(edit self, leg: Port, water: Water) { @legs[Int(leg)] = water }

test "a tank takes steps of 10 t, from nothing up to its size" {
  tank = each(Tank.all)
  for tonnes in [0, 10, tank.max_tonnes] {
    expect no_water.with_tonnes(tank, tonnes)?.tonnes(tank) == tonnes
    expect no_water.with_tonnes(tank, tonnes)?.is_slack(tank) == (tonnes == 10)
  }

  expect no_water.with_tonnes(tank, each(-10, -5, 15, tank.max_tonnes + 10)) is none
}
