// One gate at its head: the openings that it can be given, and what it passes at each.
pub module

import /src/lookup/interpolation
import /src/lookup/rating { Rating }
import /src/units/discharge { Discharge }
import /src/units/length { Length, millimetres }
import ./search

// How far a hoist moves at a time.
pub type Step = Length where it > 0

pub data Gate {
  rating: Frozen<Rating>,
  head: Length?,  // This is none if the level is so far from the sill that no table could cover it.
  held: Length?,
}

// The reading that a gate's table doesn't cover.
pub type Uncovered = level | held_opening

// The lowest and the highest opening that a gate can be given.
internal data Travel { lowest: Length, highest: Length }

// A held gate has just the one opening. Any other runs from its lowest setting to its highest, or
// gives none if it has no setting.
internal fn Gate.travel(self, step: Step) -> Travel? {
  if @held is some(opening) { return Travel { lowest: opening, highest: opening } }

  fewest = @rating.openings.first().units.ceil_div(step.units)
  most = @rating.openings.last().units / step.units
  if fewest > most { return none }
  Travel { lowest: millimetres(fewest * step.units), highest: millimetres(most * step.units) }
}

// A gate whose table covers its head and all of its travel.
internal type Hoist {
  rating: Frozen<Rating>,
  pub readonly head: Length,
  step: Step,
  travel: Travel,
}

internal fn Hoist.new(gate: Gate, step: Step) -> Hoist {
  travel = gate.travel(step) else panic("a gate that has no setting was refused earlier")
  head = gate.head else fail Uncovered.level
  if gate.rating.heads.bracket(head) is none { fail Uncovered.level }
  if gate.held is some(opening) and gate.rating.openings.bracket(opening) is none {
    fail Uncovered.held_opening
  }

  Hoist { rating: gate.rating, head, step, travel }
}

// The opening that's this many steps above the sill, or the end of the travel that's nearest to it.
internal fn Hoist.opening(self, steps: Int) -> Length {
  height = i128(steps) * @step.units
  millimetres(Int(height.clamp(@travel.lowest.units, @travel.highest.units)))
}

internal fn Hoist.discharge(self, steps: Int) -> Discharge {
  found = interpolation.look_up(@rating.value, @head, @opening(steps))
    else panic("the table covers the head and the travel")
  found.discharge
}

// The fewest steps that give the same discharge as these do.
internal fn Hoist.fewest_steps(self, steps: Int) -> Int {
  require steps >= 0

  wanted = @discharge(steps)
  if @discharge(0) == wanted { return 0 }
  search.boundary(0, steps, fewer => @discharge(fewer) < wanted) + 1
}
