// One gate at its head: the openings that it can be given, and what it passes at each.
pub module

import /src/lookup/interpolation { covers }
import /src/lookup/rating { Rating }
import /src/units/discharge { Discharge }
import /src/units/length { Length, millimetres }
import ./search

// How far a hoist moves at a time.
pub type Step = Length where it > 0

// All that a release knows of a gate, which is its table and not its geometry.
pub data RatedGate {
  rating: Frozen<Rating>,
  head: Length?,  // This is none if the level is too far from the sill for a length to hold.
  held: Length?,
}

// A gate is dry if its sill is above the water.
internal fn is_dry(head: Length) -> Bool { head < 0 }

// The claims' own word for a dry gate. It's kept apart from `is_dry`, so that they check that too.
pub spec fn is_out_of_water(head: Length) -> Bool { head < 0 }

// A held gate may have only its held opening, and any other gate only one of its settings.
pub spec fn allows(gate: RatedGate, step: Step, opening: Length) -> Bool {
  if gate.held is some(held) { return opening == held }
  covers(gate.rating.openings, opening) and opening.units % step.units == 0
}

// The table covers all that it has to, which doesn't include a dry gate's head.
pub spec fn is_in_table(gate: RatedGate) -> Bool {
  gate.head is some(head)
    and (is_out_of_water(head) or covers(gate.rating.heads, head))
    and if gate.held is some(held) { covers(gate.rating.openings, held) } else { true }
}

// The litres per second that `lookup` gives for the gate at this opening, or -1 if it gives none.
// A dry gate passes nothing.
pub spec fn rated(gate: RatedGate, opening: Length) -> Int {
  head = gate.head else return -1
  if is_out_of_water(head) { return 0 }
  interpolation.look_up(gate.rating.value, head, opening)?.discharge.units else -1
}

// The reading that a gate's table doesn't cover.
pub type Uncovered = level | held_opening

// The lowest and the highest opening that a gate can be given.
internal data Travel { lowest: Length, highest: Length }

// A held gate has just the one opening. Any other runs from its lowest setting to its highest, or
// gives none if it has no setting.
internal fn RatedGate.travel(self, step: Step) -> Travel? {
  claim never panics
  claim if result is some(travel) {
    allows(self, step, travel.lowest) and allows(self, step, travel.highest)
  }

  claim every opening: Length {
    if allows(self, step, opening) {
      result is some(travel) and travel.lowest <= opening <= travel.highest
    }
  }

  if @held is some(opening) { return Travel { lowest: opening, highest: opening } }

  fewest = @rating.openings.first().units.ceil_div(step.units)
  most = @rating.openings.last().units / step.units
  if fewest > most { return none }
  Travel { lowest: millimetres(fewest * step.units), highest: millimetres(most * step.units) }
}

// A gate whose table covers all of its travel, and its head unless it's dry.
internal type Hoist {
  pub readonly gate: RatedGate,
  pub readonly head: Length,
  pub readonly step: Step,
  pub readonly travel: Travel,
}
  claim is_in_table(@gate) and @gate.head == @head
  claim allows(@gate, @step, @travel.lowest) and allows(@gate, @step, @travel.highest)
  claim every opening: Length {
    if allows(@gate, @step, opening) { @travel.lowest <= opening <= @travel.highest }
  }

internal fn Hoist.new(gate: RatedGate, step: Step) -> Hoist {
  claim succeeds == is_in_table(gate)
  claim if succeeds { identical(result.gate, gate) and result.step == step }

  travel = gate.travel(step) else panic("a gate that has no setting was refused earlier")
  head = gate.head else fail Uncovered.level
  if not is_dry(head) and gate.rating.heads.bracket(head) is none { fail Uncovered.level }
  if gate.held is some(opening) and gate.rating.openings.bracket(opening) is none {
    fail Uncovered.held_opening
  }

  Hoist { gate, head, step, travel }
}

// The opening that's this many steps above the sill, or the end of the travel that's nearest to it.
internal fn Hoist.opening(self, steps: Int) -> Length {
  claim never panics
  claim allows(@gate, @step, result)
  claim if steps == 0 { result == @travel.lowest }
  claim if steps == Int.max_value() { result == @travel.highest }

  height = i128(steps) * @step.units
  millimetres(Int(height.clamp(@travel.lowest.units, @travel.highest.units)))
}

internal fn Hoist.discharge(self, steps: Int) -> Discharge {
  claim never panics
  claim result.units == rated(@gate, @opening(steps))

  if is_dry(@head) { return 0 }
  found = interpolation.look_up(@gate.rating.value, @head, @opening(steps))
    else panic("the table covers the head and the travel")
  found.discharge
}

// The fewest steps that give the same discharge as these do.
internal fn Hoist.fewest_steps(self, steps: Int) -> Int {
  require steps >= 0
  claim 0 <= result <= steps and @discharge(result) == @discharge(steps)
  claim every opening: Length {
    if allows(@gate, @step, opening) and opening < @opening(result) {
      rated(@gate, opening) < @discharge(steps).units
    }
  }

  wanted = @discharge(steps)
  if @discharge(0) == wanted { return 0 }
  proof more_steps_pass_no_less(self, 0, steps)
  too_few = search.boundary(0, steps, fewer => @discharge(fewer) < wanted)
  prove every opening: Length {
    if allows(@gate, @step, opening) and opening < @opening(too_few + 1) {
      rated(@gate, opening) <= @discharge(too_few).units
    }
  } by {
    if allows(@gate, @step, opening) and opening < @opening(too_few + 1) {
      skips_no_setting(self, too_few, opening)
      wider_passes_no_less(@gate, opening, @opening(too_few))
    }
  }

  too_few + 1
}

pub proof fn wider_passes_no_less(gate: RatedGate, opening: Length, wider: Length) {
  require is_in_table(gate), opening <= wider
  require covers(gate.rating.openings, opening), covers(gate.rating.openings, wider)
  claim 0 <= rated(gate, opening) <= rated(gate, wider)

  if gate.head is some(head) and not is_out_of_water(head) {
    interpolation.lookups_never_fall(gate.rating.value, head, opening, head, wider)
  }
}

internal proof fn more_steps_pass_no_less(hoist: Hoist, steps: Int, more: Int) {
  require 0 <= steps <= more <= Int.max_value()
  claim hoist.opening(steps) <= hoist.opening(more)
  claim hoist.discharge(steps) <= hoist.discharge(more)

  wider_passes_no_less(hoist.gate, hoist.opening(steps), hoist.opening(more))
}

proof fn skips_no_setting(hoist: Hoist, steps: Int, opening: Length) {
  require 0 <= steps < Int.max_value(), allows(hoist.gate, hoist.step, opening)
  claim opening <= hoist.opening(steps) or opening >= hoist.opening(steps + 1)
}
