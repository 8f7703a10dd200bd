// Shares an ordered release among the gates, which open evenly.
pub module

part proofs/allocation

import /src/units/discharge { Discharge }
import /src/units/length { Length }
import /src/units/total { Total }
import ./hoist {
  Hoist, RatedGate, Step, Uncovered, allows, is_dry, is_in_table, is_out_of_water, rated,
}
import ./search

// There's a position for each gate. `next` is the step that wasn't taken, if any gate could rise.
pub data Release { positions: List<Position>, total: Total, next: NextStep? }
pub data Position { head: Length, opening: Length, discharge: Discharge, is_held: Bool }

// In these, `gate` is an index into the gates, and so is one less than the gate's number.
pub data NextStep { gate: Size, opening: Length, total: Total }
pub data NoSetting { gate: Size }
pub data Outside { gate: Size, reading: Uncovered }

// The order isn't between the total at the start and the total at the highest settings.
pub data OutOfReach { least: Total, most: Total }

pub fn allocate(gates: [RatedGate], step: Step, order: Total) -> Release {
  claim if succeeds {
    result.total <= order
      and result.total == result.positions.sum(position => position.discharge.units)
  }

  claim if succeeds {
    result.positions.size == gates.size
      and every at, gate in gates { is_placed(gate, step, result.positions[at]) }
  }

  // A dry gate is never opened for nothing, and is never counted on for water.
  claim if succeeds {
    every at, position in result.positions {
      if is_out_of_water(position.head) {
        position.discharge == 0 and every other: Length {
          if allows(gates[at], step, other) { position.opening <= other }
        }
      }
    }
  }

  // The gates stop short of the order only for a step that would overshoot it.
  claim if succeeds {
    if result.next is some(next) {
      next.gate < gates.size
        and allows(gates[next.gate], step, next.opening)
        and next.total > order
        and next.total
          == result.total
            - result.positions[next.gate].discharge.units
            + rated(gates[next.gate], next.opening)
    } else {
      result.total == order and order == most_of(gates, step)
    }
  }

  claim succeeds
    == (can_be_set(gates, step) and least_of(gates, step) <= order <= most_of(gates, step))

  claim if succeeds { is_furthest(hoists_of(gates, step), order, result.positions) }

  hoists = hoists_of(gates, step)
  (least, most) = (total_at(hoists, start), total_at(hoists, finish))
  proof ends_are_the_reach(hoists, gates, step)
  if order < least or order > most { fail OutOfReach { least, most } }

  stage = if order == most { finish } else { last_stage_within(hoists, order) }
  positions = positions_at(hoists, stage)
  next = if order == most { none } else { step_after(hoists, stage) }
  Release { positions, total: total_at(hoists, stage), next }
}

// The gate passes what `lookup` gives, or nothing if it's dry, at an opening that it may have. No
// lower one passes as much.
pub spec fn is_placed(gate: RatedGate, step: Step, position: Position) -> Bool {
  gate.head == position.head
    and position.is_held == (gate.held is not none)
    and allows(gate, step, position.opening)
    and position.discharge.units == rated(gate, position.opening)
    and every lower: Length {
      if allows(gate, step, lower) and lower < position.opening {
        rated(gate, lower) < position.discharge.units
      }
    }
}

spec fn can_be_set(gates: [RatedGate], step: Step) -> Bool {
  (every gate in gates { gate.travel(step) is not none and is_in_table(gate) })
    and (gates.size == 0
      or any gate in gates { gate.head is some(head) and not is_out_of_water(head) })
}

spec fn least_of(gates: [RatedGate], step: Step) -> Int {
  range_list(0, gates.size).sum(at => at_end(gates, at, step, false))
}

spec fn most_of(gates: [RatedGate], step: Step) -> Int {
  range_list(0, gates.size).sum(at => at_end(gates, at, step, true))
}

spec fn at_end(gates: [RatedGate], at: Int, step: Step, is_top: Bool) -> Int {
  gate = gates.get(at) else return 0
  travel = gate.travel(step) else return 0
  rated(gate, if is_top { travel.highest } else { travel.lowest })
}

pub proof fn a_larger_order_sets_no_gate_lower(
  gates: [RatedGate],
  step: Step,
  order: Total,
  larger: Total,
) {
  require order <= larger
  claim if allocate(gates, step, order) returns less {
    if allocate(gates, step, larger) returns more {
      every at in 0..gates.size { less.positions[at].opening <= more.positions[at].opening }
    }
  }

  if allocate(gates, step, order) returns less {
    if allocate(gates, step, larger) returns more {
      further_passes_no_less(hoists_of(gates, step), order, larger, less.positions, more.positions)
    }
  }
}

fn hoists_of(gates: [RatedGate], step: Step) -> List<Hoist> {
  claim succeeds == can_be_set(gates, step)
  claim if succeeds { are_hoists_of(result, gates, step) }

  // This is a mistake, so it comes before a refusal of any gate.
  for at, gate in gates {
    if gate.travel(step) is none { fail NoSetting { gate: at } }
  }

  // With every gate dry, the level is outside every table.
  has_water = gates.any(gate => gate.head is some(head) and not is_dry(head))
  if not has_water and not gates.is_empty() { fail Outside { gate: 0, reading: :level } }

  var hoists = List<Hoist>()
  for at, gate in gates {
    hoists.push(Hoist(gate, step) catch reading { fail Outside { gate: at, reading } })
  }

  hoists
}

// The gates share one step, so raising the least open one each time goes in rounds. In a round,
// each gate that's `round` steps above the sill rises one more, in the order of their numbers. A
// gate that starts higher, has reached its top or is held passes its turn. A stage is a point in
// that sequence, at which the first `turns` gates have had their turn in this round.
data Stage { round: Int, turns: Int } where round >= 0

const start = Stage { round: 0, turns: 0 }
const finish = Stage { round: Int.max_value(), turns: 0 }  // No opening is more steps than this.

fn Stage.steps(self, gate: Int) -> Int {
  if gate < @turns { @round + 1 } else { @round }
}

fn total_at(hoists: [Hoist], stage: Stage) -> Total {
  claim result == flow_at(hoists, stage.round, stage.turns)

  var sum: Total = 0
  for at, hoist in hoists { sum += hoist.discharge(stage.steps(at)).units }

  sum
}

// The total never falls from one stage to the next, so this bisects the rounds and then the turns.
fn last_stage_within(hoists: [Hoist], order: Total) -> Stage {
  proved require flow_at(hoists, start.round, 0) <= order < flow_at(hoists, finish.round, 0)
  claim 0 <= result.round < finish.round and 0 <= result.turns < hoists.size
  claim flow_at(hoists, result.round, result.turns)
    <= order
    < flow_at(hoists, result.round, result.turns + 1)

  round = search.boundary(start.round, finish.round, round => {
    total_at(hoists, Stage { round, turns: 0 }) <= order
  })

  proof a_round_ends_as_the_next_starts(hoists, round)
  turns =
    search.boundary(0, hoists.size, turns => total_at(hoists, Stage { round, turns }) <= order)
  Stage { round, turns }
}

fn positions_at(hoists: [Hoist], stage: Stage) -> List<Position> {
  claim result.size == hoists.size
  claim every at, position in result {
    is_placed(hoists[at].gate, hoists[at].step, position)
      and position.discharge.units == flow(hoists, stage.round, stage.turns, at)
  }

  claim result.sum(position => position.discharge.units)
    == flow_at(hoists, stage.round, stage.turns)

  var positions = List<Position>()
  for at, hoist in hoists { positions.push(position_of(hoist, stage.steps(at))) }

  positions
}

fn position_of(hoist: Hoist, steps: Int) -> Position {
  claim is_placed(hoist.gate, hoist.step, result) and result.discharge == hoist.discharge(steps)

  fewest = hoist.fewest_steps(steps)
  Position {
    head: hoist.head,
    opening: hoist.opening(fewest),
    discharge: hoist.discharge(fewest),
    is_held: hoist.gate.held is not none,
  }
}

fn step_after(hoists: [Hoist], stage: Stage) -> NextStep {
  proved require 0 <= stage.round < finish.round and 0 <= stage.turns < hoists.size
  claim result.gate == stage.turns and result.total == flow_at(hoists, stage.round, stage.turns + 1)
  claim allows(hoists[result.gate].gate, hoists[result.gate].step, result.opening)
  claim result.total
    == flow_at(hoists, stage.round, stage.turns)
      - flow(hoists, stage.round, stage.turns, stage.turns)
      + rated(hoists[result.gate].gate, result.opening)

  proof a_turn_moves_one_gate(hoists, stage.round, stage.turns)
  NextStep {
    gate: stage.turns,
    opening: hoists[stage.turns].opening(stage.round + 1),
    total: total_at(hoists, Stage { ..stage, turns: stage.turns + 1 }),
  }
}
