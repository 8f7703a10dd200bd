// Shares an ordered release among the gates, which open evenly.
pub module

import /src/units/discharge { Discharge }
import /src/units/length { Length }
import /src/units/total { Total }
import ./hoist { Gate, Hoist, Step, Uncovered }
import ./search

// There's a position for each gate. `next` is the step that wasn't taken, if any gate could rise.
pub data Release { positions: List<Position>, total: Total, next: NextStep? }
pub data Position { head: Length, opening: Length, discharge: Discharge, is_held: Bool }

// In these, `gate` is an index into the gates, and so is one less than the gate's number.
pub data NextStep { gate: Size, opening: Length, total: Total }
pub data NoSetting { gate: Size }
pub data Outside { gate: Size, reading: Uncovered }

// The order isn't between the total at the start and the total at the highest settings.
pub data OutOfReach { least: Total, most: Total }

pub fn allocate(gates: [Gate], step: Step, order: Total) -> Release {
  hoists = hoists_of(gates, step)
  (least, most) = (total_at(hoists, start), total_at(hoists, finish))
  if order < least or order > most { fail OutOfReach { least, most } }

  stage = if order == most { finish } else { last_stage_within(hoists, order) }
  positions = List.filled_by(hoists.size, at => {
    steps = hoists[at].fewest_steps(stage.steps(at))
    Position {
      head: hoists[at].head,
      opening: hoists[at].opening(steps),
      discharge: hoists[at].discharge(steps),
      is_held: hoists[at].gate.held is not none,
    }
  })

  next = if order == most { none } else { step_after(hoists, stage) }
  Release { positions, total: total_at(hoists, stage), next }
}

fn hoists_of(gates: [Gate], step: Step) -> List<Hoist> {
  // This is a mistake, so it comes before a refusal of any gate.
  for at, gate in gates {
    if gate.travel(step) is none { fail NoSetting { gate: at } }
  }

  var hoists = List<Hoist>()
  for at, gate in gates {
    hoists.push(Hoist(gate, step) catch reading { fail Outside { gate: at, reading } })
  }

  hoists
}

// The gates share one step, so raising the least open one each time goes in rounds. In a round,
// each gate that's `round` steps above the sill rises one more, in the order of their numbers. A
// gate that starts higher, has reached its top or is held passes its turn. A stage is a point in
// that sequence, at which the first `turns` gates have had their turn in this round.
data Stage { round: Int, turns: Int }

const start = Stage { round: 0, turns: 0 }
const finish = Stage { round: Int.max_value(), turns: 0 }  // No opening is more steps than this.

fn Stage.steps(self, gate: Int) -> Int {
  if gate < @turns { @round + 1 } else { @round }
}

fn total_at(hoists: [Hoist], stage: Stage) -> Total {
  var sum: Total = 0
  for at, hoist in hoists { sum += hoist.discharge(stage.steps(at)).units }
  sum
}

// The total never falls from one stage to the next, so this bisects the rounds and then the turns.
fn last_stage_within(hoists: [Hoist], order: Total) -> Stage {
  round = search.boundary(start.round, finish.round, round => {
    total_at(hoists, Stage { round, turns: 0 }) <= order
  })

  turns =
    search.boundary(0, hoists.size, turns => total_at(hoists, Stage { round, turns }) <= order)
  Stage { round, turns }
}

fn step_after(hoists: [Hoist], stage: Stage) -> NextStep {
  NextStep {
    gate: stage.turns,
    opening: hoists[stage.turns].opening(stage.round + 1),
    total: total_at(hoists, Stage { ..stage, turns: stage.turns + 1 }),
  }
}
