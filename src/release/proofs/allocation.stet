// Why the bisection is sound: the total never falls from one stage to the next.
part of allocation

spec fn are_hoists_of(hoists: [Hoist], gates: [RatedGate], step: Step) -> Bool {
  hoists.size == gates.size
    and every at, hoist in hoists { identical(hoist.gate, gates[at]) and hoist.step == step }
}

// The litres per second that one gate passes at a stage.
spec fn flow(hoists: [Hoist], round: Int, turns: Int, gate: Int) -> Int {
  steps = if gate < turns { round + 1 } else { round }
  is_defined = 0 <= gate < hoists.size and 0 <= steps <= Int.max_value()
  if is_defined { hoists[gate].discharge(steps).units } else { 0 }
}

spec fn flow_at(hoists: [Hoist], round: Int, turns: Int) -> Int {
  range_list(0, hoists.size).sum(gate => flow(hoists, round, turns, gate))
}

proof fn ends_are_the_reach(hoists: [Hoist], gates: [RatedGate], step: Step) {
  require are_hoists_of(hoists, gates, step)
  claim flow_at(hoists, 0, 0) == least_of(gates, step)
  claim flow_at(hoists, Int.max_value(), 0) == most_of(gates, step)

  all = range_list(0, gates.size)
  sum_same(all, at => flow(hoists, 0, 0, at), at => at_end(gates, at, step, false))
  sum_same(all, at => flow(hoists, Int.max_value(), 0, at), at => at_end(gates, at, step, true))
}

proof fn a_round_ends_as_the_next_starts(hoists: [Hoist], round: Int) {
  claim flow_at(hoists, round, hoists.size) == flow_at(hoists, round + 1, 0)
}

proof fn a_turn_moves_one_gate(hoists: [Hoist], round: Int, turns: Int) {
  require 0 <= turns < hoists.size
  claim flow_at(hoists, round, turns) - flow(hoists, round, turns, turns)
    == flow_at(hoists, round, turns + 1) - flow(hoists, round, turns + 1, turns)

  sum_differs_at(
    range_list(0, hoists.size),
    turns,
    at => flow(hoists, round, turns, at),
    at => flow(hoists, round, turns + 1, at),
  )
}

// The positions are those of a stage that's within the order, and the next stage isn't.
spec fn stops_at(
  hoists: [Hoist],
  order: Int,
  round: Int,
  turns: Int,
  positions: [Position],
) -> Bool {
  is_short = 0 <= round < Int.max_value()
    and 0 <= turns < hoists.size
    and flow_at(hoists, round, turns + 1) > order
  (is_short or (round == Int.max_value() and turns == 0))
    and flow_at(hoists, round, turns) <= order
    and positions.size == hoists.size
    and every at, position in positions {
      position.discharge.units == flow(hoists, round, turns, at)
    }
}

spec fn is_furthest(hoists: [Hoist], order: Int, positions: [Position]) -> Bool {
  any round: Int, turns: Int { stops_at(hoists, order, round, turns, positions) }
}

proof fn no_stage_passes_less(
  hoists: [Hoist],
  round: Int,
  turns: Int,
  later: Int,
  later_turns: Int,
) {
  require 0 <= round <= later <= Int.max_value(), round < later or turns <= later_turns
  require later < Int.max_value() or later_turns == 0
  claim every at in 0..hoists.size {
    flow(hoists, round, turns, at) <= flow(hoists, later, later_turns, at)
  }

  claim flow_at(hoists, round, turns) <= flow_at(hoists, later, later_turns)

  prove every at in 0..hoists.size {
    flow(hoists, round, turns, at) <= flow(hoists, later, later_turns, at)
  } by {
    steps = if at < turns { round + 1 } else { round }
    hoist.more_steps_pass_no_less(
      hoists[at],
      steps,
      if at < later_turns { later + 1 } else { later },
    )
  }
}

proof fn further_passes_no_less(
  hoists: [Hoist],
  order: Int,
  larger: Int,
  less: [Position],
  more: [Position],
) {
  require order <= larger, is_furthest(hoists, order, less), is_furthest(hoists, larger, more)
  claim less.size == hoists.size and more.size == hoists.size
  claim every at in 0..hoists.size { less[at].discharge <= more[at].discharge }

  prove every round: Int, turns: Int, later: Int, later_turns: Int {
    if stops_at(hoists, order, round, turns, less)
        and stops_at(hoists, larger, later, later_turns, more) {
      every at in 0..hoists.size { less[at].discharge <= more[at].discharge }
    }
  } by {
    if stops_at(hoists, order, round, turns, less)
        and stops_at(hoists, larger, later, later_turns, more) {
      if round < later or (round == later and turns <= later_turns) {
        no_stage_passes_less(hoists, round, turns, later, later_turns)
      } else {
        // The larger order can't stop sooner, since its next stage would be within the smaller one.
        no_stage_passes_less(hoists, later, later_turns + 1, round, turns)
      }
    }
  }
}
