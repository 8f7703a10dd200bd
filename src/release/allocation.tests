import /src/lookup/axis { Axis }
import /src/lookup/interpolation
import /src/lookup/rating { Rating }
import /src/units/discharge { CubicMetresPerSecond }
import /src/units/length { millimetres }

// A gate whose discharges at these openings are the same at every head up to 1 m.
fn gate_of(openings: List<Length>, row: List<Discharge>, held: Length? = none) -> RatedGate {
  RatedGate { rating: Frozen.of(Rating(Axis([0, 1]), Axis(openings), [row, row])), head: 1, held }
}

fn openings_of(release: Release) -> List<Length> { release.positions.map(gate => gate.opening) }

test "a gate that starts higher waits for the others, and a tie goes to the lowest number" {
  gates = [gate_of([2, 4], [2, 4]), gate_of([0, 4], [0, 4]), gate_of([0, 1], [0, 1])]
  expect [2000, 3000, 4000, 5000, 6000, 7000].map(order => openings_of(allocate(gates, 1, order)))
    == [[2, 0, 0], [2, 1, 0], [2, 1, 1], [2, 2, 1], [3, 2, 1], [3, 3, 1]]
}

test "the gates stop at a step that's too much, though another gate's would fit" {
  release = allocate([gate_of([0, 1], [0, 10]), gate_of([0, 1], [0, 1])], 1, 5000)
  expect openings_of(release) == [0, 0]
  expect release.next == NextStep { gate: 0, opening: 1, total: 10_000 }
}

test "the step that wasn't taken is from where the gate had risen to" {
  release = allocate([gate_of([0, 1, 3, 4], [0, 5, 5, 9])], 1, 6000)
  expect openings_of(release) == [1]
  expect release.next == NextStep { gate: 0, opening: 4, total: 9000 }
}

test "a gate with no setting is named before an earlier one that's outside its table" {
  gates = [gate_of([0, 1], [0, 1], held: 2), gate_of([0.1, 0.9], [0, 1])]
  expect allocate(gates, 1, 0) fails NoSetting { gate: 1 }
  expect allocate(gates, 0.5, 0) fails Outside { gate: 0, reading: :held_opening }
}

test "the largest tables don't overflow, and aren't walked" {
  largest = Int.max_value()
  vast = gate_of([0, millimetres(largest)], [0, CubicMetresPerSecond.units(largest)])
  most = 3 * i128(largest)
  release = allocate([vast, vast, vast], 0.001, most - 1)
  expect openings_of(release).map(opening => opening.units) == [largest, largest, largest - 1]
  expect release.next == NextStep { gate: 2, opening: millimetres(largest), total: most }
  expect allocate([vast, vast, vast], 0.001, most).next is none
  expect allocate([vast, vast, vast], 0.001, most + 1) fails OutOfReach { least: 0, most }
}

// Drawn gates are a few millimetres high, so that their settings tie and their discharges level
// off.
type Few = Int where 0 <= it <= 6
type DrawnStep = Int where 1 <= it <= 4
data Column { gap: Few, gain: Few, gain_with_head: Few }
data DrawnGate { columns: [Column; 4], head: Few, held: Few? }
type DrawnGates = List<DrawnGate> where 1 <= it.size <= 5

fn DrawnGate.gate(self) -> RatedGate {
  var openings = List<Length>(), lower = List<Discharge>(), upper = List<Discharge>()
  var opening = -1, litres = 0, extra = 0
  for column in @columns {
    opening += column.gap + 1
    litres += column.gain
    extra += column.gain_with_head
    openings.push(millimetres(opening))
    lower.push(CubicMetresPerSecond.units(litres))
    upper.push(CubicMetresPerSecond.units(litres + extra))
  }

  held = @held.map(sixths => openings[0] + millimetres((opening - openings[0].units) * sixths / 6))
  rating = Rating(Axis([0, 0.006]), Axis(openings), [lower, upper])
  RatedGate { rating: Frozen.of(rating), head: millimetres(@head), held }
}

fn looked_up(gate: RatedGate, opening: Length) -> Discharge {
  head = gate.head else panic("a drawn gate has a head")
  if head < 0 { return 0 }
  interpolation.look_up(gate.rating.value, head, opening)?.discharge else panic("it's in the table")
}

fn sum_at(gates: [RatedGate], openings: [Length]) -> Total {
  List.filled_by(gates.size, at => looked_up(gates[at], openings[at]).units).sum()
}

// Every opening that a gate may be given, in rising order.
fn choices(gate: RatedGate, step: Int) -> List<Length> {
  if gate.held is some(opening) { return [opening] }
  marks = gate.rating.openings
  List
    .filled_by(marks.last().units + 1, height => millimetres(height))
    .filter(opening => opening >= marks.first() and opening.units % step == 0)
}

// The four rules as they're written in README.md, a step at a time.
fn step_by_step(gates: [RatedGate], step: Int, order: Total) -> Release {
  settings = gates.map(gate => choices(gate, step))
  var openings = settings.map(each => each[0]), next: NextStep? = none
  loop {
    rising = List
        .filled_by(gates.size, at => at)
        .filter(at => openings[at] != settings[at].last())
        .min_by(at => (openings[at], at))
      else break
    var raised = copy openings
    raised[rising] += millimetres(step)
    if sum_at(gates, raised) > order {
      next = NextStep { gate: rising, opening: raised[rising], total: sum_at(gates, raised) }
      break
    }

    openings = raised
  }

  positions = List.filled_by(gates.size, at => {
    gate = gates[at]
    discharge = looked_up(gate, openings[at])
    opening = settings[at].first_where(each => looked_up(gate, each) == discharge)
      else panic("its own opening has that discharge")
    head = gate.head else panic("a drawn gate has a head")
    Position { head, opening, discharge, is_held: gate.held is not none }
  })

  Release { positions, total: sum_at(gates, openings), next }
}

test "on drawn gates, every order gets what raising them a step at a time gives" (
  drawn: DrawnGates,
  step: DrawnStep,
) {
  gates = drawn.map(gate => gate.gate())
  settings = gates.map(gate => choices(gate, step))
  least = sum_at(gates, settings.map(each => each[0]))
  most = sum_at(gates, settings.map(each => each[each.size - 1]))
  for order in [least - 1, most + 1] {
    expect allocate(gates, millimetres(step), order) fails OutOfReach { least, most }
  }

  for order in Int(least)..=Int(most) {
    expect allocate(gates, millimetres(step), order) == step_by_step(gates, step, order)
  }
}

test "dry gates anywhere among drawn ones pass nothing, and change no other gate's opening" (
  drawn: DrawnGates,
  dry: [(u8, DrawnGate)],
  step: DrawnStep,
) {
  wet = drawn.map(gate => gate.gate())
  var gates = copy wet
  for (place, gate) in dry.first_items(3) {
    gates.insert(Int(place) % (gates.size + 1), RatedGate {
      ..gate.gate(),
      head: millimetres(-1 - gate.head),
    })
  }

  settings = wet.map(gate => choices(gate, step))
  least = sum_at(wet, settings.map(each => each[0]))
  most = sum_at(wet, settings.map(each => each[each.size - 1]))
  expect allocate(gates, millimetres(step), most + 1) fails OutOfReach { least, most }
  for order in Int(least)..=Int(most) {
    release = allocate(gates, millimetres(step), order)
    expect release == step_by_step(gates, step, order)
    expect release.positions.filter(gate => gate.head >= 0)
      == allocate(wet, millimetres(step), order).positions
    for at, gate in release.positions {
      if gate.head < 0 {
        expect gate.discharge == 0 and gate.opening == choices(gates[at], step)[0]
      }
    }
  }
}
