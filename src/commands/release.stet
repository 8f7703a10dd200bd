// The release command, which sets the gates for an ordered discharge.
import cli
import /src/input/lookup_file { Lookup }
import /src/output/release_answer
import /src/release/allocation
import /src/release/hoist { RatedGate, Step }
import /src/units/length { Length }
import /src/units/total
import ./failure { Failure }
import ./reading { read_head, read_length, read_lookup }

pub type GateFiles = List<cli.File> where it.size > 0

pub data Order {
  head: Text?,             // the reservoir's height above the sills, if they're all the same
  level: Text?,            // the reservoir's elevation, in place of --head
  discharge: Text,         // the total to release, such as "120 m3/s"
  step: Text = "0.001 m",  // how far a hoist moves at a time
  holds: List<Text>,       // keep a jammed gate at an opening, such as "2=0.325 m"
}

Order is cli.Cli {
  head as "--head LENGTH",
  level as "--level LENGTH",
  discharge as "--discharge DISCHARGE",
  step as "--step LENGTH",
  holds as "--hold GATE=LENGTH"
}

pub fn run(files: GateFiles, order: Order) {
  // What's printed is the release that was worked out, for the order as it was read.
  claim if succeeds { release_answer.text called }
  claim before release_answer.text(shown, asked, _) {
    any allocation.allocate(_, _, given) returned made {
      identical(shown, made) and given == asked and total.parse(order.discharge) == asked
    }
  }

  ordered = total.parse(order.discharge)
    else fail Failure.bad_input("--discharge: {total.complaint(order.discharge)}")
  step = Step.of(read_length("--step", order.step))
    else fail Failure.bad_input("--step: must be above zero")
  holds = read_holds(order.holds, files.size)
  lookups = read_lookups(files)
  gates = List.filled_by(files.size, at => {
    head = read_head(order.head, order.level, lookups[at].sill_elevation)
    RatedGate { rating: lookups[at].rating, head, held: holds[at] }
  })

  first_sill = lookups[0].sill_elevation
  if order.head is not none and lookups.any(lookup => lookup.sill_elevation != first_sill) {
    fail Failure.bad_input("the gates' sills differ, so use --level in place of --head")
  }

  made = allocation.allocate(gates, step, ordered) catch failure {
    fail match failure {
      allocation.NoSetting(found) => Failure.bad_input(
        release_answer.no_setting(
          found,
          files[found.gate].text(),
          gates[found.gate].rating.value,
          step,
        )
      )
      allocation.Outside(found) => {
        lookup = lookups[found.gate]
        name = files[found.gate].text()
        Failure.refused(
          release_answer.outside(found, name, lookup.sill_elevation, lookup.rating.value)
        )
      }
      allocation.OutOfReach(reach) => Failure.refused(release_answer.out_of_reach(reach, ordered))
    }
  }

  level = first_sill + made.positions[0].head
  Console.print(release_answer.text(made, ordered, level).trim_end())
}

// Returns each gate's held opening, if it has one.
fn read_holds(holds: [Text], gate_count: Size) -> List<Length?> {
  var openings = List<Length?>()
  openings.grow_to(gate_count, none)
  for hold in holds {
    (digits, some(opening)) = hold.cut('=')
      else fail Failure.bad_input("--hold: \"{hold}\" isn't a hold, such as \"2=0.325 m\"")
    no_gate = Failure.bad_input("--hold: there's no gate \"{digits}\"")
    number = digits.parse_digits(10) else fail no_gate
    if number < 1 or number > gate_count { fail no_gate }
    if openings[number - 1] is not none {
      fail Failure.bad_input("--hold: gate {number} is already held")
    }

    openings[number - 1] = read_length("--hold", opening)
  }

  openings
}

// A repeated file is read once, since it may be large, or a pipe.
fn read_lookups(files: [cli.File]) -> List<Lookup> {
  var by_name = Map<Text, Lookup>(), lookups = List<Lookup>()
  for file in files {
    lookups.push(by_name.get_or_insert_by(file.text(), () => read_lookup(file)))
  }

  lookups
}
