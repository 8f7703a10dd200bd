// The spillway command. It reads the files, calls the layers and turns failures into exit codes.
import cli
import error
import io
import ./building/builder { Built }
import ./fitting/field_tests
import ./fitting/fit
import ./fitting/measurement { Measurement }
import ./fitting/ranges
import ./hydraulics/checks
import ./input/fields { Mistake }
import ./input/gate_file { Plan }
import ./input/lookup_file { Lookup }
import ./input/test_file
import ./lookup/interpolation
import ./lookup/rating
import ./output/answer
import ./output/checksums { Inputs, Outputs }
import ./output/folder { Documents }
import ./output/lookup_csv
import ./output/printed_table
import ./output/refusals
import ./output/release_answer
import ./output/replacing
import ./output/report
import ./release/allocation
import ./release/hoist { RatedGate, Step }
import ./units/length { Length }
import ./units/total

// Nothing is written but a build's folder, and only once the build has passed its checks.
claim never uses files except [files.read, folder.save]
claim before folder.save(_, _, _) { builder.build returned _ }

// Builds discharge tables for radial spillway gates.
data Options { command: Command }

type Command =
  | build(gate: cli.File, tests: cli.File, BuildOptions)  // write a rating, with its inputs
  | lookup(file: cli.File, Reading)  // print the discharge for a reading, from a build's lookup.csv
  // set the gates for an ordered discharge, from a lookup for each
  | release(files: GateFiles, Order)

type GateFiles = List<cli.File> where it.size > 0

data BuildOptions {
  out: cli.File,  // the folder to create, or an earlier build's to replace
}

data Reading {
  head: Text?,    // the reservoir's height above the sill, such as "1.250 m"
  level: Text?,   // the reservoir's elevation, in place of --head
  opening: Text,  // the lip's height above the sill
}

data Order {
  head: Text?,             // the reservoir's height above the sills, if they're all the same
  level: Text?,            // the reservoir's elevation, in place of --head
  discharge: Text,         // the total to release, such as "120 m3/s"
  step: Text = "0.001 m",  // how far a hoist moves at a time
  holds: List<Text>,       // keep a jammed gate at an opening, such as "2=0.325 m"
}

Options is cli.Cli { command as "COMMAND" }
BuildOptions is cli.Cli { out as "--out FOLDER" }

Reading is cli.Cli {
  head as "--head LENGTH", level as "--level LENGTH", opening as "--opening LENGTH"
}

Order is cli.Cli {
  head as "--head LENGTH",
  level as "--level LENGTH",
  discharge as "--discharge DISCHARGE",
  step as "--step LENGTH",
  holds as "--hold GATE=LENGTH"
}

// The ways that a run can fail. Each one holds the message for the user.
type Failure = refused(Text) | bad_input(Text) | not_saved(Text)

fn main() -> u8 {
  options = cli.read<Options>("spillway") catch e { return cli.report(e) }
  run(options.command) catch failure {
    return match failure {
      :refused(message) => complain(1, message)
      :bad_input(message) => complain(2, message)
      :not_saved(message) => complain(3, message)
    }
  }

  0
}

fn complain(exit_code: u8, message: Str) -> u8 {
  io.print_error("spillway: {message}")
  exit_code
}

fn run(command: Command) {
  match command {
    :build(gate, tests, options) => build(gate, tests, options.out)
    :lookup(file, reading) => look_up(file, reading)
    :release(files, order) => release(files, order)
  }
}

fn build(gate: cli.File, tests: cli.File, out: cli.File) {
  // What's built is the plan and all of the tests, just as they were read.
  claim before builder.build(asked, given) {
    (any gate_file.parse(_) returned written { identical(asked, written) })
      and any test_file.parse(_) returned listed { identical(given, listed) }
  }

  // The copies give the very plan and tests that the table was built from.
  claim before folder.save(_, documents, _) {
    any builder.build(asked, given) returned _ {
      (gate_file.parse(documents.inputs.gate) returns copied_plan and identical(asked, copied_plan))
        and (test_file.parse(documents.inputs.tests) returns copied_tests
          and identical(given, copied_tests))
    }
  }

  // Each copy is the whole text that was read from its own file.
  claim before folder.save(_, documents, _) {
    (any io.read_text(path, _) returned text {
      identical(path, gate.path()) and documents.inputs.gate == text
    })
      and any io.read_text(path, _) returned text {
        identical(path, tests.path()) and documents.inputs.tests == text
      }
  }

  // The three documents are made from one build, and are saved together.
  claim folder.save.calls.size <= 1
  claim if succeeds { folder.save returned _ }
  claim before folder.save(_, documents, _) {
    any builder.build(asked, _) returned made {
      documents.outputs.printed_table == printed_table.text(asked.name, made.fit.model, made.rating)
        and documents.outputs.lookup == lookup_csv.text(asked.gate.sill_elevation, made.rating)
        and documents.report == report.text(asked, made, documents.inputs, documents.outputs)
    }
  }

  replacing.check_before_reading(out.path()) catch found {
    fail Failure.not_saved(refusals.occupied(out.text(), found))
  }

  // Each input is read just once, since it may be a pipe, or be edited while the build runs.
  gate_text = read_text(gate.path())
  plan = gate_file.parse(gate_text) catch Mistake(e) { fail bad_file(gate.text(), e) }
  tests_text = read_text(tests.path())
  measurements = test_file.parse(tests_text) catch Mistake(e) { fail bad_file(tests.text(), e) }
  inputs = Inputs { gate: gate_text, tests: tests_text }

  built = build_or_refuse(plan, measurements)
  outputs = Outputs {
    printed_table: printed_table.text(plan.name, built.fit.model, built.rating),
    lookup: lookup_csv.text(plan.gate.sill_elevation, built.rating),
  }

  report_text = report.text(plan, built, inputs, outputs)
  save(out, [gate, tests], Documents { inputs, outputs, report: report_text })

  used = built.fit.outcomes.count(outcome => outcome.verdict is :used(_))
  grid = "{plan.heads.marks.size} heads by {plan.openings.marks.size} openings"
  Console.print(
    "Wrote {grid} to {out.text()}. Tests: {used} used, {measurements.size - used} set aside."
  )
}

fn build_or_refuse(plan: Plan, measurements: [Measurement]) -> Built {
  builder.build(plan, measurements) catch failure {
    fail Failure.refused(match failure {
      fit.NoFit(no_fit) => refusals.no_fit(no_fit)
      ranges.OutOfRange(found) => refusals.out_of_range(found)
      field_tests.Outvoted(found) => refusals.outvoted(found)
      checks.Flaw(flaw) => refusals.flaw(flaw)
      rating.Fall(fall) => fall.message()
      builder.TooLarge(place) => refusals.too_large(place)
    })
  }
}

fn save(out: cli.File, sources: [cli.File], documents: Documents) {
  folder.save(out.path(), documents, sources) catch failure {
    fail Failure.not_saved(match failure {
      replacing.Occupied(found) => refusals.occupied(out.text(), found)
      io.Error(e) => e.unquoted()
      error.Error(e) => "{out.text()}: {e}"
    })
  }
}

fn look_up(file: cli.File, reading: Reading) {
  // The answer is the table's own, at the head and the opening that were asked for.
  claim before answer.found(shown, head, opening, found) {
    any lookup_file.parse(_) returned lookup {
      identical(shown, lookup.rating.value)
        and asks_for(reading, lookup.sill_elevation, head, opening)
        and interpolation.look_up(shown, head, opening) == found
    }
  }

  // A reading that's inside the table is never said to be outside it.
  claim before answer.outside(_, _) {
    any lookup_file.parse(_) returned lookup {
      every head: Length, opening: Length {
        if asks_for(reading, lookup.sill_elevation, head, opening) {
          interpolation.look_up(lookup.rating.value, head, opening) is none
        }
      }
    }
  }

  claim if succeeds { answer.found called }

  opening = read_length("--opening", reading.opening)
  lookup = read_lookup(file)
  if read_head(reading.head, reading.level, lookup.sill_elevation) is some(head)
      and interpolation.look_up(lookup.rating.value, head, opening) is some(found) {
    Console.print(answer.found(lookup.rating.value, head, opening, found).trim_end())
  } else {
    fail Failure.refused(answer.outside(lookup.sill_elevation, lookup.rating.value))
  }
}

fn release(files: GateFiles, order: Order) {
  // What's printed is the release that was worked out, for the order as it was read.
  claim if succeeds { release_answer.text called }
  claim before release_answer.text(shown, asked, _) {
    any allocation.allocate(_, _, given) returned made {
      identical(shown, made) and given == asked and total.parse(order.discharge) == asked
    }
  }

  ordered = total.parse(order.discharge)
    else fail Failure.bad_input("--discharge: {total.complaint(order.discharge)}")
  step = Step.of(read_length("--step", order.step))
    else fail Failure.bad_input("--step: must be above zero")
  holds = read_holds(order.holds, files.size)
  lookups = read_lookups(files)
  gates = List.filled_by(files.size, at => {
    head = read_head(order.head, order.level, lookups[at].sill_elevation)
    RatedGate { rating: lookups[at].rating, head, held: holds[at] }
  })

  first_sill = lookups[0].sill_elevation
  if order.head is not none and lookups.any(lookup => lookup.sill_elevation != first_sill) {
    fail Failure.bad_input("the gates' sills differ, so use --level in place of --head")
  }

  made = allocation.allocate(gates, step, ordered) catch failure {
    fail match failure {
      allocation.NoSetting(found) => Failure.bad_input(
        release_answer.no_setting(
          found,
          files[found.gate].text(),
          gates[found.gate].rating.value,
          step,
        )
      )
      allocation.Outside(found) => {
        lookup = lookups[found.gate]
        name = files[found.gate].text()
        Failure.refused(
          release_answer.outside(found, name, lookup.sill_elevation, lookup.rating.value)
        )
      }
      allocation.OutOfReach(reach) => Failure.refused(release_answer.out_of_reach(reach, ordered))
    }
  }

  level = first_sill + made.positions[0].head
  Console.print(release_answer.text(made, ordered, level).trim_end())
}

// Returns each gate's held opening, if it has one.
fn read_holds(holds: [Text], gate_count: Size) -> List<Length?> {
  var openings = List<Length?>()
  openings.grow_to(gate_count, none)
  for hold in holds {
    (digits, some(opening)) = hold.cut('=')
      else fail Failure.bad_input("--hold: \"{hold}\" isn't a hold, such as \"2=0.325 m\"")
    no_gate = Failure.bad_input("--hold: there's no gate \"{digits}\"")
    number = digits.parse_digits(10) else fail no_gate
    if number < 1 or number > gate_count { fail no_gate }
    if openings[number - 1] is not none {
      fail Failure.bad_input("--hold: gate {number} is already held")
    }

    openings[number - 1] = read_length("--hold", opening)
  }

  openings
}

// A repeated file is read once, since it may be large, or a pipe.
fn read_lookups(files: [cli.File]) -> List<Lookup> {
  var by_name = Map<Text, Lookup>(), lookups = List<Lookup>()
  for file in files {
    lookups.push(by_name.get_or_insert_by(file.text(), () => read_lookup(file)))
  }

  lookups
}

fn read_lookup(file: cli.File) -> Lookup {
  lookup_file.parse(read_text(file.path())) catch Mistake(e) { fail bad_file(file.text(), e) }
}

// Returns none for a level so far from the sill that no table could cover it.
fn read_head(head_text: Text?, level_text: Text?, sill_elevation: Length) -> Length? {
  claim succeeds == (head_asked(head_text, level_text, sill_elevation) is not none)
  claim if succeeds {
    every head: Length {
      (result == head) == (head_asked(head_text, level_text, sill_elevation) == head.units)
    }
  }

  match (head_text, level_text) {
    (some(head), none) => read_length("--head", head)
    (none, some(level)) => read_length("--level", level).checked_sub(sill_elevation)
    else => fail Failure.bad_input("give either --head or --level")
  }
}

spec fn asks_for(reading: Reading, sill_elevation: Length, head: Length, opening: Length) -> Bool {
  head_asked(reading.head, reading.level, sill_elevation) == head.units
    and length.parse(reading.opening) == opening
}

// The reservoir's height above the sill in millimetres, if it's given in just one way.
spec fn head_asked(head_text: Text?, level_text: Text?, sill_elevation: Length) -> Int? {
  if level_text is none { return length.parse(try head_text)?.units }
  if head_text is not none { return none }
  level = try length.parse(try level_text)
  level.units - sill_elevation.units
}

fn read_length(option: Str, text: Str) -> Length {
  length.parse(text) else fail Failure.bad_input("{option}: {length.complaint(text)}")
}

fn read_text(path: Path) -> Text {
  io.read_text(path) catch e { fail Failure.bad_input(e.unquoted()) }
}

fn bad_file(name: Str, mistake: Mistake) -> Failure {
  place = if mistake.line is some(line) { "{name}:{line}" } else { name }
  :bad_input("{place}: {mistake.message}")
}
