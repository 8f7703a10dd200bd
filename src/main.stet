// The spillway command. It reads the files, calls the layers and turns failures into exit codes.
import cli
import error
import io
import ./builder { Built }
import ./fitting/fit
import ./fitting/measurement { Measurement }
import ./hydraulics/checks
import ./input/fields { Mistake }
import ./input/gate_file { Plan }
import ./input/test_file
import ./lookup/rating
import ./output/folder { Documents }
import ./output/lookup_csv
import ./output/printed_table
import ./output/refusals
import ./output/report
import ./units/length

// Builds discharge tables for radial spillway gates.
data Options { command: Command }

type Command =
  | build(gate: cli.File, tests: cli.File, BuildOptions)  // write a table, a lookup and a report

data BuildOptions {
  out: cli.File,  // the folder to create, or an earlier build's to replace
}

Options is cli.Cli { command as "COMMAND" }
BuildOptions is cli.Cli { out as "--out FOLDER" }

// The ways that a run can fail. Each one holds the message for the user.
type Failure = refused(Text) | bad_input(Text) | not_saved(Text)

fn main() -> u8 {
  options = cli.read<Options>("spillway") catch e { return cli.report(e) }
  run(options.command) catch failure {
    return match failure {
      :refused(message) => complain(1, message)
      :bad_input(message) => complain(2, message)
      :not_saved(message) => complain(3, message)
    }
  }

  0
}

fn complain(exit_code: u8, message: Str) -> u8 {
  io.print_error("spillway: {message}")
  exit_code
}

fn run(command: Command) {
  match command {
    :build(gate, tests, options) => build(gate, tests, options.out)
  }
}

fn build(gate: cli.File, tests: cli.File, out: cli.File) {
  plan = gate_file.parse(read_text(gate.path())) catch Mistake(e) { fail bad_file(gate.text(), e) }
  measurements = test_file.parse(read_text(tests.path())) catch Mistake(e) {
    fail bad_file(tests.text(), e)
  }

  built = build_or_refuse(plan, measurements)
  save(out, [gate, tests], Documents {
    printed_table: printed_table.text(plan.name, built.fit.model, built.rating),
    lookup: lookup_csv.text(plan.gate.sill_elevation, built.rating),
    report: report.text(plan.name, plan.outlier_limit, built.fit, built.findings),
  })

  used = built.fit.outcomes.count(outcome => outcome.verdict is :used(_))
  grid = "{plan.heads.marks.size} heads by {plan.openings.marks.size} openings"
  Console.print(
    "Wrote {grid} to {out.text()}. Tests: {used} used, {measurements.size - used} set aside."
  )
}

fn build_or_refuse(plan: Plan, measurements: [Measurement]) -> Built {
  builder.build(plan, measurements) catch failure {
    fail Failure.refused(match failure {
      fit.NoFit(no_fit) => refusals.no_fit(no_fit)
      checks.Flaw(flaw) => refusals.flaw(flaw)
      rating.Fall(fall) => fall.message()
      builder.TooLarge(place) =>
        "the discharge at a head of {length.text(place.head)} and an opening of "
          + "{length.text(place.opening)} is too large to hold"
    })
  }
}

fn save(out: cli.File, inputs: [cli.File], documents: Documents) {
  for input in inputs {
    is_inside = io.is_within(input.path(), out.path()) catch e {
      fail Failure.not_saved(e.unquoted())
    }

    if is_inside {
      fail Failure.not_saved("{out.text()} can't be replaced, since it holds {input.text()}")
    }
  }

  folder.save(out.path(), documents) catch failure {
    fail Failure.not_saved(match failure {
      folder.Occupied(found) => "{out.text()} can't be replaced, since it holds {found.name}"
      io.Error(e) => e.unquoted()
      error.Error(e) => "{out.text()}: {e}"
    })
  }
}

fn read_text(path: Path) -> Text {
  io.read_text(path) catch e { fail Failure.bad_input(e.unquoted()) }
}

fn bad_file(name: Str, mistake: Mistake) -> Failure {
  place = if mistake.line is some(line) { "{name}:{line}" } else { name }
  :bad_input("{place}: {mistake.message}")
}
