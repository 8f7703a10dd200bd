// The build command, which makes a rating from a gate file and a test file, and saves its folder.
import cli
import error
import io
import /src/building/builder { Built }
import /src/fitting/field_tests
import /src/fitting/fit
import /src/fitting/measurement { Measurement }
import /src/fitting/ranges
import /src/hydraulics/checks
import /src/input/fields { Mistake }
import /src/input/gate_file { Plan }
import /src/input/test_file
import /src/lookup/rating
import /src/output/checksums { Inputs, Outputs }
import /src/output/folder { Documents }
import /src/output/lookup_csv
import /src/output/printed_table
import /src/output/refusals
import /src/output/replacing
import /src/output/report
import ./failure { Failure }
import ./reading { bad_file, read_text }

pub data BuildOptions {
  out: cli.File,  // the folder to create, or an earlier build's to replace
}

BuildOptions is cli.Cli { out as "--out FOLDER" }

pub fn run(gate: cli.File, tests: cli.File, out: cli.File) {
  // What's built is the plan and all of the tests, just as they were read.
  claim before builder.build(asked, given) {
    (any gate_file.parse(_) returned written { identical(asked, written) })
      and any test_file.parse(_) returned listed { identical(given, listed) }
  }

  // The copies give the very plan and tests that the table was built from.
  claim before folder.save(_, documents, _) {
    any builder.build(asked, given) returned _ {
      (gate_file.parse(documents.inputs.gate) returns copied_plan and identical(asked, copied_plan))
        and (test_file.parse(documents.inputs.tests) returns copied_tests
          and identical(given, copied_tests))
    }
  }

  // Each copy is the whole text that was read from its own file.
  claim before folder.save(_, documents, _) {
    (any io.read_text(path, _) returned text {
      identical(path, gate.path()) and documents.inputs.gate == text
    })
      and any io.read_text(path, _) returned text {
        identical(path, tests.path()) and documents.inputs.tests == text
      }
  }

  // The three documents are made from one build, and are saved together.
  claim folder.save.calls.size <= 1
  claim if succeeds { folder.save returned _ }
  claim before folder.save(_, documents, _) {
    any builder.build(asked, _) returned made {
      documents.outputs.printed_table == printed_table.text(asked.name, made.fit.model, made.rating)
        and documents.outputs.lookup == lookup_csv.text(asked.gate.sill_elevation, made.rating)
        and documents.report == report.text(asked, made, documents.inputs, documents.outputs)
    }
  }

  replacing.check_before_reading(out.path()) catch found {
    fail Failure.not_saved(refusals.occupied(out.text(), found))
  }

  // Each input is read just once, since it may be a pipe, or be edited while the build runs.
  gate_text = read_text(gate.path())
  plan = gate_file.parse(gate_text) catch Mistake(e) { fail bad_file(gate.text(), e) }
  tests_text = read_text(tests.path())
  measurements = test_file.parse(tests_text) catch Mistake(e) { fail bad_file(tests.text(), e) }
  inputs = Inputs { gate: gate_text, tests: tests_text }

  built = build_or_refuse(plan, measurements)
  outputs = Outputs {
    printed_table: printed_table.text(plan.name, built.fit.model, built.rating),
    lookup: lookup_csv.text(plan.gate.sill_elevation, built.rating),
  }

  report_text = report.text(plan, built, inputs, outputs)
  save(out, [gate, tests], Documents { inputs, outputs, report: report_text })

  used = built.fit.outcomes.count(outcome => outcome.verdict is :used(_))
  grid = "{plan.heads.marks.size} heads by {plan.openings.marks.size} openings"
  Console.print(
    "Wrote {grid} to {out.text()}. Tests: {used} used, {measurements.size - used} set aside."
  )
}

fn build_or_refuse(plan: Plan, measurements: [Measurement]) -> Built {
  builder.build(plan, measurements) catch failure {
    fail Failure.refused(match failure {
      fit.NoFit(no_fit) => refusals.no_fit(no_fit)
      ranges.OutOfRange(found) => refusals.out_of_range(found)
      field_tests.Outvoted(found) => refusals.outvoted(found)
      checks.Flaw(flaw) => refusals.flaw(flaw)
      rating.Fall(fall) => fall.message()
      builder.TooLarge(place) => refusals.too_large(place)
    })
  }
}

fn save(out: cli.File, sources: [cli.File], documents: Documents) {
  folder.save(out.path(), documents, sources) catch failure {
    fail Failure.not_saved(match failure {
      replacing.Occupied(found) => refusals.occupied(out.text(), found)
      io.Error(e) => e.unquoted()
      error.Error(e) => "{out.text()}: {e}"
    })
  }
}
