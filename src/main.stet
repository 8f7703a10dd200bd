// The spillway command. It reads the options, runs a command and turns a failure into an exit code.
import cli
import io
import ./building/builder
import ./commands/build { BuildOptions }
import ./commands/lookup { Reading }
import ./commands/release { GateFiles, Order }
import ./output/folder

// Nothing is written but a build's folder, and only once the build has passed its checks.
claim never uses files except [files.read, folder.save]
claim before folder.save(_, _, _) { builder.build returned _ }

// Builds discharge tables for radial spillway gates.
data Options { command: Command }

type Command =
  | build(gate: cli.File, tests: cli.File, BuildOptions)  // write a rating, with its inputs
  | lookup(file: cli.File, Reading)  // print the discharge for a reading, from a build's lookup.csv
  // set the gates for an ordered discharge, from a lookup for each
  | release(files: GateFiles, Order)

Options is cli.Cli { command as "COMMAND" }

fn main() -> u8 {
  options = cli.read<Options>("spillway") catch e { return cli.report(e) }
  run(options.command) catch failure {
    return match failure {
      :refused(message) => complain(1, message)
      :bad_input(message) => complain(2, message)
      :not_saved(message) => complain(3, message)
    }
  }

  0
}

fn complain(exit_code: u8, message: Str) -> u8 {
  io.print_error("spillway: {message}")
  exit_code
}

fn run(command: Command) {
  match command {
    :build(gate, tests, options) => build.run(gate, tests, options.out)
    :lookup(file, reading) => lookup.run(file, reading)
    :release(files, order) => release.run(files, order)
  }
}
