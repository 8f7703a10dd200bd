// Reads the files and the options that more than one command takes. A mistake in one is bad input.
import cli
import io
import /src/input/fields { Mistake }
import /src/input/lookup_file { Lookup }
import /src/units/length { Length }
import ./failure { Failure }

pub fn read_text(path: Path) -> Text {
  io.read_text(path) catch e { fail Failure.bad_input(e.unquoted()) }
}

pub fn bad_file(name: Str, mistake: Mistake) -> Failure {
  place = if mistake.line is some(line) { "{name}:{line}" } else { name }
  :bad_input("{place}: {mistake.message}")
}

pub fn read_lookup(file: cli.File) -> Lookup {
  lookup_file.parse(read_text(file.path())) catch Mistake(e) { fail bad_file(file.text(), e) }
}

pub fn read_length(option: Str, text: Str) -> Length {
  length.parse(text) else fail Failure.bad_input("{option}: {length.complaint(text)}")
}

// Returns none for a level so far from the sill that no table could cover it.
pub fn read_head(head_text: Text?, level_text: Text?, sill_elevation: Length) -> Length? {
  claim succeeds == (head_asked(head_text, level_text, sill_elevation) is not none)
  claim if succeeds {
    every head: Length {
      (result == head) == (head_asked(head_text, level_text, sill_elevation) == head.units)
    }
  }

  match (head_text, level_text) {
    (some(head), none) => read_length("--head", head)
    (none, some(level)) => read_length("--level", level).checked_sub(sill_elevation)
    else => fail Failure.bad_input("give either --head or --level")
  }
}

// The reservoir's height above the sill in millimetres, if it's given in just one way.
pub spec fn head_asked(head_text: Text?, level_text: Text?, sill_elevation: Length) -> Int? {
  if level_text is none { return length.parse(try head_text)?.units }
  if head_text is not none { return none }
  level = try length.parse(try level_text)
  level.units - sill_elevation.units
}
