# What the scripts here share. This has no #! line, so it isn't run as a test itself.

example=$(dirname "$0")/../example

# Prints the example's gate file, with these heads and openings in place of its own.
gate_with_grid() {
  grep -v -e '^heads' -e '^openings' "$example/gate.txt"
  printf 'heads = %s\nopenings = %s\n' "$1" "$2"
}
