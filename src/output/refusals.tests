import /src/fitting/draws { Draw }
import /src/hydraulics/regime { default_band }
import /src/hydraulics/samples { sample_gate }

test "a failed fit's message has a line for every test" (drawn: [Draw]) {
  // Without the sound points that follow the drawn ones, most draws have no fit.
  points = draws.measurements(drawn)[..drawn.size]
  _ = fit.fit(sample_gate, default_band, 10, points) catch failure {
    message = no_fit(failure)
    lines = message.lines()[1..]
    expect lines.size == points.size
    for at, given in points {
      expect lines[at].starts_with("  {given.id}: ")
      if failure.outcomes[at].verdict is :set_aside(reason) {
        expect lines[at].ends_with(": set aside, because {report.explain(reason)}")
      } else {
        expect lines[at].contains(", with a coefficient of ")
      }
    }

    return
  }
}
