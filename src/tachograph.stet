// A graph of the engine's speed through the load script.
import ./figures
import ./plot { Point }
import ./units { Speed, Steps, rpm, whole }

// There's a slice of the script's time for each dot across the graph.
const slice_count = 2 * plot.columns

data Range { slowest: Speed, fastest: Speed }

// `now` is negative during the run-up.
pub type Tachograph { slices: [Range?; slice_count], now: Steps, script_steps: Steps }

pub fn Tachograph.new(run_up: Steps, script_steps: Steps) -> Tachograph {
  Tachograph { slices: [none; slice_count], now: -run_up, script_steps }
}

// Takes the speed of each step in turn.
pub fn Tachograph.record(edit self, speed: Speed) {
  claim never allocates

  if @now >= 0 {
    edit slice = @slices[@now * slice_count / @script_steps]
    seen = slice else Range { slowest: speed, fastest: speed }
    slice = Range { slowest: min(seen.slowest, speed), fastest: max(seen.fastest, speed) }
  }

  @now += 1
}

// The line is as thick as the speed was unsteady. The script has to have begun.
pub fn Tachograph.graph(self) -> Text {
  require @now > 0

  var points = List<Point>()
  for index, slice in @slices {
    range = slice else break
    x = index * whole / (slice_count - 1)
    points.extend([Point { x, y: range.slowest }, Point { x, y: range.fastest }])
  }

  x_labels: [Text; 3] = [
    "0",
    figures.seconds(@script_steps / 2),
    "{figures.seconds(@script_steps)} s",
  ]
  "Speed through the script, in rpm\n" + plot.draw(points, rpm(1), 0, x_labels)
}

test "the run-up is left out, and a dip of a single step is kept" {
  var tachograph = Tachograph.new(5, 10 * slice_count)
  for step in -5..10 * slice_count {
    tachograph.record(rpm(if step < 0 { 1 } else if step == 19 { 400 } else { 900 }))
  }

  expect tachograph.slices[0] == Range { slowest: rpm(900), fastest: rpm(900) }
  expect tachograph.slices[1] == Range { slowest: rpm(400), fastest: rpm(900) }
  expect tachograph.graph().contains("   400 ┤⠘\n")
}
