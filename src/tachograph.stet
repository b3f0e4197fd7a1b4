// A graph of the engine's speed through the load script.
import ./engine { Engine }
import ./figures
import ./plot { Point }
import ./trial { LegLength, Stretch, Watcher }
import ./units { Speed, Steps, rpm, whole }

// There's a slice of the script's time for each dot across the graph.
const slice_count = 2 * plot.columns

data Range { slowest: Speed, fastest: Speed }

pub type Tachograph {
  slices: [Range?; slice_count],
  is_running_up: Bool = true,
  now: Steps = 0,  // since the script began
  script_steps: Steps,
}

pub fn Tachograph.new(script_steps: Steps) -> Tachograph {
  Tachograph { slices: [none; slice_count], script_steps }
}

// Each leg lies within one slice.
pub Tachograph is Watcher {
  fn before_leg(edit self, _engine: Engine) -> LegLength {
    if @is_running_up { return Int.max_value() }
    ((@current_slice() + 1) * @script_steps).ceil_div(slice_count) - @now
  }

  fn after_leg(edit self, leg: Stretch) {
    if @is_running_up { return }

    edit slice = @slices[@current_slice()]
    seen = slice else Range { slowest: leg.slowest, fastest: leg.fastest }
    slice = Range {
      slowest: min(seen.slowest, leg.slowest),
      fastest: max(seen.fastest, leg.fastest),
    }

    @now += leg.steps
  }

  fn after_run_up(edit self) { @is_running_up = false }
}

fn Tachograph.current_slice(self) -> Int { @now * slice_count / @script_steps }

// The line is as thick as the speed was unsteady. The script has to have begun.
pub fn Tachograph.graph(self) -> Text {
  require @now > 0

  var points = List<Point>()
  for index, slice in @slices {
    range = slice else break
    x = index * whole / (slice_count - 1)
    points.extend([Point { x, y: range.slowest }, Point { x, y: range.fastest }])
  }

  x_labels: [Text; 3] = [
    "0",
    figures.seconds(@script_steps / 2),
    "{figures.seconds(@script_steps)} s",
  ]
  "Speed through the script, in rpm\n" + plot.draw(points, rpm(1), 0, x_labels)
}
