import math { pi, tau }
import ./helpers { bench, is_near }
import ./trial
import ./workshop

// The last turn of an engine that has settled against 40 mNm of friction, and nothing else.
fn settled_turn() -> List<Sample> {
  shop = workshop.parse(bench.replace("friction=6mNm", "friction=40mNm").replace("0.5s saw", "4s"))
  var last_laps = LastLaps.new()
  _ = trial.run_watched(shop, shop.settings[0].timing, edit last_laps)
  last_laps.replay(shop).samples(0)
}

test "the area of the diagrams is the work that friction took" {
  samples = settled_turn()
  pascals = mean_effective_pressure(samples.map(sample => sample.head_end))
    + mean_effective_pressure(samples.map(sample => sample.rod_end))
  expect is_near(F64(pascals) * pi * 0.006 * 0.006 * 0.016, 0.04 * tau, 1.0)
}

test "the strips show cutoff at 50%, release at 95% and compression at 10%" {
  is_head = each(true, false)
  readings = settled_turn().map(sample => if is_head { sample.head_end } else { sample.rod_end })
  expect valve_strip(readings, 1) == "=".repeat(30) + "-".repeat(27) + ".".repeat(4)
  expect valve_strip(readings, -1) == "-".repeat(7) + ".".repeat(54)
}

// At 9000 rpm, one step takes the piston across more than a column.
test "the strips are the same wherever the turn begins, and have no gaps" {
  set_time_limit(120s)
  text = bench.replace("50%", "{each(20, 65)}% lead={each(4, 30)}deg")
  shop = workshop.parse(text)
  var engine = Engine.new(shop.engine, shop.settings[0].timing, 0, units.rpm(each(2000, 9000)))
  var indicator = Indicator.new(1, 0)
  while not indicator.has_whole_turn() {
    _ = engine.step()
    indicator.record(engine)
  }

  for direction in [1, -1] {
    readings = indicator.samples(0).map(sample => sample.rod_end)
    strip = valve_strip(readings, direction)
    expect strip.size == plot.columns and not strip.contains(" ")
    for first in 1..readings.size {
      expect valve_strip(readings[first..] + readings[..first], direction) == strip
    }
  }
}

// Records every step of a trial.
data Recorder { indicator: Indicator }

Recorder is Watcher {
  fn before_leg(edit self, engine: Engine) -> LegLength {
    var ahead = copy engine
    _ = ahead.step()
    @indicator.record(ahead)
    1
  }

  fn after_leg(edit self, _leg: Stretch) {}
  fn after_run_up(edit self) {}
}

test "replaying the last laps draws what recording every step does" {
  shop = workshop.parse(
    each(
      bench,
      bench + "\nrun 0.1s",
      bench.replace("=600rpm", "=200rpm") + "\nrun 0.1s\nrun 0.1s saw".repeat(3),
      bench.replace("0.3s\nrun 0.5s saw", "0.1s saw\nrun 0.1s"),
      bench.replace("40mNm", "2000mNm").replace("5N", "100N"),
      bench.replace("=600rpm", "=100rpm").replace("0.5s", "2s"),
      bench.replace("flick=600rpm", "flick=0rpm"),
      bench.replace("600rpm run-up=0.2s", "300rpm").replace("0.5s", "0.1s"),
    )
  )
  var last_laps = LastLaps.new(), recorder = Recorder { indicator: Indicator.new(1, 0) }
  _ = trial.run_watched(shop, shop.settings[0].timing, edit last_laps)
  _ = trial.run_watched(shop, shop.settings[0].timing, edit recorder)
  expect last_laps.replay(shop).samples(0) == recorder.indicator.samples(0)
  expect last_laps.replay(shop).has_whole_turn() == recorder.indicator.has_whole_turn()
}
