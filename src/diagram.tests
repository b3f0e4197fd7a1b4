import math { pi, tau }
import ./engine { Engine }
import ./helpers { bench, is_near }
import ./replay { LastLaps }
import ./trial
import ./workshop

// The last turn of an engine that has settled against 40 mNm of friction, and nothing else.
fn settled_turn() -> Indicator {
  shop = workshop.parse(bench.replace("friction=6mNm", "friction=40mNm").replace("0.5s saw", "4s"))
  var last_laps = LastLaps.new()
  _ = trial.run_watched(shop, shop.settings[0].timing, edit last_laps)
  last_laps.replay(shop)
}

test "the area of the diagrams is the work that friction took" {
  indicator = settled_turn()
  pascals = mean_effective_pressure(indicator.readings(0, :head))
    + mean_effective_pressure(indicator.readings(0, :rod))
  expect is_near(F64(pascals) * pi * 0.006 * 0.006 * 0.016, 0.04 * tau, 1.0)
}

test "the strips show cutoff at 50%, release at 95% and compression at 10%" {
  readings = settled_turn().readings(0, each(End.all))
  expect out_strip(readings) == "=".repeat(30) + "-".repeat(27) + ".".repeat(4)
  expect back_strip(readings, lead: 0) == "-".repeat(7) + ".".repeat(54)
}

// At 9000 rpm, one step takes the piston across more than a column.
test "the strips are the same wherever the turn begins, and have no gaps" {
  set_time_limit(120s)
  text = bench.replace("50%", "{each(20, 65)}% lead={each(4, 30)}deg")
  shop = workshop.parse(text)
  var engine = Engine.new(shop.engine, shop.settings[0].timing, 0, units.rpm(each(2000, 9000)))
  var indicator = Indicator.new(1, 0)
  while not indicator.has_whole_turn() {
    _ = engine.step()
    indicator.record(engine)
  }

  readings = indicator.readings(0, :rod)
  for stroke in Stroke.all {
    marks = valve_marks(stroke.within(readings))
    expect marks.size == plot.columns and not marks.has(" ")
    for first in 1..readings.size {
      expect valve_marks(stroke.within(readings[first..] + readings[..first])) == marks
    }
  }
}
