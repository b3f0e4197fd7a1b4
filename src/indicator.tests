import math { pi, tau }
import ./helpers { bench, is_near }
import ./trial
import ./workshop

// The last turn of an engine that has settled against 40 mNm of friction, and nothing else.
fn settled_turn() -> List<Sample> {
  shop = workshop.parse(bench.replace("friction=6mNm", "friction=40mNm").replace("0.5s saw", "4s"))
  var indicator = Indicator.new(1)
  _ = trial.run_watched(shop, shop.settings[0].timing, engine => indicator.record(engine))
  indicator.samples(0)
}

test "the area of the diagrams is the work that friction took" {
  samples = settled_turn()
  pascals = mean_effective_pressure(samples.map(sample => sample.head_end))
    + mean_effective_pressure(samples.map(sample => sample.rod_end))
  expect is_near(F64(pascals) * pi * 0.006 * 0.006 * 0.016, 0.04 * tau, 1.0)
}

test "the strips show cutoff at 50%, release at 95% and compression at 10%" {
  is_head = each(true, false)
  readings = settled_turn().map(sample => if is_head { sample.head_end } else { sample.rod_end })
  expect valve_strip(readings, 1) == "=".repeat(30) + "-".repeat(27) + ".".repeat(4)
  expect valve_strip(readings, -1) == "-".repeat(7) + ".".repeat(54)
}
