import ./engine { Engine }
import ./trial { LegLength, Stretch, Watcher }

// Whether `actual` is within that many percent of `expected`.
pub fn is_near(actual: F64, expected: F64, percent: F64) -> Bool {
  (actual - expected).abs() <= expected.abs() * percent / 100.0
}

// A figure as it's printed, which may be a percentage.
pub fn read_number(text: Str) -> F64 {
  text.trim_suffix("%").to_float() else panic("it's a number")
}

// A small workshop whose script is quick to run. Tests change it with `replace`.
pub const bench = """
  boiler water=100ml burner=200W pressure=2bar
  cylinder bore=12mm stroke=16mm
  flywheel mass=500g diameter=110mm friction=6mNm
  governor speed=600rpm throttle=1mm
  machine saw action=saw torque=40mNm drive=14mm pulley=28mm grip=5N mass=80g
  valve half cutoff=50%
  start flick=600rpm run-up=0.2s
  run 0.3s
  run 0.5s saw
  """

// It has far too much cylinder for its flywheel, and is gone before the governor can act.
pub const racer = bench
  .replace("bore=12mm", "bore=60mm port=25mm")
  .replace("2bar", "10bar")
  .replace("500g diameter=110mm", "50g diameter=50mm")
  .replace("600rpm throttle=1mm", "6000rpm throttle=20mm")

pub const mill: Str = embed "../examples/mill.txt"
pub const twin: Str = embed "../examples/twin.txt"

pub fn without_valve(text: Str, name: Str) -> Text {
  text.lines().filter(line => not line.starts_with("valve {name} ")).join("\n")
}

// Watches a trial a step at a time. `used` is the water that the engine had taken before each step.
pub data Diary { speeds: List<Int> = [], used: List<Int> = [] }

pub Diary is Watcher {
  fn before_leg(edit self, engine: Engine) -> LegLength {
    ledger = engine.ledger
    @used.push(ledger.filled - ledger.held(:boiler) - ledger.held(:safety_valve))
    1
  }

  fn after_leg(edit self, leg: Stretch) { @speeds.push(leg.turned) }
  fn after_run_up(edit self) {}
}
