// Checks `compare --stage` against a builder who works it out from `run`, once for each setting,
// and from a copy of the file whose script ends with that stage.
import sim
import ./comparison
import ./report
import ./tachograph { Tachograph }
import ./trial { Stretch }
import ./units { turn }
import ./workshop { Setting, Workshop }

// Small and light, so that a setting can stall, jam, run slow or run down within a short script.
fn any_shop() -> Text {
  var text = """
    boiler water={1 + Sim.below(3)}ml burner={10 + Sim.below(150)}W pressure=2bar
    cylinder bore=10mm stroke=16mm
    flywheel mass=100g diameter=70mm friction=3mNm
    governor speed={600 + Sim.below(600)}rpm band=40% throttle=1mm
    machine saw action=saw torque={Sim.below(200)}mNm drive=14mm pulley=28mm grip=9N mass=20g
    machine drill action=steady torque={Sim.below(34)}mNm drive=10mm pulley=20mm grip=3N mass=20g
    start flick=800rpm run-up=0.1s
    """
  for name in ["a", "b", "c", "d"] {
    text.add("\nvalve {name} cutoff={sim.one_of([8, 15, 30, 50, 70, 90])}%")
  }

  for _ in 0..3 {
    text.add("\nrun {1 + Sim.below(6)}e-1s {sim.one_of(["", "drill", "saw", "saw drill"])}")
  }

  text
}

// What `run` shows for one setting. `cells` is the stage's line, if the setting got through it.
data Reading { name: Text, verdict: Text, cells: List<Text>?, stretch: Stretch, is_slow: Bool }

fn read_off(shop: Workshop, setting: Setting, stage: Size) -> Reading {
  var speeds = Tachograph.new(shop.stages.sum(each => each.steps))
  whole = trial.run_watched(shop, setting.timing, edit speeds)
  verdict = report.verdict(shop, setting.name, whole)
  reading = Reading {
    name: setting.name,
    verdict,
    cells: none,
    stretch: Stretch {},
    is_slow: verdict.contains("below the governor's band"),
  }

  so_far = Workshop { ..shop, stages: shop.stages[..stage + 1] }
  if trial.run(so_far, setting.timing).fault(so_far) is not none { return reading }

  line = report.stages(shop, whole).lines()[stage + 1]
  Reading {
    ..reading,
    cells: line.words().map(word => "{word}"),
    stretch: whole.stages[stage].stretch,
  }
}

fn Reading.ran(self) -> Bool { @verdict.contains("ran the whole workshop") }

// In millionths.
fn Reading.swing(self) -> Int {
  (@stretch.fastest - @stretch.slowest) * 1_000_000 / @stretch.mean_speed()
}

// In picograms.
fn Reading.water_a_turn(self) -> i128 {
  i128(@stretch.water_used) * turn / max(@stretch.turned, turn)
}

fn Reading.score(self) -> i128 { (@swing() + 1) * (@water_a_turn() + 1) }

fn number(text: Str) -> F64 { text.trim_suffix("%").to_float() else panic("it's a number") }

// Boiling water at 2 bar takes 2163 J a gram.
fn expect_row(row: [Str], reading: Reading, shown: [Text]) {
  expect (row[0], row[2], row[4]) == (reading.name, shown[2], shown[6])
  expect (number(row[3]) - F64(reading.swing()) / 1e4).abs() <= 0.00501
  expect (number(row[5]) - F64(reading.water_a_turn()) / 1e9).abs() <= 0.000501

  watts = 2163.0 * F64(reading.stretch.water_used) / 1e12 / number(shown[1])
  expect (number(row[row.size - 1]) - watts).abs() <= 1.0 + watts / 100.0

  // A pressure that's shown as 1.80 bar may be on either side of the limit.
  if shown[5] != "1.80" { expect (row[6] == "over") == (number(shown[5]) < 1.8) }
}

fn expect_as_by_hand(shop: Workshop, stage: Size) {
  readings = shop.settings.map(setting => read_off(shop, setting, stage))
  compared = comparison.compare(shop, stage)
  lines = report.settings(shop, compared).join("").lines().map(line => "{line}")
  advice = report.recommendation(shop, compared)

  through = readings.filter(each => each.cells is not none)
  failures = readings.filter(each => each.cells is none).map(each => "{each.verdict.trim()}")
  expect lines.last_items(failures.size) == failures
  expect lines.size == failures.size + if through.is_empty() { 0 } else { 2 + through.size }
  for index, reading in through {
    if reading.cells is some(shown) { expect_row(lines[2 + index].words().list(), reading, shown) }
  }

  if through.min_by(each => each.swing()) is some(steadiest) {
    expect advice.starts_with("Steadiest:   {steadiest.name}\n")
  }

  if through.min_by(each => each.water_a_turn()) is some(thriftiest) {
    expect advice.contains("\nLeast water: {thriftiest.name}\n")
  }

  // No setting that failed is shown without what went wrong.
  printed = lines.join("\n") + "\n" + advice
  for reading in readings.filter(each => not each.ran()) {
    expect printed.count(reading.verdict) == 1
  }

  failing = through.filter(each => not each.ran()).map(each => {
    "Valve {each.name} is passed over, since it failed later in the script.\n{each.verdict}"
  })

  ran = readings.filter(each => each.ran())
  chosen = ran.min_by(each => (each.is_slow, each.score())) else {
    expect compared.recommended is none and not advice.contains("Recommended")
    expect advice.contains(failing.join(""))
    return
  }

  var ending = "\nRecommended: {chosen.name}\n"
  if ran.min_by(each => each.score()) is some(top) and top.name != chosen.name {
    ending.add("Valve {top.name} scores better, but it ran below the governor's band.\n")
  }

  cautions = chosen.verdict.cut('\n').1 else panic("a verdict has a whole line")
  expect advice.ends_with(ending + failing.join("") + cautions)
}

test "each stage's comparison is what's worked out from run" (_run: u8) {
  set_time_limit(120s)
  text = any_shop()
  trace(text)
  shop = workshop.parse(text)
  for stage in 0..shop.stages.size { expect_as_by_hand(shop, stage) }
}
