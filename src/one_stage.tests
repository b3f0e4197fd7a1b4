// Checks `compare --stage` against a builder who works it out from `run`, once for each setting,
// and from a copy of the file whose script ends with that stage.
import sim
import ./comparison
import ./helpers { read_number }
import ./judging { find_fault }
import ./report
import ./small_shop { SmallShop, any_stages, any_valves }
import ./tachograph { Tachograph }
import ./trial { Stretch }
import ./units { turn }
import ./workshop { Setting, Workshop }

// A setting can stall, jam, run slow or run down in any of its stages.
fn any_shop() -> Text {
  SmallShop {
    water: "{1 + Sim.below(3)}ml",
    burner: "{10 + Sim.below(150)}W",
    governed_speed: "{600 + Sim.below(600)}rpm",
    saw_torque: "{Sim.below(200)}mNm",
    drill_torque: "{Sim.below(34)}mNm",
    valves: any_valves(["a", "b", "c", "d"], [8, 15, 30, 50, 70, 90]),
    stages: any_stages(() => "{1 + Sim.below(6)}e-1s"),
  }.file()
}

// What `run` shows for one setting. `cells` is the stage's line, if the setting got through it.
data RunOutput { name: Text, verdict: Text, cells: List<Text>?, stretch: Stretch, is_slow: Bool }

fn read_off(shop: Workshop, setting: Setting, stage: Size) -> RunOutput {
  var speeds = Tachograph.new(shop.stages.sum(each => each.steps))
  whole = trial.run_watched(shop, setting.timing, edit speeds)
  verdict = report.verdict(shop, setting.name, whole)
  output = RunOutput {
    name: setting.name,
    verdict,
    cells: none,
    stretch: Stretch {},
    is_slow: verdict.contains("below the governor's band"),
  }

  so_far = Workshop { ..shop, stages: shop.stages[..stage + 1] }
  if find_fault(so_far, trial.run(so_far, setting.timing)) is not none { return output }

  line = report.stages(shop, whole).lines()[stage + 1]
  RunOutput {
    ..output,
    cells: line.words().map(word => "{word}"),
    stretch: whole.stages[stage].stretch,
  }
}

fn RunOutput.ran(self) -> Bool { @verdict.contains("ran the whole workshop") }

// In millionths.
fn RunOutput.swing(self) -> Int {
  (@stretch.fastest - @stretch.slowest) * 1_000_000 / @stretch.mean_speed()
}

// In picograms.
fn RunOutput.water_a_turn(self) -> i128 {
  i128(@stretch.water_used) * turn / max(@stretch.turned, turn)
}

fn RunOutput.score(self) -> i128 { (@swing() + 1) * (@water_a_turn() + 1) }

// Boiling water at 2 bar takes 2163 J a gram.
fn expect_row(row: [Str], output: RunOutput, shown: [Text]) {
  expect (row[0], row[2], row[4]) == (output.name, shown[2], shown[6])
  expect (read_number(row[3]) - F64(output.swing()) / 1e4).abs() <= 0.00501
  expect (read_number(row[5]) - F64(output.water_a_turn()) / 1e9).abs() <= 0.000501

  watts = 2163.0 * F64(output.stretch.water_used) / 1e12 / read_number(shown[1])
  expect (read_number(row[row.size - 1]) - watts).abs() <= 1.0 + watts / 100.0

  // A pressure that's shown as 1.80 bar may be on either side of the limit.
  if shown[5] != "1.80" { expect (row[6] == "over") == (read_number(shown[5]) < 1.8) }
}

fn expect_as_by_hand(shop: Workshop, stage: Size) {
  outputs = shop.settings.map(setting => read_off(shop, setting, stage))
  compared = comparison.compare(shop, stage)
  lines = report.settings(shop, compared).join("").lines().map(line => "{line}")
  advice = report.recommendation(shop, compared)

  through = outputs.filter(each => each.cells is not none)
  failures = outputs.filter(each => each.cells is none).map(each => "{each.verdict.trim()}")
  expect lines.last_items(failures.size) == failures
  expect lines.size == failures.size + if through.is_empty() { 0 } else { 2 + through.size }
  for index, output in through {
    if output.cells is some(shown) { expect_row(lines[2 + index].words().list(), output, shown) }
  }

  if through.min_by(each => each.swing()) is some(steadiest) {
    expect advice.starts_with("Steadiest:   {steadiest.name}\n")
  }

  if through.min_by(each => each.water_a_turn()) is some(thriftiest) {
    expect advice.contains("\nLeast water: {thriftiest.name}\n")
  }

  // No setting that failed is shown without what went wrong.
  printed = lines.join("\n") + "\n" + advice
  for output in outputs.filter(each => not each.ran()) { expect printed.count(output.verdict) == 1 }

  failing = through.filter(each => not each.ran()).map(each => {
    "Valve {each.name} is passed over, since it failed later in the script.\n{each.verdict}"
  })

  ran = outputs.filter(each => each.ran())
  chosen = ran.min_by(each => (each.is_slow, each.score())) else {
    expect compared.recommended is none and not advice.contains("Recommended")
    expect advice.contains(failing.join(""))
    return
  }

  var ending = "\nRecommended: {chosen.name}\n"
  if ran.min_by(each => each.score()) is some(top) and top.name != chosen.name {
    ending.add("Valve {top.name} scores better, but it ran below the governor's band.\n")
  }

  cautions = chosen.verdict.cut('\n').1 else panic("a verdict has a whole line")
  expect advice.ends_with(ending + failing.join("") + cautions)
}

test "each stage's comparison is what's worked out from run" (_run: u8) {
  set_time_limit(120s)
  text = any_shop()
  trace(text)
  shop = workshop.parse(text)
  for stage in 0..shop.stages.size { expect_as_by_hand(shop, stage) }
}
