// Checks each command's caution about losing speed against someone who notes the plain engine's
// speed at every instant.
import sim
import ./commands
import ./comparison
import ./plain { PlainEngine }
import ./report
import ./sizing { Candidate, Demands }
import ./small_shop { SmallShop, any_stages, any_valves }
import ./workshop { Setting, Workshop }

// Its settings differ in which stages they can hold their speed through, and in whether they cope.
fn any_shop() -> Text {
  SmallShop {
    burner: "{60 + Sim.below(150)}W",
    flywheel_mass: "{100 + Sim.below(300)}g",
    saw_torque: "{Sim.below(160)}mNm",
    drill_torque: "{Sim.below(50)}mNm",
    drill_grip: "5N",
    flick: "{750 + Sim.below(150)}rpm",
    valves: any_valves(["a", "b", "c"]),
    stages: any_stages(() => "{100 + Sim.below(900)}e-3s"),
  }.file()
}

// The number of the first stage whose last quarter had an instant over 1% slower than any before.
fn watched_stage(shop: Workshop, setting: Setting) -> Int? {
  var plain = PlainEngine.new(shop.engine, setting.timing, 0, shop.start.flick)
  _ = plain.run(shop.stages[0].working, 2000)
  for index, stage in shop.stages {
    plain.drive.set_belts(stage.working)
    var speeds = List<Int>()
    for _ in 0..stage.steps {
      _ = plain.step()
      speeds.push(plain.drive.speed)
    }

    late = stage.steps * 3 / 4
    if F64(speeds[late..].sorted()[0]) < 0.99 * F64(speeds[..late].sorted()[0]) { return index + 1 }
  }

  none
}

// The caution has to be there just once if there's a stage, and after any others.
fn expect_caution(said: Str, stage: Int?) {
  expect said.count("losing speed") == Int(stage is not none)
  if stage is some(number) {
    expect said.lines().last_where(line => line.starts_with("Caution"))
      == "Caution: the engine was still losing speed in stage {number}, so lengthen that stage."
  }
}

test "run and compare name the first stage that lost speed, if the setting ran" (_run: u8) {
  set_time_limit(120s)
  text = any_shop()
  trace(text)
  shop = workshop.parse(text)
  compared = comparison.compare(shop, sim.one_of<Size?>([none, 0, 1, 2]))

  var stages = List<Int?>()
  for index, setting in shop.settings {
    stages.push(
      if compared.verdicts[index] is :ran(_, _) { watched_stage(shop, setting) } else { none }
    )
    expect_caution(report.verdict(shop, setting.name, compared.trials[index]), stages[index])
  }

  said = report.settings(shop, compared).join("") + report.recommendation(shop, compared)
  expect_caution(said, if compared.recommended is some(index) { stages[index] } else { none })
}

test "reserve names the first stage in which any setting that copes lost speed" (_run: u8) {
  set_time_limit(120s)
  text = any_shop()
  trace(text)
  shop = workshop.parse(text)
  said = commands.list_reserves(shop, 2).text

  (listing, cautions) = said.cut_text("\n\n")
  coping = shop.settings.filter(setting => {
    not listing.lines().any(row => row.starts_with("{setting.name} ") and row.contains(" none "))
  })

  expect_caution(said, coping.filter_map(setting => watched_stage(shop, setting)).min())
  expect listing.lines().size == 4
  if cautions is some(lines) {
    expect not lines.is_empty() and lines.lines().all(line => line.starts_with("Caution"))
  }
}

test "size names the first stage in which its named size and valve lost speed" (_run: u8) {
  set_time_limit(120s)
  text = any_shop()
  trace(text)
  candidates = ["12mm", "8mm"].map(size => Candidate.read(text, :bore, size))
  said = commands.size(:bore, candidates, Demands.read("10%", none), 2).text

  var stage: Int? = none
  for candidate in candidates {
    for setting in candidate.workshop.settings {
      if said.contains("will do: bore {candidate.size}, with valve {setting.name}.") {
        stage = watched_stage(candidate.workshop, setting)
      }
    }
  }

  expect_caution(said, stage)
}
