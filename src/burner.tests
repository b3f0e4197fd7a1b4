import sim
import ./comparison
import ./helpers { bench }
import ./report

// What `compare` shows under "needs W" for the only setting, or none if it didn't run the workshop.
fn needs(text: Str) -> Text? {
  shop = workshop.parse(text)
  compared = comparison.compare(shop)
  _ = try compared.recommended
  report.settings(shop, compared)[0].lines()[1].words().list()[6..].join(" ")
}

fn with_burner(text: Str, watts: Int) -> Text { text.replace("burner=200W", "burner={watts}W") }

// Whether the boiler ends every stage within a tenth of its 2 bar.
fn keeps_up(text: Str) -> Bool {
  shop = workshop.parse(text)
  trial.run(shop, shop.settings[0].timing).stages.all(stage => stage.boiler_pressure >= 180_000)
}

// A small boiler, with a long idle spell and then hard work.
fn idle_then_sawing() -> Text {
  bench
    .replace("100ml", "3ml")
    .replace("40mNm", "120mNm")
    .replace("5N", "20N")
    .replace("run 0.3s\nrun 0.5s", "run 12s\nrun 4s")
}

test "the burner that's needed keeps up with work that follows an idle spell" {
  watts = needs(idle_then_sawing())?.to_int() else panic("200 W is plenty")
  expect keeps_up(with_burner(idle_then_sawing(), watts))
}

test "an engine that was short of steam is said to need more than it got" {
  starved = needs(with_burner(idle_then_sawing(), 30)) else panic("it gets through")
  expect starved.starts_with("over ")
}

test "only the chosen stage counts toward its burner" {
  shop = workshop.parse(with_burner(idle_then_sawing(), 50))
  result = trial.run(shop, shop.settings[0].timing)
  expect burner_needed(shop, result, 0) is :watts(_)
  expect burner_needed(shop, result, 1) is :over(_)
  expect burner_needed(shop, result, 1) == burner_needed(shop, result)
}

// The bench with any small boiler, valve and saw, which idles and saws by turns.
fn any_bench() -> Text {
  var text = bench
    .replace("100ml", "{2 + Sim.below(4)}ml")
    .replace("50%", "{40 + Sim.below(56)}%")
    .replace("40mNm", "{Sim.below(200)}mNm")
    .replace("5N", "20N")
    .replace("run 0.3s\nrun 0.5s saw", "")
  first = Sim.below(2)
  for stage in first..=first + Sim.below(4) {
    text.add("run {1 + Sim.below(5)}s {if stage % 2 == 0 { "" } else { "saw" }}\n")
  }

  text
}

test "whatever burner is in the file, one of the size that's needed keeps up" (_run: u8) {
  set_time_limit(120s)
  text = any_bench()
  trace(text)
  for watts in [20, 40, 80, 160] {
    figure = needs(with_burner(text, watts)) else continue
    if figure.to_int() is some(needed) {
      expect keeps_up(with_burner(text, needed))
    } else {
      expect figure.starts_with("over ") and not keeps_up(with_burner(text, watts))
    }
  }
}

// Boiling water at 2 bar takes 2163 J a gram.
test "no more burner is asked for than some stage uses" (_run: u8) {
  text = any_bench()
  trace(text)
  needed = needs(text)?.to_int() else return
  shop = workshop.parse(text)
  expect trial.run(shop, shop.settings[0].timing).stages.any(stage => {
    grams_a_second = F64(stage.stretch.water_used) / 1e12 / (F64(stage.stretch.steps) / 20_000.0)
    F64(needed) <= 2163.0 * grams_a_second * 1.01 + 1.0
  })
}
