import ./helpers { bench }
import ./workshop

// What `compare` shows under "needs W" for the only setting, or none if it didn't run the workshop.
fn needs(text: Str) -> Text? {
  shop = workshop.parse(text)
  compared = comparison.compare(shop)
  _ = try compared.recommended
  settings(shop, compared)[0].lines()[1].words().list()[6..].join(" ")
}

fn with_burner(text: Str, watts: Int) -> Text { text.replace("burner=200W", "burner={watts}W") }

// Whether the boiler ends every stage within a tenth of its 2 bar.
fn keeps_up(text: Str) -> Bool {
  shop = workshop.parse(text)
  trial.run(shop, shop.settings[0].timing).stages.all(stage => stage.boiler_pressure >= 180_000)
}

// A small boiler, with a long idle spell and then hard work.
fn idle_then_sawing() -> Text {
  bench
    .replace("100ml", "3ml")
    .replace("40mNm", "120mNm")
    .replace("5N", "20N")
    .replace("run 0.3s\nrun 0.5s", "run 12s\nrun 4s")
}

test "the burner that's needed keeps up with work that follows an idle spell" {
  watts = needs(idle_then_sawing())?.to_int() else panic("200 W is plenty")
  expect keeps_up(with_burner(idle_then_sawing(), watts))
}

test "an engine that was short of steam is said to need more than it got" {
  starved = needs(with_burner(idle_then_sawing(), 30)) else panic("it gets through")
  expect starved.starts_with("over ")
}
