import ./helpers { bench }

fn weakness_of(text: Str) -> Weakness? {
  shop = workshop.parse(text)
  weakness(shop, trial.run(shop, shop.settings[0].timing))
}

test "a fault gives way before a want of steam, and that before a want of speed" {
  expect weakness_of(bench) is none

  slow = bench.replace("speed=600rpm", "speed=3000rpm")
  expect weakness_of(slow) == :slow

  starved = slow.replace("200W", "5W")
  expect weakness_of(starved) == :short_of_steam
  expect weakness_of(starved.replace("40mNm", "2000mNm")) == :failed(:jammed(stage: 1, machine: 0))
}

test "a burner is enough if it's at least the whole watts that are shown" {
  shop = workshop.parse(bench)
  :watts(needed) =
    trial.run(shop, shop.settings[0].timing).burner_needed(shop) else panic("200 W is plenty")
  expect weakness_of(bench.replace("200W", "{needed}W")) is none
  expect weakness_of(bench.replace("200W", "{needed - 1}.999W")) == :short_of_steam
}
