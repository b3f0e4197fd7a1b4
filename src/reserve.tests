import ./helpers { bench }

fn weakness_of(text: Str) -> Weakness? {
  shop = workshop.parse(text)
  weakness(shop, trial.run(shop, shop.settings[0].timing))
}

test "a fault gives way before a want of steam, and that before a want of speed" {
  expect weakness_of(bench) is none

  slow = bench.replace("speed=600rpm", "speed=3000rpm")
  expect weakness_of(slow) == :slow

  starved = slow.replace("200W", "5W")
  expect weakness_of(starved) == :short_of_steam
  expect weakness_of(starved.replace("40mNm", "2000mNm")) == :failed(:jammed(stage: 1, machine: 0))
}

test "a burner is enough if it's at least the whole watts that are shown" {
  shop = workshop.parse(bench)
  :watts(needed) =
    burner_needed(shop, trial.run(shop, shop.settings[0].timing)) else panic("200 W is plenty")
  expect weakness_of(bench.replace("200W", "{needed}W")) is none
  expect weakness_of(bench.replace("200W", "{needed - 1}.999W")) == :short_of_steam
}

test "each tenth raises the file's own torque, rounded down, and nothing else" {
  (tenths, torque) = each((0, "40.019"), (1, "44.020"), (7, "68.032"), (10, "80.038"))
  expect with_load_at(workshop.parse(bench.replace("40mNm", "40.019mNm")), tenths)
    == workshop.parse(bench.replace("40mNm", "{torque}mNm"))
}

fn reserve_with_torque(millinewton_meters: Int, cores: Cores) -> Reserve {
  shop = workshop.parse(bench.replace("40mNm", "{millinewton_meters}mNm"))
  rate_settings(shop, cores)[0].reserve
}

// The bench's saw works at 80 mNm, and jams at 82.5.
test "the reserve is the load before the first that gives way, on any number of cores" {
  cores = each(1, 3, 16)
  expect reserve_with_torque(40, cores) == Reserve { tenths: 10, gives_way: none }

  cases: List<(Int, Tenths?)> = [(42, 9), (50, 6), (70, 1), (80, 0), (83, none)]
  for (torque, tenths) in cases {
    expect reserve_with_torque(torque, cores)
      == Reserve { tenths, gives_way: :failed(:jammed(stage: 1, machine: 0)) }
  }
}
