import ./helpers { is_near }
import ./units { degree_celsius }

// Steams a 100 W boiler at about 120 degrees for a second.
fn after_a_second(water: Milligrams, wanted_per_step: Picograms) -> (Boiler, Ledger) {
  design = Design { water, shell: 100_000, burner_milliwatts: 100_000, pressure: 100_000 }
  var boiler = Boiler.new(design), ledger = Ledger.new(design.fill())
  for _ in 0..steps_per_second { boiler.step(edit ledger, wanted_per_step) }
  (boiler, ledger)
}

test "an idle boiler holds its pressure, and blows off all that the burner boils" {
  (boiler, ledger) = after_a_second(100_000, 0)
  expect is_near(F64(steam.pressure(boiler.density)), 201_325.0, 0.01)
  expect is_near(F64(ledger.held(:safety_valve)) / 1e12, 100.0 / 2201.0, 0.2)
}

test "a gram of steam in a second takes its heat from the water and the shell" {
  (boiler, ledger) = after_a_second(100_000, 50_000_000)
  cooled = F64(boiler.blow_off_temperature - boiler.temperature) / F64(degree_celsius)
  expect is_near(cooled, (2207.0 - 100.0) / (99.5 * 4.25 + 38.5), 1.0)
  expect ledger.held(:safety_valve) == 0
}

test "a boiler gives its last drop and no more" {
  (_, ledger) = after_a_second(10, each(0, 3_000_001))
  expect ledger.held(:boiler) == 0
}

test "a gram of steam a second takes a burner of its latent heat" {
  design = Design { water: 1, shell: 1, burner_milliwatts: 0, pressure: 100_000 }
  expect is_near(
    F64(design.milliwatts_to_boil(1_000_000_000_000, steps_per_second)),
    2_201_000.0,
    0.2,
  )
}
