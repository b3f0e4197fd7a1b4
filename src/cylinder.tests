import math { pi, tau }
import ./helpers { is_near }
import ./units { degrees, percent }

const textbook = Design {
  bore: 20_000,
  stroke: 20_000,
  rod: 60_000,
  port: 10_000,
  clearance: percent(10),
  condensation: 0,
  crank: 0,
  is_double_acting: false,
}

// Turns the crank slowly, with the chest held at 3 g/l. Returns the joules of work and the grams of
// water for one turn, after one to settle.
fn slow_turn(design: Design, cutoff: Int) -> (F64, F64) {
  timing = Timing { lead: 0, cutoff: percent(cutoff), release: whole, compression: 0 }
  (chest_volume, steps) = (10_000_000_000, 20_000)
  var cylinder = Cylinder.new(design, 0, timing, Chest.new(chest_volume))
  var ledger = Ledger.new(1 << 50)
  var joules = 0.0, exhaust_before = 0
  for step in 0..2 * steps {
    if step == steps { (joules, exhaust_before) = (0.0, ledger.held(:exhaust)) }
    ledger.move(:boiler, :chest, steam.mass_of(3_000_000, chest_volume) - ledger.held(:chest))
    joules += F64(cylinder.step(edit ledger, within_turn(step * turn / steps))) / 1e6 * tau
      / F64(steps)
  }

  (joules, F64(ledger.held(:exhaust) - exhaust_before) / 1e12)
}

test "a slow turn does the work of the textbook's diagram, and uses its water" {
  (cutoff, ends) = (each(30, 50, 90), each(1, 2))
  swept = pi * 0.01 * 0.01 * 0.02
  (at_cutoff, at_end) = (swept * (0.1 + F64(cutoff) / 100.0), swept * 1.1)
  supply = 101_325.0 * (3.0 / 0.5977).pow(1.0646)
  expanded = supply * (at_cutoff / at_end).pow(1.0646)
  work = supply * (at_cutoff - swept * 0.1)
    + (supply * at_cutoff - expanded * at_end) / 0.0646
    - 101_325.0 * swept

  (joules, grams) = slow_turn(Design { ..textbook, is_double_acting: ends == 2 }, cutoff)
  expect is_near(joules, F64(ends) * work, 0.2)
  expect is_near(grams, F64(ends) * (3000.0 * at_cutoff - 597.7 * swept * 0.1), 0.2)
}

test "walls that condense half the steam double the water, for the same work" {
  (dry_joules, dry_grams) = slow_turn(Design { ..textbook, port: 2000 }, 50)
  (joules, grams) = slow_turn(Design { ..textbook, port: 2000, condensation: percent(50) }, 50)
  expect is_near(joules, dry_joules, 0.5)
  expect is_near(grams, 2.0 * dry_grams, 1.0)
}

test "the piston is where a real rod would put it" {
  angle = each(0..360)
  radians = F64(angle).to_radians()
  exact = (1.0 - radians.cos() + 4.0 - (16.0 - radians.sin().powi(2)).sqrt()) / 2.0
  (travel, _) = piston_motion(Bearing.of(degrees(angle)), whole / 4)
  expect (F64(travel) / F64(whole) - exact).abs() < 0.0011
}

test "the valve's events come in order" {
  timing = Timing {
    lead: degrees(5),
    cutoff: percent(50),
    release: percent(90),
    compression: percent(20),
  }

  var cylinder = Cylinder.new(textbook, 0, timing, Chest.new(1_000_000)), ledger = Ledger.new(0)
  var events = List<(Int, Port)>()
  for angle in 0..360 {
    before = cylinder.head_end.port
    _ = cylinder.step(edit ledger, degrees(angle) + 1)
    if cylinder.head_end.port != before { events.push((angle, cylinder.head_end.port)) }
  }

  expect events == [(0, :steam), (86, :shut), (140, :exhaust), (311, :shut), (355, :steam)]
}
