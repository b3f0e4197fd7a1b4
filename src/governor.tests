import ./units { percent, rpm }

fn settled_opening(engine_rpm: Int) -> HoleArea {
  var governor = Governor.new(Design { speed: rpm(1000), band: percent(20), throttle: 2000 })
  for _ in 0..2 * steps_per_second { governor.step(rpm(engine_rpm)) }
  governor.opening()
}

test "the throttle is wide open below the band, and shut above it, whichever way the engine runs" {
  expect settled_opening(each(0, 899, -899)) == circle_area(2000)
  expect settled_opening(each(1101, 10_000, -1101)) == 0
}

test "inside the band, more speed means less steam" {
  slower = 900 + 20 * each(0..10)
  expect settled_opening(slower + 20) < settled_opening(slower)
}

test "the band begins half its width below the set speed" {
  design = Design { speed: rpm(1200), band: percent(5), throttle: 2000 }
  expect (design.bottom_of_band() - rpm(1170)).abs() < rpm(1) / 100
}
