import ./helpers { Diary, bench }
import ./workshop

test "the run-up is left out, and a dip of a single step is kept" {
  var tachograph = Tachograph.new(10 * slice_count)
  for step in -5..10 * slice_count {
    if step == 0 { tachograph.after_run_up() }
    speed = rpm(if step < 0 { 1 } else if step == 19 { 400 } else { 900 })
    tachograph.after_leg(Stretch { steps: 1, slowest: speed, fastest: speed })
  }

  expect tachograph.slices[0] == Range { slowest: rpm(900), fastest: rpm(900) }
  expect tachograph.slices[1] == Range { slowest: rpm(400), fastest: rpm(900) }
  expect tachograph.graph().contains("   400 ┤⠘\n")
}

test "each slice has the range of just its own steps, even if the engine stalls" {
  shop = workshop.parse(
    each(
      bench,
      bench.replace("40mNm", "2000mNm").replace("5N", "100N"),
      bench.replace("500g", "2kg").replace("600rpm run-up=0.2s", "300rpm"),
    )
  )
  var tachograph = Tachograph.new(16_000), diary = Diary {}
  result = trial.run_watched(shop, shop.settings[0].timing, edit tachograph)
  expect result == trial.run_watched(shop, shop.settings[0].timing, edit diary)

  var expected: [Range?; slice_count] = [none; slice_count]
  for step, speed in diary.speeds[result.run_up..] {
    edit slice = expected[step * slice_count / 16_000]
    seen = slice else Range { slowest: speed, fastest: speed }
    slice = Range { slowest: min(seen.slowest, speed), fastest: max(seen.fastest, speed) }
  }

  expect tachograph.slices == expected
}
