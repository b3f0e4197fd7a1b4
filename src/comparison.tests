import ./helpers { Diary, bench, is_near }

fn ran(swing: Size, water_per_turn: Size, is_slow: Bool = false) -> Verdict {
  :ran(score: Score { swing, water_per_turn, mean_speed: 1, water_used: 1 }, is_slow: is_slow)
}

test "the best balance needn't be the best at either, and a tie goes to the first" {
  verdicts = [Verdict.failed(:stalled), ran(10, 90), ran(20, 30), ran(30, 20), ran(90, 10)]
  expect best(verdicts, :steady) == 1
  expect best(verdicts, :thrifty) == 4
  expect best(verdicts, :both) == 2
}

test "slow settings are chosen among only if there are no others" {
  slow: List<Verdict> = [:failed(:stalled), ran(5, 5, true), ran(1, 1, true), ran(1, 1, true)]
  expect best(slow, :both_at_speed) == 2

  mixed = slow + [ran(30, 30), ran(20, 30), ran(30, 20), ran(2, 2, true)]
  expect best(mixed, :both_at_speed) == 5
  expect best(mixed, each(Aim.steady, Aim.thrifty, Aim.both)) == 2
}

test "one that fails later can be the steadiest or the thriftiest, but isn't best at both" {
  found = Score { swing: 1, water_per_turn: 1, mean_speed: 1, water_used: 1 }
  verdicts = [ran(9, 9, true), Verdict.failed_later(score: found, fault: :stalled)]
  expect best(verdicts, each(Aim.steady, Aim.thrifty)) == 1

  aim = each(Aim.both, Aim.both_at_speed)
  expect best(verdicts, aim) == 0
  expect best(verdicts[1..], aim) is none
}

// The flick is above the governor's band, so the throttle stays shut through this short script.
test "of two settings that use no water, the steadier is recommended" {
  coasting = bench
    .replace("flick=600rpm", "flick=1200rpm")
    .replace("valve half", "valve rough cutoff=20% compression=50%\nvalve half")
  compared = compare(workshop.parse(coasting))
  expect compared.verdicts.all(verdict => verdict is :ran(found, _) and found.water_per_turn == 0)
  expect best(compared.verdicts, :steady) == 1
  expect compared.recommended == 1
}

test "a thrifty setting that stalls in the last stage isn't recommended" {
  light = bench.replace("valve half", "valve short cutoff=8%\nvalve half")
  expect best(compare(workshop.parse(light)).verdicts, :thrifty) == 0

  heavy =
    compare(workshop.parse(light.replace("40mNm", "120mNm").replace("5N", "20N") + "\nrun 4s saw"))
  expect heavy.verdicts[0] == :failed(:stalled)
  expect heavy.trials[0].stages.size == 3
  expect heavy.recommended == 1
}

test "the score is what someone who watched every step of the script would work out" {
  shop = workshop.parse(bench)
  var diary = Diary {}
  result = trial.run_watched(shop, shop.settings[0].timing, edit diary)

  script = diary.speeds[4000..].sorted()
  found = score(result.stages)
  expect found.mean_speed == script.sum() / 16_000
  expect found.water_used
    == shop.engine.boiler.fill() - result.water.boiler - result.water.blown_off - diary.used[4000]
  expect is_near(
    F64(found.swing) / 1e6,
    F64(script[15_999] - script[0]) / F64(found.mean_speed),
    0.01,
  )
  expect is_near(
    F64(found.water_per_turn) * F64(script.sum()) / F64(turn),
    F64(found.water_used),
    0.01,
  )
}

test "a stage's score is what someone who watched just that stage would work out" {
  shop = workshop.parse(bench + "\nrun 0.4s")
  var diary = Diary {}
  _ = trial.run_watched(shop, shop.settings[0].timing, edit diary)

  sawing = diary.speeds[10_000..20_000].sorted()
  :ran(found, _) = compare(shop, stage: 1).verdicts[0] else panic("the bench runs")
  expect found.mean_speed == sawing.sum() / 10_000
  expect found.water_used == diary.used[20_000] - diary.used[10_000]
  expect found.swing == (sawing[9999] - sawing[0]) * 1_000_000 / found.mean_speed
  expect found.water_per_turn == i128(found.water_used) * turn / sawing.sum()
}

test "a setting that stalls after the chosen stage has a row, but isn't recommended" {
  shop = workshop.parse(
    bench
        .replace("valve half", "valve short cutoff=8%\nvalve half")
        .replace("40mNm", "120mNm")
        .replace("5N", "20N")
      + "\nrun 4s saw"
  )
  idle = compare(shop, stage: 0)
  :failed_later(found, :stalled) = idle.verdicts[0] else panic("it gets through the first stage")
  expect idle.recommended == 1

  // It would have won on its figures.
  expect best([ran(found.swing, found.water_per_turn), idle.verdicts[1]], :both_at_speed) == 0
  expect compare(shop, stage: 2).verdicts[0] == :failed(:stalled)
}
