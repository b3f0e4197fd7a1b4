import ./helpers { bench }

fn outcome(text: Str, position: Int) -> Outcome {
  shop = workshop.parse(text)
  try_from(shop, shop.settings[0].timing, position)
}

// By hand: 2 bar on the piston gives 181 mNm at full leverage, which beats 6 mNm of friction 1.6
// degrees past the head end, and 2.4 past the other. Half stroke is at 84.3 and 275.7 degrees.
test "one cylinder is dead on its centers, and wherever the valve has cut off" {
  set_time_limit(120s)
  shop = workshop.parse(bench)
  found = survey(shop, shop.settings[0].timing)
  expect found.dead
    == List.filled_by(360, at => Int(at)).filter(at => at is 0..=1 | 85..=182 | 276..=359)
}

test "two cylinders at right angles start from anywhere, given a late cutoff" {
  twin = bench.replace("50%", "80%") + "\ncylinder bore=12mm stroke=16mm crank=90deg"
  expect outcome(twin, 15 * each(0..24)) == :started
}

test "an engine that moves and then sticks has faltered" {
  stiff = bench.replace("friction=6mNm", "friction=130mNm")
  expect outcome(stiff, 70) == :faltered
  expect outcome(stiff, 20) == :dead
}

test "the first stage's machines have to be started too" {
  jammed = bench.replace("40mNm", "9000mNm").replace("5N", "100N")
  expect outcome(jammed, 45) == :started
  expect outcome(jammed.replace("run 0.3s", "run 0.3s saw"), 45) == :dead
}

test "a large engine with a narrow throttle is given time to fill" {
  slow = bench
    .replace("bore=12mm stroke=16mm", "bore=50mm stroke=50mm")
    .replace("throttle=1mm", "throttle=0.3mm")
    .replace("friction=6mNm", "friction=6000mNm")
  expect outcome(slow, 60) == :faltered
}
