import ./helpers { bench }
import ./plain { PlainEngine }
import ./random_workshop { any_workshop }

fn outcome(text: Str, position: Int) -> Outcome {
  shop = workshop.parse(text)
  try_from(shop, shop.settings[0].timing, position)
}

// By hand: 2 bar on the piston gives 181 mNm at full leverage, which beats 6 mNm of friction 1.6
// degrees past the head end, and 2.4 past the other. Half stroke is at 84.3 and 275.7 degrees.
test "one cylinder is dead on its centers, and wherever the valve has cut off" {
  set_time_limit(120s)
  shop = workshop.parse(bench)
  found = survey(shop, shop.settings[0].timing)
  expect found.dead
    == List.filled_by(360, at => Int(at)).filter(at => at is 0..=1 | 85..=182 | 276..=359)
}

test "two cylinders at right angles start from anywhere, given a late cutoff" {
  twin = bench.replace("50%", "80%") + "\ncylinder bore=12mm stroke=16mm crank=90deg"
  expect outcome(twin, 15 * each(0..24)) == :started
}

test "an engine that moves and then sticks has faltered" {
  stiff = bench.replace("friction=6mNm", "friction=130mNm")
  expect outcome(stiff, 70) == :faltered
  expect outcome(stiff, 20) == :dead
}

test "the first stage's machines have to be started too" {
  jammed = bench.replace("40mNm", "9000mNm").replace("5N", "100N")
  expect outcome(jammed, 45) == :started
  expect outcome(jammed.replace("run 0.3s", "run 0.3s saw"), 45) == :dead
}

test "a large engine with a narrow throttle is given time to fill" {
  slow = bench
    .replace("bore=12mm stroke=16mm", "bore=50mm stroke=50mm")
    .replace("throttle=1mm", "throttle=0.3mm")
    .replace("friction=6mNm", "friction=6000mNm")
  expect outcome(slow, 60) == :faltered
}

// The chest is full at once, but the cylinder takes over a second to get up the pressure to move.
test "an engine with a narrow port isn't dead while its cylinder is filling" {
  slow = bench
    .replace("bore=12mm stroke=16mm", "bore=30mm stroke=30mm port=0.2mm")
    .replace("throttle=1mm", "throttle=3mm")
    .replace("friction=6mNm", "friction=900mNm")
  expect outcome(slow, 60) == :faltered
  expect outcome(slow, 10) == :dead
}

// The same try with the plain engine, which never stops early for having settled.
fn plain_outcome(shop: Workshop, position: Int) -> Outcome {
  var engine = PlainEngine.new(shop.engine, shop.settings[0].timing, degrees(position), 0)
  engine.drive.set_belts(shop.stages[0].working)

  var turned = 0, farthest = 0
  for _ in 0..20 * steps_per_second {
    motion = engine.step()
    turned += engine.drive.speed
    if turned >= 2 * turn or (motion is :too_fast and engine.drive.speed > 0) { return :started }
    if motion is :too_fast { return :faltered }

    farthest = max(farthest, turned.abs())
    if turned <= -2 * turn { break }
  }

  if farthest >= degrees(1) { :faltered } else { :dead }
}

test "any try comes out as the plain one does" (position: u16) {
  set_time_limit(120s)
  text = any_workshop()
  trace(text)
  expect outcome(text, position % 360) == plain_outcome(workshop.parse(text), position % 360)
}

test "an engine on dead center settles, but not while its chest is filling" {
  shop = workshop.parse(bench)
  var engine = Engine.new(shop.engine, shop.settings[0].timing, 0, 0)
  expect not engine.has_settled()
  for _ in 0..steps_per_second / 4 { _ = engine.step() }
  expect engine.has_settled()
}
