// Tries engines just inside and just outside each limit of a cruise. Those inside have to cruise,
// and all of them have to give the plain engine's answers.
import sim
import ./exactness { cruise_both }
import ./helpers { bench }
import ./plain { PlainEngine }
import ./workshop

const legs = 4

// How many of its legs an engine with these cylinders cruises through. The flywheel is heavy enough
// to carry any of them round, and the throttle is wide open.
fn cruised(cylinders: Str, pressure: Str = "0.2bar", compression: Str = "0%") -> Int {
  text = """
    boiler water=20000ml burner=20000W pressure={pressure}
    {cylinders}
    flywheel mass=20kg diameter=500mm friction=1mNm
    governor speed=6000rpm throttle=25mm
    valve only cutoff=60% compression={compression}
    start flick=1200rpm
    run 1s
    """
  cruise_both(workshop.parse(text), 0, legs, 1500)
}

test "a cylinder may sweep up to 2^26 nanoliters" {
  extras = each("", "clearance=50% condensation=80% port=25mm", "clearance=2% rod=53.404mm")
  expect cruised("cylinder bore=40mm stroke=53.403mm {extras}") == legs
  expect cruised("cylinder bore=40mm stroke=53.404mm {extras}") == 0
}

test "the cylinders may sweep up to 2^27 nanoliters in all" {
  (count, inside, outside) = each((3, "35.602mm", "35.603mm"), (8, "13.35mm", "13.351mm"))
  expect cruised("cylinder bore=40mm stroke={inside}\n".repeat(count)) == legs
  expect cruised("cylinder bore=40mm stroke={outside}\n".repeat(count)) == 0
}

test "a clearance has to be over a microliter" {
  pressure = each("0.1bar", "10bar")
  expect cruised("cylinder bore=2mm stroke=3.2mm clearance=9.958%", pressure) == legs
  expect cruised("cylinder bore=2mm stroke=3.2mm clearance=9.957%", pressure) == 0
}

test "the widest port cruises at the highest pressure" {
  expect cruised("cylinder bore=25mm stroke=20mm port=25mm condensation=80%", "10bar") == legs
}

// A gauge for 2 x 66.6 ml is exact up to a density of 1,039,600, which is about 0.81 bar.
test "a large engine cruises only while its steam is thin enough for its gauges" {
  twin = "cylinder bore=40mm stroke=53mm\ncylinder bore=40mm stroke=53mm crank=90deg"
  expect cruised(twin, "0.8bar") == legs
  expect cruised(twin, "0.83bar") == 0
}

// The compression gets to the end of the pressure table at about 34 bar.
test "a cruise gives up where the steam is squeezed past the end of its table" {
  squeezer = "cylinder bore=12mm stroke=16mm clearance=2% port=4mm"
  expect cruised(squeezer, compression: "45%") == legs
  expect cruised(squeezer.replace("4mm", "0.2mm"), "10bar", compression: "50%") < legs
}

test "any engine near the largest sizes gives the plain engine's answers" (count: u8) {
  cylinders = 1 + count % 3
  var text = ""
  for _ in 0..cylinders {
    stroke = (if cylinders == 3 { 35_602 } else { 53_403 }) + sim.one_of([0, 1, -Sim.below(20_000)])
    text.add("cylinder bore=40mm stroke={stroke / 1000}.{(stroke % 1000).zero_pad(3)}mm")
    text.add(" port={1 + Sim.below(25)}mm clearance={2 + Sim.below(49)}%")
    text.add(" condensation={Sim.below(81)}% crank={Sim.below(360)}deg\n")
  }

  trace(text)
  _ = cruised(text, "{2 + Sim.below(60)}psi", "{Sim.below(10)}%")
}

test "a cruise takes every step up to a stall, a runaway or a dry boiler, but not that one" {
  racer = bench
    .replace("stroke=16mm", "stroke=16mm port=8mm")
    .replace("2bar", "10bar")
    .replace("500g diameter=110mm", "50g diameter=50mm")
    .replace("600rpm throttle=1mm", "6000rpm band=100% throttle=20mm")
  (text, last_motion) = each<(Text, engine.Motion)>(
    (bench.replace("friction=6mNm", "friction=200mNm"), :still),
    (racer, :too_fast),
    (bench.replace("100ml burner=200W", "1ml burner=9000W"), :forward),
  )

  shop = workshop.parse(text)
  var model = PlainEngine.new(shop.engine, shop.settings[0].timing, 0, shop.start.flick)
  var good_steps = 0, motion = model.step()
  while motion is :forward and model.boiler > 0 {
    good_steps += 1
    motion = model.step()
  }

  expect motion == last_motion

  var quick = Engine.new(shop.engine, shop.settings[0].timing, 0, shop.start.flick)
  expect quick.cruise(good_steps + 1) is none
  expect quick.cruise(good_steps) is not none
}
