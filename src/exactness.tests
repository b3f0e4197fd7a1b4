// Runs the engine beside the plain one, and compares all that can be seen of them after every step.
import sim
import ./cruise { Tally }
import ./engine { Engine }
import ./plain { PlainEngine }
import ./random_workshop { any_workshop }
import ./units { Angle, Speed, Steps, degrees }
import ./workshop { Workshop }

const mill: Str = embed "../bench/mill.txt"
const twin: Str = embed "../bench/twin.txt"

fn expect_alike(engine: Engine, model: PlainEngine) {
  expect (engine.angle, engine.drive.speed) == (model.angle, model.drive.speed)
  expect engine.ledger.account() == model.account()
  expect engine.boiler.pressure() == model.boiler_pressure()
  expect engine.ledger.held(:chest) == model.chest
  for index, chamber in model.chambers {
    expect engine.ledger.held(:steam(index)) == chamber.steam
    expect engine.ledger.held(:condensate(index)) == chamber.condensate
  }
}

fn expect_same_readings(engine: Engine, model: PlainEngine) {
  for index, cylinder in engine.cylinders() {
    expect cylinder.head_end == model.chambers[2 * index].reading
    expect cylinder.rod_end == model.chambers[2 * index + 1].reading
  }
}

fn expect_same_machines(engine: Engine, model: PlainEngine) {
  expect engine.drive.followed() == model.drive.machines.map(each => each.followed)
  expect engine.drive.machine_speeds() == model.drive.machines.map(each => each.speed())
}

// Gives each stage that many steps. It carries on if the engine stops, or turns backward.
fn run_both(shop: Workshop, setting: Size, angle: Angle, speed: Speed, steps: Steps) {
  timing = shop.settings[setting].timing
  var engine = Engine.new(shop.engine, timing, angle, speed)
  var model = PlainEngine.new(shop.engine, timing, angle, speed)
  for stage in shop.stages {
    engine.set_belts(stage.working)
    model.drive.set_belts(stage.working)
    for _ in 0..steps {
      motion = model.step()
      expect engine.step() == motion
      expect_alike(engine, model)
      expect_same_readings(engine, model)
      if motion is :too_fast { return }
    }

    expect_same_machines(engine, model)
  }
}

test "the mill and the twin step exactly as the plain engine does" {
  shop = workshop.parse(each(mill, twin))
  run_both(shop, each(0, 11), 0, shop.start.flick, 8000)
}

test "any workshop steps exactly as the plain engine does" (position: u8, is_flicked: Bool) {
  text = any_workshop()
  trace(text)
  shop = workshop.parse(text)
  run_both(shop, 0, degrees(position), if is_flicked { shop.start.flick } else { 0 }, 1500)
}

// Gives each stage that many legs of any length, and cruises through those that it can. Returns how
// many that was.
pub fn cruise_both(shop: Workshop, setting: Size, legs: Int, longest_leg: Steps) -> Int {
  timing = shop.settings[setting].timing
  var engine = Engine.new(shop.engine, timing, 0, shop.start.flick), cruises = 0
  var model = PlainEngine.new(shop.engine, timing, 0, shop.start.flick)
  for stage in shop.stages {
    engine.set_belts(stage.working)
    model.drive.set_belts(stage.working)
    for _ in 0..legs {
      steps = 1 + Sim.below(longest_leg)
      cruised = engine.cruise(steps)
      var speeds = List<Speed>()
      for _ in 0..steps {
        motion = model.step()
        expect motion == if cruised is none { engine.step() } else { :forward }
        if motion is :too_fast { return cruises }
        speeds.push(model.drive.speed)
      }

      expect_alike(engine, model)
      expect_same_machines(engine, model)
      if cruised is some(tally) {
        speeds.sort()
        expect tally
          == Tally { steps, turned: speeds.sum(), slowest: speeds[0], fastest: speeds[steps - 1] }
        expect model.boiler > 0
        cruises += 1
      }
    }
  }

  cruises
}

test "the mill and the twin cruise all the way, exactly as the plain engine steps" {
  expect cruise_both(workshop.parse(each(mill, twin)), each(0, 11), 4, 4000) == 20
}

test "a cruise follows a boiler that runs down, and gives up before it's dry" {
  expect cruise_both(
    workshop.parse(mill.replace("250ml burner=170W", "1ml burner=20W")),
    11,
    4,
    2000,
  ) == 20
  expect 0
    < cruise_both(workshop.parse(mill.replace("250ml burner=170W", "1ml burner=9000W")), 0, 4, 2000)
    < 20
}

test "any workshop cruises exactly as the plain engine steps" (longest_leg: u8) {
  text = any_workshop()
  trace(text)
  _ = cruise_both(workshop.parse(text), 0, 6, 1 + 3 * Int(longest_leg))
}

// Each of the two stages takes about two seconds, which is long enough for the governor to act, the
// belts to take hold and each machine to come round many times.
test "any workshop that gets going cruises for seconds as the plain engine steps" (_run: u8) {
  set_time_limit(120s)
  for _ in 0..200 {
    text = any_workshop()
    shop = workshop.parse(text)
    var engine = Engine.new(shop.engine, shop.settings[0].timing, 0, shop.start.flick)
    engine.set_belts(shop.stages[0].working)
    if engine.cruise(8192) is none { continue }

    trace(text)
    expect cruise_both(shop, 0, 10, 8192) > 0
    return
  }

  panic("many generated workshops get going")
}
