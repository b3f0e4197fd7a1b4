// Runs the engine beside the plain one, and compares all that can be seen of them after every step.
import ./engine { Engine }
import ./plain { PlainEngine }
import ./random_workshop { any_workshop }
import ./units { Angle, Speed, Steps, degrees }
import ./workshop { Workshop }

const mill: Str = embed "../bench/mill.txt"
const twin: Str = embed "../bench/twin.txt"

fn expect_alike(engine: Engine, model: PlainEngine) {
  expect (engine.angle, engine.drive.speed) == (model.angle, model.drive.speed)
  expect engine.ledger.account() == model.account()
  expect engine.boiler.pressure() == model.boiler_pressure()
  expect engine.is_chest_full() == model.is_chest_full()
  for index, cylinder in engine.cylinders {
    expect cylinder.head_end == model.chambers[2 * index].reading
    expect cylinder.rod_end == model.chambers[2 * index + 1].reading
  }
}

// Gives each stage that many steps. It carries on if the engine stops, or turns backward.
fn run_both(shop: Workshop, setting: Size, angle: Angle, speed: Speed, steps: Steps) {
  timing = shop.settings[setting].timing
  var engine = Engine.new(shop.engine, timing, angle, speed)
  var model = PlainEngine.new(shop.engine, timing, angle, speed)
  for stage in shop.stages {
    engine.set_belts(stage.working)
    model.drive.set_belts(stage.working)
    for _ in 0..steps {
      motion = model.step()
      expect engine.step() == motion
      expect_alike(engine, model)
      if motion is :too_fast { return }
    }

    expect engine.drive.followed() == model.drive.machines.map(each => each.followed)
  }
}

test "the mill and the twin step exactly as the plain engine does" {
  shop = workshop.parse(each(mill, twin))
  run_both(shop, each(0, 11), 0, shop.start.flick, 8000)
}

test "any workshop steps exactly as the plain engine does" (position: u8, is_flicked: Bool) {
  text = any_workshop()
  trace(text)
  shop = workshop.parse(text)
  run_both(shop, 0, degrees(position), if is_flicked { shop.start.flick } else { 0 }, 1500)
}
