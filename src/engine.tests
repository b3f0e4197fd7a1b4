// Compares whole trials with a model in floats and SI units, which shares no code with the engine.
// The model has no tables of steam, takes far smaller steps, and has springy belts.
import math { pi, tau }
import ./helpers { is_near }
import ./trial
import ./workshop

// These are in meters, kilograms, newtons and degrees. All cylinders have a stroke of 16 mm.
data ModelCylinder { bore: F64 = 0.012, crank: F64 = 0.0, is_double_acting: Bool = true }
data ModelMachine { action: Text, torque: F64, drive: F64, pulley: F64, grip: F64, mass: F64 }
data ModelStage { seconds: F64, working: List<Size> }

data ModelShop {
  cutoff: F64,
  flywheel_mass: F64,
  cylinders: List<ModelCylinder>,
  machines: List<ModelMachine>,
  stages: List<ModelStage>,
}

fn ModelShop.file(self) -> Text {
  var text = """
    boiler water=20ml shell=50g burner=100W pressure=2bar
    flywheel mass={@flywheel_mass}kg diameter=70mm friction=6mNm
    governor speed=900rpm band=20% throttle=1.5mm
    valve only lead=5deg cutoff={(100.0 * @cutoff).round()}% release=92% compression=15%
    start flick=300rpm run-up=0s

    """
  for each in @cylinders {
    text.add("cylinder bore={milli(each.bore)}mm stroke=16mm rod=40mm port=2mm condensation=30%")
    text.add(
      " crank={each.crank}deg acting={if each.is_double_acting { "double" } else { "single" }}\n"
    )
  }

  for index, each in @machines {
    text.add("machine m{index} action={each.action} torque={milli(each.torque)}mNm")
    text.add(" drive={milli(each.drive)}mm pulley={milli(each.pulley)}mm")
    text.add(" grip={each.grip}N mass={each.mass}kg\n")
  }

  for stage in @stages {
    text.add("run {stage.seconds}s {stage.working.map(index => "m{index}").join(" ")}\n")
  }

  text
}

fn milli(amount: F64) -> F64 { (1000.0 * amount).round() }

const dt = 0.000004
const air = 0.5977

fn disc(diameter: F64) -> F64 { pi * diameter * diameter / 4.0 }

fn kilograms_a_second(from: F64, to: F64, area: F64) -> F64 {
  if from < to { return -kilograms_a_second(to, from, area) }
  190.0 * area * from * (1.0 - (max(to / from - 0.58, 0.0) / 0.42).powi(2)).abs().sqrt()
}

fn ModelCylinder.swept(self) -> F64 { disc(@bore) * 0.016 }

// `side` is 1 for the head end and -1 for the rod end.
fn ModelCylinder.travel(self, angle: F64, side: F64) -> F64 {
  phase = angle - @crank.to_radians()
  0.5 + side * (5.0 - phase.cos() - (25.0 - phase.sin().powi(2)).sqrt()) / 2.0
}

// A machine's load, as a share of its peak, once its own shaft has turned this far.
fn load_share(action: Str, angle: F64) -> F64 {
  sixteenth = (angle % tau / tau * 16.0).floor().to_int_clamped(0, 15)
  percent = match action {
    "hammer" => if sixteenth >= 10 { 5 } else { min(50 + 30 * sixteenth, 100) }
    "saw" => [25, 60, 85, 100, 100, 85, 60, 25, 10, 15, 20, 25, 25, 20, 15, 10][sixteenth]
    "press" => if 5 <= sixteenth <= 8 { [20, 60, 100, 30][sixteenth - 5] } else { 10 }
    else => 100
  }

  F64(percent) / 100.0
}

data Chamber { cylinder: ModelCylinder, side: F64, steam: F64 }
data Shaft { angle: F64 = 0.0, speed: F64 = 0.0 }

data Model {
  shop: ModelShop,
  chest_volume: F64,
  chest: F64,
  used: F64,
  chambers: List<Chamber>,
  shafts: List<Shaft>,
  crank: Shaft = Shaft { speed: 300.0 * tau / 60.0 },
  celsius: F64 = 133.68,
  lift: F64 = 0.0,
  lift_speed: F64 = 0.0,
}

// Warming through fills the chest, the exhaust pipe and each working end.
fn Model.new(shop: ModelShop) -> Model {
  var chambers = List<Chamber>(), chest_volume = 0.0, in_chambers = 0.0
  for each in shop.cylinders {
    chest_volume += each.swept()
    for side in [1.0, -1.0] {
      if side < 0.0 and not each.is_double_acting { continue }
      filling = air * each.swept() * (0.1 + each.travel(0.0, side))
      chambers.push(Chamber { cylinder: each, side, steam: filling })
      in_chambers += filling
    }
  }

  chest = air * chest_volume
  shafts = List.filled(shop.machines.size, Shaft {})
  Model { shop, chest_volume, chest, used: 2.0 * chest + in_chambers, chambers, shafts }
}

fn Model.step_boiler(edit self) {
  // These are from a steam table, around 3 bar absolute.
  supply = 1.658 * (0.0272 * (@celsius - 133.68)).exp()
  opening = disc(0.0015) * (1.0 - (@lift * pi / 2.0).sin())
  drawn = dt * max(kilograms_a_second(supply, @chest / @chest_volume, opening), 0.0)
  @celsius =
    min(@celsius + (100.0 * dt - 2_163_000.0 * drawn) / (0.02 * 4270.0 + 0.05 * 385.0), 133.68)
  @chest += drawn
  @used += drawn
}

// Returns the torque.
fn Model.step_chambers(edit self) -> F64 {
  var torque = 0.0
  for edit each in @chambers {
    phase = @crank.angle - each.cylinder.crank.to_radians()
    (sin, cos, swept) = (phase.sin(), phase.cos(), each.cylinder.swept())
    travel = each.cylinder.travel(@crank.angle, each.side)
    density = each.steam / (swept * (0.1 + travel))
    is_outward = each.side * sin >= 0.0
    if (is_outward and travel < @shop.cutoff) or each.side * cos > F64(5).to_radians().cos() {
      // Without a limit, steam would chatter in and out of a full chamber, and condense each time.
      supply = @chest / @chest_volume
      most = (supply - density).abs() * swept * (0.1 + travel) / 2.0
      admitted = (dt * kilograms_a_second(supply, density, disc(0.002))).clamp(-most, most)
      @chest -= admitted
      each.steam += if admitted > 0.0 and @chest / @chest_volume > air {
        0.7 * admitted
      } else {
        admitted
      }
    } else if travel > (if is_outward { 0.92 } else { 0.15 }) {
      each.steam -= dt * kilograms_a_second(density, air, disc(0.002))
    }

    pascals = 101_325.0 * ((density / air).pow(1.0646) - 1.0)
    torque += each.side * pascals * swept * sin * (1.0 + cos / (25.0 - sin * sin).sqrt()) / 2.0
  }

  torque
}

fn Model.step_governor(edit self) {
  force = (@crank.speed / (15.0 * tau)).powi(2) * (1.0 + @lift) - 0.81 - (2.0 * 1.21 - 0.81) * @lift
  @lift_speed += dt * (125.0 * 125.0 * force - 125.0 * @lift_speed)
  @lift += dt * @lift_speed
  if @lift < 0.0 or @lift > 1.0 { (@lift, @lift_speed) = (@lift.clamp(0.0, 1.0), 0.0) }
}

fn Model.step(edit self, working: [Size]) {
  @step_boiler()
  var torque = @step_chambers() - 0.006
  @step_governor()

  for index, each in @shop.machines {
    edit shaft = @shafts[index]
    (drive, pulley) = (each.drive / 2.0, each.pulley / 2.0)
    grip = if working.has(index) { each.grip } else { 0.0 }
    belt = (5000.0 * (@crank.speed * drive - shaft.speed * pulley)).clamp(-grip, grip)
    load = each.torque * load_share(each.action, shaft.angle)
    shaft.speed =
      max(shaft.speed + dt * (belt * pulley - load) / (each.mass * pulley * pulley), 0.0)
    shaft.angle += dt * shaft.speed
    torque -= belt * drive
  }

  @crank.speed += dt * torque / (0.7 * @shop.flywheel_mass * 0.035 * 0.035)
  @crank.angle += dt * @crank.speed
}

fn radians(angle: Int) -> F64 { tau * F64(angle) / F64(turn) }

// In each stage, the crank's turns, its top speed and each working machine's turns have to agree to
// 1%, and so does the water that's been used by its end. That's a running total, since steam is
// taken in gulps, and a crank that's a few degrees ahead moves part of one into the stage before.
fn expect_agreement(shop: ModelShop) {
  parsed = workshop.parse(shop.file())
  actual = trial.run(parsed, parsed.settings[0].timing)
  expect actual.ending == :finished

  var model = Model.new(shop), used = model.used
  for index, stage in shop.stages {
    // A machine that has stopped is turned back before it's used again.
    for at in stage.working {
      is_put_back = index > 0 and not shop.stages[index - 1].working.has(at)
      if is_put_back and model.shafts[at].speed == 0.0 { model.shafts[at] = Shaft {} }
    }

    before = copy model
    var fastest = 0.0
    for _ in 0..(stage.seconds / dt).round().to_int_clamped(0, 1 << 30) {
      model.step(stage.working)
      fastest = max(fastest, model.crank.speed)
    }

    result = actual.stages[index]
    used += F64(result.stretch.water_used) / 1e15
    expect is_near(radians(result.stretch.turned), model.crank.angle - before.crank.angle, 1.0)
    expect is_near(radians(result.stretch.fastest) * 20_000.0, fastest, 1.0)
    expect is_near(used, model.used, 1.0)
    for at in stage.working {
      turned = model.shafts[at].angle - before.shafts[at].angle
      gearing = shop.machines[at].drive / shop.machines[at].pulley
      expect is_near(radians(result.followed[at]) * gearing, turned, 1.0)
    }
  }

  expect is_near(F64(actual.water.used()) / 1e15, model.used, 1.0)
}

fn drill(grip: F64) -> ModelMachine {
  ModelMachine { action: "steady", torque: 0.03, drive: 0.02, pulley: 0.04, grip, mass: 0.1 }
}

test "a second from a flick agrees with the plain model to 1%" {
  (cutoff, grip) = each((0.35, 4.0), (0.8, 4.0), (0.6, 2.0), (0.6, 1.0))
  expect_agreement(ModelShop {
    cutoff,
    flywheel_mass: 0.15,
    cylinders: [ModelCylinder {}],
    machines: [drill(grip)],
    stages: [ModelStage { seconds: 1.0, working: [0] }],
  })
}

test "a twin, a single-acting cylinder and a mixed three agree through a script of every machine" {
  set_time_limit(120s)
  cylinders = each<List<ModelCylinder>>(
    [ModelCylinder { bore: 0.01 }, ModelCylinder { bore: 0.01, crank: 90.0 }],
    [ModelCylinder { bore: 0.016, is_double_acting: false }],
    [
      ModelCylinder { bore: 0.008 },
      ModelCylinder { bore: 0.012, crank: 120.0, is_double_acting: false },
      ModelCylinder { bore: 0.009, crank: 250.0 },
    ],
  )

  // The press's belt slips at each peak of its load.
  machines: List<ModelMachine> = [
    ModelMachine {
      action: "hammer",
      torque: 0.06,
      drive: 0.01,
      pulley: 0.04,
      grip: 5.0,
      mass: 0.06,
    },
    ModelMachine {
      action: "saw",
      torque: 0.04,
      drive: 0.014,
      pulley: 0.028,
      grip: 5.0,
      mass: 0.08,
    },
    ModelMachine { action: "press", torque: 0.15, drive: 0.01, pulley: 0.05, grip: 3.0, mass: 0.9 },
    drill(3.0),
  ]
  stages: List<ModelStage> = [
    ModelStage { seconds: 0.6, working: [] },
    ModelStage { seconds: 0.6, working: [0] },
    ModelStage { seconds: 0.6, working: [1] },
    ModelStage { seconds: 1.0, working: [0, 1, 2] },
    ModelStage { seconds: 0.6, working: [2, 3] },
  ]
  expect_agreement(ModelShop { cutoff: 0.6, flywheel_mass: 0.4, cylinders, machines, stages })
}
