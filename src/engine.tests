// Compares the integer engine with a plain one in floats and SI units, which shares no code with
// it. The plain one has no tables, takes far smaller steps, limits no flow, and has a springy belt.
import math { pi, tau }
import ./helpers { is_near }
import ./units { degrees, percent, steps_per_second, turn }

fn design(grip_newtons: Int) -> Design {
  Design {
    boiler: boiler.Design {
      water: 20_000,
      shell: 50_000,
      burner_milliwatts: 100_000,
      pressure: 200_000,
    },
    cylinders: [
      cylinder.Design {
        bore: 12_000,
        stroke: 16_000,
        rod: 40_000,
        port: 2000,
        clearance: percent(10),
        condensation: percent(30),
        crank: 0,
        is_double_acting: true,
      },
    ],
    flywheel: Flywheel { mass: 150_000, diameter: 70_000, friction: 6000 },
    governor: governor.Design { speed: rpm(900), band: percent(20), throttle: 1500 },
    machines: [
      machine.Design {
        name: "drill",
        action: :steady,
        torque: 30_000,
        drive_pulley: 20_000,
        pulley: 40_000,
        grip_millinewtons: 1000 * grip_newtons,
        mass: 100_000,
      },
    ],
  }
}

fn disc(diameter: F64) -> F64 { pi * diameter * diameter / 4.0 }

fn kilograms_a_second(from: F64, to: F64, area: F64) -> F64 {
  if from < to { return -kilograms_a_second(to, from, area) }
  190.0 * area * from * (1.0 - (max(to / from - 0.58, 0.0) / 0.42).powi(2)).abs().sqrt()
}

data Totals { crank_turns: F64, followed_turns: F64, grams_used: F64 }

fn plain_second(cutoff: F64, grip_newtons: F64) -> Totals {
  (dt, air, swept) = (0.000004, 0.5977, disc(0.012) * 0.016)
  var angle = 0.0, speed = 300.0 * tau / 60.0, drill_angle = 0.0, drill_speed = 0.0
  var lift = 0.0, lift_speed = 0.0, celsius = 133.68
  var used = air * 3.2 * swept  // Warming through fills the chest, the exhaust pipe and both ends.
  var chest = air * swept, chambers = [air * 0.1 * swept, air * 1.1 * swept]
  for _ in 0..250_000 {
    // These are from a steam table, around 3 bar absolute.
    supply = 1.658 * (0.0272 * (celsius - 133.68)).exp()
    drawn = dt * max(
      kilograms_a_second(supply, chest / swept, disc(0.0015) * (1.0 - (lift * pi / 2.0).sin())),
      0.0,
    )
    celsius =
      min(celsius + (100.0 * dt - 2_163_000.0 * drawn) / (0.02 * 4270.0 + 0.05 * 385.0), 133.68)
    chest += drawn
    used += drawn

    (sin, cos) = (angle.sin(), angle.cos())
    rod_reach = (25.0 - sin * sin).sqrt()
    var torque = -0.006
    for end, side in [1.0, -1.0] {
      travel = 0.5 + side * (5.0 - cos - rod_reach) / 2.0
      volume = swept * (0.1 + travel)
      density = chambers[end] / volume
      is_outward = side * sin >= 0.0
      if (is_outward and travel < cutoff) or side * cos > F64(5).to_radians().cos() {
        admitted = dt * kilograms_a_second(chest / swept, density, disc(0.002))
        chest -= admitted
        chambers[end] += if admitted > 0.0 and chest / swept > air {
          0.7 * admitted
        } else {
          admitted
        }
      } else if travel > (if is_outward { 0.92 } else { 0.15 }) {
        chambers[end] -= dt * kilograms_a_second(density, air, disc(0.002))
      }

      torque += side * 101_325.0 * (density / air).pow(1.0646) * swept * sin
        * (1.0 + cos / rod_reach) / 2.0
    }

    force = (speed / (15.0 * tau)).powi(2) * (1.0 + lift) - 0.81 - (2.0 * 1.21 - 0.81) * lift
    lift_speed += dt * (125.0 * 125.0 * force - 125.0 * lift_speed)
    lift += dt * lift_speed
    if lift < 0.0 or lift > 1.0 { (lift, lift_speed) = (lift.clamp(0.0, 1.0), 0.0) }

    belt = (5000.0 * (speed * 0.01 - drill_speed * 0.02)).clamp(-grip_newtons, grip_newtons)
    drill_speed = max(drill_speed + dt * (belt * 0.02 - 0.03) / (0.1 * 0.02 * 0.02), 0.0)
    speed += dt * (torque - belt * 0.01) / (0.7 * 0.15 * 0.035 * 0.035)
    angle += dt * speed
    drill_angle += dt * drill_speed
  }

  Totals {
    crank_turns: angle / tau,
    followed_turns: 2.0 * drill_angle / tau,
    grams_used: used * 1000.0,
  }
}

fn integer_second(cutoff: Int, grip_newtons: Int) -> Totals {
  timing = Timing {
    lead: degrees(5),
    cutoff: percent(cutoff),
    release: percent(92),
    compression: percent(15),
  }

  var engine = Engine.new(design(grip_newtons), timing, 0, rpm(300)), turned = 0
  engine.set_belts([0])
  for _ in 0..steps_per_second {
    expect engine.step() == :forward
    turned += engine.drive.speed
  }

  Totals {
    crank_turns: F64(turned) / F64(turn),
    followed_turns: F64(engine.drive.followed()[0]) / F64(turn),
    grams_used: F64(engine.ledger.account().used()) / 1e12,
  }
}

test "a second from a flick agrees with the plain model to 1%" {
  (cutoff, grip_newtons) = each((35, 4), (80, 4), (60, 2), (60, 1))
  actual = integer_second(cutoff, grip_newtons)
  expected = plain_second(F64(cutoff) / 100.0, F64(grip_newtons))
  expect is_near(actual.crank_turns, expected.crank_turns, 1.0)
  expect is_near(actual.followed_turns, expected.followed_turns, 1.0)
  expect is_near(actual.grams_used, expected.grams_used, 1.0)
}
