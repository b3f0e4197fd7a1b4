import math { tau }
import sim
import ./helpers { is_near }
import ./plain { PlainDrive }
import ./rotor { Forward }
import ./units { rpm, steps_per_second, turn }

// Its inertia is 0.000175 kg m2.
const wheel = Flywheel { mass: 100_000, diameter: 100_000, friction: 0 }

// Both pulleys have a radius of 10 mm, so a newton of grip passes 10,000 micronewton meters.
fn drill(torque: Torque, grip_millinewtons: Int, mass: Milligrams = 50_000) -> machine.Design {
  machine.Design {
    name: "drill",
    action: :steady,
    torque,
    drive_pulley: 20_000,
    pulley: 20_000,
    grip_millinewtons,
    mass,
  }
}

fn after_a_second(take drive: Drive, torque: Torque) -> Drive {
  drive.set_belts([0])
  for _ in 0..steps_per_second { drive.step(torque) }
  drive.leave_lockstep()
  drive
}

fn radians_a_second(speed: Speed) -> F64 { F64(speed * steps_per_second) * tau / F64(turn) }

test "a torque speeds up the flywheel as Newton says, either way" {
  direction = each(1, -1)
  drive = after_a_second(Drive.new(Flywheel { ..wheel, friction: 2500 }, [], 0), direction * 20_000)
  expect is_near(radians_a_second(drive.speed), F64(direction) * 100.0, 0.01)
}

test "a flywheel that's left alone stops in the last step of its coasting time" {
  rubbing = Flywheel { ..wheel, friction: each(2500, 7001, 50_000_000) }
  steps = rubbing.coasting_time(rpm(600)) else panic("it has friction")
  var drive = Drive.new(rubbing, [], rpm(600))
  for _ in 0..steps {
    expect drive.momentum > 0
    drive.step(0)
  }

  expect drive.momentum == 0
}

test "a belt that's put on slips, and then shares the flywheel's momentum" {
  drive = after_a_second(Drive.new(wheel, [drill(0, 2000, mass: 1_750_000)], rpm(600)), 0)
  expect drive.speed == rpm(600) / 2
  expect drive.machines[0].momentum == drive.machines[0].inertia * drive.speed
}

test "a jammed machine stays still, and holds the flywheel back by just its belt's grip" {
  drive = after_a_second(Drive.new(wheel, [drill(50_000, 1000)], 0), 27_500)
  expect drive.followed()[0] == 0
  expect is_near(radians_a_second(drive.speed), 100.0, 0.01)
}

test "an engine that's too weak for its load doesn't creep" {
  drive = Drive.new(wheel, [drill(5000, 1000, mass: 1000)], 0)
  expect after_a_second(drive, 5000).followed()[0] == 0
  expect after_a_second(drive, 5001).followed()[0] > 0
}

test "a hammer that's geared down by four takes a quarter of its mean torque" {
  hammer = machine.Design { ..drill(4000, 9000, mass: 1000), action: :hammer, pulley: 80_000 }
  start = rpm(4800)
  drive = after_a_second(Drive.new(wheel, [hammer], start), 0)
  lost = 0.000175 * radians_a_second(start) - 0.0001751 * radians_a_second(drive.speed)
  expect is_near(lost, 0.004 * 0.6 / 4.0, 1.0)
}

// Its belt may or may not be able to start it, from any one point of its cycle.
fn any_machine(action: machine.Action) -> machine.Design {
  machine.Design { ..drill(5000 + Sim.below(40_000), 500 + Sim.below(4000)), action }
}

test "a stopped machine that's used again does just what a new one like it does" (
  action: machine.Action,
) {
  design = any_machine(action)
  var again = Drive.new(wheel, [design, design], rpm(900))
  again.set_belts([0])
  for _ in 0..Sim.below(4000) { again.step(20_000) }
  again.set_belts([])
  while again.machine_speeds()[0] != 0 { again.step(0) }

  var fresh = copy again
  again.set_belts([0])
  fresh.set_belts([1])
  for _ in 0..4000 {
    again.step(20_000)
    fresh.step(20_000)
    expect again.speed == fresh.speed and again.machine_speeds()[0] == fresh.machine_speeds()[1]
  }
}

test "belts go on and off as in the plain drive, while machines turn, coast, stand or jam" (
  actions: [machine.Action; 2],
) {
  designs = actions.map(any_machine)
  var drive = Drive.new(wheel, designs, rpm(900)), model = PlainDrive.new(wheel, designs, rpm(900))
  for _ in 0..8 {
    working = sim.one_of<List<Size>>([[], [0], [1], [0, 1]])
    drive.set_belts(working)
    model.set_belts(working)
    for _ in 0..Sim.below(2000) {
      drive.step(20_000)
      model.step(20_000)
    }

    expect drive.speed == model.speed
    expect drive.followed() == model.machines.map(each => each.followed)
  }
}

// The plain way to find the speed: bisect for the highest one that the momentum can pay for.
fn Drive.bisected_speed(self, direction: Int) -> Speed {
  var low = -turn, high = turn
  while low + 1 < high {
    middle = (low + high).floor_div(2)
    needed = @inertia * middle + @machines.sum(machine => machine.pull(middle, direction))
    if needed <= @momentum { low = middle } else { high = middle }
  }

  low
}

test "the belts' solver agrees with bisection, through any jolts" (
  row: [(u16, u8, u8); 6],
  jolts: List<(i16, u8)>,
) {
  designs =
    row.map(((torque, grip, grams)) => drill(torque, 30 * Int(grip), 1000 + 1000 * Int(grams)))
  var drive = Drive.new(wheel, designs, 0)
  for (jolt, belts_off) in jolts {
    drive.set_belts(
      [0, 1, 2, 3, 4, 5]
        .filter(index => (Int(belts_off) >> index) % 2 == 0)
        .map(index => Size(index))
    )
    for _ in 0..20 {
      drive.step(Int(jolt) * 200)
      var apart = copy drive
      apart.leave_lockstep()
      for direction in [1, -1] {
        expect (apart.balanced_speed(direction) - apart.bisected_speed(direction)).abs() <= 1
      }
    }
  }
}

// Takes the steps with the drive's rotor, as far as that will go.
fn Drive.step_by_rotor(edit self, torque: Torque, steps: Int) {
  var left = steps
  while left > 0 {
    var rotor = @rotor(), speeds = List<u32>(), turned = 0
    while speeds.size < min(left, rotor.most_steps)
        and (speeds.is_empty() or turned < rotor.reach) {
      last_speed = Forward.of(speeds.last().map(speed => Int(speed)) else @speed) else break
      speed = rotor.step(torque, last_speed) else break
      speeds.push(u32(speed))
      turned += speed
    }

    if speeds.is_empty() { @step(torque) } else { @catch_up(rotor, speeds) }
    left -= max(speeds.size, 1)
  }
}

// The belts are so weak that a step changes a machine's speed by only a few units, which keeps them
// at the edge of slipping, where the solver's rounding matters.
test "lockstep and its rotor give the plain drive's answers, as weak belts grip and slip" (
  is_light: Bool,
  count: u8,
) {
  flywheel = Flywheel { ..wheel, diameter: if is_light { 20_000 } else { 100_000 } }
  designs = List.filled_by(1 + count % 4, _ => {
    drill(Sim.below(120), 10 + Sim.below(20), 1000 * (1 + Sim.below(5000)))
  })

  var drive = Drive.new(flywheel, designs, 0), model = PlainDrive.new(flywheel, designs, 0)
  var batched = copy drive
  for _ in 0..10 {
    working = List.filled_by(designs.size, index => Size(index)).filter(_ => Sim.below(8) > 0)
    drive.set_belts(working)
    batched.set_belts(working)
    model.set_belts(working)

    var torque = 0, owed = 0
    for _ in 0..300 {
      if Sim.below(10) == 0 {
        batched.step_by_rotor(torque, replace(edit owed, 0))
        torque = (Sim.below(1000) - 400) * designs.size
      }

      owed += 1
      drive.step(torque)
      model.step(torque)
      expect (drive.speed, drive.momentum) == (model.speed, model.momentum)
    }

    batched.step_by_rotor(torque, owed)
    expect (batched.speed, batched.momentum) == (model.speed, model.momentum)
    expect drive.followed() == model.machines.map(machine => machine.followed)
    expect batched.followed() == drive.followed()
  }
}
