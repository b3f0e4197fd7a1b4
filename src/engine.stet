// The whole plant, from the boiler to the machines, and one step of its time.
part proofs/settling

import ./boiler { Boiler }
import ./chest { Chest }
import ./cruise { Cruise, Tally }
import ./cylinder { Cylinder }
import ./drive { Drive, Flywheel }
import ./governor { Governor }
import ./machine
import ./steam
import ./units { Phase, Speed, Steps, Torque, rpm, turn, within_turn }
import ./valve { Timing }
import ./water { Ledger }

pub const max_cylinders = water.max_chambers / 2

// Here the crank moves 3 degrees in a step. Any faster, and the valve's events would be blurred.
pub const max_rpm = 10_000
pub const max_speed: Speed = rpm(max_rpm)

pub data Design {
  boiler: boiler.Design,
  cylinders: List<cylinder.Design>,
  flywheel: Flywheel,
  governor: governor.Design,
  machines: List<machine.Design>,
} where 1 <= cylinders.size <= max_cylinders and machines.size <= machine.max_machines

pub type CylinderRow = [Cylinder; max_cylinders]  // not a list, so that a copy doesn't allocate
pub type CylinderCount = Int where 0 < it <= max_cylinders

pub type Engine {
  pub readonly ledger: Ledger,
  cylinder_row: CylinderRow,
  cylinder_count: CylinderCount,
  pub readonly drive: Drive,
  pub readonly angle: Phase,
  pub readonly forward_steps: Steps = 0,  // how many steps in a row have turned the crank forward
  pub readonly boiler: Boiler,
  pub readonly governor: Governor,
  pub readonly chest: Chest,
}
  claim are_placed(@cylinder_row, @cylinder_count, @chest.volume)

pub spec fn are_placed(row: [Cylinder], count: Int, chest_volume: Int) -> Bool {
  count <= row.size and every index in 0..count { row[index].is_placed(index, chest_volume) }
}

// An engine that's warmed through, with steam up and every belt off.
pub fn Engine.new(design: Design, timing: Timing, angle: Phase, speed: Speed) -> Engine {
  claim result.ledger.filled == design.boiler.fill(), result.forward_steps == 0

  // The chest and its pipes are taken to hold what the pistons sweep.
  chest = Chest.new(design.cylinders.sum(each => each.swept_volume()))
  cylinder_count = design.cylinders.size
  var cylinder_row = [Cylinder.new(design.cylinders[0], 0, timing, chest); max_cylinders]
  for index, each in design.cylinders {
    cylinder_row[index] = Cylinder.new(each, index, timing, chest)
  }

  // The exhaust pipe gets as much steam as the chest, so there's some for a piston to suck back.
  var ledger = Ledger.new(design.boiler.fill())
  ledger.draw(:chest, steam.mass_of(steam.open_air_density, chest.volume))
  ledger.draw(:exhaust, ledger.held(:chest))
  for each in cylinder_row[..cylinder_count] { each.warm_through(edit ledger, angle) }

  Engine {
    ledger,
    cylinder_row,
    cylinder_count,
    drive: Drive.new(design.flywheel, design.machines, speed),
    angle,
    boiler: Boiler.new(design.boiler),
    governor: Governor.new(design.governor),
    chest,
  }
}

pub fn Engine.cylinders(self) -> [Cylinder] { @cylinder_row[..@cylinder_count] }

pub fn Engine.set_belts(edit self, working: [Size]) { @drive.set_belts(working) }

// The engine a step later. To a proof, it's none if that step would panic.
pub fn Engine.next(self) -> Engine? {
  var next = copy self
  _ = next.step()
  next
}

// Whether it's at rest, and the same as the other but for steam that's gone from the boiler to the
// safety valve.
pub spec fn Engine.rests_like(self, other: Engine) -> Bool {
  @drive.speed == 0
    and @ledger.is_blown_from(other.ledger)
    and self == Engine { ..other, ledger: @ledger }
    and (@ledger.held(:boiler) == other.ledger.held(:boiler)
      or other.boiler.blow_off(0) is not none)
}

// Whether it's at rest, and a step changes nothing but the steam that's blown off. No later step
// would then, since the boiler's level doesn't matter while nothing is drawn or warmed.
pub fn Engine.has_settled(self) -> Bool {
  claim if result { @next() is some(next) and next.rests_like(self) }

  var next = copy self
  if next.step() is not :still { return false }

  next.ledger.move(
    :safety_valve,
    :boiler,
    next.ledger.held(:safety_valve) - @ledger.held(:safety_valve),
  )
  next == self
}

// What a step did. After `too_fast`, the engine is outside the model and mustn't be stepped again.
pub type Motion = forward | still | backward | too_fast

pub inline fn Engine.step(edit self) -> Motion {
  claim never allocates
  claim @ledger.filled == old @ledger.filled
  claim @angle == within_turn(old @angle + @drive.speed)
  claim (result is :forward) == (0 < @drive.speed <= max_speed)
  claim (result is :too_fast) == (@drive.speed.abs() > max_speed)
  claim (result is :still) == (@drive.speed == 0)
  claim @forward_steps == if @drive.speed > 0 { old @forward_steps + 1 } else { 0 }
  claim is_step(old self, self)

  raise_steam(edit @boiler, edit @ledger, @chest, @governor)
  torque = step_cylinders(edit @cylinder_row, @cylinder_count, edit @ledger, @angle)
  @governor.step(@drive.speed)
  @drive.step(torque)

  speed = @drive.speed
  @angle = within_turn(@angle + speed)
  @forward_steps = if speed > 0 { @forward_steps + 1 } else { 0 }
  if speed.abs() > max_speed { return :too_fast }
  if speed > 0 { :forward } else if speed < 0 { :backward } else { :still }
}

inline fn raise_steam(edit boiler: Boiler, edit ledger: Ledger, chest: Chest, governor: Governor) {
  // Steam never goes back into the boiler.
  (upstream, downstream) = (boiler.density, chest.density(ledger))
  throttle = steam.throughput(governor.opening())
  wanted = if upstream > downstream {
    steam.flow(upstream, downstream, throttle, chest.volume)
  } else {
    0
  }

  boiler.step(edit ledger, wanted)
}

inline fn step_cylinders(
  edit row: CylinderRow,
  count: CylinderCount,
  edit ledger: Ledger,
  angle: Phase,
) -> Torque {
  claim ledger.has_boiler_of(old ledger)
  claim cylinder.pushed_in_turn(old row, old ledger, angle, count) is some((after, total))
    and ledger == after
    and result == total
  claim every volume: Int {
    if are_placed(old row, count, volume) { are_placed(row, count, volume) }
  }

  var torque = 0
  for index in 0..count {
    invariant cylinder.pushed_in_turn(old row, old ledger, angle, index) is some((after, total))
      and ledger == after
      and torque == total
    invariant every later in index..count { row[later] == (old row)[later] }
    invariant every volume: Int {
      if are_placed(old row, count, volume) { are_placed(row, count, volume) }
    }

    torque += row[index].step(edit ledger, angle)
  }

  torque
}

// Takes that many steps the quick way, if they all go forward and leave water in the boiler.
// Otherwise it returns none, and changes nothing. The cylinders' readings aren't kept up.
pub fn Engine.cruise(edit self, steps: Steps) -> Tally? {
  require steps >= 0
  claim @ledger.filled == old @ledger.filled
  claim @forward_steps == old @forward_steps + if result is none { 0 } else { steps }
  claim if result is some(tally) {
    tally.steps == steps
      and tally.is_consistent()
      and @angle == (old @angle + tally.turned).floor_mod(turn)
  } else {
    self == old self
  }

  claim if result is not none and steps > 0 {
    0 < @drive.speed <= max_speed and @ledger.held(:boiler) > 0
  }

  var cruise = try Cruise.new(self)
  cruise.run(steps) catch _ { return none }

  cruise.post(edit @ledger)
  (@boiler, @governor, @drive, @angle) =
    (cruise.boiler, cruise.governor, cruise.drive, cruise.angle)
  @forward_steps += cruise.tally.steps
  cruise.tally
}
