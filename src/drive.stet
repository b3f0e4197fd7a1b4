// The flywheel, and the row of machines that it drives.
part proofs/drive

import ./lockstep { Lockstep }
import ./machine {
  Count, Inertia, Machine, Momentum, PositiveInertia, impulse, max_machines, slowed,
}
import ./rotor { Rotor }
import ./units { Angle, Micrometers, Milligrams, Speed, Steps, Torque }

pub data Flywheel {
  mass: Milligrams,
  diameter: Micrometers,
  friction: Torque,  // of the whole engine
}

// A spoked wheel has about 70% of the inertia of a thin ring.
fn Flywheel.inertia(self) -> Inertia { @mass * (@diameter / 2).pow(2) / 100_000_000 * 7 / 100 }

// How long its friction alone takes to stop it from this speed, or none if it never would.
pub fn Flywheel.coasting_time(self, speed: Speed) -> Steps? {
  if @friction == 0 { return none }
  (@inertia() * speed).ceil_div(impulse(@friction))
}

pub type Drive {
  pub readonly speed: Speed,
  machines: [Machine; max_machines],  // not a list, so that a cruise can copy it without allocating
  count: Count,
  momentum: Momentum,  // also holds what's too little to show in `speed`, so that none is lost
  inertia: PositiveInertia,
  friction: Momentum,
  lockstep: Lockstep? = none,
}
  claim if @lockstep is some(lockstep) {
    lockstep.fits(@machines[..@count]) and lockstep.friction == @friction
  }

// The momentum that the machine at this position really has.
spec fn Drive.momentum_of(self, index: Int) -> Int {
  require 0 <= index < @count

  machine = @machines[index]
  if @lockstep is some(lockstep) {
    lockstep.momentum_of(machine, index, @speed)
  } else {
    machine.momentum
  }
}

// What that many of the first belts pull, in a step that ends at this speed.
spec fn Drive.pulls(self, count: Int, speed: Int, direction: Int) -> Int {
  require count <= @count

  if count <= 0 { return 0 }
  @pulls(count - 1, speed, direction)
    + @machines[count - 1].belt_pull(@momentum_of(count - 1), speed, direction)
}

// Whether all that has passed between the flywheel and each machine is its belt's pull. `pushed` is
// the flywheel's momentum with the step's torque in it.
spec fn Drive.has_turned(self, before: Drive, pushed: Int, direction: Int) -> Bool {
  @count == before.count
    and @momentum == pushed - direction * before.friction - before.pulls(@count, @speed, direction)
    and every index in 0..@count {
      @momentum_of(index)
        == before.machines[index].pulled(before.momentum_of(index), @speed, direction)
    }
}

// Whether the flywheel is held by no more than its friction and its belts, which drag the machines.
spec fn Drive.has_stopped(self, before: Drive, pushed: Int) -> Bool {
  @count == before.count
    and @momentum == 0
    and @speed == 0
    and pushed - before.pulls(@count, 0, 1) <= before.friction
    and pushed - before.pulls(@count, 0, -1) >= -before.friction
    and every index in 0..@count {
      @momentum_of(index) == slowed(
        before.momentum_of(index),
        before.machines[index].load + before.machines[index].grip,
      )
    }
}

// Whether it has taken one step, in which no belt pulled harder than its grip. See `belt_pull`.
// It repeats `impulse`'s 27_343 on purpose, so that a slip in that function fails a proof.
pub spec fn Drive.has_stepped(self, before: Drive, torque: Torque) -> Bool {
  pushed = before.momentum + torque * 27_343
  @has_turned(before, pushed, 1) or @has_turned(before, pushed, -1) or @has_stopped(before, pushed)
}

pub fn Drive.new(flywheel: Flywheel, machines: [machine.Design], speed: Speed) -> Drive {
  require machines.size <= max_machines

  var row = [Machine.absent(); max_machines]
  for index, design in machines { row[index] = Machine.new(design) }

  Drive {
    speed,
    machines: row,
    count: machines.size,
    momentum: flywheel.inertia() * speed,
    inertia: flywheel.inertia(),
    friction: impulse(flywheel.friction),
  }
}

// Puts on the belts of the machines at these positions, and takes off the rest.
pub fn Drive.set_belts(edit self, working: [Size]) {
  @leave_lockstep()
  for index, edit machine in @machines[..@count] { machine.set_belt(working.has(index)) }
}

// How much of the crank's turning has reached each machine since the belts were set.
pub fn Drive.followed(self) -> List<Angle> {
  List.filled_by(@count, index => { @machines[index].followed + (@lockstep?.owed(index) else 0) })
}

// How fast each machine is turning, as the crankshaft feels it.
pub fn Drive.machine_speeds(self) -> List<Speed> {
  List.filled_by(@count, index => {
    if @lockstep is some(lockstep) and lockstep.is_in_step(index) { return @speed }
    @machines[index].momentum / @machines[index].inertia
  })
}

pub inline fn Drive.step(edit self, torque: Torque) {
  claim @has_stepped(old self, torque)

  pushed = @momentum + impulse(torque)
  if edit @lockstep is some(lockstep)
      and lockstep.solve(@machines[..@count], pushed, @speed) is some((momentum, speed)) {
    (@momentum, @speed) = (momentum, speed)
    if not lockstep.follow(edit @machines[..@count], speed) {
      @lockstep = lockstep.renewed(edit @machines[..@count], @speed, @inertia, @friction)
    }

    prove @has_turned(old self, pushed, 1)
  } else {
    @solve_each_belt(pushed)
    @lockstep = Lockstep.new(@machines[..@count], @speed, @inertia, @friction)
  }
}

// Whether the rotor could be this drive's. One with no lockstep behind it takes no step.
pub spec fn Drive.is_modeled_by(self, rotor: Rotor) -> Bool {
  rotor.least_gain > rotor.most_gain
    or (@lockstep is some(lockstep) and lockstep.is_modeled_by(rotor))
}

// Whether no belt pulls harder than its grip, in any of these steps of the rotor.
pub spec fn Drive.belts_hold(self, rotor: Rotor, speeds: [u32]) -> Bool {
  every step, speed in speeds {
    last_speed = if step == 0 { @speed } else { speeds[step - 1] }
    @lockstep is some(lockstep)
      and lockstep.belts_hold(@machines[..@count], rotor, speed - last_speed)
  }
}

// Whether each machine is in step as it was, or else has gained no more than its grip in each step.
pub spec fn Drive.has_caught_up(self, before: Drive, steps: Int) -> Bool {
  @count == before.count and every index in 0..@count {
    machine = before.machines[index]
    if before.lockstep is some(lockstep) and lockstep.is_in_step(index) {
      @momentum_of(index) == machine.inertia * @speed
    } else {
      @momentum_of(index).abs() <= machine.momentum.abs() + steps * machine.grip
    }
  }
}

pub fn Drive.rotor(self) -> Rotor {
  claim @is_modeled_by(result)

  @lockstep?.rotor(@machines[..@count], @momentum, @speed) else Rotor {}
}

// Takes the steps that its rotor has taken, at these speeds.
pub fn Drive.catch_up(edit self, rotor: Rotor, speeds: [u32]) {
  proved require @belts_hold(rotor, speeds)
  claim @has_caught_up(old self, speeds.size)
  claim @speed == if speeds.is_empty() { old @speed } else { speeds[speeds.size - 1] }

  @speed = speeds.last() else return
  edit lockstep = @lockstep else panic("only a lockstep's rotor takes steps")
  @momentum = lockstep.flywheel_momentum(rotor, @speed)
  if not lockstep.catch_up(edit @machines[..@count], speeds) {
    @lockstep = lockstep.renewed(edit @machines[..@count], @speed, @inertia, @friction)
  }
}

fn Drive.leave_lockstep(edit self) {
  claim @lockstep is none, @is_like(old self), @has_loads_of(old self)

  if @lockstep is some(lockstep) { lockstep.release(edit @machines[..@count], @speed) }
  @lockstep = none
}

// The flywheel and all the belts are solved together, for the speed at the end of the step. Taking
// them in turn would let a stalled engine creep, and a light machine chatter.
fn Drive.solve_each_belt(edit self, pushed: Momentum) {
  claim @lockstep is none, @friction == old @friction
  claim @has_turned(old self, pushed, 1)
    or @has_turned(old self, pushed, -1)
    or @has_stopped(old self, pushed)

  @leave_lockstep()
  @momentum = pushed
  spec apart = self
  prove every speed: Int {
    apart.pulls(@count, speed, 1) == (old self).pulls(@count, speed, 1)
      and apart.pulls(@count, speed, -1) == (old self).pulls(@count, speed, -1)
  }

  if @can_turn(1) {
    @turn(1)
  } else if @can_turn(-1) {
    @turn(-1)
  } else {
    (@momentum, @speed) = (0, 0)
    for index in 0..@count {
      // Each machine so far has been slowed by its load and its belt.
      invariant every done in 0..index {
        @machines[done].momentum == slowed(
          apart.machines[done].momentum,
          apart.machines[done].load + apart.machines[done].grip,
        )
      }

      @machines[index].run_down()
    }
  }
}

inline fn Drive.can_turn(self, direction: Int) -> Bool {
  proved require @lockstep is none
  claim result == (direction * (@momentum - @pulls(@count, 0, direction)) > @friction)

  proof pulls_apart(self, @count, direction)
  direction * (@momentum - @machines[..@count].sum(machine => machine.pull(0, direction)))
    > @friction
}

inline fn Drive.turn(edit self, direction: Int) {
  proved require @lockstep is none
  claim @lockstep is none, @has_turned(old self, old @momentum, direction)

  @momentum -= direction * @friction
  @speed = @balanced_speed(direction)
  for index in 0..@count {
    invariant @momentum
      == old @momentum - direction * @friction - (old self).pulls(index, @speed, direction)

    @momentum -= @machines[index].pull(@speed, direction)
    @machines[index].follow(@speed, direction)
  }
}

// Finds the speed at which the flywheel's momentum and the belts' pulls balance. It supposes that
// every belt grips. If some would be overloaded, those on the side with the greater excess must
// slip, so it lets them go and tries again (Bitran and Hax's method). One round is usual.
inline fn Drive.balanced_speed(self, direction: Int) -> Speed {
  var slips = [i8(0); max_machines]  // which way each belt slips, or 0 if it grips
  loop {
    var momentum = @momentum, inertia = @inertia
    for index, machine in @machines[..@count] {
      if slips[index] == 0 and machine.grip > 0 {
        momentum -= machine.demand(0, direction)
        inertia += machine.inertia
      } else {
        momentum -= machine.grip * slips[index]
      }
    }

    speed = momentum / inertia
    var excess = 0
    for index, machine in @machines[..@count] {
      if slips[index] == 0 { excess += machine.overload(speed, direction) }
    }

    if excess == 0 { return speed }

    for index, machine in @machines[..@count] {
      if slips[index] == 0 and machine.overload(speed, direction).sign() == excess.sign() {
        slips[index] = i8(excess.sign())
      }
    }
  }
}
