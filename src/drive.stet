// The flywheel, and the row of machines that it drives.
import ./lockstep { Lockstep }
import ./machine { Count, Inertia, Machine, Momentum, impulse, max_machines }
import ./rotor { Rotor }
import ./units { Angle, Micrometers, Milligrams, Speed, Torque }

pub data Flywheel {
  mass: Milligrams,
  diameter: Micrometers,
  friction: Torque,  // of the whole engine
}

// A spoked wheel has about 70% of the inertia of a thin ring.
fn Flywheel.inertia(self) -> Inertia { @mass * (@diameter / 2).pow(2) / 100_000_000 * 7 / 100 }

pub type Drive {
  pub readonly speed: Speed,
  machines: [Machine; max_machines],  // not a list, so that a cruise can copy it without allocating
  count: Count,
  momentum: Momentum,  // also holds what's too little to show in `speed`, so that none is lost
  inertia: Inertia,
  friction: Momentum,
  lockstep: Lockstep? = none,
}

pub fn Drive.new(flywheel: Flywheel, machines: [machine.Design], speed: Speed) -> Drive {
  require machines.size <= max_machines

  var row = [Machine.absent(); max_machines]
  for index, design in machines { row[index] = Machine.new(design) }

  Drive {
    speed,
    machines: row,
    count: machines.size,
    momentum: flywheel.inertia() * speed,
    inertia: flywheel.inertia(),
    friction: impulse(flywheel.friction),
  }
}

// Puts on the belts of the machines at these positions, and takes off the rest.
pub fn Drive.set_belts(edit self, working: [Size]) {
  @leave_lockstep()
  for index, edit machine in @machines[..@count] { machine.set_belt(working.has(index)) }
}

// How much of the crank's turning has reached each machine since the belts were set.
pub fn Drive.followed(self) -> List<Angle> {
  List.filled_by(@count, index => { @machines[index].followed + (@lockstep?.owed(index) else 0) })
}

pub inline fn Drive.step(edit self, torque: Torque) {
  pushed = @momentum + impulse(torque)
  if edit @lockstep is some(lockstep)
      and lockstep.solve(@machines[..@count], pushed, @speed) is some((momentum, speed)) {
    (@momentum, @speed) = (momentum, speed)
    if not lockstep.follow(edit @machines[..@count], speed) { @renew_lockstep() }
  } else {
    @solve_each_belt(pushed)
    @renew_lockstep()
  }
}

pub fn Drive.rotor(self) -> Rotor {
  @lockstep?.rotor(@machines[..@count], @momentum, @speed) else Rotor {}
}

// Takes the steps that its rotor has taken, at these speeds.
pub fn Drive.catch_up(edit self, rotor: Rotor, speeds: [u32]) {
  claim @speed == if speeds.is_empty() { old @speed } else { speeds[speeds.size - 1] }

  @speed = speeds.last() else return
  edit lockstep = @lockstep else panic("only a lockstep's rotor takes steps")
  @momentum = lockstep.flywheel_momentum(rotor, @speed)
  if not lockstep.catch_up(edit @machines[..@count], speeds) { @renew_lockstep() }
}

fn Drive.leave_lockstep(edit self) {
  if @lockstep is some(lockstep) { lockstep.release(edit @machines[..@count], @speed) }
  @lockstep = none
}

fn Drive.renew_lockstep(edit self) {
  @leave_lockstep()
  @lockstep = Lockstep.new(@machines[..@count], @speed, @inertia, @friction)
}

// The flywheel and all the belts are solved together, for the speed at the end of the step. Taking
// them in turn would let a stalled engine creep, and a light machine chatter.
fn Drive.solve_each_belt(edit self, pushed: Momentum) {
  @leave_lockstep()
  @momentum = pushed
  if @can_turn(1) {
    @turn(1)
  } else if @can_turn(-1) {
    @turn(-1)
  } else {
    (@momentum, @speed) = (0, 0)
    for edit machine in @machines[..@count] { machine.run_down() }
  }
}

inline fn Drive.can_turn(self, direction: Int) -> Bool {
  direction * (@momentum - @machines[..@count].sum(machine => machine.pull(0, direction)))
    > @friction
}

inline fn Drive.turn(edit self, direction: Int) {
  @momentum -= direction * @friction
  @speed = @balanced_speed(direction)
  for edit machine in @machines[..@count] {
    @momentum -= machine.pull(@speed, direction)
    machine.follow(@speed, direction)
  }
}

// Finds the speed at which the flywheel's momentum and the belts' pulls balance. It supposes that
// every belt grips. If some would be overloaded, those on the side with the greater excess must
// slip, so it lets them go and tries again (Bitran and Hax's method). One round is usual.
inline fn Drive.balanced_speed(self, direction: Int) -> Speed {
  var slips = [i8(0); max_machines]  // which way each belt slips, or 0 if it grips
  loop {
    var momentum = @momentum, inertia = @inertia
    for index, machine in @machines[..@count] {
      if slips[index] == 0 and machine.grip > 0 {
        momentum -= machine.demand(0, direction)
        inertia += machine.inertia
      } else {
        momentum -= machine.grip * slips[index]
      }
    }

    speed = momentum / inertia
    var excess = 0
    for index, machine in @machines[..@count] {
      if slips[index] == 0 { excess += machine.overload(speed, direction) }
    }

    if excess == 0 { return speed }

    for index, machine in @machines[..@count] {
      if slips[index] == 0 and machine.overload(speed, direction).sign() == excess.sign() {
        slips[index] = i8(excess.sign())
      }
    }
  }
}
