// A shortcut for the drive, while the crank turns forward and no belt begins or ceases to slip. The
// machines whose belts grip then act as one more weight on the flywheel, with one load. It gives
// exactly the answers of solving the belts one by one.
import ./divisor { Divisor }
import ./machine { Count, Inertia, Machine, Momentum, max_machines }
import ./rotor { Rotor, max_batch }
import ./units { Angle, Speed, share, turn, whole }

// A machine that's in step, and whose load changes as it turns. Its own shaft has `left` to go
// before the next change, which is at `change`.
data Shaft { left: Angle, change: Angle, ratio: u32, machine: u8 }

// The machines that are in step aren't kept up to date. `release` does that.
pub type Lockstep {
  inertia: Inertia = 0,  // of the machines that are in step
  total_inertia: Divisor,
  drag: Momentum,  // the friction, those machines' loads, and the pull of the belts that slip

  // Their belts hold if a step changes the speed by this much.
  least_gain: Speed = Int.min_value(),
  most_gain: Speed = Int.max_value(),

  turned: Angle = 0,
  shafts: [Shaft; max_machines] =
    [Shaft { left: 0, change: 0, ratio: 0, machine: 0 }; max_machines],
  shaft_count: Count = 0,

  // These have a bit for each machine. A loose one is slipping, or coasting with its belt off.
  in_step: u32 = 0,
  loose: u32 = 0,

  slip: Int,  // 1 if the machines that slip are behind the crank, or -1 if they're ahead
  margin: Speed,
}

// The way that all the slipping belts slip, or 0 if none does. It's none if they differ, since the
// full solver may then stop a round early, where their overloads cancel.
fn common_slip(machines: [Machine], speed: Speed) -> Int? {
  var slip = 0
  for machine in machines {
    own = if machine.grip > 0 { machine.lag(speed).sign() } else { 0 }
    if own * slip < 0 { return none }
    if own != 0 { slip = own }
  }

  slip
}

// `inertia` and `friction` are the flywheel's.
pub fn Lockstep.new(
  machines: [Machine],
  speed: Speed,
  inertia: Inertia,
  friction: Momentum,
) -> Lockstep? {
  if speed <= 0 { return none }
  slip = try common_slip(machines, speed)

  // The full solver's early rounds count the slipping machines' inertia too, so their rounding can
  // take them this far from its answer. Each belt has to behave the same way that far off.
  margin = if slip == 0 { 0 } else { 2 + machines.sum(machine => machine.inertia) / inertia }

  var made = Lockstep { total_inertia: Divisor.new(2), drag: friction, slip, margin }
  for index, machine in machines {
    if machine.grip > 0 and machine.lag(speed) == 0 {
      made.join(index, machine)
    } else if machine.grip > 0 or machine.momentum != 0 {
      made.loose |= u32(1) << index
      made.drag += slip * machine.grip
    }
  }

  made.total_inertia = Divisor.new(inertia + made.inertia)
  made
}

fn Lockstep.join(edit self, index: Size, machine: Machine) {
  @in_step |= u32(1) << index
  @inertia += machine.inertia
  @drag += machine.load
  @least_gain = max(@least_gain, @margin - (machine.grip + machine.load) / machine.inertia)
  @most_gain = min(@most_gain, (machine.grip - machine.load).floor_div(machine.inertia))
  if machine.next_load_change() is some(change) {
    left = change - machine.angle
    @shafts[@shaft_count] = Shaft { left, change, ratio: u32(machine.ratio), machine: u8(index) }
    @shaft_count += 1
  }
}

// Takes the flywheel's momentum, with this step's torque in it, and its speed in the last step.
// Returns both as they are after this one, or none if it needs the full solver.
pub inline fn Lockstep.solve(
  self,
  machines: [Machine],
  momentum: Momentum,
  last_speed: Speed,
) -> (Momentum, u32)? {
  if momentum <= @drag { return none }

  total = momentum - @drag + @inertia * last_speed
  speed = try u32.of(@total_inertia.divide(total))
  if not @least_gain <= speed - last_speed <= @most_gain { return none }
  if @slip != 0 and not @keeps_slipping(machines, speed) { return none }
  (total - @inertia * speed, speed)
}

inline fn for_each_bit(bits: u32, visit: fn(Int)) {
  var rest = bits
  while rest != 0 {
    visit(rest.trailing_zeros())
    rest &= rest - 1
  }
}

fn Lockstep.keeps_slipping(self, machines: [Machine], speed: Speed) -> Bool {
  var do_all_slip = true
  for_each_bit(@loose, index => {
    machine = machines[index]
    if machine.grip > 0 and @slip * machine.demand(speed - @slip * @margin, 1) <= machine.grip {
      do_all_slip = false
    }
  })

  do_all_slip
}

// Moves the machines for the step that was solved. Returns false if the load of one that's in step
// has changed, which puts this out of date.
pub inline fn Lockstep.follow(edit self, edit machines: [Machine], speed: u32) -> Bool {
  @turned += speed
  if @loose != 0 { @follow_loosely(edit machines, speed) }

  var is_current = true
  for edit shaft in @shafts[..@shaft_count] {
    shaft.left -= share(speed, shaft.ratio)
    if shaft.left <= 0 { is_current = false }
  }

  is_current
}

fn Lockstep.follow_loosely(self, edit machines: [Machine], speed: Speed) {
  for_each_bit(@loose, index => machines[index].follow(speed, 1))
}

// `momentum` and `speed` are the flywheel's. It's none if a belt that slips might soon grip.
pub fn Lockstep.rotor(self, machines: [Machine], momentum: Momentum, speed: Speed) -> Rotor? {
  if @slip < 0 { return none }

  // In a step, a machine that's behind gains no more than its grip. If the crank comes toward it no
  // faster than that either, its lag says how long its belt is sure to keep slipping.
  var most_steps = max_batch, least_gain = @least_gain
  for_each_bit(@loose, index => {
    machine = machines[index]
    if machine.grip > 0 {
      lag = if machine.momentum < 0 { 0 } else { machine.lag(speed - @margin) }
      most_steps = min(most_steps, (lag - 1) / (2 * machine.grip))
      least_gain = max(least_gain, -machine.grip / machine.inertia)
    }
  })

  if most_steps <= 0 { return none }

  // A shaft's steps are rounded down, so it can't get to its change any sooner than this.
  var reach = turn
  for shaft in @shafts[..@shaft_count] { reach = min(reach, shaft.left * whole / shaft.ratio) }

  Rotor {
    momentum: momentum + @inertia * speed,
    drag: @drag,
    inertia: @total_inertia,
    least_gain,
    most_gain: @most_gain,
    most_steps,
    reach,
  }
}

// The flywheel's part of the rotor's momentum.
pub fn Lockstep.flywheel_momentum(self, rotor: Rotor, speed: Speed) -> Momentum {
  rotor.momentum - @inertia * speed
}

// Does what `follow` would for each of the rotor's steps.
pub simd fn Lockstep.catch_up(edit self, edit machines: [Machine], speeds: [u32]) -> Bool {
  require speeds.size <= max_batch

  @turned += speeds.sum(speed => Int(speed))
  if @loose != 0 {
    for speed in speeds { @follow_loosely(edit machines, speed) }
  }

  var is_current = true
  for edit shaft in @shafts[..@shaft_count] {
    shaft.left -= speeds.sum(speed => Int((u64(speed) * shaft.ratio) >> 20))
    if shaft.left <= 0 { is_current = false }
  }

  is_current
}

// The turning that has reached the machine at this position, but that it hasn't been told of.
pub fn Lockstep.owed(self, index: Size) -> Angle {
  if ((@in_step >> index) & 1) == 1 { @turned } else { 0 }
}

pub fn Lockstep.release(self, edit machines: [Machine], speed: Speed) {
  for_each_bit(@in_step, index => machines[index].keep_pace(speed, @turned))
  for shaft in @shafts[..@shaft_count] {
    machines[shaft.machine].turn_to(shaft.change - shaft.left)
  }
}
