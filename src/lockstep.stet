// A shortcut for the drive, while the crank turns forward and no belt begins or ceases to slip. The
// machines whose belts grip then act as one more weight on the flywheel, with one load. It gives
// exactly the answers of solving the belts one by one.
part proofs/lockstep

import ./divisor { Divisor }
import ./machine { Count, Inertia, Machine, Momentum, max_machines }
import ./rotor { Rotor, max_batch }
import ./units { Angle, Speed, share, turn, whole }

// A machine that's in step, and whose load changes as it turns. Its own shaft has `left` to go
// before the next change, which is at `change`.
data Shaft { left: Angle, change: Angle, ratio: u32, machine: u8 }

// The machines that are in step aren't kept up to date. `release` does that.
pub type Lockstep {
  inertia: Inertia = 0,  // of the machines that are in step
  total_inertia: Divisor,
  drag: Momentum,  // the friction, those machines' loads, and the pull of the belts that slip
  pub readonly friction: Momentum,

  // Their belts hold if a step changes the speed by this much.
  least_gain: Speed = Int.min_value(),
  most_gain: Speed = Int.max_value(),

  turned: Angle = 0,
  shafts: [Shaft; max_machines] =
    [Shaft { left: 0, change: 0, ratio: 0, machine: 0 }; max_machines],
  shaft_count: Count = 0,

  // These have a bit for each machine. A loose one is slipping, or coasting with its belt off.
  in_step: u32 = 0,
  loose: u32 = 0,

  slip: Int,  // 1 if the machines that slip are behind the crank, or -1 if they're ahead
  margin: Speed,
}

inline fn has(bits: u32, index: Int) -> Bool {
  0 <= index < max_machines and ((bits >> index) & 1) == 1
}

inline fn with_bit(bits: u32, index: Int) -> u32 {
  require 0 <= index < max_machines
  claim every other in 0..max_machines {
    has(result, other) == (other == index or has(bits, other))
  }

  bits | (u32(1) << index)
}

pub fn Lockstep.is_in_step(self, index: Int) -> Bool { has(@in_step, index) }

// The momentum that the machine at this position really has, while the crank turns at this speed.
pub spec fn Lockstep.momentum_of(self, machine: Machine, index: Int, speed: Int) -> Int {
  if has(@in_step, index) { machine.inertia * speed } else { machine.momentum }
}

pub spec fn Lockstep.fits(self, machines: [Machine]) -> Bool {
  @fits_first(machines, machines.size)
}

// What the belts take from the flywheel in a step, between these speeds.
pub spec fn Lockstep.pulls(
  self,
  machines: [Machine],
  count: Int,
  last_speed: Int,
  speed: Int,
) -> Int {
  require count <= machines.size

  if count <= 0 { return 0 }
  machine = machines[count - 1]
  @pulls(machines, count - 1, last_speed, speed)
    + machine.belt_pull(@momentum_of(machine, count - 1, last_speed), speed, 1)
}

// The way that all the slipping belts slip, or 0 if none does. It's none if they differ, since the
// full solver may then stop a round early, where their overloads cancel.
fn common_slip(machines: [Machine], speed: Speed) -> Int? {
  claim if result is some(slip) {
    -1 <= slip <= 1 and every machine in machines {
      slip != 0 or machine.grip == 0 or machine.momentum == machine.inertia * speed
    }
  }

  var slip = 0
  for machine in machines {
    own = if machine.grip > 0 { machine.lag(speed).sign() } else { 0 }
    if own * slip < 0 { return none }
    if own != 0 { slip = own }
  }

  slip
}

// `inertia` and `friction` are the flywheel's.
pub fn Lockstep.new(
  machines: [Machine],
  speed: Speed,
  inertia: Inertia,
  friction: Momentum,
) -> Lockstep? {
  require machines.size <= max_machines, inertia > 0
  claim if result is some(made) {
    made.fits(machines) and made.friction == friction and every index, machine in machines {
      made.momentum_of(machine, index, speed) == machine.momentum
    }
  }

  if speed <= 0 { return none }
  slip = try common_slip(machines, speed)

  // The full solver's early rounds count the slipping machines' inertia too, so their rounding can
  // take them this far from its answer. Each belt has to behave the same way that far off.
  margin = if slip == 0 { 0 } else { 2 + machines.sum(machine => machine.inertia) / inertia }

  var made = Lockstep { total_inertia: Divisor.new(2), drag: friction, friction, slip, margin }
  for index, machine in machines {
    invariant made.fits_first(machines, index), made.slip == slip, made.friction == friction
    invariant every later in index..max_machines {
      not has(made.in_step, later) and not has(made.loose, later)
    }

    spec before = made
    if machine.grip > 0 and machine.lag(speed) == 0 {
      made.join(index, machine)
    } else if machine.grip > 0 or machine.momentum != 0 {
      made.loose = with_bit(made.loose, index)
      made.drag += slip * machine.grip
    }

    prove every done in 0..index {
      if has(before.in_step, done) {
        machines[done].holds_between(made.least_gain, made.most_gain)
      }
    }

    proof totals_agree(before.in_step, machines, made.in_step, machines, slip, index)
  }

  made.total_inertia = Divisor.new(inertia + made.inertia)
  made
}

fn Lockstep.join(edit self, index: Size, machine: Machine) {
  proved require @margin >= 0
  claim machine.holds_between(@least_gain, @most_gain)
  claim @least_gain >= old @least_gain, @most_gain <= old @most_gain

  @in_step = with_bit(@in_step, index)
  @inertia += machine.inertia
  @drag += machine.load
  @least_gain = max(@least_gain, @margin - (machine.grip + machine.load) / machine.inertia)
  @most_gain = min(@most_gain, (machine.grip - machine.load).floor_div(machine.inertia))
  if machine.next_load_change() is some(change) {
    left = change - machine.angle
    @shafts[@shaft_count] = Shaft { left, change, ratio: u32(machine.ratio), machine: u8(index) }
    @shaft_count += 1
  }
}

// Whether a machine that isn't moved would have come, by its belt, to where it's taken to be.
pub spec fn Lockstep.keeps_up(
  self,
  machine: Machine,
  index: Int,
  last_speed: Int,
  speed: Int,
) -> Bool {
  has(@loose, index)
    or @momentum_of(machine, index, speed)
      == machine.pulled(@momentum_of(machine, index, last_speed), speed, 1)
}

// Takes the flywheel's momentum, with this step's torque in it, and its speed in the last step.
// Returns both as they are after this one, or none if it needs the full solver.
pub inline fn Lockstep.solve(
  self,
  machines: [Machine],
  momentum: Momentum,
  last_speed: Speed,
) -> (Momentum, u32)? {
  proved require @fits(machines)

  // The flywheel loses just what the belts pull, and that's what keeps their machines in step.
  claim if result is some((left, speed)) {
    left == momentum - @friction - @pulls(machines, machines.size, last_speed, speed)
      and every index, machine in machines { @keeps_up(machine, index, last_speed, speed) }
  }

  if momentum <= @drag { return none }

  total = momentum - @drag + @inertia * last_speed
  speed = try u32.of(@total_inertia.divide(total))
  if not @least_gain <= speed - last_speed <= @most_gain { return none }
  if @slip != 0 and not @keeps_slipping(machines, speed) { return none }

  proof pulls_add_up(self, machines, machines.size, last_speed, speed)
  prove every index, machine in machines { @keeps_up(machine, index, last_speed, speed) } by {
    pulls_one(self, machines, index, last_speed, speed)
  }

  (total - @inertia * speed, speed)
}

fn Lockstep.keeps_slipping(self, machines: [Machine], speed: Speed) -> Bool {
  claim if result {
    every index, machine in machines {
      if has(@loose, index) and machine.grip > 0 { @slips(machine, speed) }
    }
  }

  for index, machine in machines {
    if has(@loose, index)
        and machine.grip > 0
        and @slip * machine.demand(speed - @slip * @margin, 1) <= machine.grip {
      return false
    }
  }

  true
}

// Whether the same machines are in step and loose.
pub spec fn Lockstep.has_roles_of(self, other: Lockstep) -> Bool {
  @in_step == other.in_step and @loose == other.loose and @friction == other.friction
}

// Moves the machines for the step that was solved. Returns false if the load of one that's in step
// has changed, which puts this out of date.
pub inline fn Lockstep.follow(edit self, edit machines: [Machine], speed: u32) -> Bool {
  proved require @fits(machines)
  claim machines.size == (old machines).size, @has_roles_of(old self)
  claim every index, machine in machines {
    @has_moved(machine, (old machines)[index], index, speed)
  }

  claim if result { @fits(machines) }

  @turned += speed
  if @loose != 0 { @follow_loosely(edit machines, speed) }
  proof totals_agree(@in_step, old machines, @in_step, machines, @slip, machines.size)

  var is_current = true
  for at in 0..@shaft_count {
    invariant if is_current { @is_current(machines) }

    @shafts[at].left -= share(speed, @shafts[at].ratio)
    if @shafts[at].left <= 0 { is_current = false }
  }

  is_current
}

// Whether the machine has followed its belt for a step if it's loose, and is untouched otherwise.
pub spec fn Lockstep.has_moved(
  self,
  machine: Machine,
  before: Machine,
  index: Int,
  speed: Int,
) -> Bool {
  if not has(@loose, index) { return machine == before }
  machine.is_rigged_like(before) and machine.momentum == before.pulled(before.momentum, speed, 1)
}

fn Lockstep.follow_loosely(self, edit machines: [Machine], speed: Speed) {
  claim machines.size == (old machines).size
  claim every index, machine in machines {
    @has_moved(machine, (old machines)[index], index, speed)
  }

  for index in 0..machines.size {
    if has(@loose, index) { machines[index].follow(speed, 1) }
  }
}

// What a rotor takes this machine's belt to pull, in a step that gains this much speed.
pub spec fn Lockstep.rotor_pull(self, machine: Machine, index: Int, gain: Int) -> Int {
  if has(@in_step, index) { machine.inertia * gain + machine.load } else { @slip * machine.grip }
}

pub spec fn Lockstep.rotor_pulls(self, machines: [Machine], count: Int, gain: Int) -> Int {
  require count <= machines.size

  if count <= 0 { return 0 }
  @rotor_pulls(machines, count - 1, gain) + @rotor_pull(machines[count - 1], count - 1, gain)
}

// Whether a step of the rotor that gains this much takes only the friction and the belts' pulls
// from the flywheel, and no belt pulls harder than its grip.
pub spec fn Lockstep.belts_hold(self, machines: [Machine], rotor: Rotor, gain: Int) -> Bool {
  rotor.drag + @inertia * gain == @friction + @rotor_pulls(machines, machines.size, gain)
    and every index, machine in machines { @rotor_pull(machine, index, gain).abs() <= machine.grip }
}

// Whether the rotor has its drag, and takes no step that it wouldn't.
pub spec fn Lockstep.is_modeled_by(self, rotor: Rotor) -> Bool {
  rotor.drag == @drag and rotor.least_gain >= @least_gain and rotor.most_gain <= @most_gain
}

// `momentum` and `speed` are the flywheel's. It's none if a belt that slips might soon grip.
pub fn Lockstep.rotor(self, machines: [Machine], momentum: Momentum, speed: Speed) -> Rotor? {
  claim if result is some(made) {
    @is_modeled_by(made) and @flywheel_momentum(made, speed) == momentum
  }

  if @slip < 0 { return none }

  // In a step, a machine that's behind gains no more than its grip. If the crank comes toward it no
  // faster than that either, its lag says how long its belt is sure to keep slipping.
  var most_steps = max_batch, least_gain = @least_gain
  for index, machine in machines {
    if has(@loose, index) and machine.grip > 0 {
      lag = if machine.momentum < 0 { 0 } else { machine.lag(speed - @margin) }
      most_steps = min(most_steps, (lag - 1) / (2 * machine.grip))
      least_gain = max(least_gain, -machine.grip / machine.inertia)
    }
  }

  if most_steps <= 0 { return none }

  // A shaft's steps are rounded down, so it can't get to its change any sooner than this.
  var reach = turn
  for shaft in @shafts[..@shaft_count] { reach = min(reach, shaft.left * whole / shaft.ratio) }

  Rotor {
    momentum: momentum + @inertia * speed,
    drag: @drag,
    inertia: @total_inertia,
    least_gain,
    most_gain: @most_gain,
    most_steps,
    reach,
  }
}

// The flywheel's part of the rotor's momentum.
pub fn Lockstep.flywheel_momentum(self, rotor: Rotor, speed: Speed) -> Momentum {
  rotor.momentum - @inertia * speed
}

// Whether the machine has gained no more than its grip in each of these steps if it's loose, and is
// untouched otherwise.
pub spec fn Lockstep.has_coasted(
  self,
  machine: Machine,
  before: Machine,
  index: Int,
  steps: Int,
) -> Bool {
  if not has(@loose, index) { return machine == before }
  machine.is_rigged_like(before)
    and machine.momentum.abs() <= before.momentum.abs() + steps * before.grip
}

// Does what `follow` would for each of the rotor's steps.
pub simd fn Lockstep.catch_up(edit self, edit machines: [Machine], speeds: [u32]) -> Bool {
  require speeds.size <= max_batch
  proved require @fits(machines)
  claim machines.size == (old machines).size, @has_roles_of(old self)
  claim every index, machine in machines {
    @has_coasted(machine, (old machines)[index], index, speeds.size)
  }

  claim if result { @fits(machines) }

  @turned += speeds.sum(speed => Int(speed))
  if @loose != 0 {
    for step, speed in speeds {
      invariant every index, machine in machines {
        @has_coasted(machine, (old machines)[index], index, step)
      }

      @follow_loosely(edit machines, speed)
    }
  }

  proof totals_agree(@in_step, old machines, @in_step, machines, @slip, machines.size)
  prove @fits(machines)

  var is_current = true
  for at in 0..@shaft_count {
    invariant if is_current { @is_current(machines) }

    edit shaft = @shafts[at]
    shaft.left -= speeds.sum(speed => Int((u64(speed) * shaft.ratio) >> 20))
    if shaft.left <= 0 { is_current = false }
  }

  is_current
}

// The turning that has reached the machine at this position, but that it hasn't been told of.
pub fn Lockstep.owed(self, index: Size) -> Angle {
  if has(@in_step, index) { @turned } else { 0 }
}

pub spec fn Lockstep.has_released(
  self,
  machine: Machine,
  before: Machine,
  index: Int,
  speed: Int,
) -> Bool {
  machine.is_rigged_like(before) and machine.momentum == @momentum_of(before, index, speed)
}

pub fn Lockstep.release(self, edit machines: [Machine], speed: Speed) {
  claim machines.size == (old machines).size
  claim every index, machine in machines {
    @has_released(machine, (old machines)[index], index, speed)
  }

  claim if @is_current(old machines) {
    every index, machine in machines { machine.load == (old machines)[index].load }
  }

  for index in 0..machines.size {
    invariant every done in 0..index {
      @has_released(machines[done], (old machines)[done], done, speed)
        and machines[done].load == (old machines)[done].load
    }

    if has(@in_step, index) { machines[index].keep_pace(speed, @turned) }
  }

  for shaft in @shafts[..@shaft_count] {
    machines[shaft.machine].turn_to(shaft.change - shaft.left)
  }
}

// Brings the machines up to date, and makes a new one for them as they now are.
pub fn Lockstep.renewed(
  self,
  edit machines: [Machine],
  speed: Speed,
  inertia: Inertia,
  friction: Momentum,
) -> Lockstep? {
  require machines.size <= max_machines, inertia > 0

  @release(edit machines, speed)
  Lockstep.new(machines, speed, inertia, friction)
}
