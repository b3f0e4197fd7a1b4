// A miniature machine, and the belt that drives it from a pulley on the crankshaft. Its speed,
// inertia and load are kept as the crankshaft feels them, so a belt that grips makes the two speeds
// equal.
import ./units {
  Angle, Fraction, Micrometers, Milligrams, Phase, Speed, Torque, share, turn, whole, within_turn,
}

pub const max_machines = 16
pub type Count = Int where 0 <= it <= max_machines

pub type Inertia = Int  // gram square millimeters
pub type PositiveInertia = Inertia where it > 0
pub type Momentum = Int  // an Inertia times a Speed

// The momentum that a torque gives in one step. The factor is 1000 * turn / (2 pi * steps a second
// squared). The claims in drive.stet and rotor.stet, and the plain engine, each have their own
// copy.
pub inline fn impulse(torque: Torque) -> Momentum { torque * 27_343 }

const sectors = 16
const sector_angle = turn / sectors

// The load through one turn of the machine's own shaft, in percent of its peak.
pub table Action | load_percents: [u8; sectors] {
  hammer         | [50, 80, 100, 100, 100, 100, 100, 100, 100, 100, 5, 5, 5, 5, 5, 5]
  saw            | [25, 60, 85, 100, 100, 85, 60, 25, 10, 15, 20, 25, 25, 20, 15, 10]
  press          | [10, 10, 10, 10, 10, 20, 60, 100, 30, 10, 10, 10, 10, 10, 10, 10]
  steady         | [100; sectors]
}

pub data Design {
  name: Text,
  action: Action,
  torque: Torque,             // the peak, at the machine's own shaft
  drive_pulley: Micrometers,  // the diameter on the crankshaft
  pulley: Micrometers,        // the diameter on the machine
  grip_millinewtons: Int,     // the pull at which the belt slips
  mass: Milligrams,           // the moving parts, as if they were all at the rim of the pulley
}

pub type Machine {
  pub readonly inertia: PositiveInertia,
  pub readonly momentum: Momentum = 0,
  pub readonly grip: Momentum = 0,   // the most that the belt passes in a step, or 0 if it's off
  pub readonly load: Momentum,       // what the work takes in a step, at this angle
  pub readonly followed: Angle = 0,  // how much of the crank's turning has reached the machine
  pub readonly angle: Phase = 0,
  pub readonly ratio: Fraction,
  grip_when_on: Momentum,
  loads: [Momentum; sectors],
  is_steady: Bool,
} where grip >= 0 and load >= 0
  claim @load == @loads[@angle / sector_angle]

// Whether its load would be what it is now, all the way between these angles of its own shaft.
pub spec fn Machine.keeps_load(self, from: Int, to: Int) -> Bool {
  every angle in from..to { @load_at(angle) == @load }
}

pub spec fn Machine.load_at(self, angle: Int) -> Int {
  @loads[angle.floor_mod(turn) / sector_angle]
}

// Whether it's the same machine, with its belt on or off as the other's is.
pub spec fn Machine.is_rigged_like(self, other: Machine) -> Bool {
  @inertia == other.inertia and @grip == other.grip and @loads == other.loads
}

// What its belt passes in a step, if the machine has this momentum and the crank ends at this
// speed.
pub spec fn Machine.belt_pull(self, momentum: Int, speed: Int, direction: Int) -> Int {
  // A belt never pulls harder than its grip.
  claim result.abs() <= @grip

  max(-@grip, min(@inertia * speed - momentum + direction * @load, @grip))
}

// Its momentum after that step, in which it gets only the belt's pull and loses only to its load.
pub spec fn Machine.pulled(self, momentum: Int, speed: Int, direction: Int) -> Int {
  slowed(momentum + @belt_pull(momentum, speed, direction), @load)
}

pub spec fn slowed(momentum: Int, friction: Int) -> Int {
  if momentum > 0 { max(momentum - friction, 0) } else { min(momentum + friction, 0) }
}

// Whether its belt holds in a forward step that changes its speed by anything in this range.
pub spec fn Machine.holds_between(self, least_gain: Int, most_gain: Int) -> Bool {
  @inertia * least_gain + @load >= -@grip and @inertia * most_gain + @load <= @grip
}

// It begins at rest, with its belt off.
pub fn Machine.new(design: Design) -> Machine {
  radius = design.drive_pulley / 2
  peak = impulse(design.torque) * design.drive_pulley / design.pulley
  var loads = [0; sectors]
  for sector, percent in design.action.load_percents { loads[sector] = peak * percent / 100 }

  Machine {
    inertia: design.mass * radius * radius / 1_000_000_000,
    load: loads[0],
    ratio: design.drive_pulley * whole / design.pulley,
    grip_when_on: impulse(design.grip_millinewtons * radius) / 1000,
    loads,
    is_steady: loads.all(load => load == loads[0]),
  }
}

// Fills a place in the row where there's no machine.
pub fn Machine.absent() -> Machine {
  Machine {
    inertia: 1,
    load: 0,
    ratio: whole,
    grip_when_on: 0,
    loads: [0; sectors],
    is_steady: true,
  }
}

// Puts the belt on or takes it off, and starts counting `followed` again. A machine that's standing
// still when its belt goes back on is first turned back by hand, to the beginning of its cycle.
pub fn Machine.set_belt(edit self, is_on: Bool) {
  if is_on and @grip == 0 and @momentum / @inertia == 0 {
    @momentum = 0  // It may have had too little to show as a speed.
    @turn_to(0)
  }

  @grip = if is_on { @grip_when_on } else { 0 }
  @followed = 0
}

// The momentum that the machine lacks to turn at this speed.
pub inline fn Machine.lag(self, speed: Speed) -> Momentum { @inertia * speed - @momentum }

// What the belt would have to pass in this step for the machine to end it at `speed`. `direction`
// is 1 or -1, and says which way the load resists even if the speed rounds to 0.
pub inline fn Machine.demand(self, speed: Speed, direction: Int) -> Momentum {
  @lag(speed) + direction * @load
}

// What the belt does pass.
pub inline fn Machine.pull(self, speed: Speed, direction: Int) -> Momentum {
  claim -@grip <= result <= @grip
  claim result == @belt_pull(@momentum, speed, direction)

  @demand(speed, direction).clamp(-@grip, @grip)
}

// How far the demand on a belt that's on goes beyond its grip.
pub inline fn Machine.overload(self, speed: Speed, direction: Int) -> Momentum {
  if @grip == 0 { 0 } else { @demand(speed, direction) - @pull(speed, direction) }
}

// Friction slows a wheel, but never turns it the other way.
inline fn brake(momentum: Momentum, friction: Momentum) -> Momentum {
  momentum - momentum.clamp(-friction, friction)
}

// Moves for one step behind a crankshaft that's turning.
pub inline fn Machine.follow(edit self, crank_speed: Speed, direction: Int) {
  // However the crankshaft is jerked, the machine gains no more than its belt can pass.
  claim @momentum.abs() <= (old @momentum).abs() + old @grip
  claim @momentum == (old self).pulled(old @momentum, crank_speed, direction),
    @is_rigged_like(old self)

  @momentum = brake(@momentum + @pull(crank_speed, direction), @load)

  // Most belts grip most of the time, which saves the division.
  @advance(if @momentum == @inertia * crank_speed { crank_speed } else { @momentum / @inertia })
}

// Moves for one step while the crankshaft stands still, so that the belt only drags.
pub fn Machine.run_down(edit self) {
  claim @momentum.abs() <= (old @momentum).abs()
  claim @momentum == slowed(old @momentum, old @load + old @grip), @is_rigged_like(old self)

  @momentum = brake(@momentum, @load + @grip)
  @advance(@momentum / @inertia)
}

inline fn Machine.advance(edit self, speed: Speed) {
  @followed += speed
  @turn_to(@angle + share(speed, @ratio))
}

pub inline fn Machine.turn_to(edit self, angle: Angle) {
  claim @load == (old self).load_at(angle), @momentum == old @momentum, @is_rigged_like(old self)

  @angle = within_turn(angle)
  @load = @loads[@angle / sector_angle]
}

// Catches up on steps in which the belt gripped, while the crank turned this far and came to this
// speed. The machine's own angle is left to `turn_to`.
pub fn Machine.keep_pace(edit self, crank_speed: Speed, turned: Angle) {
  @momentum = @inertia * crank_speed
  @followed += turned
}

// The next angle at which the load is different, which may be past a whole turn. It's none if the
// load is steady.
pub fn Machine.next_load_change(self) -> Angle? {
  claim if result is some(change) { change > @angle and @keeps_load(@angle, change) }

  if @is_steady { return none }

  var sector = @angle / sector_angle + 1
  while @loads[sector % sectors] == @load {
    invariant sector * sector_angle > @angle and @keeps_load(@angle, sector * sector_angle)

    sector += 1
  }

  sector * sector_angle
}
