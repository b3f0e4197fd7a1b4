// The flywheel and the machines that are in step with it, as one weight with one load. It's all of
// the drive that a cruise has to step. The machines catch up afterward, from a list of its speeds.
import ./divisor { Divisor }
import ./engine { max_speed }
import ./machine { Momentum, impulse }
import ./units { Angle, Speed, Torque }

pub type Forward = Speed where 0 < it <= max_speed

type Total = Momentum where 0 <= it < 1 << 61
type Drag = Momentum where -(1 << 60) < it < 1 << 60

// The most steps that it takes before the machines catch up.
pub const max_batch = 512
pub type BatchLength = Int where 0 < it <= max_batch

pub data Rotor {
  momentum: Total = 0,
  drag: Drag = 0,
  inertia: Divisor = Divisor.new(2),

  // It holds while each step changes the speed by this much. By default none does.
  least_gain: Speed = 1,
  most_gain: Speed = 0,

  most_steps: BatchLength = 1,

  // No load changes until the crank has turned this far.
  reach: Angle = 0,
}

// Whether it takes a step between these speeds.
pub spec fn Rotor.allows(self, last_speed: Int, speed: Int) -> Bool {
  @least_gain <= speed - last_speed <= @most_gain
}

// Whether it takes each of these steps in turn, from that speed.
pub spec fn Rotor.allows_all(self, from: Int, speeds: [u32]) -> Bool {
  every step, speed in speeds {
    @allows(if step == 0 { from } else { speeds[step - 1] }, speed)
  }
}

// Whether only its momentum differs.
pub spec fn Rotor.is_like(self, other: Rotor) -> Bool {
  self == Rotor { ..other, momentum: @momentum }
}

// Returns the new speed. It's none, and nothing changes, if the step needs the whole drive.
pub inline fn Rotor.step(edit self, torque: Torque, last_speed: Forward) -> Forward? {
  claim @is_like(old self)

  // This repeats `impulse`'s 27_343 on purpose, so that a slip in that function fails a proof.
  claim if result is some(speed) {
    @allows(last_speed, speed) and @momentum == old @momentum - @drag + torque * 27_343
  } else {
    @momentum == old @momentum
  }

  momentum = try Total.of(@momentum - @drag + impulse(torque))
  speed = try Forward.of(@inertia.divide(momentum))
  if not @least_gain <= speed - last_speed <= @most_gain { return none }
  @momentum = momentum
  speed
}
