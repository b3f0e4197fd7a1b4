// The governor: weights that spin with the crankshaft, fly out against a spring, and close a
// butterfly throttle as they rise.
import ./divisor { ratio }
import ./tables { quarter_sine }
import ./units {
  Fraction, HoleArea, Micrometers, Speed, circle_area, share, steps_per_second, whole,
}

pub data Design {
  speed: Speed,           // the middle of the band
  band: Fraction,         // from wide open to shut, as a share of `speed`
  throttle: Micrometers,  // the diameter of its bore
}

// Below this speed, the throttle is wide open.
pub fn Design.bottom_of_band(self) -> Speed { share(@speed, whole - @band / 2) }

// The spindle is geared to turn at 125 radians a second at the set speed. A much slower one
// lags so far behind a toy engine that it always hunts.
const steps_per_spindle_radian = steps_per_second / 125

// The linkage's friction damps the weights' motion in about 8 ms.
const damping_steps = steps_per_second / 125

// The weights move so little in a step that their position needs a finer unit than a Fraction.
const full_lift = whole * whole

type Lift = Int where 0 <= it <= full_lift
type LiftPerStep = Int where -full_lift <= it <= full_lift
type SpringForce = Fraction where 0 <= it < 8 * whole

// The fastest engine goes 333 times as fast as the slowest governor is set.
type RelativeSpeed = u64 where it < 512 * whole

pub type Governor {
  lift: Lift = 0,
  lift_per_step: LiftPerStep = 0,
  per_set_speed: u64,
  spring_preload: SpringForce,
  spring_rate: SpringForce,
  bore_area: HoleArea,
}

// The outward force on the weights, whose radius doubles as they rise. It's 1 when they're down and
// the engine is at the set speed.
inline fn fling(relative_speed: Fraction, lift: Fraction) -> Fraction {
  share(share(relative_speed, relative_speed), whole + lift)
}

// It begins with the weights down, and the throttle wide open.
pub fn Governor.new(design: Design) -> Governor {
  spring_preload = fling(whole - design.band / 2, 0)
  Governor {
    per_set_speed: ratio(whole, design.speed),
    spring_preload,
    spring_rate: fling(whole + design.band / 2, whole) - spring_preload,
    bore_area: circle_area(design.throttle),
  }
}

pub fn Governor.opening(self) -> HoleArea { share(@bore_area, whole - quarter_sine(@lift / whole)) }

pub inline fn Governor.step(edit self, speed: Speed) { @step_forward(u64(speed.abs())) }

pub inline fn Governor.step_forward(edit self, speed: u64) {
  lift = @lift / whole
  relative_speed = Int(RelativeSpeed(speed.mul_high(@per_set_speed)))
  force = fling(relative_speed, lift) - @spring_preload - share(@spring_rate, lift)
  rise = @lift_per_step
    + force * whole / (steps_per_spindle_radian * steps_per_spindle_radian)
    - @lift_per_step / damping_steps

  // The weights land on their stops without bouncing.
  if 0 <= @lift + rise <= full_lift {
    (@lift, @lift_per_step) = (@lift + rise, rise)
  } else {
    (@lift, @lift_per_step) = (if rise < 0 { 0 } else { full_lift }, 0)
  }
}
