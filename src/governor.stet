// The governor: weights that spin with the crankshaft, fly out against a spring, and close a
// butterfly throttle as they rise.
import ./tables { sine }
import ./units {
  Area, Fraction, Micrometers, Speed, circle_area, share, steps_per_second, turn, whole,
}

pub data Design {
  speed: Speed,           // the middle of the band
  band: Fraction,         // from wide open to shut, as a share of `speed`
  throttle: Micrometers,  // the diameter of its bore
}

// Below this speed, the throttle is wide open.
pub fn Design.bottom_of_band(self) -> Speed { share(@speed, whole - @band / 2) }

// The spindle is geared to turn at 125 radians a second at the set speed. A much slower one
// lags so far behind a toy engine that it always hunts.
const steps_per_spindle_radian = steps_per_second / 125

// The linkage's friction damps the weights' motion in about 8 ms.
const damping_steps = steps_per_second / 125

// The weights move so little in a step that their position needs a finer unit than a Fraction.
const full_lift = whole * whole

pub type Governor {
  lift: Int = 0,
  lift_per_step: Int = 0,
  set_speed: Speed,
  spring_preload: Fraction,
  spring_rate: Fraction,
  bore_area: Area,
}

// The outward force on the weights, whose radius doubles as they rise. It's 1 when they're down and
// the engine is at the set speed.
inline fn fling(relative_speed: Fraction, lift: Fraction) -> Fraction {
  share(share(relative_speed, relative_speed), whole + lift)
}

// It begins with the weights down, and the throttle wide open.
pub fn Governor.new(design: Design) -> Governor {
  spring_preload = fling(whole - design.band / 2, 0)
  Governor {
    set_speed: design.speed,
    spring_preload,
    spring_rate: fling(whole + design.band / 2, whole) - spring_preload,
    bore_area: circle_area(design.throttle),
  }
}

pub fn Governor.opening(self) -> Area {
  share(@bore_area, whole - sine(share(turn / 4, @lift / whole)))
}

pub fn Governor.step(edit self, speed: Speed) {
  lift = @lift / whole
  force = fling(speed * whole / @set_speed, lift) - @spring_preload - share(@spring_rate, lift)
  @lift_per_step += force * whole / (steps_per_spindle_radian * steps_per_spindle_radian)
    - @lift_per_step / damping_steps
  @lift += @lift_per_step

  // The weights land on their stops without bouncing.
  if @lift < 0 or @lift > full_lift { (@lift, @lift_per_step) = (@lift.clamp(0, full_lift), 0) }
}
