// The simulation's units. Each is an integer that's fine enough for the smallest engine that a
// workshop file can describe, and coarse enough that the largest one fits in 64 bits.

pub type Micrometers = Int
pub type Nanoliters = Int
pub type Milligrams = Int
pub type Picograms = Int
pub type Pascals = Int
pub type Area = Int         // square micrometers
pub type Temperature = Int  // trillionths of a degree Celsius
pub type Torque = Int       // micronewton meters
pub type Fraction = Int     // `whole` stands for 1
pub type Steps = Int        // time, at `steps_per_second`
pub type Angle = Int        // `turn` stands for 360 degrees
pub type Speed = Int        // the Angle that's covered in one step

pub const steps_per_second = 20_000
pub const whole = 1 << 20
pub const turn = 1 << 36
pub const degree_celsius = 1_000_000_000_000

// These ranges hold for every engine that a workshop file can describe. They spare the busiest code
// most of its tests for overflow and sign. The compiler makes most use of them on small functions
// that aren't marked `inline`, which it inlines all the same.
pub type Portion = Fraction where 0 <= it <= whole
pub type Phase = Angle where 0 <= it < turn
pub type Amount = Picograms where it >= 0
pub type HoleArea = Area where 0 <= it < 1 << 29
pub type Volume = Nanoliters where 0 <= it < 1 << 34

// In milligrams per cubic meter. The top of the range is twice as dense as liquid water.
const max_density = 2_000_000_000
pub type Density = Int where 0 <= it <= max_density

// A quotient that's unsigned takes only one test to become a Density.
pub type UnsignedDensity = u64 where it <= max_density

pub fn degrees(count: Int) -> Angle { count * turn / 360 }
pub fn rpm(count: Int) -> Speed { count * turn / (60 * steps_per_second) }
pub fn percent(count: Int) -> Fraction { count * whole / 100 }

// The same direction as `angle`, which may be negative, from 0 up to a turn.
pub inline fn within_turn(angle: Angle) -> Phase { angle & (turn - 1) }

// That share of `amount`, rounded down.
pub inline fn share(amount: Int, fraction: Fraction) -> Int { (amount * fraction) >> 20 }

// 355/452 is a quarter of pi, to seven digits.
pub fn circle_area(diameter: Micrometers) -> Area { diameter * diameter * 355 / 452 }

expect within_turn(degrees(-90)) == degrees(270)
expect share(1000, percent(25)) == 250
expect circle_area(2000) == 3_141_592
