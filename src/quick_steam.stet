// The steam's sums for the sizes and pressures of a toy. They give exactly what steam.stet does,
// but their narrow ranges let them multiply where it divides, and do without its tests for
// overflow.
import ./divisor { ratio }
import ./steam { density_bits, drop_bits, flow_lines, open_air_density, pressure_lines }
import ./units { Fraction, Nanoliters, Pascals, Portion, share, whole }

// Something has left the ranges here, so the work has to be done the general way.
pub data OutOfRange {}

pub type Mass = u64  // picograms

// The pressure table ends at this density, which is about 34 bar.
const density_limit = 1 << 24
pub type Density = Int where 0 <= it < density_limit
pub type Ceiling = u64 where it <= density_limit

// From a microliter to 134 ml.
pub type Volume = Nanoliters where 1000 < it < 1 << 27

// The throughput of a hole of up to 16 mm.
pub type Throughput = Nanoliters where 0 <= it < 1 << 21

// What gives the density in a volume.
pub type Gauge { per_volume: u64 }

pub inline fn Gauge.new(volume: Volume) -> Gauge { Gauge { per_volume: ratio(1000, volume) } }

// A gauge is exact below this density, if its volume is no more than `largest`.
pub fn ceiling(largest: Volume) -> Ceiling {
  u64(min(i128(u64.max_value()) * 1000 / largest / largest, density_limit))
}

pub inline fn Gauge.density(self, mass: Mass, ceiling: Ceiling) -> Density {
  density = mass.mul_high(@per_volume)
  if density >= ceiling { fail OutOfRange {} }
  Int(density)
}

pub inline fn pressure(density: Density) -> Pascals {
  pressure_lines[density >> density_bits].read(density_bits, density)
}

const per_thousand = ratio(1, 1000)

inline fn thousandth(amount: Int) -> Int {
  require 0 <= amount < 1 << 54

  Int(u64(amount).mul_high(per_thousand))
}

inline fn flow_share(from: Density, drop: Density) -> Fraction {
  lost = Int(u64(0).div_wide(u64(drop * whole), u64(from)).0)
  flow_lines[lost >> drop_bits].read(drop_bits, lost)
}

inline fn passed(
  from: Density,
  drop: Density,
  hole: Throughput,
  portion: Fraction,
  volume: Nanoliters,
) -> Mass {
  u64(min(share(thousandth(from * hole), portion), thousandth(drop * volume)))
}

pub inline fn flow(from: Density, to: Density, hole: Throughput, volume: Nanoliters) -> Mass {
  require from > to

  passed(from, from - to, hole, flow_share(from, from - to), volume)
}

// Through most of an exhaust stroke, the steam is only a little denser than the open air. This has
// the `flow_share` for each such difference.
const gentle_drops = 1 << 14
const vent_shares = tabulate_vent_shares()

fn tabulate_vent_shares() -> [u32; gentle_drops] {
  var shares = [u32(0); gentle_drops]
  for drop in 0..gentle_drops {
    shares[drop] = u32(flow_share(open_air_density + drop, drop))
  }

  shares
}

// The `flow` to the open air.
pub inline fn vent(from: Density, hole: Throughput, volume: Volume) -> Mass {
  require from >= open_air_density

  drop = from - open_air_density
  portion = if drop < gentle_drops { Int(vent_shares[drop]) } else { flow_share(from, drop) }
  passed(from, drop, hole, portion, volume)
}
