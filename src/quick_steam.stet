// The steam's sums for the sizes and pressures of a toy. They give exactly what steam.stet does,
// but their narrow ranges let them multiply where it divides, and do without its tests for
// overflow. They're unsigned, since that makes quicker shifts and divisions.
import ./divisor { ratio }
import ./steam { FlowShare, density_bits, open_air_density, pressure_lines, share_for_loss }
import ./units { Pascals }

// Something has left the ranges here, so the work has to be done the general way.
pub data OutOfRange {}

pub type Mass = u64  // picograms

// The pressure table ends at this density, which is about 34 bar.
const density_limit = 1 << 24
pub type Density = u64 where it < density_limit
pub type Ceiling = u64 where it <= density_limit
pub const open_air: Density = u64(open_air_density)

// In nanoliters, from a microliter to 134 ml. Room allows for the steam that condenses.
pub type Volume = u64 where 1000 < it < 1 << 27
pub type Room = u64 where it < 1 << 30

// Any hole of up to 25 mm has less.
pub type Throughput = u64 where it < 5_200_000

const whole = 1 << 20
pub type Portion = u64 where it <= whole

pub inline fn share(amount: u64, fraction: u64) -> u64 { (amount * fraction) >> 20 }

// What gives the density in a volume.
pub type Gauge { per_volume: u64 }

pub inline fn Gauge.new(volume: Volume) -> Gauge {
  claim result.is_for(volume)

  Gauge { per_volume: ratio(1000, Int(volume)) }
}

// A gauge is exact below this density, if its volume is no more than `largest`.
pub fn ceiling(largest: Volume) -> Ceiling {
  claim is_ceiling_for(result, largest)

  u64(min(i128(u64.max_value()) * 1000 / largest / largest, density_limit))
}

// Whether it's the gauge for this volume.
pub spec fn Gauge.is_for(self, volume: Int) -> Bool {
  divisor.is_ratio(@per_volume, 1 << 64, 1000, volume)
}

// Whether it's low enough for this volume, but above the gentle densities, which aren't tested.
pub spec fn is_ceiling_for(top: Int, volume: Int) -> Bool {
  top * volume * volume <= 1000 << 64 and top >= open_air + gentle_drops
}

pub proof fn suits_smaller(top: Int, largest: Int, volume: Int) {
  require is_ceiling_for(top, largest), 0 <= volume <= largest
  claim is_ceiling_for(top, volume)
}

// A reading that's trusted is the density that the general way would find.
pub proof fn reads_exactly(gauge: Gauge, mass: Mass, volume: Volume, top: Ceiling) {
  require gauge.is_for(volume), is_ceiling_for(top, volume)
  claim if gauge.read(mass) < top { gauge.read(mass) == mass * 1000 / volume }

  if gauge.read(mass) < top {
    prove mass * gauge.per_volume < top * (1 << 64)
    prove mass * gauge.per_volume * volume < top * (1 << 64) * volume
    prove mass * 1000 < top * volume
    divisor.rounds_down(mass, 1000, volume, gauge.per_volume, 1 << 64)
  }
}

// It's the density if it's below the ceiling.
pub inline fn Gauge.read(self, mass: Mass) -> u64 { mass.mul_high(@per_volume) }

pub inline fn trusted(reading: u64, ceiling: Ceiling) -> Density {
  if reading >= ceiling { fail OutOfRange {} }
  reading
}

pub type Pressure = Pascals where -(1 << 22) < it < 1 << 22

pub fn pressure(density: Density) -> Pressure {
  claim never panics
  claim result == steam.pressure(Int(density))

  line = pressure_lines[Int(density >> density_bits)]
  (line.slope * Int(density) + line.intercept) >> density_bits
}

const per_thousand = ratio(1, 1000)

// It's exact below 2^54, which the ranges here ensure.
inline fn thousandth(amount: u64) -> u64 {
  proved require amount < 1 << 54
  claim result == amount / 1000

  amount.mul_high(per_thousand)
}

inline fn flow_share(from: Density, drop: Density) -> FlowShare {
  share_for_loss(drop * whole / from)
}

type Choked = u64 where it < 90_000_000_000
pub type Flow = u64 where it < 1 << 44

fn choked(from: Density, hole: Throughput) -> Choked { thousandth(from * hole) }

fn passed(from: Density, drop: Density, hole: Throughput, portion: FlowShare, room: Room) -> Flow {
  min(share(choked(from, hole), portion), thousandth(drop * room))
}

// The same as `flow`, but quicker if the hole is choked, as a throttle often is.
pub inline fn throttled_flow(from: Density, to: Density, hole: Throughput, room: Room) -> Flow {
  require from > to
  claim never panics
  claim result == flow(from, to, hole, room)

  if 7 * to > 4 * from { return flow(from, to, hole, room) }
  proof steam.is_choked((from - to) * whole / from)
  min(choked(from, hole), thousandth((from - to) * room))
}

pub inline fn flow(from: Density, to: Density, hole: Throughput, room: Room) -> Flow {
  require from > to
  claim never panics
  claim 1000 * result <= (from - to) * room
  claim result == steam.flow(Int(from), Int(to), Int(hole), Int(room))

  passed(from, from - to, hole, flow_share(from, from - to), room)
}

// Through most of an exhaust stroke, the steam is only a little denser than the open air. This has
// the `flow_share` for each such difference. They're all far below any ceiling.
const gentle_drops = 1 << 14
const vent_shares = tabulate_vent_shares()

type SmallPortion = u32 where it <= whole

fn tabulate_vent_shares() -> [SmallPortion; gentle_drops] {
  var shares: [SmallPortion; gentle_drops] = [0; gentle_drops]
  for drop in 0..gentle_drops {
    shares[drop] = u32(flow_share(open_air + u64(drop), u64(drop)))
  }

  shares
}

pub inline fn is_gentle(reading: u64) -> Bool { open_air <= reading < open_air + gentle_drops }

// The `flow` to the open air.
pub inline fn vent_gently(from: u64, hole: Throughput, volume: Volume) -> Flow {
  require is_gentle(from)
  claim never panics
  claim result == if from == open_air { 0 } else { flow(from, open_air, hole, volume) }

  prove every at in 0..gentle_drops { vent_shares[at] == flow_share(open_air + u64(at), u64(at)) }
  drop = from - open_air
  portion: Portion = u64(vent_shares[Int(drop)])
  passed(from, drop, hole, portion, volume)
}
