// The chest and the cylinders of a toy's size, as a cruise steps them. They do just what
// `Cylinder.step` does, but keep their own water until the cruise ends.
import ./cylinder { Cylinder, piston_motion }
import ./engine { max_cylinders }
import ./quick_steam {
  Ceiling, Density, Flow, Gauge, Pressure, Mass, OutOfRange, Portion, Room, Throughput, Volume,
  open_air, share, trusted,
}
import ./steam { open_air_pressure }
import ./units { Angle, Fraction, Nanoliters, Phase, Torque, turn, whole, within_turn }
import ./water { ChamberIndex, Ledger }

data End { steam: Mass, condensate: Mass }

type Part = Volume where it < 1 << 26
type Multiple = u64 where it < 8 << 20

// The arrays have the head end, and then the rod end.
data Piston {
  ends: [End; 2],
  admission: [Angle; 2],  // the piston's phase when the lead begins
  is_double_acting: Bool,
  crank: Phase,
  swept_volume: Part,
  clearance_volume: Part,
  obliquity: units.Portion,
  port: Throughput,
  condensation: Portion,
  intake_per_steam: Multiple,
  cutoff: Fraction,
  release: Fraction,
  compression: Fraction,
}

fn End.new(ledger: Ledger, chamber: ChamberIndex) -> End {
  End {
    steam: u64(ledger.held(:steam(chamber))),
    condensate: u64(ledger.held(:condensate(chamber))),
  }
}

fn Piston.new(cylinder: Cylinder, ledger: Ledger) -> Piston? {
  timing = cylinder.timing
  Piston {
    ends: [End.new(ledger, cylinder.head_chamber), End.new(ledger, cylinder.head_chamber + 1)],
    admission: [turn - timing.lead, turn / 2 - timing.lead],
    is_double_acting: cylinder.rod_chamber is not none,
    crank: cylinder.crank,
    swept_volume: try Part.of(cylinder.swept_volume),
    clearance_volume: try Part.of(cylinder.clearance_volume),
    obliquity: cylinder.obliquity,
    port: try Throughput.of(cylinder.port),
    condensation: u64(cylinder.condensation),
    intake_per_steam: u64(cylinder.intake_per_steam),
    cutoff: timing.cutoff,
    release: timing.release,
    compression: timing.compression,
  }
}

type Index = Int where 0 <= it < max_cylinders
type Count = Int where 0 < it <= max_cylinders
type Side = Int where 0 <= it <= 1

pub type QuickCylinders {
  chest: Mass,
  exhaust: Mass,
  chest_volume: Volume,
  chest_gauge: Gauge,
  ceiling: Ceiling,
  pub readonly count: Count,
  pistons: [Piston; max_cylinders],
}

pub fn QuickCylinders.new(
  cylinders: [Cylinder],
  chest: Nanoliters,
  ledger: Ledger,
) -> QuickCylinders? {
  chest_volume = try Volume.of(chest)
  var pistons = [try Piston.new(cylinders[0], ledger); max_cylinders]
  var largest: Volume = chest_volume
  for index, each in cylinders {
    piston = try Piston.new(each, ledger)
    largest = max(largest, piston.clearance_volume + piston.swept_volume)
    pistons[index] = piston
  }

  QuickCylinders {
    chest: u64(ledger.held(:chest)),
    exhaust: u64(ledger.held(:exhaust)),
    chest_volume,
    chest_gauge: Gauge.new(chest_volume),
    ceiling: quick_steam.ceiling(largest),
    count: cylinders.size,
    pistons,
  }
}

inline fn QuickCylinders.chest_density(self) -> Density {
  trusted(@chest_gauge.read(@chest), @ceiling)
}

// Lets steam into the chest from the boiler, and returns how much.
pub inline fn QuickCylinders.feed(edit self, upstream: Density, throttle: Throughput) -> Flow {
  downstream = @chest_density()
  if upstream <= downstream { return 0 }

  drawn = quick_steam.throttled_flow(upstream, downstream, throttle, @chest_volume)
  @chest += drawn
  drawn
}

// Steps one of the cylinders, and returns its torque.
pub inline fn QuickCylinders.step(edit self, index: Index, flywheel: Angle) -> Torque {
  phase = within_turn(flywheel - @pistons[index].crank)
  (travel, leverage) = piston_motion(phase, @pistons[index].obliquity)
  push = if phase < turn / 2 {
    @go_out(index, 0, travel)
      - if @pistons[index].is_double_acting {
        @come_back(index, 1, phase, whole - travel)
      } else {
        open_air_pressure
      }
  } else {
    @come_back(index, 0, phase, travel)
      - if @pistons[index].is_double_acting {
        @go_out(index, 1, whole - travel)
      } else {
        open_air_pressure
      }
  }

  push * units.share(Int(@pistons[index].swept_volume), leverage) / 1_000_000
}

inline fn QuickCylinders.go_out(
  edit self,
  index: Index,
  side: Side,
  travel: units.Portion,
) -> Pressure {
  @breathe(index, side, travel, travel < @pistons[index].cutoff, travel < @pistons[index].release)
}

inline fn QuickCylinders.come_back(
  edit self,
  index: Index,
  side: Side,
  phase: Phase,
  travel: units.Portion,
) -> Pressure {
  @breathe(
    index,
    side,
    travel,
    phase >= @pistons[index].admission[side],
    travel < @pistons[index].compression,
  )
}

// Lets steam in or out of one end, and returns its absolute pressure in the middle of the step.
inline fn QuickCylinders.breathe(
  edit self,
  index: Index,
  side: Side,
  travel: units.Portion,
  is_open: Bool,
  is_shut: Bool,
) -> Pressure {
  volume = @pistons[index].clearance_volume + share(@pistons[index].swept_volume, u64(travel))
  gauge = Gauge.new(volume)
  before = @pistons[index].ends[side].steam
  var reading = gauge.read(before)
  if is_open {
    after = @admit(index, side, before, trusted(reading, @ceiling), volume)
    @pistons[index].ends[side].steam = after
    reading = gauge.read((before + after) / 2)
  } else if not is_shut {
    after = @release(index, side, before, reading, volume)
    @pistons[index].ends[side].steam = after
    reading = gauge.read((before + after) / 2)
  }

  quick_steam.pressure(trusted(reading, @ceiling))
}

// This and `release` return the steam that's then in that end.
inline fn QuickCylinders.admit(
  edit self,
  index: Index,
  side: Side,
  steam: Mass,
  inside: Density,
  volume: Volume,
) -> Mass {
  supply = @chest_density()
  port = @pistons[index].port
  if supply > inside and supply > open_air {
    room = share(volume, @pistons[index].intake_per_steam)
    admitted = quick_steam.flow(supply, inside, port, @leveling_volume(room))
    condensed = share(admitted, @pistons[index].condensation)
    @chest -= admitted
    @pistons[index].ends[side].condensate += condensed
    return steam + admitted - condensed
  }

  if supply == inside { return steam }
  amount =
    quick_steam.flow(max(supply, inside), min(supply, inside), port, @leveling_volume(volume))
  if supply > inside {
    @chest -= amount
    steam + amount
  } else {
    @chest += amount
    steam - amount
  }
}

inline fn QuickCylinders.leveling_volume(self, room: Room) -> Room {
  share(room, (@chest_volume << 20) / (@chest_volume + room))
}

inline fn QuickCylinders.release(
  edit self,
  index: Index,
  side: Side,
  steam: Mass,
  reading: u64,
  volume: Volume,
) -> Mass {
  if @pistons[index].ends[side].condensate > 0 {
    @exhaust += replace(edit @pistons[index].ends[side].condensate, 0)
  }

  port = @pistons[index].port
  if quick_steam.is_gentle(reading) {
    vented = quick_steam.vent_gently(reading, port, volume)
    @exhaust += vented
    return steam - vented
  }

  inside = trusted(reading, @ceiling)
  amount = quick_steam.flow(max(open_air, inside), min(open_air, inside), port, volume)
  if inside > open_air {
    @exhaust += amount
    steam - amount
  } else {
    sucked = min(amount, @exhaust)
    @exhaust -= sucked
    steam + sucked
  }
}

// Moves the water in the ledger that this began from to where it is now. It all goes by way of the
// chest, where just the right amount has to be left.
pub fn QuickCylinders.post(self, edit ledger: Ledger) {
  claim ledger.filled == old ledger.filled

  ledger.empty(:exhaust, :chest)
  for chamber in 0..2 * @count {
    ledger.empty(:steam(chamber), :chest)
    ledger.empty(:condensate(chamber), :chest)
  }

  ledger.move(:chest, :exhaust, Int(@exhaust))
  for chamber in 0..2 * @count {
    end = @pistons[chamber / 2].ends[chamber % 2]
    ledger.move(:chest, :steam(chamber), Int(end.steam))
    ledger.move(:chest, :condensate(chamber), Int(end.condensate))
  }

  if ledger.held(:chest) != Int(@chest) { panic("a cruise neither makes nor loses water") }
}
