// The chest and the cylinders of a toy's size, as a cruise steps them. They do just what
// `Cylinder.step` does, but keep their own water until the cruise ends.
import ./cylinder { Cylinder, piston_motion }
import ./engine { CylinderCount, max_cylinders }
import ./quick_steam {
  Ceiling, Density, Flow, Gauge, Pressure, Mass, OutOfRange, Portion, Room, Throughput, Volume,
  open_air, share, trusted,
}
import ./steam { open_air_pressure }
import ./tables { Bearing }
import ./units { Angle, Fraction, Nanoliters, Pascals, Phase, Torque, turn, whole, within_turn }
import ./water { ChamberIndex, Ledger }

data End { steam: Mass, condensate: Mass }

type Part = Volume where it < 1 << 26
type Multiple = u64 where it < 8 << 20

type Arm = Nanoliters where -(1 << 36) < it < 1 << 36

// One end of a cylinder, with the piston in some position.
data Space { travel: Fraction, volume: Volume, gauge: Gauge }

// All that follows from the crank's bearing. `arm` is the volume that's swept for each radian.
data Pose { bearing: Bearing, spaces: [Space; 2], arm: Arm }

data Shape { swept_volume: Part, clearance_volume: Part, obliquity: units.Portion }

inline fn Shape.pose(self, bearing: Bearing) -> Pose {
  (travel, leverage) = piston_motion(bearing, @obliquity)
  Pose {
    bearing,
    spaces: [@space(travel), @space(whole - travel)],
    arm: units.share(Int(@swept_volume), leverage),
  }
}

inline fn Shape.space(self, travel: units.Portion) -> Space {
  volume = @clearance_volume + share(@swept_volume, u64(travel))
  Space { travel, volume, gauge: Gauge.new(volume) }
}

// The arrays here have the head end, and then the rod end.
data Piston {
  ends: [End; 2],
  phase: Phase = 0,
  pose: Pose,
  shape: Shape,
  crank: Phase,
  is_double_acting: Bool,
  port: Throughput,
  condensation: Portion,
  intake_per_steam: Multiple,
  admission: [Angle; 2],  // the piston's phase when the lead begins
  cutoff: Fraction,
  release: Fraction,
  compression: Fraction,
}

fn End.new(ledger: Ledger, chamber: ChamberIndex) -> End {
  End {
    steam: u64(ledger.held(:steam(chamber))),
    condensate: u64(ledger.held(:condensate(chamber))),
  }
}

fn Piston.new(cylinder: Cylinder, ledger: Ledger) -> Piston? {
  timing = cylinder.timing
  shape = Shape {
    swept_volume: try Part.of(cylinder.swept_volume),
    clearance_volume: try Part.of(cylinder.clearance_volume),
    obliquity: cylinder.obliquity,
  }

  Piston {
    ends: [End.new(ledger, cylinder.head_chamber), End.new(ledger, cylinder.head_chamber + 1)],
    pose: shape.pose(Bearing.of(0)),
    shape,
    crank: cylinder.crank,
    is_double_acting: cylinder.rod_chamber is not none,
    port: try Throughput.of(cylinder.port),
    condensation: u64(cylinder.condensation),
    intake_per_steam: u64(cylinder.intake_per_steam),
    admission: [turn - timing.lead, turn / 2 - timing.lead],
    cutoff: timing.cutoff,
    release: timing.release,
    compression: timing.compression,
  }
}

type Index = Int where 0 <= it < max_cylinders
type Side = Int where 0 <= it <= 1

pub type QuickCylinders {
  chest: Mass,
  exhaust: Mass,
  chest_volume: Volume,
  chest_gauge: Gauge,
  ceiling: Ceiling,
  pub readonly count: CylinderCount,
  pistons: [Piston; max_cylinders],
}

pub fn QuickCylinders.new(
  cylinders: [Cylinder],
  chest: Nanoliters,
  ledger: Ledger,
) -> QuickCylinders? {
  chest_volume = try Volume.of(chest)
  var pistons = [try Piston.new(cylinders[0], ledger); max_cylinders]
  var largest: Volume = chest_volume
  for index, each in cylinders {
    piston = try Piston.new(each, ledger)
    largest = max(largest, piston.shape.clearance_volume + piston.shape.swept_volume)
    pistons[index] = piston
  }

  QuickCylinders {
    chest: u64(ledger.held(:chest)),
    exhaust: u64(ledger.held(:exhaust)),
    chest_volume,
    chest_gauge: Gauge.new(chest_volume),
    ceiling: quick_steam.ceiling(largest),
    count: cylinders.size,
    pistons,
  }
}

inline fn QuickCylinders.chest_density(self) -> Density {
  trusted(@chest_gauge.read(@chest), @ceiling)
}

// Lets steam into the chest from the boiler, and returns how much.
pub inline fn QuickCylinders.feed(edit self, upstream: Density, throttle: Throughput) -> Flow {
  downstream = @chest_density()
  if upstream <= downstream { return 0 }

  drawn = quick_steam.throttled_flow(upstream, downstream, throttle, @chest_volume)
  @chest += drawn
  drawn
}

// Steps every cylinder, and returns the torque. `known` is their count, or 0 to have them looped
// over.
//
// A step's pose depends on the last step's torque, which depends on the last pose, and the
// processor would spend much of its time waiting on that chain. So each pose is worked out a step
// early, for a guess at the flywheel's `next` angle. That nearly always has the same sine and
// cosine as the real one. If it doesn't, the pose is worked out again, so a bad guess only costs
// time.
pub inline fn QuickCylinders.step<known>(edit self, flywheel: Phase, next: Phase) -> Torque {
  count = @count
  for_each_index<known>(count, index => {
    phase = within_turn(flywheel - @pistons[index].crank)
    @pistons[index].phase = phase
    bearing = Bearing.of(phase)
    if bearing != @pistons[index].pose.bearing { @turn_to(index, bearing) }
  })

  var torque = 0
  for_each_index<known>(count, index => {
    torque += @push(index) * @pistons[index].pose.arm / 1_000_000
  })

  for_each_index<known>(count, index => @turn_to(index, Bearing.of(next - @pistons[index].crank)))
  torque
}

inline fn for_each_index<known>(count: CylinderCount, visit: fn(Index) fails OutOfRange) {
  if known >= 1 { visit(0) }
  if known == 2 { visit(1) }
  if known == 0 {
    for index in 0..count { visit(index) }
  }
}

inline fn QuickCylinders.turn_to(edit self, index: Index, bearing: Bearing) {
  @pistons[index].pose = @pistons[index].shape.pose(bearing)
}

// Lets steam in and out of a cylinder, and returns the difference in pressure across its piston.
inline fn QuickCylinders.push(edit self, index: Index) -> Pascals {
  if @pistons[index].phase < turn / 2 {
    head = @go_out(index, 0)
    head - if @pistons[index].is_double_acting { @come_back(index, 1) } else { open_air_pressure }
  } else {
    head = @come_back(index, 0)
    head - if @pistons[index].is_double_acting { @go_out(index, 1) } else { open_air_pressure }
  }
}

inline fn QuickCylinders.go_out(edit self, index: Index, side: Side) -> Pressure {
  travel = @pistons[index].pose.spaces[side].travel
  @breathe(index, side, travel < @pistons[index].cutoff, travel < @pistons[index].release)
}

inline fn QuickCylinders.come_back(edit self, index: Index, side: Side) -> Pressure {
  travel = @pistons[index].pose.spaces[side].travel
  @breathe(
    index,
    side,
    @pistons[index].phase >= @pistons[index].admission[side],
    travel < @pistons[index].compression,
  )
}

// Lets steam in or out of one end, and returns its absolute pressure in the middle of the step.
inline fn QuickCylinders.breathe(
  edit self,
  index: Index,
  side: Side,
  is_open: Bool,
  is_shut: Bool,
) -> Pressure {
  volume = @pistons[index].pose.spaces[side].volume
  gauge = @pistons[index].pose.spaces[side].gauge
  before = @pistons[index].ends[side].steam
  var reading = gauge.read(before)
  if is_open {
    after = @admit(index, side, before, trusted(reading, @ceiling), volume)
    @pistons[index].ends[side].steam = after
    reading = gauge.read((before + after) / 2)
  } else if not is_shut {
    after = @release(index, side, before, reading, volume)
    @pistons[index].ends[side].steam = after
    reading = gauge.read((before + after) / 2)
  }

  quick_steam.pressure(trusted(reading, @ceiling))
}

// This and `release` return the steam that's then in that end.
inline fn QuickCylinders.admit(
  edit self,
  index: Index,
  side: Side,
  steam: Mass,
  inside: Density,
  volume: Volume,
) -> Mass {
  supply = @chest_density()
  port = @pistons[index].port
  if supply > inside and supply > open_air {
    room = share(volume, @pistons[index].intake_per_steam)
    admitted = quick_steam.flow(supply, inside, port, @leveling_volume(room))
    condensed = share(admitted, @pistons[index].condensation)
    @chest -= admitted
    @pistons[index].ends[side].condensate += condensed
    return steam + admitted - condensed
  }

  if supply == inside { return steam }
  amount =
    quick_steam.flow(max(supply, inside), min(supply, inside), port, @leveling_volume(volume))
  if supply > inside {
    @chest -= amount
    steam + amount
  } else {
    @chest += amount
    steam - amount
  }
}

inline fn QuickCylinders.leveling_volume(self, room: Room) -> Room {
  share(room, (@chest_volume << 20) / (@chest_volume + room))
}

inline fn QuickCylinders.release(
  edit self,
  index: Index,
  side: Side,
  steam: Mass,
  reading: u64,
  volume: Volume,
) -> Mass {
  if @pistons[index].ends[side].condensate > 0 {
    @exhaust += replace(edit @pistons[index].ends[side].condensate, 0)
  }

  port = @pistons[index].port
  if quick_steam.is_gentle(reading) {
    vented = quick_steam.vent_gently(reading, port, volume)
    @exhaust += vented
    return steam - vented
  }

  inside = trusted(reading, @ceiling)
  amount = quick_steam.flow(max(open_air, inside), min(open_air, inside), port, volume)
  if inside > open_air {
    @exhaust += amount
    steam - amount
  } else {
    sucked = min(amount, @exhaust)
    @exhaust -= sucked
    steam + sucked
  }
}

// Moves the water in the ledger that this began from to where it is now. It all goes by way of the
// chest, where just the right amount has to be left.
pub fn QuickCylinders.post(self, edit ledger: Ledger) {
  claim ledger.filled == old ledger.filled

  ledger.empty(:exhaust, :chest)
  for chamber in 0..2 * @count {
    ledger.empty(:steam(chamber), :chest)
    ledger.empty(:condensate(chamber), :chest)
  }

  ledger.move(:chest, :exhaust, Int(@exhaust))
  for chamber in 0..2 * @count {
    end = @pistons[chamber / 2].ends[chamber % 2]
    ledger.move(:chest, :steam(chamber), Int(end.steam))
    ledger.move(:chest, :condensate(chamber), Int(end.condensate))
  }

  if ledger.held(:chest) != Int(@chest) { panic("a cruise neither makes nor loses water") }
}
