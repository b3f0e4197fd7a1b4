// The chest and the cylinders of a toy's size, as a cruise steps them. They do just what
// `Cylinder.step` does, but keep their own water until the cruise ends.
part proofs/quick_cylinders

import ./cylinder { Cylinder, piston_motion }
import ./engine { CylinderCount, CylinderRow, max_cylinders }
import ./quick_steam {
  Ceiling, Density, Flow, Gauge, Pressure, Mass, OutOfRange, Portion, Room, Throughput, Volume,
  open_air, share, trusted,
}
import ./steam { open_air_pressure }
import ./tables { Bearing }
import ./units { Angle, Fraction, Nanoliters, Pascals, Phase, Torque, turn, whole, within_turn }
import ./water { ChamberIndex, Ledger, max_chambers }

data End { steam: Mass, condensate: Mass }

type Part = Volume where it < 1 << 26
type Multiple = u64 where it < 8 << 20

type Arm = Nanoliters where -(1 << 36) < it < 1 << 36

// One end of a cylinder, with the piston in some position.
data Space { travel: Fraction, volume: Volume, gauge: Gauge }

// All that follows from the crank's bearing. `arm` is the volume that's swept for each radian.
data Pose { bearing: Bearing, spaces: [Space; 2], arm: Arm }

data Shape { swept_volume: Part, clearance_volume: Part, obliquity: units.Portion }

inline fn Shape.pose(self, bearing: Bearing) -> Pose {
  (travel, leverage) = piston_motion(bearing, @obliquity)
  Pose {
    bearing,
    spaces: [@space(travel), @space(whole - travel)],
    arm: units.share(Int(@swept_volume), leverage),
  }
}

inline fn Shape.space(self, travel: units.Portion) -> Space {
  volume = @clearance_volume + share(@swept_volume, u64(travel))
  Space { travel, volume, gauge: Gauge.new(volume) }
}

// The arrays here have the head end, and then the rod end.
data Piston {
  ends: [End; 2],
  phase: Phase = 0,
  pose: Pose,
  shape: Shape,
  crank: Phase,
  is_double_acting: Bool,
  port: Throughput,
  condensation: Portion,
  intake_per_steam: Multiple,
  admission: [Angle; 2],  // the piston's phase when the lead begins
  cutoff: Fraction,
  release: Fraction,
  compression: Fraction,
}

fn End.new(ledger: Ledger, chamber: ChamberIndex) -> End {
  End {
    steam: u64(ledger.held(:steam(chamber))),
    condensate: u64(ledger.held(:condensate(chamber))),
  }
}

fn Piston.new(cylinder: Cylinder, index: Index, ledger: Ledger) -> Piston? {
  claim if result is some(made) {
    made.stands_for(cylinder) and made.is_posed() and made.matches(ledger, index)
  }

  timing = cylinder.timing
  shape = Shape {
    swept_volume: try Part.of(cylinder.swept_volume),
    clearance_volume: try Part.of(cylinder.clearance_volume),
    obliquity: cylinder.obliquity,
  }

  Piston {
    ends: [End.new(ledger, 2 * index), End.new(ledger, 2 * index + 1)],
    pose: shape.pose(Bearing.of(0)),
    shape,
    crank: cylinder.crank,
    is_double_acting: cylinder.rod_chamber is not none,
    port: try Throughput.of(cylinder.port),
    condensation: u64(cylinder.condensation),
    intake_per_steam: u64(cylinder.intake_per_steam),
    admission: [turn - timing.lead, turn / 2 - timing.lead],
    cutoff: timing.cutoff,
    release: timing.release,
    compression: timing.compression,
  }
}

spec fn Piston.water(self) -> Int {
  @ends[0].steam + @ends[0].condensate + @ends[1].steam + @ends[1].condensate
}

type Index = Int where 0 <= it < max_cylinders
type Side = Int where 0 <= it <= 1

pub type QuickCylinders {
  chest: Mass,
  exhaust: Mass,
  chest_volume: Volume,
  chest_gauge: Gauge,
  ceiling: Ceiling,
  pub readonly count: CylinderCount,
  pistons: [Piston; max_cylinders],
}

// All the water that it keeps.
pub spec fn QuickCylinders.water(self) -> Int {
  @chest + @exhaust + @pistons[..@count].sum(piston => piston.water())
}

spec fn End.matches(self, ledger: Ledger, chamber: ChamberIndex) -> Bool {
  @steam == ledger.chamber(chamber).0 and @condensate == ledger.chamber(chamber).1
}

spec fn Piston.matches(self, ledger: Ledger, index: Index) -> Bool {
  @ends[0].matches(ledger, 2 * index) and @ends[1].matches(ledger, 2 * index + 1)
}

// Whether the ledger has just what this does, in each vessel.
pub spec fn QuickCylinders.matches(self, ledger: Ledger) -> Bool {
  @chest == ledger.held(:chest)
    and @exhaust == ledger.held(:exhaust)
    and every index in 0..@count { @pistons[index].matches(ledger, index) }
}

// Whether its chest is this large, and has a gauge that can be trusted.
pub spec fn QuickCylinders.is_behind(self, chest: Int) -> Bool {
  @chest_volume == chest
    and @chest_gauge.is_for(chest)
    and quick_steam.is_ceiling_for(@ceiling, chest)
}

// Whether it has the sizes of these cylinders.
pub spec fn QuickCylinders.stands_for(self, row: [Cylinder]) -> Bool {
  @count <= row.size and @is_posed() and every index in 0..@count { @models(index, row[index]) }
}

// Whether stepping that many of the engine's own cylinders would leave the same water in each
// vessel, and give this torque.
pub spec fn QuickCylinders.agrees(
  self,
  before: QuickCylinders,
  flywheel: Phase,
  count: Int,
  torque: Int,
) -> Bool {
  every row: CylinderRow, ledger: Ledger {
    if before.stands_for(row)
        and before.matches(ledger)
        and cylinder.pushed_in_turn(row, ledger, flywheel, count) is some((after, total)) {
      @matches(after) and torque == total
    }
  }
}

pub fn QuickCylinders.new(
  cylinders: [Cylinder],
  chest: Nanoliters,
  ledger: Ledger,
) -> QuickCylinders? {
  proved require engine.are_placed(cylinders, cylinders.size, chest)
  claim if result is some(made) { made.stands_for(cylinders) and made.is_behind(chest) }
  claim if result is some(made) {
    made.count == cylinders.size
      and made.matches(ledger)
      and made.water() == ledger.past_throttle(made.count)
  }

  chest_volume = try Volume.of(chest)
  var pistons = [try Piston.new(cylinders[0], 0, ledger); max_cylinders]
  var largest: Volume = chest_volume
  for index, each in cylinders {
    invariant largest >= chest_volume
    invariant every done in 0..index {
      pistons[done].stands_for(cylinders[done])
        and pistons[done].is_posed()
        and pistons[done].shape.clearance_volume + pistons[done].shape.swept_volume <= largest
    }

    invariant pistons[..index].sum(piston => piston.water()) == ledger.in_cylinders(index)

    piston = try Piston.new(each, index, ledger)
    largest = max(largest, piston.shape.clearance_volume + piston.shape.swept_volume)
    pistons[index] = piston
  }

  prove every volume in 0..=largest {
    quick_steam.is_ceiling_for(quick_steam.ceiling(largest), volume)
  }

  QuickCylinders {
    chest: u64(ledger.held(:chest)),
    exhaust: u64(ledger.held(:exhaust)),
    chest_volume,
    chest_gauge: Gauge.new(chest_volume),
    ceiling: quick_steam.ceiling(largest),
    count: cylinders.size,
    pistons,
  }
}

inline fn QuickCylinders.chest_density(self) -> Density {
  claim if succeeds and @is_behind(@chest_volume) { result == @chest * 1000 / @chest_volume }

  proof if @is_behind(@chest_volume) {
    quick_steam.reads_exactly(@chest_gauge, @chest, @chest_volume, @ceiling)
  }

  trusted(@chest_gauge.read(@chest), @ceiling)
}

// Lets steam into the chest from the boiler, and returns how much.
pub inline fn QuickCylinders.feed(edit self, upstream: Density, throttle: Throughput) -> Flow {
  claim if succeeds {
    self == QuickCylinders { ..old self, chest: @chest } and @chest == old @chest + result
  }

  claim if succeeds { @water() == (old self).water() + result }

  downstream = @chest_density()
  if upstream <= downstream { return 0 }

  drawn = quick_steam.throttled_flow(upstream, downstream, throttle, @chest_volume)
  @chest += drawn
  drawn
}

// Steps every cylinder, and returns the torque. `known` is their count, or 0 to have them looped
// over.
//
// A step's pose depends on the last step's torque, which depends on the last pose, and the
// processor would spend much of its time waiting on that chain. So each pose is worked out a step
// early, for a guess at the flywheel's `next` angle. That nearly always has the same sine and
// cosine as the real one. If it doesn't, the pose is worked out again, so a bad guess only costs
// time.
pub inline fn QuickCylinders.step<known>(edit self, flywheel: Phase, next: Phase) -> Torque {
  proved require known == 0 or known == @count, @is_posed()
  claim if succeeds { @agrees(old self, flywheel, @count, result) }
  claim if succeeds { @is_built_like(old self) and @is_posed() }
  claim if succeeds { @water() == (old self).water() }

  count = @count
  for_each_index<known>(count, index => {
    invariant @is_built_like(old self) and @has_water_of(old self) and @is_posed()
    invariant every done in 0..index { @pistons[done].is_turned_to(flywheel) }

    phase = within_turn(flywheel - @pistons[index].crank)
    @pistons[index].phase = phase
    bearing = Bearing.of(phase)
    if bearing != @pistons[index].pose.bearing { @turn_to(index, bearing) }
  })

  var torque = 0
  for_each_index<known>(count, index => {
    invariant @is_built_like(old self) and @is_posed()
    invariant every at in 0..count { @pistons[at].is_turned_to(flywheel) }
    invariant @agrees(old self, flywheel, index, torque)

    spec before = self
    spec earlier = torque
    torque += @push(index) * @pistons[index].pose.arm / 1_000_000
    proof goes_on_agreeing(old self, before, flywheel, index, earlier)
  })

  spec pushed = self
  for_each_index<known>(count, index => {
    invariant @is_built_like(old self) and @has_water_of(pushed) and @is_posed()

    @turn_to(index, Bearing.of(next - @pistons[index].crank))
  })

  torque
}

inline fn for_each_index<known>(count: CylinderCount, visit: fn(Int) fails OutOfRange) {
  if known >= 1 { visit(0) }
  if known == 2 { visit(1) }
  if known == 0 {
    for index in 0..count { visit(index) }
  }
}

inline fn QuickCylinders.turn_to(edit self, index: Index, bearing: Bearing) {
  claim @pistons[index].is_posed(), @pistons[index].pose.bearing == bearing
  claim @water() == (old self).water()

  @pistons[index].pose = @pistons[index].shape.pose(bearing)
}

// Lets steam in and out of a cylinder, and returns the difference in pressure across its piston.
inline fn QuickCylinders.push(edit self, index: Index) -> Pascals {
  proved require index < @count
  claim if succeeds {
    @has_pushed(old self, index, result) and @has_parts_of(old self, index)
  }

  claim if succeeds { @water() == (old self).water() }

  if @pistons[index].phase < turn / 2 {
    head = @go_out(index, 0)
    head - if @pistons[index].is_double_acting { @come_back(index, 1) } else { open_air_pressure }
  } else {
    head = @come_back(index, 0)
    head - if @pistons[index].is_double_acting { @go_out(index, 1) } else { open_air_pressure }
  }
}

inline fn QuickCylinders.go_out(edit self, index: Index, side: Side) -> Pressure {
  proved require index < @count
  claim if succeeds { @water() == (old self).water() }

  travel = @pistons[index].pose.spaces[side].travel
  @breathe(index, side, travel < @pistons[index].cutoff, travel < @pistons[index].release)
}

inline fn QuickCylinders.come_back(edit self, index: Index, side: Side) -> Pressure {
  proved require index < @count
  claim if succeeds { @water() == (old self).water() }

  travel = @pistons[index].pose.spaces[side].travel
  @breathe(
    index,
    side,
    @pistons[index].phase >= @pistons[index].admission[side],
    travel < @pistons[index].compression,
  )
}

// Lets steam in or out of one end, and returns its absolute pressure in the middle of the step.
inline fn QuickCylinders.breathe(
  edit self,
  index: Index,
  side: Side,
  is_open: Bool,
  is_shut: Bool,
) -> Pressure {
  proved require index < @count
  claim if succeeds { @has_parts_of(old self, index) }
  claim if succeeds { @water() == (old self).water() }

  volume = @pistons[index].pose.spaces[side].volume
  gauge = @pistons[index].pose.spaces[side].gauge
  before = @pistons[index].ends[side].steam
  var reading = gauge.read(before)
  if is_open {
    after = @admit(index, side, before, trusted(reading, @ceiling), volume)
    @pistons[index].ends[side].steam = after
    reading = gauge.read((before + after) / 2)
  } else if not is_shut {
    after = @release(index, side, before, reading, volume)
    @pistons[index].ends[side].steam = after
    reading = gauge.read((before + after) / 2)
  }

  quick_steam.pressure(trusted(reading, @ceiling))
}

// This and `release` return the steam that's then in that end.
inline fn QuickCylinders.admit(
  edit self,
  index: Index,
  side: Side,
  steam: Mass,
  inside: Density,
  volume: Volume,
) -> Mass {
  supply = @chest_density()
  port = @pistons[index].port
  if supply > inside and supply > open_air {
    room = share(volume, @pistons[index].intake_per_steam)
    admitted = quick_steam.flow(supply, inside, port, @leveling_volume(room))
    condensed = share(admitted, @pistons[index].condensation)
    @chest -= admitted
    @pistons[index].ends[side].condensate += condensed
    return steam + admitted - condensed
  }

  if supply == inside { return steam }
  amount =
    quick_steam.flow(max(supply, inside), min(supply, inside), port, @leveling_volume(volume))
  if supply > inside {
    @chest -= amount
    steam + amount
  } else {
    @chest += amount
    steam - amount
  }
}

inline fn QuickCylinders.leveling_volume(self, room: Room) -> Room {
  claim result <= room, result <= @chest_volume

  share(room, (@chest_volume << 20) / (@chest_volume + room))
}

inline fn QuickCylinders.release(
  edit self,
  index: Index,
  side: Side,
  steam: Mass,
  reading: u64,
  volume: Volume,
) -> Mass {
  if @pistons[index].ends[side].condensate > 0 {
    @exhaust += replace(edit @pistons[index].ends[side].condensate, 0)
  }

  port = @pistons[index].port
  if quick_steam.is_gentle(reading) {
    vented = quick_steam.vent_gently(reading, port, volume)
    @exhaust += vented
    return steam - vented
  }

  inside = trusted(reading, @ceiling)
  amount = quick_steam.flow(max(open_air, inside), min(open_air, inside), port, volume)
  if inside > open_air {
    @exhaust += amount
    steam - amount
  } else {
    sucked = min(amount, @exhaust)
    @exhaust -= sucked
    steam + sucked
  }
}

// Moves the water in the ledger that this began from to where it is now. It all goes by way of the
// chest, where just the right amount is left.
pub fn QuickCylinders.post(self, edit ledger: Ledger) {
  proved require @water() == ledger.past_throttle(@count)
  claim never panics
  claim @matches(ledger), ledger.has_boiler_of(old ledger)

  ledger.empty(:exhaust, :chest)
  for index in 0..@count {
    invariant ledger.held(:chest) == (old ledger).past_throttle(index)
    invariant ledger.held(:exhaust) == 0 and ledger.has_boiler_of(old ledger)
    invariant every chamber in 0..2 * index { ledger.chamber(chamber) == (0, 0) }
    invariant every chamber in 2 * index..max_chambers {
      ledger.chamber(chamber) == (old ledger).chamber(chamber)
    }

    drain(edit ledger, 2 * index)
    drain(edit ledger, 2 * index + 1)
  }

  ledger.move(:chest, :exhaust, Int(@exhaust))
  for index, piston in @pistons[..@count] {
    invariant ledger.held(:chest) == @chest + @pistons[index..@count].sum(each => each.water())
    invariant ledger.held(:exhaust) == @exhaust and ledger.has_boiler_of(old ledger)
    invariant every done in 0..index { @pistons[done].matches(ledger, done) }
    invariant every chamber in 2 * index..2 * @count { ledger.chamber(chamber) == (0, 0) }

    prove ledger.held(:chest) >= piston.water()
    piston.ends[0].fill(edit ledger, 2 * index)
    piston.ends[1].fill(edit ledger, 2 * index + 1)
  }
}

// Whether the ledgers differ only in the chest and this chamber.
spec fn differ_only_in(chamber: Int, a: Ledger, b: Ledger) -> Bool {
  a.has_boiler_of(b) and a.held(:exhaust) == b.held(:exhaust) and every other in 0..max_chambers {
    if other != chamber { a.chamber(other) == b.chamber(other) }
  }
}

fn drain(edit ledger: Ledger, chamber: ChamberIndex) {
  claim never panics
  claim ledger.chamber(chamber) == (0, 0), differ_only_in(chamber, ledger, old ledger)
  claim ledger.held(:chest)
    == (old ledger).held(:chest) + (old ledger).chamber(chamber).0 + (old ledger).chamber(chamber).1

  ledger.empty(:steam(chamber), :chest)
  ledger.empty(:condensate(chamber), :chest)
}

fn End.fill(self, edit ledger: Ledger, chamber: ChamberIndex) {
  proved require ledger.chamber(chamber) == (0, 0), ledger.held(:chest) >= @steam + @condensate
  claim never panics
  claim @matches(ledger, chamber), differ_only_in(chamber, ledger, old ledger)
  claim ledger.held(:chest) == (old ledger).held(:chest) - @steam - @condensate

  ledger.move(:chest, :steam(chamber), Int(@steam))
  ledger.move(:chest, :condensate(chamber), Int(@condensate))
}
