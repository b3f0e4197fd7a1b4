// Why a cruise's cylinders do just what the engine's do. Nothing here runs. Each lemma sets a quick
// function beside the general one, by way of wrappers that return what those leave.
part of quick_cylinders

spec fn Piston.stands_for(self, general: Cylinder) -> Bool {
  timing = general.timing
  @shape.swept_volume == general.swept_volume
    and @shape.clearance_volume == general.clearance_volume
    and @shape.obliquity == general.obliquity
    and @crank == general.crank
    and @is_double_acting == (general.rod_chamber is not none)
    and @port == general.port
    and @condensation == general.condensation
    and @intake_per_steam == general.intake_per_steam
    and @admission[0] == turn - timing.lead
    and @admission[1] == turn / 2 - timing.lead
    and @cutoff == timing.cutoff
    and @release == timing.release
    and @compression == timing.compression
}

// Whether the piston at this position has that cylinder's sizes, and its gauges can be trusted.
spec fn QuickCylinders.models(self, index: Index, general: Cylinder) -> Bool {
  piston = @pistons[index]
  index < @count
    and piston.stands_for(general)
    and general.is_placed(index, @chest_volume)
    and @is_behind(@chest_volume)
    and quick_steam.is_ceiling_for(
      @ceiling,
      piston.shape.clearance_volume + piston.shape.swept_volume,
    )
}

// Whether all that differs is the water, in the chest, the exhaust and the piston at this position.
spec fn QuickCylinders.has_parts_of(self, other: QuickCylinders, index: Index) -> Bool {
  self == QuickCylinders { ..other, chest: @chest, exhaust: @exhaust, pistons: @pistons }
    and @pistons[index] == Piston { ..other.pistons[index], ends: @pistons[index].ends }
    and every at in 0..max_cylinders { at == index or @pistons[at] == other.pistons[at] }
}

fn QuickCylinders.admitted(
  take self,
  index: Index,
  side: Side,
  inside: Density,
  volume: Volume,
) -> QuickCylinders? {
  after = @admit(index, side, @pistons[index].ends[side].steam, inside, volume) catch _ {
    return none
  }

  @pistons[index].ends[side].steam = after
  self
}

fn QuickCylinders.released(
  take self,
  index: Index,
  side: Side,
  reading: u64,
  volume: Volume,
) -> QuickCylinders? {
  after = @release(index, side, @pistons[index].ends[side].steam, reading, volume) catch _ {
    return none
  }

  @pistons[index].ends[side].steam = after
  self
}

proof fn levels_the_same(quick: QuickCylinders, general: Cylinder, index: Index, room: Room) {
  require quick.models(index, general)
  claim quick.leveling_volume(room) == general.leveling_volume(Int(room))
}

proof fn admits_the_same(
  quick: QuickCylinders,
  general: Cylinder,
  ledger: Ledger,
  index: Index,
  side: Side,
  inside: Density,
  volume: Volume,
) {
  require quick.models(index, general), quick.matches(ledger)
  require inside == quick.pistons[index].ends[side].steam * 1000 / volume
  claim if quick.admitted(index, side, inside, volume) returns some(x)
      and cylinder.admitted(general, ledger, 2 * index + side, Int(volume)) returns some(y) {
    x.matches(y) and x.has_parts_of(quick, index)
  }

  quick_steam.reads_exactly(quick.chest_gauge, quick.chest, quick.chest_volume, quick.ceiling)
  prove quick_steam.share(volume, quick.pistons[index].intake_per_steam)
    == units.share(Int(volume), general.intake_per_steam)
  levels_the_same(quick, general, index, volume)
  levels_the_same(
    quick,
    general,
    index,
    quick_steam.share(volume, quick.pistons[index].intake_per_steam),
  )
  prove quick.pistons[index].ends[side].matches(ledger, 2 * index + side)
  if quick.admitted(index, side, inside, volume) returns some(x)
      and cylinder.admitted(general, ledger, 2 * index + side, Int(volume)) returns some(y) {
    prove x.has_parts_of(quick, index)
    prove x.exhaust == quick.exhaust
      and x.pistons[index].ends[1 - side] == quick.pistons[index].ends[1 - side]
    prove differ_only_in(2 * index + side, y, ledger)
    prove x.chest == y.held(:chest)
    prove x.pistons[index].ends[side].matches(y, 2 * index + side)
  }
}

proof fn releases_the_same(
  quick: QuickCylinders,
  general: Cylinder,
  ledger: Ledger,
  index: Index,
  side: Side,
  reading: u64,
  volume: Volume,
) {
  require quick.models(index, general), quick.matches(ledger)
  require reading >= quick.ceiling
    or reading == quick.pistons[index].ends[side].steam * 1000 / volume
  claim if quick.released(index, side, reading, volume) returns some(x)
      and cylinder.released(general, ledger, 2 * index + side, Int(volume)) returns some(y) {
    x.matches(y) and x.has_parts_of(quick, index)
  }

  prove quick.pistons[index].ends[side].matches(ledger, 2 * index + side)
}

spec fn Shape.has_space(self, space: Space, travel: Int) -> Bool {
  0 <= travel <= whole
    and space.travel == travel
    and space.volume == @clearance_volume + ((@swept_volume * travel) >> 20)
    and space.gauge.is_for(space.volume)
}

// Whether its pose is the right one for its own bearing.
spec fn Piston.is_posed(self) -> Bool {
  cylinder.motion(@pose.bearing, @shape.obliquity) is some((travel, leverage))
    and @shape.has_space(@pose.spaces[0], travel)
    and @shape.has_space(@pose.spaces[1], whole - travel)
    and @pose.arm == (@shape.swept_volume * leverage) >> 20
}

spec fn Piston.is_turned_to(self, flywheel: Phase) -> Bool {
  @phase == (flywheel - @crank).floor_mod(turn) and @pose.bearing == Bearing.of(@phase)
}

fn QuickCylinders.breathed(
  take self,
  index: Index,
  side: Side,
  is_open: Bool,
  is_shut: Bool,
) -> (QuickCylinders, Pascals)? {
  proved require index < @count

  pressure = @breathe(index, side, is_open, is_shut) catch _ { return none }
  (self, pressure)
}

fn QuickCylinders.pushed(take self, index: Index) -> (QuickCylinders, Pascals)? {
  proved require index < @count

  pressure = @push(index) catch _ { return none }
  (self, pressure)
}

// Whether that end is open to the steam, and if not, whether it's shut to the exhaust too.
spec fn Piston.valve(self, side: Side) -> (Bool, Bool) {
  travel = @pose.spaces[side].travel
  if (@phase < turn / 2) == (side == 0) {
    (travel < @cutoff, travel < @release)
  } else {
    (@phase >= @admission[side], travel < @compression)
  }
}

// Whether the working ends breathed in turn, and `push` is the difference in their pressures.
spec fn QuickCylinders.has_pushed(self, before: QuickCylinders, index: Index, push: Int) -> Bool {
  require index < before.count

  (is_open, is_shut) = before.pistons[index].valve(0)
  (halfway, head) = before.breathed(index, 0, is_open, is_shut) else return false
  if not halfway.pistons[index].is_double_acting {
    return self == halfway and push == head - open_air_pressure
  }

  (rod_is_open, rod_is_shut) = before.pistons[index].valve(1)
  index < halfway.count
    and halfway.breathed(index, 1, rod_is_open, rod_is_shut) is some((after, rod))
    and self == after
    and push == head - rod
}

proof fn breathes_the_same(
  quick: QuickCylinders,
  general: Cylinder,
  ledger: Ledger,
  index: Index,
  side: Side,
  is_open: Bool,
  is_shut: Bool,
  phase: Angle,
  travel: Fraction,
) {
  require quick.models(index, general), quick.matches(ledger)
  require quick.pistons[index].shape.has_space(quick.pistons[index].pose.spaces[side], travel)
  require general.timing.port(phase, travel)
    == if is_open { :steam } else if is_shut { :shut } else { :exhaust }
  claim if quick.breathed(index, side, is_open, is_shut) returns some(x)
      and cylinder.breathed(general, ledger, 2 * index + side, phase, travel) returns some(y) {
    x.0.matches(y.0) and x.0.has_parts_of(quick, index) and x.1 == y.1.pressure + open_air_pressure
  }

  piston = quick.pistons[index]
  space = piston.pose.spaces[side]
  before = piston.ends[side].steam
  prove piston.ends[side].matches(ledger, 2 * index + side)
  quick_steam.suits_smaller(
    quick.ceiling,
    piston.shape.clearance_volume + piston.shape.swept_volume,
    space.volume,
  )
  quick_steam.reads_exactly(space.gauge, before, space.volume, quick.ceiling)
  reading = space.gauge.read(before)
  if reading < quick.ceiling {
    admits_the_same(quick, general, ledger, index, side, reading, space.volume)
  }

  releases_the_same(quick, general, ledger, index, side, reading, space.volume)
  if quick.breathed(index, side, is_open, is_shut) returns some(x) {
    quick_steam.reads_exactly(
      space.gauge,
      u64((before + x.0.pistons[index].ends[side].steam) / 2),
      space.volume,
      quick.ceiling,
    )
    if cylinder.breathed(general, ledger, 2 * index + side, phase, travel) returns some(y) {
      prove x.0.matches(y.0)
      prove x.0.pistons[index].ends[side].matches(y.0, 2 * index + side)
    }
  }
}

proof fn pushes_the_same(
  quick: QuickCylinders,
  general: Cylinder,
  ledger: Ledger,
  index: Index,
  flywheel: Phase,
) {
  require quick.models(index, general), quick.matches(ledger)
  require quick.pistons[index].is_posed(), quick.pistons[index].is_turned_to(flywheel)
  claim if quick.pushed(index) returns some(x)
      and cylinder.pushed(general, ledger, flywheel) returns some(y) {
    x.0.matches(y.1)
      and x.0.has_parts_of(quick, index)
      and x.1 * quick.pistons[index].pose.arm / 1_000_000 == y.2
  }

  phase = quick.pistons[index].phase
  travel = quick.pistons[index].pose.spaces[0].travel
  (is_open, is_shut) = quick.pistons[index].valve(0)
  breathes_the_same(quick, general, ledger, index, 0, is_open, is_shut, phase, travel)
  if quick.breathed(index, 0, is_open, is_shut) returns some(x)
      and cylinder.breathed(general, ledger, 2 * index, phase, travel) returns some(y) {
    (rod_is_open, rod_is_shut) = quick.pistons[index].valve(1)
    breathes_the_same(
      x.0,
      general.with_head_end(y.1),
      y.0,
      index,
      1,
      rod_is_open,
      rod_is_shut,
      within_turn(phase + turn / 2),
      whole - travel,
    )
  }

  if quick.pushed(index) returns some(x)
      and cylinder.pushed(general, ledger, flywheel) returns some(y) {
    prove phase == within_turn(flywheel - general.crank)
    prove x.0.has_pushed(quick, index, x.1)
    prove y.0.has_pushed(general, ledger, y.1, flywheel, y.2)
    prove y.0.head_end.travel == travel
    prove x.1 == y.0.head_end.pressure - y.0.rod_end.pressure
    prove cylinder.motion(Bearing.of(phase), general.obliquity) is not none
    if cylinder.motion(Bearing.of(phase), general.obliquity) returns some((_, leverage)) {
      arm = (general.swept_volume * leverage) >> 20
      push = y.0.head_end.pressure - y.0.rod_end.pressure
      prove quick.pistons[index].pose.arm == arm
      prove y.2 == push * arm / 1_000_000
      prove x.1 * quick.pistons[index].pose.arm == push * arm
    }
  }
}

// Whether only the water and the pistons' positions differ.
pub spec fn QuickCylinders.is_built_like(self, other: QuickCylinders) -> Bool {
  self == QuickCylinders { ..other, chest: @chest, exhaust: @exhaust, pistons: @pistons }
    and every at in 0..@count {
      @pistons[at] == Piston {
        ..other.pistons[at],
        ends: @pistons[at].ends,
        phase: @pistons[at].phase,
        pose: @pistons[at].pose,
      }
    }
}

spec fn QuickCylinders.has_water_of(self, other: QuickCylinders) -> Bool {
  @chest == other.chest
    and @exhaust == other.exhaust
    and every at in 0..@count { @pistons[at].ends == other.pistons[at].ends }
}

pub spec fn QuickCylinders.is_posed(self) -> Bool {
  every at in 0..@count { @pistons[at].is_posed() }
}

proof fn goes_on_agreeing(
  first: QuickCylinders,
  now: QuickCylinders,
  flywheel: Phase,
  index: Index,
  torque: Int,
) {
  require now.is_built_like(first),
    now.is_posed(),
    index < now.count,
    now.pistons[index].is_turned_to(flywheel)
  require now.agrees(first, flywheel, index, torque)
  claim if now.pushed(index) returns some((next, push)) {
    next.agrees(first, flywheel, index + 1, torque + push * now.pistons[index].pose.arm / 1_000_000)
  }

  if now.pushed(index) returns some((next, push)) {
    prove every row: CylinderRow, ledger: Ledger {
      if first.stands_for(row)
          and first.matches(ledger)
          and cylinder.pushed_in_turn(row, ledger, flywheel, index + 1) is some((after, total)) {
        next.matches(after) and torque + push * now.pistons[index].pose.arm / 1_000_000 == total
      }
    } by {
      if first.stands_for(row)
          and first.matches(ledger)
          and cylinder.pushed_in_turn(row, ledger, flywheel, index) is some((before, _)) {
        pushes_the_same(now, row[index], before, index, flywheel)
      }
    }
  }
}

// No sum overflows as a cruise moves steam in or out of an end, and no vessel gives up more than it
// holds. What it requires is what every step keeps.
pub fn breathing_never_panics(
  quick: QuickCylinders,
  general: Cylinder,
  index: Index,
  side: Side,
  is_open: Bool,
  is_shut: Bool,
) {
  proved require quick.models(index, general), quick.is_posed(), quick.water() <= Int.max_value()
  claim never panics

  spec piston = quick.pistons[index]
  spec space = piston.pose.spaces[side]
  prove quick.chest + quick.exhaust + piston.water() <= quick.water()
  proof quick_steam.suits_smaller(
    quick.ceiling,
    piston.shape.clearance_volume + piston.shape.swept_volume,
    space.volume,
  )
  proof quick_steam.reads_exactly(space.gauge, piston.ends[side].steam, space.volume, quick.ceiling)
  var breathing = copy quick
  _ = breathing.breathe(index, side, is_open, is_shut) catch _ { 0 }
}
