// A cylinder of a toy's size, as a cruise steps it. It does just what `Cylinder.step` does, but
// keeps its own water until the cruise ends.
import ./cylinder { Cylinder, Multiple, piston_motion }
import ./quick_steam { Ceiling, Density, Gauge, Mass, OutOfRange, Throughput, Volume }
import ./steam { open_air_density, open_air_pressure }
import ./units {
  Angle, Nanoliters, Pascals, Phase, Portion, Torque, share, turn, whole, within_turn,
}
import ./valve { Timing }
import ./water { ChamberIndex, Ledger }

// What all the cylinders take steam from, and give it to.
pub data Pipes {
  chest: Mass,
  exhaust: Mass,
  chest_volume: Volume,
  chest_gauge: Gauge,
  ceiling: Ceiling,
}

pub inline fn Pipes.chest_density(self) -> Density { @chest_gauge.density(@chest, @ceiling) }

pub data End { steam: Mass, condensate: Mass }

pub type QuickCylinder {
  pub readonly ends: [End; 2],  // the head end, and then the rod end
  is_double_acting: Bool,
  crank: Phase,
  swept_volume: Volume,
  clearance_volume: Volume,
  obliquity: Portion,
  port: Throughput,
  condensation: Portion,
  intake_per_steam: Multiple,
  timing: Timing,
}

fn End.new(ledger: Ledger, chamber: ChamberIndex) -> End {
  End {
    steam: u64(ledger.held(:steam(chamber))),
    condensate: u64(ledger.held(:condensate(chamber))),
  }
}

pub fn QuickCylinder.new(cylinder: Cylinder, ledger: Ledger) -> QuickCylinder? {
  QuickCylinder {
    ends: [End.new(ledger, cylinder.head_chamber), End.new(ledger, cylinder.head_chamber + 1)],
    is_double_acting: cylinder.rod_chamber is not none,
    crank: cylinder.crank,
    swept_volume: try Volume.of(cylinder.swept_volume),
    clearance_volume: try Volume.of(cylinder.clearance_volume),
    obliquity: cylinder.obliquity,
    port: try Throughput.of(cylinder.port),
    condensation: cylinder.condensation,
    intake_per_steam: cylinder.intake_per_steam,
    timing: cylinder.timing,
  }
}

pub fn QuickCylinder.largest_volume(self) -> Nanoliters { @clearance_volume + @swept_volume }

pub inline fn QuickCylinder.step(edit self, edit pipes: Pipes, flywheel: Phase) -> Torque {
  phase = within_turn(flywheel - @crank)
  (travel, leverage) = piston_motion(phase, @obliquity)
  push = if phase < turn / 2 {
    @push(edit pipes, phase, phase + turn / 2, travel)
  } else {
    @push(edit pipes, phase, phase - turn / 2, travel)
  }

  push * share(@swept_volume, leverage) / 1_000_000
}

inline fn QuickCylinder.push(
  edit self,
  edit pipes: Pipes,
  head_phase: Angle,
  rod_phase: Angle,
  travel: Portion,
) -> Pascals {
  head_pressure = @breathe(edit pipes, 0, head_phase, travel)
  if not @is_double_acting { return head_pressure - open_air_pressure }
  head_pressure - @breathe(edit pipes, 1, rod_phase, whole - travel)
}

// Lets steam in or out of one end, and returns its absolute pressure in the middle of the step.
inline fn QuickCylinder.breathe(
  edit self,
  edit pipes: Pipes,
  end: Int,
  phase: Angle,
  travel: Portion,
) -> Pascals {
  volume = @clearance_volume + share(@swept_volume, travel)
  gauge = Gauge.new(volume)
  before = @ends[end].steam
  inside = gauge.density(before, pipes.ceiling)
  after = match @timing.port(phase, travel) {
    :steam => @admit(edit pipes, end, inside, volume)
    :exhaust => @release(edit pipes, end, inside, volume)
    :shut => return quick_steam.pressure(inside)
  }

  @ends[end].steam = after
  quick_steam.pressure(gauge.density((before + after) / 2, pipes.ceiling))
}

// This and `release` return the steam that's then in that end.
inline fn QuickCylinder.admit(
  edit self,
  edit pipes: Pipes,
  end: Int,
  inside: Density,
  volume: Volume,
) -> Mass {
  supply = pipes.chest_density()
  if supply > inside and supply > open_air_density {
    room = share(volume, @intake_per_steam)
    admitted = quick_steam.flow(supply, inside, @port, pipes.leveling_volume(room))
    condensed = u64(share(Int(admitted), @condensation))
    pipes.chest -= admitted
    @ends[end].condensate += condensed
    @ends[end].steam + admitted - condensed
  } else if supply > inside {
    admitted = quick_steam.flow(supply, inside, @port, pipes.leveling_volume(volume))
    pipes.chest -= admitted
    @ends[end].steam + admitted
  } else if supply < inside {
    returned = quick_steam.flow(inside, supply, @port, pipes.leveling_volume(volume))
    pipes.chest += returned
    @ends[end].steam - returned
  } else {
    @ends[end].steam
  }
}

inline fn Pipes.leveling_volume(self, room: Nanoliters) -> Nanoliters {
  share(room, Int(u64(0).div_wide(u64(@chest_volume * whole), u64(@chest_volume + room)).0))
}

inline fn QuickCylinder.release(
  edit self,
  edit pipes: Pipes,
  end: Int,
  inside: Density,
  volume: Volume,
) -> Mass {
  pipes.exhaust += replace(edit @ends[end].condensate, 0)
  if inside >= open_air_density {
    vented = quick_steam.vent(inside, @port, volume)
    pipes.exhaust += vented
    @ends[end].steam - vented
  } else {
    sucked = min(quick_steam.flow(open_air_density, inside, @port, volume), pipes.exhaust)
    pipes.exhaust -= sucked
    @ends[end].steam + sucked
  }
}
