// A cylinder, with its piston, rod and valve. It turns steam from the chest into torque.
import ./steam { density_of, open_air_density, open_air_pressure }
import ./tables { cosine, sine }
import ./units {
  Angle, Area, Fraction, Micrometers, Nanoliters, Pascals, Torque, circle_area, share, turn, whole,
  within_turn,
}
import ./valve { Port, Timing }
import ./water { ChamberIndex, Ledger }

pub data Design {
  bore: Micrometers,
  stroke: Micrometers,
  rod: Micrometers,
  port: Micrometers,       // the diameter of the passage to each end
  clearance: Fraction,     // the space that's left at dead center, as a share of the swept volume
  condensation: Fraction,  // the share of the incoming steam that the walls turn to water
  crank: Angle,            // the flywheel's angle when this piston is at the head end
  is_double_acting: Bool,
}

pub fn Design.swept_volume(self) -> Nanoliters { circle_area(@bore) * @stroke / 1_000_000 }

// What an indicator on one end of the cylinder shows. The pressure is above the open air's.
pub data Reading { travel: Fraction = 0, port: Port = :shut, pressure: Pascals = 0 }

pub type Cylinder {
  crank: Angle,
  swept_volume: Nanoliters,
  clearance_volume: Nanoliters,
  chest_volume: Nanoliters,
  obliquity: Fraction,  // the crank's radius over the rod's length
  port_area: Area,
  condensation: Fraction,
  intake_per_steam: Fraction,  // what has to come in for each unit that stays as steam
  timing: Timing,
  head_chamber: ChamberIndex,
  rod_chamber: ChamberIndex?,
  pub readonly head_end: Reading = Reading {},
  pub readonly rod_end: Reading = Reading {},
}

// `index` is the cylinder's position in the engine, which picks its places in the ledger.
pub fn Cylinder.new(
  design: Design,
  index: Size,
  timing: Timing,
  chest_volume: Nanoliters,
) -> Cylinder {
  Cylinder {
    crank: design.crank,
    swept_volume: design.swept_volume(),
    clearance_volume: share(design.swept_volume(), design.clearance),
    chest_volume,
    obliquity: design.stroke * whole / (2 * design.rod),
    port_area: circle_area(design.port),
    condensation: design.condensation,
    intake_per_steam: whole * whole / (whole - design.condensation),
    timing,
    head_chamber: 2 * index,
    rod_chamber: if design.is_double_acting { 2 * index + 1 } else { none },
  }
}

// Returns the piston's distance from the head end, and how fast that grows with each radian of the
// crank. Both are shares of the stroke, with the usual second-order term for the slant of the rod.
inline fn piston_motion(phase: Angle, obliquity: Fraction) -> (Fraction, Fraction) {
  (sin, cos) = (sine(phase), cosine(phase))
  slant = share(sin, obliquity)
  ((whole - cos + share(slant, sin) / 2) / 2, (sin + share(slant, cos)) / 2)
}

// Lets steam in and out for one step, and returns the torque on the crankshaft.
pub fn Cylinder.step(edit self, edit ledger: Ledger, flywheel: Angle) -> Torque {
  claim ledger.filled == old ledger.filled

  phase = within_turn(flywheel - @crank)
  (travel, leverage) = piston_motion(phase, @obliquity)
  @head_end = @breathe(edit ledger, @head_chamber, phase, travel)
  if @rod_chamber is some(chamber) {
    @rod_end = @breathe(edit ledger, chamber, within_turn(phase + turn / 2), whole - travel)
  }

  (@head_end.pressure - @rod_end.pressure) * share(@swept_volume, leverage) / 1_000_000
}

inline fn Cylinder.breathe(
  self,
  edit ledger: Ledger,
  chamber: ChamberIndex,
  phase: Angle,
  travel: Fraction,
) -> Reading {
  claim ledger.filled == old ledger.filled

  volume = @volume(travel)
  port = @timing.port(phase, travel)
  before = ledger.held(:steam(chamber))
  match port {
    :steam => @admit(edit ledger, chamber, volume)
    :exhaust => @release(edit ledger, chamber, volume)
    :shut => {}
  }

  // The pressure is that of the middle of the step. At its end, the flow has just caught up with
  // the piston, which would hide much of the loss in the ports.
  absolute = steam.pressure(density_of((before + ledger.held(:steam(chamber))) / 2, volume))
  Reading { travel, port, pressure: absolute - open_air_pressure }
}

inline fn Cylinder.admit(self, edit ledger: Ledger, chamber: ChamberIndex, volume: Nanoliters) {
  claim ledger.filled == old ledger.filled

  supply = density_of(ledger.held(:chest), @chest_volume)
  inside = density_of(ledger.held(:steam(chamber)), volume)

  // The walls are as hot as the exhaust, so only steam above the open air's pressure condenses.
  is_condensing = supply > max(inside, open_air_density)
  room = if is_condensing { share(volume, @intake_per_steam) } else { volume }

  // The chest empties as the chamber fills, so the two are level sooner.
  leveling_volume = share(room, @chest_volume * whole / (@chest_volume + room))
  admitted = steam.flow(supply, inside, @port_area, leveling_volume)
  ledger.move(:chest, :steam(chamber), admitted)
  if is_condensing {
    ledger.move(:steam(chamber), :condensate(chamber), share(admitted, @condensation))
  }
}

inline fn Cylinder.release(self, edit ledger: Ledger, chamber: ChamberIndex, volume: Nanoliters) {
  claim ledger.filled == old ledger.filled

  ledger.move(:condensate(chamber), :exhaust, ledger.held(:condensate(chamber)))

  // A chamber with a partial vacuum sucks exhaust back, but only as much as there has been.
  inside = density_of(ledger.held(:steam(chamber)), volume)
  released = steam.flow(inside, open_air_density, @port_area, volume)
  ledger.move(:steam(chamber), :exhaust, max(released, -ledger.held(:exhaust)))
}

// Drives the air out before a start, which leaves steam from the boiler at the open air's pressure.
pub fn Cylinder.warm_through(self, edit ledger: Ledger, flywheel: Angle) {
  claim ledger.filled == old ledger.filled

  (travel, _) = piston_motion(flywheel - @crank, @obliquity)
  ledger.draw(:steam(@head_chamber), steam.mass_of(open_air_density, @volume(travel)))
  if @rod_chamber is some(chamber) {
    ledger.draw(:steam(chamber), steam.mass_of(open_air_density, @volume(whole - travel)))
  }
}

inline fn Cylinder.volume(self, travel: Fraction) -> Nanoliters {
  @clearance_volume + share(@swept_volume, travel)
}
