// A cylinder, with its piston, rod and valve. It turns steam from the chest into torque.
part proofs/cylinder

import ./chest { Chest }
import ./steam { Throughput, density_of, open_air_density, open_air_pressure }
import ./tables { Bearing }
import ./units {
  Angle, Fraction, Micrometers, Nanoliters, Pascals, Phase, Portion, Torque, Volume, circle_area,
  share, turn, whole, within_turn,
}
import ./valve { Port, Timing }
import ./water { ChamberIndex, Ledger }

pub data Design {
  bore: Micrometers,
  stroke: Micrometers,
  rod: Micrometers,
  port: Micrometers,       // the diameter of the passage to each end
  clearance: Fraction,     // the space that's left at dead center, as a share of the swept volume
  condensation: Fraction,  // the share of the incoming steam that the walls turn to water
  crank: Angle,            // the flywheel's angle when this piston is at the head end
  is_double_acting: Bool,
}

pub fn Design.swept_volume(self) -> Nanoliters { circle_area(@bore) * @stroke / 1_000_000 }

// What an indicator on one end of the cylinder shows. The pressure is above the open air's.
pub data Reading { travel: Fraction = 0, port: Port = :shut, pressure: Pascals = 0 }

type Capacity = Nanoliters where 0 < it <= 1_200_000_000
pub type Multiple = Fraction where whole <= it < 8 * whole

pub type Cylinder {
  pub readonly crank: Phase,
  pub readonly swept_volume: Capacity,
  pub readonly clearance_volume: Capacity,
  chest: Chest,
  pub readonly obliquity: Portion,  // the crank's radius over the rod's length
  pub readonly port: Throughput,
  pub readonly condensation: Portion,
  pub readonly intake_per_steam: Multiple,  // what has to come in for each unit that stays as steam
  pub readonly timing: Timing,
  pub readonly head_chamber: ChamberIndex,
  pub readonly rod_chamber: ChamberIndex?,
  pub readonly head_end: Reading = Reading {},
  pub readonly rod_end: Reading = Reading {},
}

// `index` is the cylinder's position in the engine, which picks its places in the ledger.
pub fn Cylinder.new(design: Design, index: Size, timing: Timing, chest: Chest) -> Cylinder {
  claim result.is_placed(index, chest.volume)

  Cylinder {
    crank: within_turn(design.crank),
    swept_volume: design.swept_volume(),
    clearance_volume: share(design.swept_volume(), design.clearance),
    chest,
    obliquity: design.stroke * whole / (2 * design.rod),
    port: steam.throughput(circle_area(design.port)),
    condensation: design.condensation,
    intake_per_steam: whole * whole / (whole - design.condensation),
    timing,
    head_chamber: 2 * index,
    rod_chamber: if design.is_double_acting { 2 * index + 1 } else { none },
  }
}

// Returns the piston's distance from the head end, and how fast that grows with each radian of the
// crank. Both are shares of the stroke, with the usual second-order term for the slant of the rod.
pub inline fn piston_motion(bearing: Bearing, obliquity: Portion) -> (Portion, Fraction) {
  (sin, cos) = (bearing.sine, bearing.cosine)
  slant = share(sin, obliquity)
  ((whole - cos + (share(slant, sin) >> 1)) >> 1, (sin + share(slant, cos)) / 2)
}

// Lets steam in and out for one step, and returns the torque on the crankshaft.
pub inline fn Cylinder.step(edit self, edit ledger: Ledger, flywheel: Phase) -> Torque {
  claim @has_pushed(old self, old ledger, ledger, flywheel, result)
  claim self == Cylinder { ..old self, head_end: @head_end, rod_end: @rod_end }
  claim ledger.has_boiler_of(old ledger)

  phase = within_turn(flywheel - @crank)
  (travel, leverage) = piston_motion(Bearing.of(phase), @obliquity)
  @head_end = @breathe(edit ledger, @head_chamber, phase, travel)
  if @rod_chamber is some(chamber) {
    @rod_end = @breathe(edit ledger, chamber, within_turn(phase + turn / 2), whole - travel)
  }

  (@head_end.pressure - @rod_end.pressure) * share(@swept_volume, leverage) / 1_000_000
}

inline fn Cylinder.breathe(
  self,
  edit ledger: Ledger,
  chamber: ChamberIndex,
  phase: Angle,
  travel: Fraction,
) -> Reading {
  claim ledger.has_boiler_of(old ledger)

  volume = @volume(travel)
  port = @timing.port(phase, travel)
  before = ledger.held(:steam(chamber))
  match port {
    :steam => @admit(edit ledger, chamber, volume)
    :exhaust => @release(edit ledger, chamber, volume)
    :shut => {}
  }

  // The pressure is that of the middle of the step. At its end, the flow has just caught up with
  // the piston, which would hide much of the loss in the ports.
  absolute = steam.pressure(density_of((before + ledger.held(:steam(chamber))) / 2, volume))
  Reading { travel, port, pressure: absolute - open_air_pressure }
}

inline fn Cylinder.admit(self, edit ledger: Ledger, chamber: ChamberIndex, volume: Nanoliters) {
  claim ledger.has_boiler_of(old ledger)

  supply = @chest.density(ledger)
  inside = density_of(ledger.held(:steam(chamber)), volume)

  // The walls are as hot as the exhaust, so only steam above the open air's pressure condenses.
  if supply > inside and supply > open_air_density {
    room = share(volume, @intake_per_steam)
    admitted = steam.flow(supply, inside, @port, @leveling_volume(room))
    ledger.move(:chest, :steam(chamber), admitted)
    ledger.move(:steam(chamber), :condensate(chamber), share(admitted, @condensation))
  } else if supply > inside {
    ledger.move(
      :chest,
      :steam(chamber),
      steam.flow(supply, inside, @port, @leveling_volume(volume)),
    )
  } else if supply < inside {
    ledger.move(
      :steam(chamber),
      :chest,
      steam.flow(inside, supply, @port, @leveling_volume(volume)),
    )
  }
}

// The chest empties as the chamber fills, so the two are level sooner.
pub inline fn Cylinder.leveling_volume(self, room: Nanoliters) -> Nanoliters {
  share(room, @chest.volume * whole / (@chest.volume + room))
}

inline fn Cylinder.release(self, edit ledger: Ledger, chamber: ChamberIndex, volume: Nanoliters) {
  claim ledger.has_boiler_of(old ledger)

  condensate = ledger.held(:condensate(chamber))
  if condensate > 0 { ledger.move(:condensate(chamber), :exhaust, condensate) }

  inside = density_of(ledger.held(:steam(chamber)), volume)
  if inside > open_air_density {
    ledger.move(:steam(chamber), :exhaust, steam.flow(inside, open_air_density, @port, volume))
  } else if inside < open_air_density {
    // A chamber with a partial vacuum sucks exhaust back, but only as much as there has been.
    sucked = steam.flow(open_air_density, inside, @port, volume)
    ledger.move(:exhaust, :steam(chamber), min(sucked, ledger.held(:exhaust)))
  }
}

// Drives the air out before a start, which leaves steam from the boiler at the open air's pressure.
pub fn Cylinder.warm_through(self, edit ledger: Ledger, flywheel: Angle) {
  claim ledger.filled == old ledger.filled

  (travel, _) = piston_motion(Bearing.of(flywheel - @crank), @obliquity)
  ledger.draw(:steam(@head_chamber), steam.mass_of(open_air_density, @volume(travel)))
  if @rod_chamber is some(chamber) {
    ledger.draw(:steam(chamber), steam.mass_of(open_air_density, @volume(whole - travel)))
  }
}

fn Cylinder.volume(self, travel: Portion) -> Volume {
  claim result > 0

  @clearance_volume + share(@swept_volume, travel)
}
