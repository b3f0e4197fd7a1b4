// Valve timing: when each end of a cylinder is open to steam, shut, or open to the exhaust.
import ./units { Angle, Fraction, Phase, turn }

// The fractions are the piston's distance from this end of the cylinder, as a share of the stroke.
pub data Timing {
  lead: Phase,            // how far before dead center the steam is let in
  cutoff: Fraction,       // where the steam is shut off, on the way out
  release: Fraction,      // where the exhaust opens, on the way out
  compression: Fraction,  // where the exhaust shuts, on the way back
}

pub type Port = steam | shut | exhaust

// `phase` is the crank's angle from this end's dead center, and `travel` is the piston's distance.
pub inline fn Timing.port(self, phase: Angle, travel: Fraction) -> Port {
  if phase < turn / 2 {
    if travel < @cutoff { :steam } else if travel < @release { :shut } else { :exhaust }
  } else {
    if phase >= turn - @lead { :steam } else if travel < @compression { :shut } else { :exhaust }
  }
}
