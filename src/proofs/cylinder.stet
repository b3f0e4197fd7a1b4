// Why a cylinder does the same, whatever the boiler's level. Nothing here runs. See settling.stet.
part of cylinder

fn admitted(
  cylinder: Cylinder,
  take ledger: Ledger,
  chamber: ChamberIndex,
  volume: Nanoliters,
) -> Ledger? {
  cylinder.admit(edit ledger, chamber, volume)
  ledger
}

fn released(
  cylinder: Cylinder,
  take ledger: Ledger,
  chamber: ChamberIndex,
  volume: Nanoliters,
) -> Ledger? {
  cylinder.release(edit ledger, chamber, volume)
  ledger
}

fn breathed(
  cylinder: Cylinder,
  take ledger: Ledger,
  chamber: ChamberIndex,
  phase: Angle,
  travel: Fraction,
) -> (Ledger, Reading)? {
  reading = cylinder.breathe(edit ledger, chamber, phase, travel)
  (ledger, reading)
}

pub fn pushed(
  take cylinder: Cylinder,
  take ledger: Ledger,
  angle: Phase,
) -> (Cylinder, Ledger, Torque)? {
  torque = cylinder.step(edit ledger, angle)
  (cylinder, ledger, torque)
}

proof fn admits_alike(
  cylinder: Cylinder,
  a: Ledger,
  b: Ledger,
  chamber: ChamberIndex,
  volume: Nanoliters,
) {
  require a.has_engine_of(b)
  claim if admitted(cylinder, a, chamber, volume) returns some(x)
      and admitted(cylinder, b, chamber, volume) returns some(y) {
    x.has_engine_of(y)
  }

  prove a.held(:chest) == b.held(:chest), a.chamber(chamber) == b.chamber(chamber)
}

proof fn releases_alike(
  cylinder: Cylinder,
  a: Ledger,
  b: Ledger,
  chamber: ChamberIndex,
  volume: Nanoliters,
) {
  require a.has_engine_of(b)
  claim if released(cylinder, a, chamber, volume) returns some(x)
      and released(cylinder, b, chamber, volume) returns some(y) {
    x.has_engine_of(y)
  }

  prove a.held(:exhaust) == b.held(:exhaust), a.chamber(chamber) == b.chamber(chamber)
}

proof fn breathes_alike(
  cylinder: Cylinder,
  a: Ledger,
  b: Ledger,
  chamber: ChamberIndex,
  phase: Angle,
  travel: Portion,
) {
  require a.has_engine_of(b)
  claim if breathed(cylinder, a, chamber, phase, travel) is some(x)
      and breathed(cylinder, b, chamber, phase, travel) is some(y) {
    x.0.has_engine_of(y.0) and x.1 == y.1
  }

  admits_alike(cylinder, a, b, chamber, cylinder.volume(travel))
  releases_alike(cylinder, a, b, chamber, cylinder.volume(travel))
}

pub proof fn ignores_the_boiler(cylinder: Cylinder, a: Ledger, b: Ledger, angle: Phase) {
  require a.has_engine_of(b)
  claim if pushed(cylinder, a, angle) is some(x) and pushed(cylinder, b, angle) is some(y) {
    x.0 == y.0 and x.1.has_engine_of(y.1) and x.2 == y.2
  }

  phase = within_turn(angle - cylinder.crank)
  if pushed(cylinder, a, angle) is some(x) {
    travel = x.0.head_end.travel
    breathes_alike(cylinder, a, b, cylinder.head_chamber, phase, travel)
    if cylinder.rod_chamber is some(chamber)
        and breathed(cylinder, a, cylinder.head_chamber, phase, travel) is some(p)
        and breathed(cylinder, b, cylinder.head_chamber, phase, travel) is some(q) {
      breathes_alike(
        Cylinder { ..cylinder, head_end: p.1 },
        p.0,
        q.0,
        chamber,
        within_turn(phase + turn / 2),
        whole - travel,
      )
    }
  }
}
