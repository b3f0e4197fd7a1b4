// Why a cylinder does the same, whatever the boiler's level. Nothing here runs. See settling.stet.
part of cylinder

pub fn admitted(
  cylinder: Cylinder,
  take ledger: Ledger,
  chamber: ChamberIndex,
  volume: Nanoliters,
) -> Ledger? {
  cylinder.admit(edit ledger, chamber, volume)
  ledger
}

pub fn released(
  cylinder: Cylinder,
  take ledger: Ledger,
  chamber: ChamberIndex,
  volume: Nanoliters,
) -> Ledger? {
  cylinder.release(edit ledger, chamber, volume)
  ledger
}

pub fn breathed(
  cylinder: Cylinder,
  take ledger: Ledger,
  chamber: ChamberIndex,
  phase: Angle,
  travel: Fraction,
) -> (Ledger, Reading)? {
  reading = cylinder.breathe(edit ledger, chamber, phase, travel)
  (ledger, reading)
}

pub fn pushed(
  take cylinder: Cylinder,
  take ledger: Ledger,
  angle: Phase,
) -> (Cylinder, Ledger, Torque)? {
  torque = cylinder.step(edit ledger, angle)
  (cylinder, ledger, torque)
}

proof fn admits_alike(
  cylinder: Cylinder,
  a: Ledger,
  b: Ledger,
  chamber: ChamberIndex,
  volume: Nanoliters,
) {
  require a.has_engine_of(b)
  claim if admitted(cylinder, a, chamber, volume) returns some(x)
      and admitted(cylinder, b, chamber, volume) returns some(y) {
    x.has_engine_of(y)
  }

  prove a.held(:chest) == b.held(:chest), a.chamber(chamber) == b.chamber(chamber)
}

proof fn releases_alike(
  cylinder: Cylinder,
  a: Ledger,
  b: Ledger,
  chamber: ChamberIndex,
  volume: Nanoliters,
) {
  require a.has_engine_of(b)
  claim if released(cylinder, a, chamber, volume) returns some(x)
      and released(cylinder, b, chamber, volume) returns some(y) {
    x.has_engine_of(y)
  }

  prove a.held(:exhaust) == b.held(:exhaust), a.chamber(chamber) == b.chamber(chamber)
}

proof fn breathes_alike(
  cylinder: Cylinder,
  a: Ledger,
  b: Ledger,
  chamber: ChamberIndex,
  phase: Angle,
  travel: Portion,
) {
  require a.has_engine_of(b)
  claim if breathed(cylinder, a, chamber, phase, travel) is some(x)
      and breathed(cylinder, b, chamber, phase, travel) is some(y) {
    x.0.has_engine_of(y.0) and x.1 == y.1
  }

  admits_alike(cylinder, a, b, chamber, cylinder.volume(travel))
  releases_alike(cylinder, a, b, chamber, cylinder.volume(travel))
}

pub proof fn ignores_the_boiler(cylinder: Cylinder, a: Ledger, b: Ledger, angle: Phase) {
  require a.has_engine_of(b)
  claim if pushed(cylinder, a, angle) is some(x) and pushed(cylinder, b, angle) is some(y) {
    x.0 == y.0 and x.1.has_engine_of(y.1) and x.2 == y.2
  }

  phase = within_turn(angle - cylinder.crank)
  if pushed(cylinder, a, angle) is some(x) {
    travel = x.0.head_end.travel
    breathes_alike(cylinder, a, b, cylinder.head_chamber, phase, travel)
    if cylinder.rod_chamber is some(chamber)
        and breathed(cylinder, a, cylinder.head_chamber, phase, travel) is some(p)
        and breathed(cylinder, b, cylinder.head_chamber, phase, travel) is some(q) {
      breathes_alike(
        Cylinder { ..cylinder, head_end: p.1 },
        p.0,
        q.0,
        chamber,
        within_turn(phase + turn / 2),
        whole - travel,
      )
    }
  }
}

// Whether it's the cylinder at this position of an engine whose chest is this large.
pub spec fn Cylinder.is_placed(self, index: Int, chest_volume: Int) -> Bool {
  @head_chamber == 2 * index
    and @chest.volume == chest_volume
    and if @rod_chamber is some(chamber) {
      chamber == 2 * index + 1
    } else {
      @rod_end.pressure == 0
    }
}

pub spec fn Cylinder.with_head_end(self, head_end: Reading) -> Cylinder {
  Cylinder { ..self, head_end }
}

// The ledger and the torque, once that many of these cylinders have stepped in turn.
pub spec fn pushed_in_turn(
  row: [Cylinder],
  ledger: Ledger,
  angle: Phase,
  count: Int,
) -> (Ledger, Int)? {
  if count <= 0 { return (ledger, 0) }
  (before, earlier) = try pushed_in_turn(row, ledger, angle, count - 1)
  (_, after, torque) = try pushed(try row.get(count - 1), before, angle)
  (after, earlier + torque)
}

pub fn motion(bearing: Bearing, obliquity: Portion) -> (Portion, Fraction)? {
  piston_motion(bearing, obliquity)
}

// Whether the working ends breathed in turn, and the torque is from the difference in their
// pressures.
pub spec fn Cylinder.has_pushed(
  self,
  before: Cylinder,
  from: Ledger,
  to: Ledger,
  flywheel: Phase,
  torque: Int,
) -> Bool {
  phase = within_turn(flywheel - before.crank)
  (travel, leverage) = motion(Bearing.of(phase), before.obliquity) else return false
  (halfway, head_end) = breathed(before, from, before.head_chamber, phase, travel) else return false
  if @head_end != head_end or head_end.travel != travel { return false }
  if torque
      != (head_end.pressure - @rod_end.pressure) * ((before.swept_volume * leverage) >> 20)
        / 1_000_000 {
    return false
  }

  chamber = before.rod_chamber else return to == halfway and @rod_end == before.rod_end
  breathed(
    before.with_head_end(head_end),
    halfway,
    chamber,
    within_turn(phase + turn / 2),
    whole - travel,
  ) is some((after, rod_end))
    and to == after
    and @rod_end == rod_end
}
