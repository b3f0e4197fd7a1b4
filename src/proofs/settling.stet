// Why an engine that has settled stays at rest. Nothing here runs. A proof can't call a function
// that edits its arguments, so each part of a step has a wrapper that returns what it leaves.
part of engine

pub fn raised(
  take boiler: Boiler,
  take ledger: Ledger,
  chest: Chest,
  governor: Governor,
) -> (Boiler, Ledger)? {
  raise_steam(edit boiler, edit ledger, chest, governor)
  (boiler, ledger)
}

fn all_pushed(
  take row: CylinderRow,
  count: CylinderCount,
  take ledger: Ledger,
  angle: Phase,
) -> (CylinderRow, Ledger, Torque)? {
  torque = step_cylinders(edit row, count, edit ledger, angle)
  (row, ledger, torque)
}

fn governed(take governor: Governor, speed: Speed) -> Governor? {
  governor.step(speed)
  governor
}

fn driven(take drive: Drive, torque: Torque) -> Drive? {
  drive.step(torque)
  drive
}

// Whether each part of the engine got its own step. So equal parts come out equal.
spec fn is_step(from: Engine, to: Engine) -> Bool {
  raised(from.boiler, from.ledger, from.chest, from.governor) is some((boiler, fed))
    and all_pushed(from.cylinder_row, from.cylinder_count, fed, from.angle)
      is some((row, ledger, torque))
    and to.boiler == boiler
    and to.cylinder_row == row
    and to.ledger == ledger
    and governed(from.governor, from.drive.speed) == to.governor
    and driven(from.drive, torque) == to.drive
    and to.chest == from.chest
    and to.cylinder_count == from.cylinder_count
}

proof fn the_cylinders_ignore_the_boiler(
  row: CylinderRow,
  count: CylinderCount,
  a: Ledger,
  b: Ledger,
  angle: Phase,
) {
  require a.has_engine_of(b)
  claim if all_pushed(row, count, a, angle) is some(x)
      and all_pushed(row, count, b, angle) is some(y) {
    x.0 == y.0 and x.1.has_engine_of(y.1) and x.2 == y.2
  }

  if all_pushed(row, count, a, angle) is not none and all_pushed(row, count, b, angle) is not none {
    alike_after(row, count, a, b, angle, count)
  }
}

// The two loops over the cylinders agree, pass for pass.
proof fn alike_after(
  row: CylinderRow,
  count: CylinderCount,
  a: Ledger,
  b: Ledger,
  angle: Phase,
  done: Int,
) {
  require a.has_engine_of(b), 0 <= done <= count
  require step_cylinders.given(row, count, a, angle).reaches(done)
  require step_cylinders.given(row, count, b, angle).reaches(done)
  claim step_cylinders.given(row, count, a, angle).after(done).row
    == step_cylinders.given(row, count, b, angle).after(done).row
  claim step_cylinders.given(row, count, a, angle).after(done).torque
    == step_cylinders.given(row, count, b, angle).after(done).torque
  claim step_cylinders.given(row, count, a, angle)
    .after(done).ledger
    .has_engine_of(step_cylinders.given(row, count, b, angle).after(done).ledger)
  decreases done

  if done > 0 {
    alike_after(row, count, a, b, angle, done - 1)
    cylinder.ignores_the_boiler(
      step_cylinders.given(row, count, a, angle).after(done - 1).row[done - 1],
      step_cylinders.given(row, count, a, angle).after(done - 1).ledger,
      step_cylinders.given(row, count, b, angle).after(done - 1).ledger,
      angle,
    )
  }
}

// If a step drew nothing and left the boiler as it was, so does one with less water.
proof fn the_level_is_ignored(
  boiler: Boiler,
  a: Ledger,
  b: Ledger,
  chest: Chest,
  governor: Governor,
) {
  require b.is_blown_from(a), b.held(:boiler) == a.held(:boiler) or boiler.blow_off(0) is not none
  require raised(boiler, a, chest, governor) is some(x)
    and x.0 == boiler
    and x.1.held(:boiler) + x.1.held(:safety_valve) == a.held(:boiler) + a.held(:safety_valve)
  claim if raised(boiler, a, chest, governor) is some(x)
      and raised(boiler, b, chest, governor) is some(y) {
    x.1.is_blown_from(a)
      and y.1.is_blown_from(a)
      and y.0 == boiler
      and (y.1.held(:boiler) == a.held(:boiler) or boiler.blow_off(0) is not none)
  }
}

pub proof fn stays_at_rest(first: Engine, now: Engine) {
  require first.next() is some(second) and second.rests_like(first), now.rests_like(first)
  claim if now.next() is some(later) { later.rests_like(first) }

  the_level_is_ignored(first.boiler, first.ledger, now.ledger, first.chest, first.governor)
  if raised(first.boiler, first.ledger, first.chest, first.governor) is some(x)
      and raised(first.boiler, now.ledger, first.chest, first.governor) is some(y) {
    the_cylinders_ignore_the_boiler(first.cylinder_row, first.cylinder_count, x.1, y.1, first.angle)
  }
}
