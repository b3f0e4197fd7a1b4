// Why a lockstep's one weight and one load stand for its belts. Nothing here runs.
part of lockstep

// Whether it has this machine's part right. Above all, a belt that's in step holds at both ends of
// the range of gains, and so all through it.
spec fn Lockstep.fits_one(self, machine: Machine, index: Int) -> Bool {
  if has(@in_step, index) {
    not has(@loose, index) and machine.holds_between(@least_gain, @most_gain)
  } else if has(@loose, index) {
    @slip != 0 or machine.grip == 0
  } else {
    machine.grip == 0 and machine.momentum == 0
  }
}

spec fn inertia_in_step(in_step: u32, machines: [Machine], count: Int) -> Int {
  require count <= machines.size

  if count <= 0 { return 0 }
  inertia_in_step(in_step, machines, count - 1)
    + if has(in_step, count - 1) { machines[count - 1].inertia } else { 0 }
}

spec fn belt_drag(in_step: u32, slip: Int, machines: [Machine], count: Int) -> Int {
  require count <= machines.size

  if count <= 0 { return 0 }
  machine = machines[count - 1]
  belt_drag(in_step, slip, machines, count - 1)
    + if has(in_step, count - 1) { machine.load } else { slip * machine.grip }
}

spec fn Lockstep.fits_shaft(self, shaft: Shaft, machines: [Machine]) -> Bool {
  shaft.machine < machines.size
    and has(@in_step, shaft.machine)
    and shaft.left > 0
    and machines[shaft.machine].keeps_load(shaft.change - shaft.left, shaft.change)
}

// Whether no machine that's in step has reached a change of load.
pub spec fn Lockstep.is_current(self, machines: [Machine]) -> Bool {
  every at in 0..@shaft_count { @fits_shaft(@shafts[at], machines) }
}

// Whether it stands for the first `count` of these machines.
spec fn Lockstep.fits_first(self, machines: [Machine], count: Int) -> Bool {
  count <= machines.size <= max_machines
    and -1 <= @slip <= 1
    and @margin >= 0
    and @inertia == inertia_in_step(@in_step, machines, count)
    and @drag == @friction + belt_drag(@in_step, @slip, machines, count)
    and every index in 0..count { @fits_one(machines[index], index) }
    and @is_current(machines)
}

spec fn Lockstep.slips(self, machine: Machine, speed: Int) -> Bool {
  @slip * (machine.inertia * (speed - @slip * @margin) - machine.momentum + machine.load)
    > machine.grip
}

// Whether every belt would go on gripping or slipping, in a step between these speeds.
pub spec fn Lockstep.allows(self, machines: [Machine], last_speed: Int, speed: Int) -> Bool {
  @least_gain <= speed - last_speed <= @most_gain
    and (@slip == 0 or every index, machine in machines {
      if has(@loose, index) and machine.grip > 0 { @slips(machine, speed) }
    })
}

// The totals depend only on the machines that are counted, and only on these parts of them.
proof fn totals_agree(a_bits: u32, a: [Machine], b_bits: u32, b: [Machine], slip: Int, count: Int) {
  require count <= a.size, count <= b.size
  require every index in 0..count {
    has(a_bits, index) == has(b_bits, index)
      and a[index].is_rigged_like(b[index])
      and (not has(a_bits, index) or a[index].load == b[index].load)
  }

  claim inertia_in_step(a_bits, a, count) == inertia_in_step(b_bits, b, count)
  claim belt_drag(a_bits, slip, a, count) == belt_drag(b_bits, slip, b, count)

  if count > 0 { totals_agree(a_bits, a, b_bits, b, slip, count - 1) }
}

// A belt that's in step passes all that its machine needs, and any other passes just its grip.
proof fn pulls_one(
  lockstep: Lockstep,
  machines: [Machine],
  index: Int,
  last_speed: Int,
  speed: Int,
) {
  require lockstep.fits(machines),
    lockstep.allows(machines, last_speed, speed),
    0 <= index < machines.size

  spec machine = machines[index]
  claim machine.belt_pull(lockstep.momentum_of(machine, index, last_speed), speed, 1)
    == if has(lockstep.in_step, index) {
      machine.inertia * (speed - last_speed) + machine.load
    } else {
      lockstep.slip * machine.grip
    }
}

// So the one weight and the one load take from the flywheel just what the belts would, one by one.
proof fn pulls_add_up(
  lockstep: Lockstep,
  machines: [Machine],
  count: Int,
  last_speed: Int,
  speed: Int,
) {
  require lockstep.fits(machines),
    lockstep.allows(machines, last_speed, speed),
    0 <= count <= machines.size
  claim lockstep.pulls(machines, count, last_speed, speed)
    == belt_drag(lockstep.in_step, lockstep.slip, machines, count)
      + inertia_in_step(lockstep.in_step, machines, count) * (speed - last_speed)

  if count > 0 {
    pulls_add_up(lockstep, machines, count - 1, last_speed, speed)
    pulls_one(lockstep, machines, count - 1, last_speed, speed)
  }
}

proof fn rotor_pulls_add_up(lockstep: Lockstep, machines: [Machine], count: Int, gain: Int) {
  require 0 <= count <= machines.size
  claim lockstep.rotor_pulls(machines, count, gain)
    == belt_drag(lockstep.in_step, lockstep.slip, machines, count)
      + inertia_in_step(lockstep.in_step, machines, count) * gain

  if count > 0 { rotor_pulls_add_up(lockstep, machines, count - 1, gain) }
}

pub proof fn belts_hold_in_range(lockstep: Lockstep, machines: [Machine], rotor: Rotor, gain: Int) {
  require lockstep.fits(machines), lockstep.is_modeled_by(rotor)
  require rotor.least_gain <= gain <= rotor.most_gain
  claim lockstep.belts_hold(machines, rotor, gain)

  rotor_pulls_add_up(lockstep, machines, machines.size, gain)
}
