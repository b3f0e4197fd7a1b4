// Why the belts pull the same, in lockstep or out of it. Nothing here runs.
part of drive

// Whether the two have the same machines, turning at the same speeds.
spec fn Drive.is_like(self, other: Drive) -> Bool {
  @count == other.count and every index in 0..@count {
    @momentum_of(index) == other.momentum_of(index)
      and @machines[index].is_rigged_like(other.machines[index])
  }
}

spec fn Drive.has_loads_of(self, other: Drive) -> Bool {
  every index in 0..@count { @machines[index].load == other.machines[index].load }
}

proof fn pulls_apart(drive: Drive, count: Int, direction: Int) {
  require drive.lockstep is none, 0 <= count <= drive.count
  claim drive.pulls(count, 0, direction)
    == drive.machines[..count].sum(machine => machine.belt_pull(machine.momentum, 0, direction))

  if count > 0 { pulls_apart(drive, count - 1, direction) }
}

pub proof fn belts_hold_throughout(drive: Drive, rotor: Rotor, speeds: [u32]) {
  require drive.is_modeled_by(rotor), rotor.allows_all(drive.speed, speeds)
  claim drive.belts_hold(rotor, speeds)

  if drive.lockstep is some(current) {
    prove every step, speed in speeds {
      current.belts_hold(
        drive.machines[..drive.count],
        rotor,
        speed - if step == 0 { drive.speed } else { speeds[step - 1] },
      )
    } by {
      lockstep.belts_hold_in_range(
        current,
        drive.machines[..drive.count],
        rotor,
        speed - if step == 0 { drive.speed } else { speeds[step - 1] },
      )
    }
  }
}
