// The simulation written the obvious way, with no thought for speed. The engine has to give exactly
// its answers, so it shares only the designs and the units with it.
import math { tau }
import ./cylinder { Reading }
import ./drive { Flywheel }
import ./engine { Design, Motion }
import ./machine
import ./units { circle_area, degree_celsius, rpm, turn, whole }
import ./valve { Port, Timing }
import ./water { Account }

const air = 597_700

fn share(amount: Int, fraction: Int) -> Int { (amount * fraction) >> 20 }

fn tabulate(last: Size, curve: fn(F64) -> F64) -> List<Int> {
  List.filled_by(last + 1, at => curve(F64(at)).round().to_int() else panic("it's finite"))
}

fn interpolate(entries: [Int], spacing: Int, at: Int) -> Int {
  index = min(at / spacing, entries.size - 2)
  entries[index] + (entries[index + 1] - entries[index]) * (at - index * spacing) / spacing
}

const sines: List<Int> = tabulate(1024, at => F64(whole) * (tau * at / 1024.0).sin())

const pressures: List<Int> =
  tabulate(1024, at => 101_325.0 * (at * 16_384.0 / F64(air)).pow(1.0646))

const boiling_densities: List<Int> = tabulate(200, celsius => {
  if celsius == 0.0 { return 0.0 }
  reduced = (celsius + 273.15) / 647.096
  gap = 1.0 - reduced
  series = -7.85951783 * gap
    + 1.84408259 * gap.pow(1.5)
    - 11.7866497 * gap.powi(3)
    + 22.6807411 * gap.pow(3.5)
    - 15.9618719 * gap.powi(4)
    + 1.80122502 * gap.pow(7.5)
  F64(air) * (22_064_000.0 * (series / reduced).exp() / 101_325.0).pow(1.0 / 1.0646)
})

const latent_heats: List<Int> =
  tabulate(200, celsius => 2256.5 * ((373.95 - celsius) / 273.95).pow(0.329))

const flow_shares: List<Int> = tabulate(2048, at => {
  unchoked = 1.0 - min(at / 2048.0 / 0.42, 1.0)
  F64(whole) * (1.0 - unchoked * unchoked).sqrt()
})

pub fn sine(angle: Int) -> Int { interpolate(sines, turn / 1024, angle.floor_mod(turn)) }

pub fn gauge_pressure(density: Int) -> Int {
  interpolate(pressures, 16_384, density) - interpolate(pressures, 16_384, air)
}

fn boiling_density(temperature: Int) -> Int {
  interpolate(boiling_densities, degree_celsius, temperature)
}

pub fn flow(from: Int, to: Int, hole: Int, volume: Int) -> Int {
  if from == to { return 0 }
  if from < to { return -flow(to, from, hole, volume) }

  choked = from * (hole * 9500 / 1_000_000) / 1000
  passed = share(choked, interpolate(flow_shares, 512, (from - to) * whole / from))
  min(passed, (from - to) * volume / 1000)
}

// The piston's travel and its leverage.
fn piston_motion(design: cylinder.Design, angle: Int) -> (Int, Int) {
  (sin, cos) = (sine(angle - design.crank), sine(angle - design.crank + turn / 4))
  slant = share(sin, design.stroke * whole / (2 * design.rod))
  ((whole - cos + share(slant, sin) / 2) / 2, (sin + share(slant, cos)) / 2)
}

fn swept_volume(design: cylinder.Design) -> Int {
  circle_area(design.bore) * design.stroke / 1_000_000
}

fn chamber_volume(design: cylinder.Design, travel: Int) -> Int {
  share(swept_volume(design), design.clearance) + share(swept_volume(design), travel)
}

fn port_at(timing: Timing, phase: Int, travel: Int) -> Port {
  if phase < turn / 2 {
    if travel < timing.cutoff { :steam } else if travel < timing.release { :shut } else { :exhaust }
  } else if phase >= turn - timing.lead {
    :steam
  } else {
    if travel < timing.compression { :shut } else { :exhaust }
  }
}

fn impulse(torque: Int) -> Int { torque * 27_343 }

pub data PlainMachine {
  design: machine.Design,
  momentum: Int = 0,
  grip: Int = 0,
  angle: Int = 0,
  followed: Int = 0,
}

pub fn PlainMachine.inertia(self) -> Int {
  @design.mass * (@design.drive_pulley / 2).pow(2) / 1_000_000_000
}

pub fn PlainMachine.speed(self) -> Int { @momentum / @inertia() }

fn PlainMachine.load(self) -> Int {
  peak = impulse(@design.torque) * @design.drive_pulley / @design.pulley
  peak * @design.action.load_percents[@angle / (turn / 16)] / 100
}

fn PlainMachine.demand(self, speed: Int, direction: Int) -> Int {
  @inertia() * speed - @momentum + direction * @load()
}

fn PlainMachine.pull(self, speed: Int, direction: Int) -> Int {
  @demand(speed, direction).clamp(-@grip, @grip)
}

fn PlainMachine.overload(self, speed: Int, direction: Int) -> Int {
  if @grip == 0 { 0 } else { @demand(speed, direction) - @pull(speed, direction) }
}

fn PlainMachine.advance(edit self, pull: Int, friction: Int) {
  @momentum += pull
  @momentum -= @momentum.clamp(-friction, friction)

  speed = @speed()
  @followed += speed
  @angle = (@angle + share(speed, @design.drive_pulley * whole / @design.pulley)).floor_mod(turn)
}

pub data PlainDrive {
  machines: List<PlainMachine>,
  inertia: Int,
  friction: Int,
  momentum: Int,
  speed: Int,
}

pub fn PlainDrive.new(flywheel: Flywheel, machines: [machine.Design], speed: Int) -> PlainDrive {
  inertia = flywheel.mass * (flywheel.diameter / 2).pow(2) / 100_000_000 * 7 / 100
  PlainDrive {
    machines: machines.map(design => PlainMachine { design }),
    inertia,
    friction: impulse(flywheel.friction),
    momentum: inertia * speed,
    speed,
  }
}

pub fn PlainDrive.set_belts(edit self, working: [Size]) {
  for index, edit each in @machines {
    // One that's standing still when its belt goes back on is swapped for a new one.
    if working.has(index) and each.grip == 0 and each.speed() == 0 {
      each = PlainMachine { design: each.design }
    }

    grip = impulse(each.design.grip_millinewtons * (each.design.drive_pulley / 2)) / 1000
    each.grip = if working.has(index) { grip } else { 0 }
    each.followed = 0
  }
}

pub fn PlainDrive.step(edit self, torque: Int) {
  @momentum += impulse(torque)
  for direction in [1, -1] {
    if direction * (@momentum - @machines.sum(each => each.pull(0, direction))) > @friction {
      @momentum -= direction * @friction
      @speed = @balanced_speed(direction)
      for edit each in @machines {
        pull = each.pull(@speed, direction)
        @momentum -= pull
        each.advance(pull, each.load())
      }

      return
    }
  }

  (@momentum, @speed) = (0, 0)
  for edit each in @machines { each.advance(0, each.load() + each.grip) }
}

fn PlainDrive.balanced_speed(self, direction: Int) -> Int {
  var slips = [0; 16]
  loop {
    var momentum = @momentum, inertia = @inertia
    for index, each in @machines {
      if slips[index] == 0 and each.grip > 0 {
        momentum -= each.demand(0, direction)
        inertia += each.inertia()
      } else {
        momentum -= each.grip * slips[index]
      }
    }

    speed = momentum / inertia
    var excess = 0
    for index, each in @machines {
      if slips[index] == 0 { excess += each.overload(speed, direction) }
    }

    if excess == 0 { return speed }

    for index, each in @machines {
      if slips[index] == 0 and each.overload(speed, direction).sign() == excess.sign() {
        slips[index] = excess.sign()
      }
    }
  }
}

pub data PlainChamber { steam: Int = 0, condensate: Int = 0, reading: Reading = Reading {} }

// `chambers` has the head end and then the rod end of each cylinder.
pub data PlainEngine {
  design: Design,
  timing: Timing,
  drive: PlainDrive,
  angle: Int,
  temperature: Int,
  blow_off_temperature: Int,
  chest_volume: Int,
  chambers: List<PlainChamber>,
  boiler: Int,
  chest: Int = 0,
  exhaust: Int = 0,
  blown_off: Int = 0,
  lift: Int = 0,
  lift_per_step: Int = 0,
}

pub fn PlainEngine.new(design: Design, timing: Timing, angle: Int, speed: Int) -> PlainEngine {
  temperature = Int(200 * degree_celsius)
    .partition_point(at => gauge_pressure(boiling_density(at)) < design.boiler.pressure)
  var made = PlainEngine {
    design,
    timing,
    drive: PlainDrive.new(design.flywheel, design.machines, speed),
    angle,
    temperature,
    blow_off_temperature: temperature,
    chest_volume: design.cylinders.sum(each => swept_volume(each)),
    chambers: List.filled(2 * design.cylinders.size, PlainChamber {}),
    boiler: design.boiler.water * 1_000_000_000,
  }

  made.chest = made.draw(air * made.chest_volume / 1000)
  made.exhaust = made.draw(made.chest)
  for index, each in design.cylinders {
    (travel, _) = piston_motion(each, angle)
    made.chambers[2 * index].steam = made.draw(air * chamber_volume(each, travel) / 1000)
    if each.is_double_acting {
      made.chambers[2 * index + 1].steam =
        made.draw(air * chamber_volume(each, whole - travel) / 1000)
    }
  }

  made
}

fn PlainEngine.draw(edit self, wanted: Int) -> Int {
  drawn = min(wanted, @boiler)
  @boiler -= drawn
  drawn
}

pub fn PlainEngine.boiler_pressure(self) -> Int { gauge_pressure(boiling_density(@temperature)) }

pub fn PlainEngine.account(self) -> Account {
  Account {
    boiler: @boiler,
    cylinders: @chest + @chambers.sum(chamber => chamber.steam + chamber.condensate),
    exhaust: @exhaust + @blown_off,
    blown_off: @blown_off,
  }
}

pub fn PlainEngine.step(edit self) -> Motion {
  @step_boiler()

  var torque = 0
  for index in 0..@design.cylinders.size {
    design = @design.cylinders[index]
    (travel, leverage) = piston_motion(design, @angle)
    @breathe(2 * index, @angle - design.crank, travel)
    if design.is_double_acting {
      @breathe(2 * index + 1, @angle - design.crank + turn / 2, whole - travel)
    }

    push = @chambers[2 * index].reading.pressure - @chambers[2 * index + 1].reading.pressure
    torque += push * share(swept_volume(design), leverage) / 1_000_000
  }

  @step_governor()
  @drive.step(torque)
  @angle = (@angle + @drive.speed).floor_mod(turn)
  if @drive.speed.abs() > rpm(10_000) { return :too_fast }
  if @drive.speed > 0 { :forward } else if @drive.speed < 0 { :backward } else { :still }
}

// Takes the steps with those belts on. Returns how far the crank turned, or none if the run ended.
pub fn PlainEngine.run(edit self, working: [Size], steps: Int) -> Int? {
  @drive.set_belts(working)
  var turned = 0
  for _ in 0..steps {
    if @step() is not :forward or @boiler == 0 { return none }
    turned += @drive.speed
  }

  turned
}

fn PlainEngine.step_boiler(edit self) {
  opening =
    share(circle_area(@design.governor.throttle), whole - sine(share(turn / 4, @lift / whole)))
  wanted =
    flow(boiling_density(@temperature), @chest * 1000 / @chest_volume, opening, @chest_volume)
  drawn = @draw(max(wanted, 0))
  @chest += drawn

  latent_heat = interpolate(latent_heats, degree_celsius, @temperature)
  spare = @design.boiler.burner_milliwatts * 50_000 - drawn * latent_heat
  if @temperature >= @blow_off_temperature and spare > 0 {
    blown_off = @draw(spare / latent_heat)
    @blown_off += blown_off
  } else {
    @temperature += spare * 1000 / (@design.boiler.shell * 385 / 1000 + @boiler / 235_000_000)
  }
}

fn PlainEngine.breathe(edit self, index: Int, phase: Int, travel: Int) {
  design = @design.cylinders[index / 2]
  edit chamber = @chambers[index]
  (volume, before) = (chamber_volume(design, travel), chamber.steam)
  inside = before * 1000 / volume
  port = port_at(@timing, phase.floor_mod(turn), travel)
  if port is :steam {
    supply = @chest * 1000 / @chest_volume
    condensation = if supply > max(inside, air) { design.condensation } else { 0 }
    room = share(volume, whole * whole / (whole - condensation))
    leveling_volume = share(room, @chest_volume * whole / (@chest_volume + room))
    admitted = flow(supply, inside, circle_area(design.port), leveling_volume)
    @chest -= admitted
    chamber.steam += admitted - share(admitted, condensation)
    chamber.condensate += share(admitted, condensation)
  } else if port is :exhaust {
    released =
      max(flow(inside, air, circle_area(design.port), volume), -@exhaust - chamber.condensate)
    @exhaust += chamber.condensate + released
    (chamber.steam, chamber.condensate) = (before - released, 0)
  }

  pressure = gauge_pressure((before + chamber.steam) / 2 * 1000 / volume)
  chamber.reading = Reading { travel, port, pressure }
}

fn PlainEngine.step_governor(edit self) {
  (band, lift) = (@design.governor.band, @lift / whole)
  preload = fling(whole - band / 2, 0)
  spring = preload + share(fling(whole + band / 2, whole) - preload, lift)
  force = fling(@drive.speed * whole / @design.governor.speed, lift) - spring
  @lift_per_step += force * whole / (160 * 160) - @lift_per_step / 160
  @lift += @lift_per_step
  if not 0 <= @lift <= whole * whole {
    (@lift, @lift_per_step) = (@lift.clamp(0, whole * whole), 0)
  }
}

fn fling(relative_speed: Int, lift: Int) -> Int {
  share(share(relative_speed, relative_speed), whole + lift)
}
