// A quicker way to take many steps, for an engine of a toy's size that keeps turning forward. It
// works on a copy of the engine, and gives exactly the answers of `Engine.step`. If anything
// unusual happens, the copy is dropped, and the engine has to take those steps itself.
import ./boiler { Boiler }
import ./drive { Drive }
import ./engine { Engine, max_speed }
import ./governor { Governor }
import ./quick_cylinder { Pipes, QuickCylinder }
import ./quick_steam { Density, Gauge, Mass, OutOfRange, Throughput, Volume }
import ./steam
import ./units { Angle, Phase, Speed, Steps, Torque, within_turn }
import ./water { Ledger }

pub type Forward = Speed where 0 < it <= max_speed

// How the crank moved.
pub data Tally {
  steps: Steps = 0,
  turned: Angle = 0,
  slowest: Forward = max_speed,
  fastest: Forward = 1,
}

pub type Cruise {
  pub readonly boiler: Boiler,
  pub readonly governor: Governor,
  pub readonly drive: Drive,
  pub readonly angle: Phase,
  pub readonly tally: Tally = Tally {},
  speed: Forward,
  water: Mass,  // in the boiler
  blown_off: Mass = 0,
  pipes: Pipes,
  cylinders: List<QuickCylinder>,
}

pub fn Cruise.new(engine: Engine) -> Cruise? {
  chest_volume = try Volume.of(engine.chest.volume)
  var cylinders = List<QuickCylinder>(), largest: Volume = chest_volume
  for each in engine.cylinders {
    quick = try QuickCylinder.new(each, engine.ledger)
    largest = max(largest, try Volume.of(quick.largest_volume()))
    cylinders.push(quick)
  }

  Cruise {
    boiler: engine.boiler,
    governor: engine.governor,
    drive: engine.drive,
    angle: engine.angle,
    speed: try Forward.of(engine.drive.speed),
    water: u64(engine.ledger.held(:boiler)),
    pipes: Pipes {
      chest: u64(engine.ledger.held(:chest)),
      exhaust: u64(engine.ledger.held(:exhaust)),
      chest_volume,
      chest_gauge: Gauge.new(chest_volume),
      ceiling: quick_steam.ceiling(largest),
    },
    cylinders,
  }
}

// Takes that many steps, or fails.
pub simd fn Cruise.run(edit self, steps: Steps) {
  claim never allocates

  for _ in 0..steps {
    @raise_steam()

    var torque = 0
    for edit each in @cylinders { torque += each.step(edit @pipes, @angle) }

    @governor.step(i32(@speed))
    @drive.step(torque)
    @speed = Forward.of(@drive.speed) else fail OutOfRange {}
    @angle = within_turn(@angle + @speed)
    @tally = Tally {
      steps: @tally.steps + 1,
      turned: @tally.turned + @speed,
      slowest: min(@tally.slowest, @speed),
      fastest: max(@tally.fastest, @speed),
    }
  }
}

inline fn Cruise.raise_steam(edit self) {
  upstream = Density.of(@boiler.density) else fail OutOfRange {}
  throttle = Throughput.of(steam.throughput(@governor.opening())) else fail OutOfRange {}
  downstream = @pipes.chest_density()
  drawn = if upstream > downstream {
    quick_steam.flow(upstream, downstream, throttle, @pipes.chest_volume)
  } else {
    0
  }

  if drawn >= @water { fail OutOfRange {} }
  @water -= drawn
  @pipes.chest += drawn

  blown_off = u64(@boiler.burn(Int(drawn), Int(@water)))
  if blown_off >= @water { fail OutOfRange {} }
  @water -= blown_off
  @blown_off += blown_off
}

// Moves the water in the ledger that this began from to where it is now. It all goes by way of the
// chest, where just the right amount has to be left.
pub fn Cruise.post(self, edit ledger: Ledger) {
  claim ledger.filled == old ledger.filled

  ledger.move(:boiler, :safety_valve, Int(@blown_off))
  ledger.move(:boiler, :chest, ledger.held(:boiler) - Int(@water))
  ledger.empty(:exhaust, :chest)
  for chamber in 0..2 * @cylinders.size {
    ledger.empty(:steam(chamber), :chest)
    ledger.empty(:condensate(chamber), :chest)
  }

  ledger.move(:chest, :exhaust, Int(@pipes.exhaust))
  for chamber in 0..2 * @cylinders.size {
    end = @cylinders[chamber / 2].ends[chamber % 2]
    ledger.move(:chest, :steam(chamber), Int(end.steam))
    ledger.move(:chest, :condensate(chamber), Int(end.condensate))
  }

  if ledger.held(:chest) != Int(@pipes.chest) { panic("a cruise neither makes nor loses water") }
}
