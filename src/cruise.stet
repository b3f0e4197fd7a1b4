// A quicker way to take many steps, for an engine of a toy's size that keeps turning forward. It
// works on a copy of the engine, and gives exactly the answers of `Engine.step`. If anything
// unusual happens, the copy is dropped, and the engine has to take those steps itself.
import ./boiler { Boiler }
import ./chest { Chest }
import ./drive { Drive }
import ./engine { Engine, max_speed }
import ./governor { Governor }
import ./quick_cylinders { QuickCylinders }
import ./quick_steam { Mass, OutOfRange }
import ./rotor { Forward, Rotor, max_batch }
import ./steam
import ./units { Amount, Angle, Phase, Picograms, Steps, Torque, turn, within_turn }
import ./water { Ledger }

// How the crank moved.
pub data Tally {
  steps: Steps = 0,
  turned: Angle = 0,
  slowest: Forward = max_speed,
  fastest: Forward = 1,
}

// Whether that many steps could cover this angle, at speeds from the slowest to the fastest.
pub spec fn Tally.is_consistent(self) -> Bool {
  @steps * @slowest <= @turned <= @steps * @fastest and @steps >= 0
}

simd fn Tally.add(edit self, speeds: [u32]) {
  require speeds.size <= max_batch

  // A step is counted only if it went forward.
  claim @steps == old @steps + speeds.size, every speed in speeds { speed > 0 }
  claim @turned == old @turned + speeds.sum()
  claim @slowest == old @slowest or speeds.has(u32(@slowest))
  claim @fastest == old @fastest or speeds.has(u32(@fastest))
  claim @slowest <= old @slowest, @fastest >= old @fastest
  claim every speed in speeds { @slowest <= speed <= @fastest }
  claim if (old self).is_consistent() { @is_consistent() }

  var turned = 0, slowest = u32(@slowest), fastest = u32(@fastest)
  for speed in speeds {
    turned += speed
    (slowest, fastest) = (min(slowest, speed), max(fastest, speed))
  }

  self = Tally { steps: @steps + speeds.size, turned: @turned + turned, slowest, fastest }
}

pub type Cruise {
  pub readonly boiler: Boiler,
  pub readonly governor: Governor,
  pub readonly drive: Drive,
  pub readonly angle: Phase,
  pub readonly tally: Tally = Tally {},
  speed: Forward,
  next_angle: Phase = 0,  // only a guess
  water: Amount,          // in the boiler
  blown_off: Mass = 0,
  cylinders: QuickCylinders,
  rotor: Rotor = Rotor {},
  speeds: [u32; max_batch] = [0; max_batch],
}

// Whether it has all the water that it had earlier and no more, and none went back into the boiler.
pub spec fn Cruise.keeps_water_of(self, earlier: Cruise) -> Bool {
  @water + @blown_off + @cylinders.water()
      == earlier.water + earlier.blown_off + earlier.cylinders.water()
    and @water + @blown_off <= earlier.water + earlier.blown_off
    and @cylinders.count == earlier.cylinders.count
}

// Whether its water is just what the ledger has, though it may have moved on from the boiler.
pub spec fn Cruise.balances(self, ledger: Ledger) -> Bool {
  @water + @blown_off + @cylinders.water()
      == ledger.held(:boiler) + ledger.past_throttle(@cylinders.count)
    and @water + @blown_off <= ledger.held(:boiler)
}

spec fn Cruise.matches(self, ledger: Ledger) -> Bool {
  @water == ledger.held(:boiler) and @cylinders.matches(ledger)
}

pub spec fn Cruise.is_posed(self) -> Bool { @cylinders.is_posed() }

// Whether its cylinders still have the sizes that they had, so they still stand for the engine's.
pub spec fn Cruise.has_cylinders_of(self, earlier: Cruise) -> Bool {
  @cylinders.is_built_like(earlier.cylinders) and @cylinders.is_posed()
}

// Whether the drive has caught up with the crank.
pub spec fn Cruise.is_turning(self) -> Bool { @drive.speed == @speed }

pub fn Cruise.new(engine: Engine) -> Cruise? {
  claim if result is some(cruise) { cruise.balances(engine.ledger) }
  claim if result is some(cruise) {
    cruise.cylinders.stands_for(engine.cylinders())
      and cruise.cylinders.is_behind(engine.chest.volume)
      and cruise.matches(engine.ledger)
  }

  claim if result is some(cruise) {
    cruise.tally == Tally {} and cruise.angle == engine.angle and cruise.is_turning()
  }

  Cruise {
    boiler: engine.boiler,
    governor: engine.governor,
    drive: engine.drive,
    angle: engine.angle,
    speed: try Forward.of(engine.drive.speed),
    water: engine.ledger.held(:boiler),
    cylinders: try QuickCylinders.new(engine.cylinders(), engine.chest.volume, engine.ledger),
  }
}

// Carries on until it has taken that many steps, or fails.
pub fn Cruise.run(edit self, steps: Steps) {
  require steps >= @tally.steps
  proved require @is_turning(), @tally.is_consistent(), @is_posed()
  claim never allocates
  claim if succeeds { @keeps_water_of(old self) and @has_cylinders_of(old self) }
  claim if succeeds and steps > old @tally.steps { @water > 0 }

  // The crank turned by just what's tallied, in steps that all went forward.
  claim if succeeds {
    @tally.steps == steps
      and @tally.is_consistent()
      and @is_turning()
      and @angle == (old @angle + @tally.turned - old @tally.turned).floor_mod(turn)
  }

  while @tally.steps < steps {
    invariant @angle == (old @angle + @tally.turned - old @tally.turned).floor_mod(turn)
    invariant @tally.is_consistent() and @is_turning()
    invariant @has_cylinders_of(old self)
    invariant @tally.steps == old @tally.steps or @water > 0

    @rotor = @drive.rotor()
    most = min(steps - @tally.steps, @rotor.most_steps)
    (count, refused) = match @cylinders.count {
      1 => @run_batch<1>(most)
      2 => @run_batch<2>(most)
      else => @run_batch<0>(most)
    }

    proof drive.belts_hold_throughout(@drive, @rotor, @speeds[..count])
    @drive.catch_up(@rotor, @speeds[..count])
    @tally.add(@speeds[..count])

    if refused is some(torque) {
      @drive.step(torque)
      last_speed = @speed
      @speed = Forward.of(@drive.speed) else fail OutOfRange {}
      @advance(last_speed)
      @tally.add([u32(@speed)])
    }
  }
}

// This is the program's hot loop. It steps until the rotor reaches a change of load, and returns
// how many speeds it listed. If the rotor refused a step, it also returns that step's torque.
simd fn Cruise.run_batch<known>(edit self, most: Size) -> (Size, Torque?) {
  require most <= max_batch
  proved require known == 0 or known == @cylinders.count, @is_posed()
  claim @tally == old @tally, @drive == old @drive
  claim if succeeds { @keeps_water_of(old self) and @has_cylinders_of(old self) }
  claim if succeeds { result.0 + Int(result.1 is not none) <= most }
  claim if succeeds and most > 0 { @water > 0 }

  claim if succeeds {
    @rotor.is_like(old @rotor) and @rotor.allows_all(old @speed, @speeds[..result.0])
  }

  // The crank turned by just the speeds that are listed, and is left at the last of them.
  claim if succeeds {
    @angle == (old @angle + @speeds[..result.0].sum()).floor_mod(turn)
  }

  claim if succeeds {
    @speed == if result.0 == 0 { old @speed } else { @speeds[result.0 - 1] }
  }

  var left = @rotor.reach
  for count in 0..most {
    // The cylinders see the crank where the speeds so far have put it.
    invariant @angle == (old @angle + @speeds[..count].sum()).floor_mod(turn)
    invariant @speed == if count == 0 { old @speed } else { @speeds[count - 1] }
    invariant count == 0 or @water > 0
    invariant @has_cylinders_of(old self)
    invariant @rotor.is_like(old @rotor) and @rotor.allows_all(old @speed, @speeds[..count])

    @raise_steam()
    @governor.step_forward(u64(@speed))
    torque = @cylinders.step<known>(@angle, @next_angle)

    last_speed = @speed
    @speed = @rotor.step(torque, @speed) else return (count, torque)
    @speeds[count] = u32(@speed)
    @advance(last_speed)
    if left <= @speed { return (count + 1, none) }
    left -= @speed
  }

  (most, none)
}

// Turns the crank, and guesses that the next step will change its speed as much as this one did.
inline fn Cruise.advance(edit self, last_speed: Forward) {
  @angle = within_turn(@angle + @speed)
  @next_angle = within_turn(@angle + 2 * @speed - last_speed)
}

inline fn Cruise.raise_steam(edit self) {
  // It does just what the engine would, from the same water.
  claim every ledger: Ledger, chest: Chest {
    if succeeds
        and (old self).matches(ledger)
        and (old @cylinders).is_behind(chest.volume)
        and engine.raised(old @boiler, ledger, chest, @governor) is some((boiler, after)) {
      @boiler == boiler
        and @matches(after)
        and @blown_off - old @blown_off == after.held(:safety_valve) - ledger.held(:safety_valve)
    }
  }

  claim if succeeds { @keeps_water_of(old self) }

  throttle = steam.throughput(@governor.opening())
  puff = Int(@cylinders.feed(u64(@boiler.density), u64(throttle)))
  if @boiler.blow_off(puff) is some(spare) {
    @spend(puff + spare)
    @blown_off += u64(spare)
  } else {
    @spend(puff)
    @boiler.warm(puff, @water)
  }
}

inline fn Cruise.spend(edit self, amount: Picograms) {
  if amount >= @water { fail OutOfRange {} }
  @water -= amount
}

// Moves the water in the ledger that this began from to where it is now.
pub fn Cruise.post(self, edit ledger: Ledger) {
  proved require @balances(ledger)
  claim never panics
  claim ledger.filled == old ledger.filled
  claim ledger.held(:boiler) == @water, @cylinders.matches(ledger)
  claim ledger.held(:safety_valve) == (old ledger).held(:safety_valve) + @blown_off

  ledger.move(:boiler, :safety_valve, Int(@blown_off))
  ledger.move(:boiler, :chest, ledger.held(:boiler) - @water)
  @cylinders.post(edit ledger)
}
