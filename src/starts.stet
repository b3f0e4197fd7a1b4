// Whether the engine starts by itself, from each whole degree of the crank.
import parallel
import ./engine { Engine }
import ./units { Angle, degrees, steps_per_second, turn }
import ./valve { Timing }
import ./workshop { Workshop }

// An engine has faltered if it moved, but didn't get going forward.
pub type Outcome = started | dead | faltered

// The claims below state the degree and the 20 s again on purpose, so that a slip in these fails a
// proof.
const least_movement: Angle = degrees(1)
const under_way: Angle = 2 * turn
const longest_try = 20 * steps_per_second
const steps_between_looks = 256

// The engine after that many steps. It's none if one of them would panic.
spec fn after(start: Engine, steps: Int) -> Engine? {
  if steps <= 0 { return start }
  (try after(start, steps - 1)).next()
}

// How far the crank is from where it started, after that many steps.
spec fn turned_after(start: Engine, steps: Int) -> Int {
  if steps <= 0 { return 0 }
  turned_after(start, steps - 1) + (after(start, steps)?.drive.speed else 0)
}

// Whether the crank is less than a degree from where it started, through all of these steps.
spec fn stays_put(start: Engine, steps: Int) -> Bool {
  every step in 0..=steps { turned_after(start, step).abs() < turn / 360 }
}

// Once it has settled, no later step moves the crank.
proof fn never_moves_again(start: Engine, settled: Int, steps: Int) {
  require 0 <= settled <= steps
  require after(start, settled) is some(first)
    and first.next() is some(second)
    and second.rests_like(first)
  claim turned_after(start, steps) == turned_after(start, settled)
  claim if after(start, steps) is some(now) and after(start, settled) is some(first) {
    now.rests_like(first)
  }

  decreases steps

  if steps > settled {
    never_moves_again(start, settled, steps - 1)
    if after(start, steps - 1) is some(now) and after(start, settled) is some(first) {
      engine.stays_at_rest(first, now)
    }
  }
}

// An engine that's at rest at this many degrees, with the first stage's belts on.
fn at_rest(workshop: Workshop, timing: Timing, position: Int) -> Engine {
  claim result.angle == position * turn / 360, result.drive.speed == 0

  var made = Engine.new(workshop.engine, timing, degrees(position), 0)
  made.set_belts(workshop.stages[0].working)
  made
}

// Opens the steam to an engine that's at rest at this many degrees, under the first stage's load.
pub fn try_from(workshop: Workshop, timing: Timing, position: Int) -> Outcome {
  claim never allocates
  claim (result is :dead) == stays_put(at_rest(workshop, timing, position), 20 * steps_per_second)

  var engine = at_rest(workshop, timing, position)
  spec start = engine
  var turned = 0, has_moved = false, steps_at_rest = 0
  for step in 0..longest_try {
    invariant after(start, step) == engine and turned == turned_after(start, step)
    invariant has_moved == not stays_put(start, step)

    motion = engine.step()
    turned += engine.drive.speed
    prove after(start, step + 1) == engine and turned == turned_after(start, step + 1)
    if turned >= under_way { return :started }
    if motion is :too_fast {
      return if engine.drive.speed > 0 { :started } else { :faltered }
    }

    has_moved = has_moved or turned.abs() >= least_movement
    steps_at_rest = if motion is :still { steps_at_rest + 1 } else { 0 }

    // A long rest isn't enough, since a narrow passage can take many seconds to fill a cylinder.
    if steps_at_rest % steps_between_looks == steps_between_looks - 1 and engine.has_settled() {
      prove every later in step + 1..=longest_try { turned_after(start, later) == turned } by {
        never_moves_again(start, step + 1, later)
      }

      break
    }

    if turned <= -under_way { break }
  }

  if has_moved { :faltered } else { :dead }
}

// The engine as a trial begins, with the first stage's belts on. One that gets no flick may wait
// for steam or kick back, so if it starts by itself, its trial begins as it sets off for good.
pub fn setting_off(workshop: Workshop, timing: Timing) -> Engine {
  claim result.ledger.filled == workshop.engine.boiler.fill(), result.forward_steps == 0

  var engine = Engine.new(workshop.engine, timing, 0, workshop.start.flick)
  engine.set_belts(workshop.stages[0].working)
  if workshop.start.flick > 0 or try_from(workshop, timing, 0) is not :started { return engine }

  var ahead = copy engine, turned = 0
  while turned < under_way {
    match ahead.step() {
      :forward => {}
      :still | :backward => engine = ahead
      :too_fast => break
    }

    turned += ahead.drive.speed
  }

  engine
}

// Positions in degrees, in rising order.
pub data Survey { dead: List<Int>, faltered: List<Int> }

fn positions_of(outcomes: [Outcome], wanted: Outcome) -> List<Int> {
  claim every position in 0..outcomes.size {
    result.has(position) == (outcomes[position] == wanted)
  }

  var positions = List<Int>()
  for position, outcome in outcomes {
    if outcome == wanted { positions.push(position) }
  }

  positions
}

pub fn survey(workshop: Workshop, timing: Timing) -> Survey {
  claim every position in 0..360 {
    result.dead.has(position) == (try_from(workshop, timing, position) is :dead)
      and result.faltered.has(position) == (try_from(workshop, timing, position) is :faltered)
  }

  outcomes = parallel.filled_by(360, position => try_from(workshop, timing, position))
  Survey { dead: positions_of(outcomes, :dead), faltered: positions_of(outcomes, :faltered) }
}
