// Whether the engine starts by itself, from each whole degree of the crank.
import parallel
import ./engine { Engine }
import ./units { Angle, degrees, steps_per_second, turn }
import ./valve { Timing }
import ./workshop { Workshop }

// An engine has faltered if it moved, but didn't get going forward.
pub type Outcome = started | dead | faltered

const least_movement: Angle = degrees(1)
const under_way: Angle = 2 * turn
const longest_try = 20 * steps_per_second
const steps_between_looks = 256

// Opens the steam to an engine that's at rest at this many degrees, under the first stage's load.
pub fn try_from(workshop: Workshop, timing: Timing, position: Int) -> Outcome {
  claim never allocates

  var engine = Engine.new(workshop.engine, timing, degrees(position), 0)
  engine.set_belts(workshop.stages[0].working)

  var turned = 0, has_moved = false, steps_at_rest = 0
  for _ in 0..longest_try {
    motion = engine.step()
    turned += engine.drive.speed
    if turned >= under_way { return :started }
    if motion is :too_fast {
      return if engine.drive.speed > 0 { :started } else { :faltered }
    }

    has_moved = has_moved or turned.abs() >= least_movement
    steps_at_rest = if motion is :still { steps_at_rest + 1 } else { 0 }

    // A long rest isn't enough, since a narrow passage can take many seconds to fill a cylinder.
    if steps_at_rest % steps_between_looks == steps_between_looks - 1 and engine.has_settled() {
      break
    }

    if turned <= -under_way { break }
  }

  if has_moved { :faltered } else { :dead }
}

// Positions in degrees, in rising order.
pub data Survey { dead: List<Int>, faltered: List<Int> }

fn positions_of(outcomes: [Outcome], wanted: Outcome) -> List<Int> {
  claim every position in 0..outcomes.size {
    result.has(position) == (outcomes[position] == wanted)
  }

  var positions = List<Int>()
  for position, outcome in outcomes {
    if outcome == wanted { positions.push(position) }
  }

  positions
}

pub fn survey(workshop: Workshop, timing: Timing) -> Survey {
  claim every position in 0..360 {
    result.dead.has(position) == (try_from(workshop, timing, position) is :dead)
      and result.faltered.has(position) == (try_from(workshop, timing, position) is :faltered)
  }

  outcomes = parallel.filled_by(360, position => try_from(workshop, timing, position))
  Survey { dead: positions_of(outcomes, :dead), faltered: positions_of(outcomes, :faltered) }
}
