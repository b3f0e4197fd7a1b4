// Runs the load script with every valve setting, and chooses among them.
import parallel
import ./trial { Fault, Trial }
import ./units { Picograms, Speed, Steps, turn }
import ./workshop { Workshop }

// How a setting that ran the workshop did over the whole script, leaving out the run-up.
pub data Score {
  swing: Size,           // from the slowest instant to the fastest, in millionths of the mean speed
  water_per_turn: Size,  // picograms. It's by the turn so that running slowly doesn't look thrifty.
  mean_speed: Speed,
  water_used: Picograms,
  steps: Steps,
}

pub type Verdict = ran(Score) | failed(Fault)

fn score(trial: Trial) -> Score {
  var steps = 0, water_used = 0, slowest = Int.max_value(), fastest = 0
  var turned: i128 = 0
  for stage in trial.stages {
    steps += stage.stretch.steps
    turned += stage.stretch.turned
    water_used += stage.stretch.water_used
    slowest = min(slowest, stage.stretch.slowest)
    fastest = max(fastest, stage.stretch.fastest)
  }

  mean_speed = Int(turned / steps)
  Score {
    swing: (fastest - slowest) * 1_000_000 / mean_speed,
    // A script that's over within one turn is charged for one.
    water_per_turn: Int(i128(water_used) * turn / max(turned, turn)),
    mean_speed,
    water_used,
    steps,
  }
}

fn judge(workshop: Workshop, trial: Trial) -> Verdict {
  claim if result is :ran(_) { trial.ending is :finished }

  if trial.fault(workshop) is some(fault) { :failed(fault) } else { :ran(score(trial)) }
}

pub type Aim = steady | thrifty | both

// Lower is better. In the product, 1% less swing is worth the same as 1% less water.
fn Score.cost(self, aim: Aim) -> i128 {
  match aim {
    :steady => @swing
    :thrifty => @water_per_turn
    :both => i128(@swing) * @water_per_turn
  }
}

spec fn is_best(verdicts: [Verdict], index: Size, aim: Aim) -> Bool {
  index < verdicts.size and verdicts[index] is :ran(chosen) and every verdict in verdicts {
    if verdict is :ran(other) { chosen.cost(aim) <= other.cost(aim) }
  }
}

// The position of the setting that best meets the aim, or the first of those that tie.
pub fn best(verdicts: [Verdict], aim: Aim) -> Size? {
  claim (result is none) == every verdict in verdicts { verdict is :failed(_) }
  claim if result is some(index) { is_best(verdicts, index, aim) }

  var found: (Size, Score)? = none
  for index, verdict in verdicts {
    invariant if found is some((at, leader)) {
      is_best(verdicts[..index], at, aim) and verdicts[at] == :ran(leader)
    } else {
      every earlier in verdicts[..index] { earlier is :failed(_) }
    }

    :ran(candidate) = verdict else continue
    if found is some((_, leader)) and leader.cost(aim) <= candidate.cost(aim) { continue }
    found = (index, candidate)
  }

  found.map(((index, _)) => index)
}

// The lists have an item for each of the workshop's settings.
pub data Comparison { trials: List<Trial>, verdicts: List<Verdict>, recommended: Size? }

pub fn compare(workshop: Workshop) -> Comparison {
  // A setting is recommended only if it kept turning through the whole load script.
  claim if result.recommended is some(index) {
    index < workshop.settings.size
      and trial.run(workshop, workshop.settings[index].timing).kept_turning(workshop)
  }

  // If any setting ran the workshop, one is recommended, and none is both steadier and thriftier.
  claim every verdict in result.verdicts {
    if verdict is :ran(other) {
      result.recommended is some(index)
        and result.verdicts[index] is :ran(chosen)
        and not (other.swing < chosen.swing and other.water_per_turn < chosen.water_per_turn)
    }
  }

  trials = parallel.map(workshop.settings, setting => trial.run(workshop, setting.timing))
  verdicts = trials.map(each => judge(workshop, each))
  Comparison { trials, recommended: best(verdicts, :both), verdicts }
}
