// Runs the load script with every valve setting, and chooses among them.
import parallel
import ./judging {
  Fault, find_fault, is_faultless_through, kept_up, ran_through, ran_workshop, slow_stage,
}
import ./trial { StageResult, Trial }
import ./units { Picograms, Speed, turn }
import ./workshop { Workshop }

// How a setting did over the whole script, leaving out the run-up, or else in one chosen stage.
pub data Score {
  swing: Size,           // from the slowest instant to the fastest, in millionths of the mean speed
  water_per_turn: Size,  // picograms. It's by the turn so that running slowly doesn't look thrifty.
  mean_speed: Speed,
  water_used: Picograms,
}

// A swing as it's shown, and held to a limit: 5.00% is 500.
pub type PercentHundredths = Size

// It's rounded to the nearest.
pub fn Score.swing_as_shown(self) -> PercentHundredths { (@swing + 50) / 100 }

// Whether it has the figures of those stages, taken together.
spec fn Score.measures(self, stages: [StageResult]) -> Bool {
  turned = stages.sum(stage => stage.stretch.turned)
  steps = stages.sum(stage => stage.stretch.steps)
  @water_used == stages.sum(stage => stage.stretch.water_used)
    and steps != 0
    and @mean_speed == turned / steps
    and @mean_speed != 0
    and @water_per_turn == @water_used * turn / max(turned, turn)
    and @swing == (fastest_of(stages) - slowest_of(stages)) * 1_000_000 / @mean_speed
}

spec fn slowest_of(stages: [StageResult]) -> Int {
  last = stages.last() else return Int.max_value()
  min(slowest_of(stages[..stages.size - 1]), last.stretch.slowest)
}

spec fn fastest_of(stages: [StageResult]) -> Int {
  last = stages.last() else return 0
  max(fastest_of(stages[..stages.size - 1]), last.stretch.fastest)
}

fn score(stages: [StageResult]) -> Score {
  claim result.measures(stages)

  var steps = 0, water_used = 0, slowest = Int.max_value(), fastest = 0
  var turned: i128 = 0
  for index, stage in stages {
    invariant slowest == slowest_of(stages[..index])
    invariant fastest == fastest_of(stages[..index])

    steps += stage.stretch.steps
    turned += stage.stretch.turned
    water_used += stage.stretch.water_used
    slowest = min(slowest, stage.stretch.slowest)
    fastest = max(fastest, stage.stretch.fastest)
  }

  mean_speed = Int(turned / steps)
  Score {
    swing: (fastest - slowest) * 1_000_000 / mean_speed,
    // A script that's over within one turn is charged for one.
    water_per_turn: Int(i128(water_used) * turn / max(turned, turn)),
    mean_speed,
    water_used,
  }
}

// Choosing a stage changes only the figures. A setting has run the workshop, and is slow or not, by
// the whole script.
pub type Verdict =
  | ran(score: Score, is_slow: Bool)
  | failed_later(score: Score, fault: Fault)  // It got through the chosen stage first.
  | failed(Fault)

pub fn Verdict.is_slow(self) -> Bool { self is :ran(_, true) }

// The figures for its row of the table, if it has one.
pub fn Verdict.score(self) -> Score? {
  match self {
    :ran(found, _) | :failed_later(found, _) => found
    :failed(_) => none
  }
}

// Whether it says that the trial ran the workshop if it did, and otherwise what went wrong.
pub spec fn Verdict.is_fair_to(self, trial: Trial, workshop: Workshop, stage: Size?) -> Bool {
  match self {
    :ran(found, is_slow) => ran_workshop(workshop, trial)
      and found.measures(trial.scored_stages(stage))
      and if trial.finished_every_stage(workshop) {
        is_slow == not kept_up(workshop, trial)
      } else {
        true
      }
    :failed_later(_, fault) =>
      stage is not none and not ran_workshop(workshop, trial) and fault.is_first_in(workshop, trial)
    :failed(fault) => not ran_workshop(workshop, trial) and fault.is_first_in(workshop, trial)
  }
}

// Whether it has the figures of that stage alone if the trial got through it, and otherwise has
// none.
spec fn Verdict.scores_stage(self, trial: Trial, workshop: Workshop, stage: Size) -> Bool {
  match self {
    :ran(found, _) | :failed_later(found, _) =>
      ran_through(workshop, trial, stage) and found.measures(trial.stages[stage..stage + 1])
    :failed(_) => not ran_through(workshop, trial, stage)
  }
}

pub fn judge(workshop: Workshop, trial: Trial, stage: Size? = none) -> Verdict {
  claim result.is_fair_to(trial, workshop, stage)
  claim if stage is some(index) and index < workshop.stages.size and trial.is_truthful(workshop) {
    result.scores_stage(trial, workshop, index)
  }

  fault = find_fault(workshop, trial) else {
    is_slow = slow_stage(workshop, trial) is not none
    return :ran(score: score(trial.scored_stages(stage)), is_slow: is_slow)
  }

  if stage is some(index) and is_faultless_through(workshop, trial, index) {
    :failed_later(score: score(trial.scored_stages(stage)), fault: fault)
  } else {
    :failed(fault)
  }
}

// `both_at_speed` is like `both`, but puts the slow settings behind all the others.
pub type Aim = steady | thrifty | both | both_at_speed

// Lower is better, and it's none if the setting can't meet the aim. In the product, 1% less swing
// is worth the same as 1% less water. Each figure is rounded up there, so that one of 0 doesn't
// hide the other.
fn Verdict.cost(self, aim: Aim) -> i128? {
  found = try @score()
  match aim {
    :steady => i128(found.swing)
    :thrifty => i128(found.water_per_turn)
    :both | :both_at_speed => {
      if self is :ran(_, _) { i128(found.swing + 1) * (found.water_per_turn + 1) } else { none }
    }
  }
}

// One that can't meet the aim is behind any that can.
pub fn Verdict.is_as_good_as(self, other: Verdict, aim: Aim) -> Bool {
  rival = other.cost(aim) else return true
  own = @cost(aim) else return false
  if aim is :both_at_speed and @is_slow() != other.is_slow() { return other.is_slow() }
  own <= rival
}

// A setting that fails later may be the steadiest or the thriftiest, but it's never best at both.
spec fn Verdict.can_meet(self, aim: Aim) -> Bool {
  self is :ran(_, _) or (self is :failed_later(_, _) and aim is :steady | :thrifty)
}

spec fn is_best(verdicts: [Verdict], index: Size, aim: Aim) -> Bool {
  index < verdicts.size and verdicts[index].can_meet(aim) and every other in verdicts {
    if other.can_meet(aim) { verdicts[index].is_as_good_as(other, aim) }
  }
}

// The position of the setting that best meets the aim, or the first of those that tie.
pub fn best(verdicts: [Verdict], aim: Aim) -> Size? {
  claim (result is none) == every verdict in verdicts { not verdict.can_meet(aim) }
  claim if result is some(index) { is_best(verdicts, index, aim) }

  var leader: Size? = none
  for index, verdict in verdicts {
    invariant if leader is some(at) {
      is_best(verdicts[..index], at, aim)
    } else {
      every earlier in verdicts[..index] { not earlier.can_meet(aim) }
    }

    if verdict.cost(aim) is none { continue }
    if leader is some(at) and verdicts[at].is_as_good_as(verdict, aim) { continue }
    leader = index
  }

  leader
}

// Whether it's steadier or thriftier than the other, and no worse at either.
spec fn Score.beats(self, other: Score) -> Bool {
  @swing <= other.swing
    and @water_per_turn <= other.water_per_turn
    and (@swing < other.swing or @water_per_turn < other.water_per_turn)
}

// Whether that setting ran the workshop and no other that did beats it, except a slow one that's
// passed over for one that isn't.
spec fn is_unbeaten(verdicts: [Verdict], index: Size) -> Bool {
  index < verdicts.size and verdicts[index] is :ran(chosen, is_slow) and every verdict in verdicts {
    if verdict is :ran(other, is_other_slow) {
      not other.beats(chosen) or (is_other_slow and not is_slow)
    }
  }
}

proof fn best_is_unbeaten(verdicts: [Verdict], index: Size) {
  require is_best(verdicts, index, :both_at_speed)
  claim is_unbeaten(verdicts, index)
}

// The lists have an item for each of the workshop's settings.
pub data Comparison {
  stage: Size?,  // the one that the figures are for, if not the whole script
  trials: List<Trial>,
  verdicts: List<Verdict>,
  recommended: Size?,
}

// The whole script is run even if a stage is chosen, since a setting that fails later mustn't be
// recommended.
pub fn compare(workshop: Workshop, stage: Size? = none) -> Comparison {
  require stage is not some(index) or index < workshop.stages.size

  // A setting is recommended only if it kept turning through the whole load script.
  claim if result.recommended is some(index) {
    index < workshop.settings.size
      and trial.run(workshop, workshop.settings[index].timing).kept_turning(workshop)
  }

  // Each setting has its own trial, and a verdict that's true of it.
  claim result.trials.size == workshop.settings.size, result.verdicts.size == workshop.settings.size
  claim every index, setting in workshop.settings {
    result.trials[index] == trial.run(workshop, setting.timing)
      and result.verdicts[index].is_fair_to(result.trials[index], workshop, stage)
  }

  // With a stage, just the settings that got through it have figures, from that stage alone.
  claim result.stage == stage
  claim if stage is some(chosen) {
    every index, verdict in result.verdicts {
      verdict.scores_stage(result.trials[index], workshop, chosen)
    }
  }

  // Nothing jammed or slipped badly for the recommended one, and there's none only if all failed.
  claim match result.recommended {
    some(index) => index < result.trials.size and ran_workshop(workshop, result.trials[index])
    none => every each in result.trials { not ran_workshop(workshop, each) }
  }

  // A slow setting is never recommended if one that isn't slow ran the workshop.
  claim every each in result.trials {
    if ran_workshop(workshop, each) and kept_up(workshop, each) {
      result.recommended is some(index) and kept_up(workshop, result.trials[index])
    }
  }

  // If any setting ran the workshop, one is recommended, and no other beats it.
  claim match result.recommended {
    some(index) => is_unbeaten(result.verdicts, index)
    none => every verdict in result.verdicts { verdict is not :ran(_, _) }
  }

  trials = parallel.map(workshop.settings, setting => trial.run(workshop, setting.timing))
  verdicts = trials.map(each => judge(workshop, each, stage))
  recommended = best(verdicts, :both_at_speed)
  proof if recommended is some(index) { best_is_unbeaten(verdicts, index) }
  Comparison { stage, trials, verdicts, recommended }
}
