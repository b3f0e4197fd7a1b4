// The results, in words and tables.
import unicode { Align, format_table }
import ./burner { BurnerNeed, burner_needed }
import ./cautions { Caution }
import ./comparison { Comparison, Score, best }
import ./engine
import ./figures
import ./judging { Fault, find_fault }
import ./reserve { Rating, Reserve, Weakness }
import ./sizing { Candidate, Row }
import ./starts { Survey }
import ./trial { Trial }
import ./units { Picograms, steps_per_second }
import ./water { Account }
import ./workshop { Part, Workshop }

// When a trial ended.
fn moment(trial: Trial) -> Text {
  last = trial.stages.last() else return "{figures.seconds(trial.steps)} s into the run-up"
  "{figures.seconds(last.stretch.steps)} s into stage {trial.stages.size}"
}

fn fault_text(workshop: Workshop, trial: Trial, fault: Fault) -> Text {
  match fault {
    :stalled => "stalled {moment(trial)}"
    :ran_away => "ran away past {engine.max_rpm} rpm {moment(trial)}"
    :boiled_dry => "boiled dry {moment(trial)}"
    :jammed(stage, machine) => {
      "kept turning, but {workshop.engine.machines[machine].name} jammed in stage {stage + 1}"
    }
    :slipped(stage, machine) => {
      name = workshop.engine.machines[machine].name
      "kept turning, but the belt to {name} slipped badly in stage {stage + 1}"
    }
  }
}

fn failure(workshop: Workshop, name: Str, trial: Trial, fault: Fault) -> Text {
  "With valve {name}, the engine {fault_text(workshop, trial, fault)}.\n"
}

pub fn verdict(workshop: Workshop, name: Str, trial: Trial) -> Text {
  if find_fault(workshop, trial) is some(fault) { return failure(workshop, name, trial, fault) }
  "With valve {name}, the engine ran the whole workshop.\n"
    + caution_lines(cautions.for_trial(workshop, trial))
}

fn caution_text(caution: Caution) -> Text {
  match caution {
    :slow(stage, speed) => {
      "it averaged {figures.rpm(speed)} rpm in stage {stage + 1}, below the governor's band"
    }
    :run_down(pressure) => {
      "the burner didn't keep up, and the boiler ended at {figures.bar(pressure)} bar"
    }
    :coasting(time) => {
      how_long = time.map(steps => "{figures.decimal(steps, steps_per_second, 0)} s") else "ever"
      "the flywheel could coast for {how_long}, which is longer than the script"
    }
    :losing_speed(stage) => {
      "the engine was still losing speed in stage {stage + 1}, so lengthen that stage"
    }
  }
}

pub fn caution_lines(found: [Caution]) -> Text {
  found.map(caution => "Caution: {caution_text(caution)}.\n").join("")
}

// A machine's name, with the share of its turns that the belt lost if that rounds to 1% or more.
fn machine_text(name: Str, followed: Int, turned: Int) -> Text {
  lost = turned - followed
  if turned <= 0 or lost <= turned / 200 { return name }
  "{name} (slip {figures.percent(lost, turned, 0)})"
}

pub fn stages(workshop: Workshop, trial: Trial) -> Text {
  var rows: List<List<Text>> = [
    ["stage", "seconds", "rpm", "low", "high", "bar", "water g", "machines"],
  ]
  for index, stage in trial.stages {
    stretch = stage.stretch
    machines = workshop.stages[index].working.map(machine => {
      machine_text(workshop.engine.machines[machine].name, stage.followed[machine], stretch.turned)
    })

    rows.push([
      "{index + 1}",
      figures.seconds(stretch.steps),
      figures.rpm(stretch.mean_speed()),
      figures.rpm(stretch.slowest),
      figures.rpm(stretch.fastest),
      figures.bar(stage.boiler_pressure),
      figures.grams(stretch.water_used, 3),
      if machines.is_empty() { "-" } else { machines.join(", ") },
    ])
  }

  format_table(rows, [Align.right; 7])
}

pub fn water_account(account: Account, filled: Picograms) -> Text {
  rows: List<List<Text>> = [
    ["Water in the boiler", figures.grams(account.boiler, 12), "g"],
    ["  in the cylinders", figures.grams(account.cylinders, 12), "g"],
    [
      "  in the exhaust",
      figures.grams(account.exhaust, 12),
      "g, {figures.grams(account.blown_off, 3)} g of it by the safety valve",
    ],
    ["  as filled", figures.grams(filled, 12), "g"],
  ]
  format_table(rows, [:left, :right])
}

pub fn starting(survey: Survey) -> Text {
  if survey.dead.is_empty() and survey.faltered.is_empty() {
    return "It starts by itself from all 360 positions of the crank.\n"
  }

  started = 360 - survey.dead.size - survey.faltered.size
  var text = "It starts by itself from {started} of 360 positions of the crank, in degrees.\n"
  if not survey.dead.is_empty() {
    text.add("  It failed to move from {figures.runs(survey.dead)}.\n")
  }

  if not survey.faltered.is_empty() {
    text.add("  It moved, but didn't get going, from {figures.runs(survey.faltered)}.\n")
  }

  text
}

fn swing_text(score: Score) -> Text { figures.percent(score.swing_as_shown(), 10_000, 2) }

fn watts_text(needed: BurnerNeed) -> Text {
  match needed {
    :watts(watts) => "{watts}"
    :over(watts) => "over {watts}"
  }
}

// A table of the settings that ran the workshop, at least as far as any chosen stage, and then a
// line for each that didn't.
pub fn settings(workshop: Workshop, compared: Comparison) -> List<Text> {
  var rows: List<List<Text>> = [
    ["valve", "cutoff", "rpm", "swing", "water g", "mg a turn", "needs W"],
  ]
  var failures = ""
  for index, setting in workshop.settings {
    trial = compared.trials[index]
    match compared.verdicts[index] {
      :failed(fault) => failures.add(failure(workshop, setting.name, trial, fault))
      :ran(score, _) | :failed_later(score, _) => rows.push([
        setting.name,
        figures.percent(setting.timing.cutoff, units.whole, 0),
        figures.rpm(score.mean_speed),
        swing_text(score),
        figures.grams(score.water_used, 3),
        figures.decimal(score.water_per_turn, 1_000_000_000, 3),
        watts_text(burner_needed(workshop, trial, compared.stage)),
      ])
    }
  }

  var sections = List<Text>()
  if rows.size > 1 {
    heading = compared.stage.map(index => "These figures are for stage {index + 1}.\n") else ""
    sections.push(
      heading + format_table(rows, [:left, :right, :right, :right, :right, :right, :right])
    )
  }

  if not failures.is_empty() { sections.push(failures) }
  sections
}

// It's empty unless a slow setting has the best score of those that ran the whole workshop, and the
// chosen one isn't slow.
fn passed_over_as_slow(workshop: Workshop, compared: Comparison, chosen: Size) -> Text {
  top_scorer = best(compared.verdicts, :both) else panic("the chosen setting ran")
  if not compared.verdicts[top_scorer].is_slow() or compared.verdicts[chosen].is_slow() {
    return ""
  }

  name = workshop.settings[top_scorer].name
  "Valve {name} scores better, but it ran below the governor's band.\n"
}

// What went wrong with each setting that has a row, but failed after the chosen stage.
fn passed_over_as_failing(workshop: Workshop, compared: Comparison) -> Text {
  var text = ""
  for index, setting in workshop.settings {
    :failed_later(_, fault) = compared.verdicts[index] else continue
    text.add("Valve {setting.name} is passed over, since it failed later in the script.\n")
    text.add(failure(workshop, setting.name, compared.trials[index], fault))
  }

  text
}

pub fn recommendation(workshop: Workshop, compared: Comparison) -> Text {
  none_ran = "No valve setting ran the whole workshop, so none is recommended.\n"
  (some(steadiest), some(thriftiest)) =
    (best(compared.verdicts, :steady), best(compared.verdicts, :thrifty)) else return none_ran
  leaders = """
    Steadiest:   {workshop.settings[steadiest].name}
    Least water: {workshop.settings[thriftiest].name}
    """
  failing = passed_over_as_failing(workshop, compared)
  chosen = compared.recommended else return "{leaders}\n{failing}{none_ran}"
  slow = passed_over_as_slow(workshop, compared, chosen)

  """
    {leaders}
    Recommended: {workshop.settings[chosen].name}
    {slow}{failing}{caution_lines(cautions.for_trial(workshop, compared.trials[chosen]))}
    """
}

fn weakness_text(workshop: Workshop, weakness: Weakness) -> Text {
  match weakness {
    :failed(:stalled) => "stalled"
    :failed(:ran_away) => "ran away"
    :failed(:boiled_dry) => "boiled dry"
    :failed(:jammed(_, machine)) => "{workshop.engine.machines[machine].name} jammed"
    :failed(:slipped(_, machine)) => "{workshop.engine.machines[machine].name} slipped"
    :short_of_steam => "short of steam"
    :slow => "slow"
  }
}

// What goes under "reserve" and "gives way".
fn reserve_cells(workshop: Workshop, found: Reserve) -> List<Text> {
  [
    if found.percent() is some(percent) { "{percent}%" } else { "none" },
    if found.gives_way is some(weakness) { weakness_text(workshop, weakness) } else { "-" },
  ]
}

pub fn reserves(workshop: Workshop, ratings: [Rating]) -> Text {
  var rows: List<List<Text>> = [["valve", "reserve", "gives way"]]
  for index, setting in workshop.settings {
    rows.push([setting.name] + reserve_cells(workshop, ratings[index].reserve))
  }

  listing = format_table(rows, [:left, :right])
  found = cautions.for_ratings(workshop, ratings)
  if found.is_empty() { listing } else { "{listing}\n{caution_lines(found)}" }
}

pub fn sizes(part: Part, candidates: [Candidate], chosen: [Row]) -> Text {
  var rows: List<List<Text>> = [
    [part.name, "will do", "valve", "swing", "needs W", "reserve", "gives way"],
  ]
  for index, candidate in candidates {
    Row { will_do, setting, rating } = chosen[index]
    var cells: List<Text> = [
      candidate.size,
      if will_do { "yes" } else { "no" },
      candidate.workshop.settings[setting].name,
    ]
    cells.append(match rating.verdict.score() {
      some(score) => [swing_text(score), watts_text(rating.burner_needed)]
      none => ["-", "-"]
    })

    rows.push(cells + reserve_cells(candidate.workshop, rating.reserve))
  }

  format_table(rows, [:left, :left, :left, :right, :right, :right])
}

pub fn smallest_size(part: Part, smallest: Candidate, row: Row) -> Text {
  valve = smallest.workshop.settings[row.setting].name
  "Smallest that will do: {part.name} {smallest.size}, with valve {valve}.\n"
    + caution_lines(cautions.for_ratings(smallest.workshop, [row.rating]))
}
