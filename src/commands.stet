// What each command works out and says. None of them uses a port.
import parallel
import ./comparison
import ./diagram
import ./judging { find_fault }
import ./replay { LastLaps }
import ./report
import ./reserve { Cores }
import ./sizing { Candidate, Demands }
import ./starts
import ./tachograph { Tachograph }
import ./trial
import ./workshop { Part, Setting, Workshop }

// `is_success` says whether the engine was up to what the command asked of it.
pub data Answer { text: Text, is_success: Bool }

pub fn run(workshop: Workshop, setting: Setting) -> Answer {
  var speeds = Tachograph.new(workshop.script_steps())
  (result, survey) = parallel.both_complete(
    () => trial.run_watched(workshop, setting.timing, edit speeds),
    () => starts.survey(workshop, setting.timing),
  )

  var sections: List<Text> = [report.verdict(workshop, setting.name, result)]
  if not result.stages.is_empty() {
    sections.append([report.stages(workshop, result), speeds.graph()])
  }

  sections.push(report.water_account(result.water, workshop.engine.boiler.fill()))
  sections.push(report.starting(survey))
  Answer { text: sections.join("\n"), is_success: find_fault(workshop, result) is none }
}

// The figures are for the stage at that position, or else for the whole script.
pub fn compare(workshop: Workshop, stage: Size?) -> Answer {
  claim result.is_success == (comparison.compare(workshop, stage).recommended is not none)

  compared = comparison.compare(workshop, stage)
  var sections = report.settings(workshop, compared)
  sections.push(report.recommendation(workshop, compared))
  if compared.recommended is some(index) {
    sections.push(report.starting(starts.survey(workshop, workshop.settings[index].timing)))
  }

  Answer { text: sections.join("\n"), is_success: compared.recommended is not none }
}

pub fn list_reserves(workshop: Workshop, cores: Cores) -> Answer {
  ratings = reserve.rate_settings(workshop, cores)
  Answer {
    text: report.reserves(workshop, ratings),
    is_success: ratings.any(rating => rating.copes()),
  }
}

pub fn size(part: Part, candidates: [Candidate], demands: Demands, cores: Cores) -> Answer {
  tried = sizing.try_sizes(candidates, demands, cores)
  listing = report.sizes(part, candidates, tried.rows)
  index = tried.smallest
    else return Answer { text: "{listing}\nNone of these will do.\n", is_success: false }

  smallest = candidates[index]
  row = tried.rows[index]
  setting = smallest.workshop.settings[row.setting]
  sections: List<Text> = [
    listing,
    report.smallest_size(part, smallest, row),
    report.starting(starts.survey(smallest.workshop, setting.timing)),
  ]
  Answer { text: sections.join("\n"), is_success: true }
}

// The position of the last of the stages that have the most machines.
pub fn busiest_stage(workshop: Workshop) -> Size {
  var busiest: Size = 0
  for index, stage in workshop.stages {
    if stage.working.size >= workshop.stages[busiest].working.size { busiest = index }
  }

  busiest
}

// Draws the last turn of the stage at that position, or the last before the engine failed.
pub fn draw(workshop: Workshop, setting: Setting, stage: Size) -> Answer {
  require stage < workshop.stages.size

  shortened = Workshop { ..workshop, stages: workshop.stages[..stage + 1] }
  var last_laps = LastLaps.new()
  result = trial.run_watched(shortened, setting.timing, edit last_laps)
  recorder = last_laps.replay(shortened)
  is_success = find_fault(shortened, result) is none

  var heading = if is_success { "" } else { report.verdict(shortened, setting.name, result) }
  if not recorder.has_whole_turn() {
    return Answer {
      text: heading + "It didn't make a whole turn, so there's nothing to draw.\n",
      is_success,
    }
  }

  heading.add(
    if result.ending is :finished {
      "This is the last turn of stage {stage + 1}, with valve {setting.name}.\n"
    } else {
      "This is its last turn.\n"
    }
  )

  diagrams = diagram.draw_all(workshop.engine, setting.timing, recorder)
  Answer { text: ([heading + diagram.legend] + diagrams).join("\n"), is_success }
}
