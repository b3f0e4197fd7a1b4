// What each command works out and says. None of them uses a port.
import ./comparison
import ./report
import ./starts
import ./trial
import ./workshop { Setting, Workshop }

// `is_success` says whether the engine ran the workshop.
pub data Answer { text: Text, is_success: Bool }

pub fn run(workshop: Workshop, setting: Setting) -> Answer {
  result = trial.run(workshop, setting.timing)
  var sections: List<Text> = [report.verdict(workshop, setting.name, result)]
  if not result.stages.is_empty() { sections.push(report.stages(workshop, result)) }
  sections.push(report.water_account(result.water, workshop.engine.boiler.fill()))
  sections.push(report.starting(starts.survey(workshop, setting.timing)))
  Answer { text: sections.join("\n"), is_success: result.fault(workshop) is none }
}

pub fn compare(workshop: Workshop) -> Answer {
  compared = comparison.compare(workshop)
  var sections = report.settings(workshop, compared)
  sections.push(report.recommendation(workshop, compared))
  if compared.recommended is some(index) {
    sections.push(report.starting(starts.survey(workshop, workshop.settings[index].timing)))
  }

  Answer { text: sections.join("\n"), is_success: compared.recommended is not none }
}
