// What --keep carries over from the old file, and why a second run leaves it all as it is.
import ./charts { is_drawn }
import ./planner { propose }
import ./plans { Limits, Plan }
import ./surveys { Survey }
import ./vision { Vision }

// A category that isn't in any checked chart may still be in an unchecked one.
pub fn still_wanted(previous: Plan, survey: Survey) -> Plan {
  claim is_start_for(survey, previous, result)

  if survey.unchecked.is_empty() { previous.limited_to(survey.checked) } else { previous }
}

pub spec fn is_start_for(survey: Survey, previous: Plan, start: Plan) -> Bool {
  every category: Text {
    if is_drawn(category, survey.checked) or not survey.unchecked.is_empty() {
      start.agrees_on(category, previous)
    } else {
      not start.has(category)
    }
  }
}

// **A second run on the same survey and options changes no replacement.** Its vision is prepared
// for other colors.
pub proof fn second_run_changes_nothing(
  survey: Survey,
  limits: Limits,
  later_vision: Vision,
  previous: Plan,
  start: Plan,
  restart: Plan,
) {
  spec later_limits = Limits { ..limits, vision: later_vision }

  require every problem in survey.problems {
    any chart in survey.checked { problem.is_in(chart) }
  }

  require later_vision.agrees_with(limits.vision) and is_start_for(survey, previous, start)
  require propose(survey.checked, survey.problems, limits, start) returns _
  require is_start_for(survey, propose(survey.checked, survey.problems, limits, start), restart)
  require propose(survey.checked, survey.problems, later_limits, restart) returns _

  claim every category: Text {
    propose(survey.checked, survey.problems, later_limits, restart)
      .agrees_on(category, propose(survey.checked, survey.problems, limits, start))
  }

  saved = propose(survey.checked, survey.problems, limits, start)

  planner.stays_settled(saved, restart, survey.checked, survey.problems, limits, later_vision)
}
