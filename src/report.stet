// The ranked list and the comparisons that the analyst reads. They use no color themselves.
import printf
import ./charts { Series }
import ./color { Color }
import ./plans { Plan }
import ./problems { Problem }
import ./surveys { Survey }
import ./vision { Reason, Vision }

pub fn render(survey: Survey, plan: Plan, previous: Plan, vision: Vision) -> Text {
  unchecked = survey.unchecked.map(chart => "- {chart.title}: {chart.reason}")

  "{headline(survey)}\n"
    + section("Unchecked", unchecked)
    + section("Problems, worst first", problem_lines(survey.problems, plan, vision))
    + section("Replacements", replacement_lines(plan, previous))
    + section("Dropped", replacement_lines(previous.without(plan), Plan {}))
}

// Marks the replacements that the previous plan has too.
fn replacement_lines(plan: Plan, previous: Plan) -> List<Text> {
  colors = plan.colors.map((category, color) => {
    "- {category}: the color {color}{mark(previous.colors.get(category) == color)}"
  })

  patterns = plan.patterns.map((category, pattern) => {
    "- {category}: the pattern {pattern.name}{mark(previous.patterns.get(category) == pattern)}"
  })

  labels = plan.labels.map(category => "- {category}: a label{mark(previous.labels.has(category))}")
  colors + patterns + labels
}

fn mark(is_kept: Bool) -> Str {
  if is_kept { " (kept)" } else { "" }
}

fn headline(survey: Survey) -> Text {
  charts = survey.checked.size.with_noun("chart", "charts")
  problems = survey.problems.size.with_noun("problem", "problems")
  "Checked {charts}, and found {problems}."
}

// The lines hold other people's text, which mustn't be able to forge a line or steer the terminal.
fn section(heading: Str, lines: [Text]) -> Text {
  if lines.is_empty() { return "" }
  var text = "\n{heading}\n"
  for line in lines { text += "{printf.replace_control_chars(line)}\n" }
  text
}

fn problem_lines(problems: [Problem], plan: Plan, vision: Vision) -> List<Text> {
  claim result.size == problems.size

  // **A problem is called fixed just if it is.**
  claim every at, problem in problems {
    result[at].ends_with("Fixed.") == plans.is_fixed(plan, problem, vision)
  }

  List.filled_by(problems.size, at => {
    "{at + 1}. {describe(problems[at], vision)} {outcome(problems[at], plan, vision)}"
  })
}

fn describe(problem: Problem, vision: Vision) -> Text {
  places = problem.contacts.with_noun("place", "places")
  trouble = match problem.cause {
    :crossing => "cross or meet in {places}"
    :touching => "touch in {places}"
    :legend => "are named only in the legend"
  }

  pair = "{name(problem.first)} and {name(problem.second)}"
  "{problem.place.title}: {pair} {trouble}{prediction(problem, vision)}."
}

// A problem that only kinds find is an estimate, so the report says so.
fn prediction(problem: Problem, vision: Vision) -> Text {
  reasons = vision.reasons(problem.first.color, problem.second.color)
  if reasons.all(reason => reason is :predicted(_)) {
    " (predicted for {listed(reasons)})"
  } else {
    ""
  }
}

fn listed(reasons: [Reason]) -> Text { reasons.map(reason => reason.text()).join(", ") }

fn name(series: Series) -> Text { "{series.category} ({series.color})" }

fn outcome(problem: Problem, plan: Plan, vision: Vision) -> Str {
  if plan.solves(problem, vision) { "Fixed." } else { "Not fixed: only their labels differ." }
}

// One line of what --compare prints.
pub fn comparison(first: Color, second: Color, vision: Vision) -> Text {
  // **Two colors are called distinct just if she doesn't confuse them.**
  claim result.ends_with("distinct\n") == not vision.sees_alike(first, second)

  reasons = vision.reasons(first, second)
  verdict = if reasons.is_empty() { "distinct" } else { "confused ({listed(reasons)})" }
  "{first} and {second}: {verdict}\n"
}
