// Chooses labels for the problems that colors and patterns leave.
import ./charts { Series }
import ./plans { Plan, is_fixed, is_helped }
import ./problems { Problem }
import ./vision { Vision }

// One label solves a problem with the legend, so it goes to the category that has more unsolved
// problems. Two series in contact both get one, which is all that's left to do for them.
pub fn add_labels(edit plan: Plan, problems: [Problem], vision: Vision) {
  claim identical(plan.colors, old plan.colors) and identical(plan.patterns, old plan.patterns)
  claim every problem in problems { is_helped(plan, problem, vision) }
  claim every category in old plan.labels { plan.labels.has(category) }
  claim every category in plan.labels {
    (old plan.labels).has(category) or any problem in problems {
      problem.involves(category) and not is_fixed(old plan, problem, vision)
    }
  }

  claim if (every problem in problems { is_helped(old plan, problem, vision) }) {
    identical(plan, old plan)
  }

  unsolved = count_unsolved(plan, problems, vision)
  for at, problem in problems {
    invariant every done in problems[..at] { is_helped(plan, done, vision) }

    if plan.solves(problem, vision) { continue }
    if problem.cause is not :legend {
      label(edit plan, problem.first)
      label(edit plan, problem.second)
    } else if unsolved[problem.first.category] >= unsolved[problem.second.category] {
      label(edit plan, problem.first)
    } else {
      label(edit plan, problem.second)
    }
  }
}

fn count_unsolved(plan: Plan, problems: [Problem], vision: Vision) -> Map<Text, Int> {
  var counts = Map<Text, Int>()
  for problem in problems {
    if plan.solves(problem, vision) { continue }
    counts.increment(problem.first.category)
    counts.increment(problem.second.category)
  }

  counts
}

fn label(edit plan: Plan, series: Series) {
  if not series.is_labeled { plan.labels.add(series.category) }
}
