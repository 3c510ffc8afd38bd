// Chooses which categories to change, so that a few changes settle many problems. Finding the very
// fewest is vertex cover, which is too slow, so this is greedy.
import ./problems { Problem }

// `rivals` has the other category of each problem that this one is in.
type Candidate { rivals: List<Text> = [], open_problems: Size = 0, is_refused: Bool = false }

// Offers `change` the category with the most open problems, along with its rivals, until none is
// left. `change` returns whether it settled all of that category's problems. A category that it
// refused is offered again after other changes, which may have made room.
pub fn settle(problems: [Problem], change: fn(Str, [Text]) -> Bool) {
  var candidates = candidates_in(problems), has_progressed = true
  while has_progressed {
    has_progressed = false
    for _, edit candidate in candidates { candidate.is_refused = false }
    while busiest(candidates) is some(category) {
      if change(category, candidates[category].rivals) {
        close_problems(edit candidates, category)
        has_progressed = true
      } else {
        candidates[category].is_refused = true
      }
    }
  }
}

fn candidates_in(problems: [Problem]) -> Map<Text, Candidate> {
  var candidates = Map<Text, Candidate>()
  for problem in problems {
    for (own, rival) in [(problem.first, problem.second), (problem.second, problem.first)] {
      edit candidate = candidates.get_or_insert(own.category, Candidate {})
      candidate.rivals.push(rival.category)
      candidate.open_problems += 1
    }
  }

  candidates
}

// A tie goes to the category that the problems name first.
fn busiest(candidates: Map<Text, Candidate>) -> Text? {
  var best: Text? = none, most = 0
  for category, candidate in candidates {
    if candidate.open_problems > most and not candidate.is_refused {
      best = category
      most = candidate.open_problems
    }
  }

  best
}

fn close_problems(edit candidates: Map<Text, Candidate>, category: Str) {
  candidates[category].open_problems = 0
  for name in copy candidates[category].rivals {
    edit rival = candidates[name]

    // A rival with none left was settled earlier, which closed this problem too.
    if rival.open_problems > 0 { rival.open_problems -= 1 }
  }
}
