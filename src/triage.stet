// Chooses which categories to change, so that a few changes settle many problems. Finding the very
// fewest is vertex cover, which is too slow, so this is greedy.
import ./problems { Problem }

// Offers the category with the most open problems, until none is left. The caller then settles all
// of that category's problems, or refuses it. A category that was refused is offered again after
// other changes, which may have made room.
pub type Queue {
  pub readonly rivals: Map<Text, List<Text>>,  // the other category of each problem that one is in
  pub readonly settled: Set<Text> = Set(),
  open_problems: Map<Text, Int>,
  refused: Set<Text> = Set(),    // in this round
  has_progressed: Bool = false,  // in this round
}

pub fn Queue.new(problems: [Problem]) -> Queue {
  var rivals = Map<Text, List<Text>>(), open_problems = Map<Text, Int>()
  for problem in problems {
    rivals.get_or_insert(problem.first.category, []).push(problem.second.category)
    rivals.get_or_insert(problem.second.category, []).push(problem.first.category)
    open_problems.increment(problem.first.category)
    open_problems.increment(problem.second.category)
  }

  Queue { rivals, open_problems }
}

pub fn Queue.next(edit self) -> Text? {
  if @busiest() is some(category) { return category }
  if not @has_progressed { return none }
  @has_progressed = false
  @refused = Set()
  @busiest()
}

pub fn Queue.refuse(edit self, category: Str) { @refused.add(category) }

pub fn Queue.settle(edit self, category: Str) {
  @has_progressed = true
  @settled.add(category)
  @open_problems[category] = 0
  for rival in @rivals[category] {
    if not @settled.has(rival) { @open_problems[rival] -= 1 }
  }
}

// A tie goes to the category that the problems name first.
fn Queue.busiest(self) -> Text? {
  var best: Text? = none, most = 0
  for category, count in @open_problems {
    if count > most and not @refused.has(category) {
      best = category
      most = count
    }
  }

  best
}
