// Chooses patterns for the series in contact whose colors are still alike.
import ./seniority { keeps_earlier, kept_first, outranks }
import ./plans {
  Colors, Pattern, Plan, colors_are_alike, has_unlike_patterns, is_fixed, looks_alike,
}
import ./problems { Problem }
import ./rivalries { Rivals }
import ./triage
import ./vision { Vision }

// The patterns as they're being chosen. Rivals have to differ in pattern.
type Choice { previous: Map<Text, Pattern>, current: Map<Text, Pattern>, rivals: read Rivals }
  claim every one: Text {
    every other: Text {
      if @rivals.has_pair(one, other) { one != other and @rivals.has_pair(other, one) }
    }
  }

  // A change never undoes what the previous patterns fix.
  claim every one: Text {
    every other: Text {
      if @rivals.has_pair(one, other) and @previous.get(one) != @previous.get(other) {
        @current.get(one) != @current.get(other)
      }
    }
  }

  // Only a category that they left like a rival is changed.
  claim every category: Text {
    @current.get(category) == @previous.get(category)
      or (@current.has(category) and matches_a_rival(@rivals, @previous, category))
  }

// A pattern leaves the color as it is, so a locked category can have one.
pub fn add_patterns(edit plan: Plan, problems: [Problem], vision: Vision) {
  proved require every problem in problems { problem.first.category != problem.second.category }
  claim identical(plan.colors, old plan.colors) and identical(plan.labels, old plan.labels)
  claim every category: Text {
    plan.patterns.get(category) == (old plan.patterns).get(category)
      or (plan.patterns.has(category) and any problem in problems {
        problem.involves(category)
          and problem.cause is not :legend
          and not is_fixed(old plan, problem, vision)
      })
  }

  claim every problem in problems {
    if colors_are_alike(plan.colors, problem, vision) and has_unlike_patterns(old plan, problem) {
      has_unlike_patterns(plan, problem)
    }
  }

  claim needs_no_pattern(plan, problems, vision, old plan)
  claim yields_only_if_it_must(plan, problems, vision, old plan)
  claim if needs_no_pattern(old plan, problems, vision, old plan) { identical(plan, old plan) }

  // Two series in like colors need different patterns if they're in contact. So do two in a legend,
  // if that's how she tells them apart already.
  is_rivalry = problems.map(problem => {
    plans.leaves_alike(plan.colors, problem, vision)
      and (problem.cause is not :legend or plan.patterns_differ(problem))
  })

  var rivals = Rivals(problems, is_rivalry)
  rivals.remove_repeats()
  start = Choice { previous: plan.patterns, current: plan.patterns, rivals }
  prove every one: Text {
    every other: Text {
      rivals.has_pair(one, other) == must_differ(one, other, plan.colors, problems, vision, plan)
    }
  }

  prove if needs_no_pattern(plan, problems, vision, plan) { start.is_out_of_changes() }
  choice = start.finished(problems, is_rivalry)
  if choice.current != plan.patterns { plan.patterns = kept_first(choice.current, plan.patterns) }
  prove every category: Text { plan.patterns.get(category) == choice.current.get(category) }
  prove every category: Text {
    every pattern: Pattern {
      if choice.is_in_use(pattern, category) {
        plan.patterns.get(category) == pattern
          or is_taken(plan, category, pattern, problems, vision, old plan)
      }
    }
  }

  prove every problem in problems {
    if problem.cause is not :legend and looks_alike(plan, problem, vision) {
      choice.has_no_other(problem.first.category) and choice.has_no_other(problem.second.category)
    }
  } by {
    prove must_differ(
      problem.first.category,
      problem.second.category,
      plan.colors,
      problems,
      vision,
      old plan,
    )
    prove rivals.has_pair(problem.first.category, problem.second.category)
    prove rivals.has_pair(problem.second.category, problem.first.category)
  }

  prove every category, pattern in old plan.patterns {
    plan.patterns.get(category) == pattern or choice.is_held_against(category, pattern)
  }
}

// There are two ways to finish. Dealing as on a first day changes the busiest categories, so it
// needs few new patterns, but pays no heed to which of two rivals had a pattern first. Defending
// the old patterns before each deal does heed that, but can also shuffle the new ones for no gain.
// So the plain deal is preferred, unless it takes a pattern unfairly or the other keeps more.
fn Choice.finished(self, problems: [Problem], is_rivalry: [Bool]) -> Choice {
  proved require @rivals.are_from(problems, is_rivalry)
  claim identical(result.previous, @previous) and identical(result.rivals, @rivals)
  claim result.is_out_of_changes() and result.is_defended()
  claim if @is_unchanged() and @is_out_of_changes() { result.is_unchanged() }

  plain = @dealt_plainly(problems, is_rivalry)
  if @previous.all((category, pattern) => plain.current.get(category) == pattern) { return plain }

  defended = @dealt_defensively(problems, is_rivalry)
  if defended.keeps_more_than(plain) or not plain.is_fair() { defended } else { plain }
}

fn Choice.dealt_plainly(self, problems: [Problem], is_rivalry: [Bool]) -> Choice {
  proved require @rivals.are_from(problems, is_rivalry)
  claim identical(result.previous, @previous) and identical(result.rivals, @rivals)
  claim result.is_out_of_changes()
  claim if @is_out_of_changes() { identical(result.current, @current) }

  var choice = copy self
  while choice.deal(problems, is_rivalry) {}

  choice
}

// Each change either parts two rivals, or wins a pattern back from later ones, so this ends.
fn Choice.dealt_defensively(self, problems: [Problem], is_rivalry: [Bool]) -> Choice {
  proved require @rivals.are_from(problems, is_rivalry)
  claim identical(result.previous, @previous) and identical(result.rivals, @rivals)
  claim result.is_out_of_changes() and result.is_defended()

  var choice = copy self
  while choice.defend_previous() or choice.deal(problems, is_rivalry) {}

  choice
}

// Whether there's no old pattern to defend.
fn Choice.is_fair(self) -> Bool {
  claim if result { @is_defended() }

  @previous.all((category, pattern) => not @can_defend(category, pattern))
}

// The earliest previous pattern that only one of them keeps decides it.
fn Choice.keeps_more_than(self, other: Choice) -> Bool {
  for category, pattern in @previous {
    is_kept = @current.get(category) == pattern
    if is_kept != (other.current.get(category) == pattern) { return is_kept }
  }

  false
}

// Returns whether any pattern changed.
fn Choice.defend_previous(edit self) -> Bool {
  claim identical(@previous, old @previous) and identical(@rivals, old @rivals)
  claim result or (identical(@current, old @current) and @is_defended())

  previous = copy @previous
  var has_changed = false
  for category, pattern in previous {
    invariant has_changed or identical(@current, old @current)
    invariant has_changed or every done, its_pattern in previous {
      _rest.has(done)
        or (old @current).get(done) == its_pattern
        or (old self).is_held_against(done, its_pattern)
    }

    if @defend(category, pattern) { has_changed = true }
  }

  has_changed
}

// Leaves a category's previous pattern to it alone, if it can. Returns whether any pattern changed.
fn Choice.defend(edit self, category: Str, pattern: Pattern) -> Bool {
  proved require @previous.get(category) == pattern
  claim identical(@previous, old @previous) and identical(@rivals, old @rivals)
  claim result or identical(@current, old @current)
  claim result or @current.get(category) == pattern or @is_held_against(category, pattern)

  if not @can_defend(category, pattern) { return false }
  holders = @holders_beside(category, pattern)
  prove every holder in holders { matches_a_rival(@rivals, @previous, holder) }

  // Two holders may be rivals too, and one may then take the other's last free pattern.
  for holder in holders { _ = @change(holder) }
  if @holders_beside(category, pattern).is_empty() { @current[category] = pattern }
  true
}

// Whether the category has lost or shares its previous pattern, and each rival that has it can give
// way. One can't if it had the pattern earlier, or has no other free.
fn Choice.can_defend(self, category: Str, pattern: Pattern) -> Bool {
  claim result or @current.get(category) == pattern or @is_held_against(category, pattern)
  claim if result {
    every holder: Text {
      if @rivals.has_pair(category, holder) and @current.get(holder) == pattern {
        not outranks(holder, category, @current, @previous)
      }
    }
  }

  holders = @holders_beside(category, pattern)
  if holders.is_empty() { return @current.get(category) != pattern }
  holders.all(holder => {
    not keeps_earlier(holder, category, @current, @previous) and @free_pattern(holder) is not none
  })
}

// Changes a few patterns, so as to part many rivals. Returns whether it could change any.
fn Choice.deal(edit self, problems: [Problem], is_rivalry: [Bool]) -> Bool {
  proved require @rivals.are_from(problems, is_rivalry)
  claim identical(@previous, old @previous) and identical(@rivals, old @rivals)
  claim if (old self).is_out_of_changes() { not result }
  claim result or (identical(@current, old @current) and @is_out_of_changes())

  is_open = List.filled_by(problems.size, at => {
    is_rivalry[at]
      and @current.get(problems[at].first.category) == @current.get(problems[at].second.category)
  })

  var queue = triage.Queue(Rivals(problems, is_open)), has_changed = false
  prove every one: Text {
    every other: Text {
      queue.rivals.has_pair(one, other)
        == (@rivals.has_pair(one, other) and @current.get(one) == @current.get(other))
    }
  }

  while queue.next() is some(category) {
    invariant has_changed
      or (identical(@current, old @current) and every name: Text {
        not queue.settled.has(name) and if queue.is_stuck(name) { @has_no_other(name) }
      })

    if @change(category) {
      queue.settle(category)
      has_changed = true
    } else {
      queue.refuse(category)
    }
  }

  has_changed
}

// Gives the category another pattern, and returns false if none is free.
fn Choice.change(edit self, category: Str) -> Bool {
  proved require matches_a_rival(@rivals, @previous, category)
  claim identical(@previous, old @previous) and identical(@rivals, old @rivals)
  claim result != (old self).has_no_other(category)
  claim result or identical(@current, old @current)

  @current[category] = @free_pattern(category) else return false
  true
}

// The first pattern that neither the category nor any of its rivals has.
fn Choice.free_pattern(self, category: Str) -> Pattern? {
  claim if result is some(free) { not @is_in_use(free, category) } else { @has_no_other(category) }

  rivals = @rivals.against(category)
  Pattern.all.first_where(pattern => {
    @current.get(category) != pattern and not rivals.any(rival => @current.get(rival) == pattern)
  })
}

// The category's rivals that have this pattern.
fn Choice.holders_beside(self, category: Str, pattern: Pattern) -> List<Text> {
  claim every other: Text {
    result.has(other) == (@rivals.has_pair(category, other) and @current.get(other) == pattern)
  }

  @rivals.against(category)
    .filter(rival => @current.get(rival) == pattern)
    .map(rival => Text(rival))
}

// ## The terms that claims use

pub spec fn needs_no_pattern(
  plan: Plan,
  problems: [Problem],
  vision: Vision,
  previous: Plan,
) -> Bool {
  every problem in problems {
    if problem.cause is not :legend and looks_alike(plan, problem, vision) {
      is_out_of_patterns(plan, problem.first.category, problems, vision, previous)
        and is_out_of_patterns(plan, problem.second.category, problems, vision, previous)
    }
  }
}

pub spec fn yields_only_if_it_must(
  plan: Plan,
  problems: [Problem],
  vision: Vision,
  previous: Plan,
) -> Bool {
  every category, pattern in previous.patterns {
    plan.patterns.get(category) == pattern or any holder: Text {
      must_differ(category, holder, plan.colors, problems, vision, previous)
        and plan.patterns.get(holder) == pattern
        and (outranks(holder, category, plan.patterns, previous.patterns)
          or every other in Pattern.all {
            other == pattern or is_taken(plan, holder, other, problems, vision, previous)
          })
    }
  }
}

// Whether two categories of like colors cross or touch, or the previous patterns tell them apart.
pub spec fn must_differ(
  one: Text,
  other: Text,
  colors: Colors,
  problems: [Problem],
  vision: Vision,
  previous: Plan,
) -> Bool {
  any problem in problems {
    problem.is_between(one, other)
      and colors_are_alike(colors, problem, vision)
      and (problem.cause is not :legend or has_unlike_patterns(previous, problem))
  }
}

spec fn is_taken(
  plan: Plan,
  category: Text,
  pattern: Pattern,
  problems: [Problem],
  vision: Vision,
  previous: Plan,
) -> Bool {
  any rival: Text {
    must_differ(category, rival, plan.colors, problems, vision, previous)
      and plan.patterns.get(rival) == pattern
  }
}

spec fn is_out_of_patterns(
  plan: Plan,
  category: Text,
  problems: [Problem],
  vision: Vision,
  previous: Plan,
) -> Bool {
  every pattern in Pattern.all {
    is_taken(plan, category, pattern, problems, vision, previous)
  }
}

// Whether the category has a rival with the same pattern, or with none if it has none.
spec fn matches_a_rival(rivals: Rivals, patterns: Map<Text, Pattern>, category: Text) -> Bool {
  any rival: Text {
    rivals.has_pair(category, rival) and patterns.get(rival) == patterns.get(category)
  }
}

spec fn Choice.is_in_use(self, pattern: Pattern, category: Text) -> Bool {
  @current.get(category) == pattern or any rival: Text {
    @rivals.has_pair(category, rival) and @current.get(rival) == pattern
  }
}

spec fn Choice.has_no_other(self, category: Text) -> Bool {
  every pattern in Pattern.all { @is_in_use(pattern, category) }
}

spec fn Choice.is_held_against(self, category: Text, pattern: Pattern) -> Bool {
  any holder: Text {
    @rivals.has_pair(category, holder)
      and @current.get(holder) == pattern
      and (outranks(holder, category, @current, @previous) or @has_no_other(holder))
  }
}

spec fn Choice.is_defended(self) -> Bool {
  every category, pattern in @previous {
    @current.get(category) == pattern or @is_held_against(category, pattern)
  }
}

spec fn Choice.is_out_of_changes(self) -> Bool {
  every category: Text {
    if matches_a_rival(@rivals, @current, category) { @has_no_other(category) }
  }
}

spec fn Choice.is_unchanged(self) -> Bool { identical(@current, @previous) }
