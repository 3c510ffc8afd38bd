// Wins back the dropped colors that fit alone, or together, or if one series moves.
// choose_colors checks whatever comes of this, so the claims here only say that it misses nothing.
part of plans

// Puts back each dropped color that there's now room for. That may make room for another.
fn Plan.restore_alone(edit self, previous: Colors, canvas: Canvas) {
  claim takes_colors_from(previous, old self, self)
  claim keeps_what_it_can(@colors, previous, canvas.charts, canvas.limits)

  loop {
    var has_restored = false
    for category, color in previous {
      if @colors.get(category) == color or not canvas.allows(@colors, category, color) { continue }
      @colors[category] = color
      has_restored = true
    }

    if not has_restored { return }
  }
}

// Returns a plan that keeps more of the previous colors, or an earlier one in place of a later.
fn Plan.with_colors_reclaimed(self, canvas: Canvas, problems: [Problem], previous: Plan) -> Plan? {
  proved require is_made_from(self, problems, canvas.limits, previous)
  claim if result is some(better) {
    is_made_from(better, problems, canvas.limits, previous)
      and not has_all(@colors, previous.colors)
  } else {
    no_group_fits_back(@colors, previous.colors, canvas.charts, canvas.limits)
      and no_move_keeps_more(@colors, canvas.charts, problems, canvas.limits, previous)
  }

  if previous.colors.all((category, color) => @colors.get(category) == color) { return none }

  // A dropped color may have been given to its neighbors since, so this first tries without the new
  // colors. But one of those may also be what took a second series out of its way.
  var bare = copy self
  bare.take_back_new_colors(previous.colors, canvas)
  if bare.reclaim_colors(canvas, problems, previous) { return bare }

  var whole = copy self
  if whole.reclaim_colors(canvas, problems, previous) { whole } else { none }
}

// Returns whether any color came back.
fn Plan.reclaim_colors(edit self, canvas: Canvas, problems: [Problem], previous: Plan) -> Bool {
  proved require is_made_from(self, problems, canvas.limits, previous)
  claim is_made_from(self, problems, canvas.limits, previous)
  claim result or no_group_fits_back(old @colors, previous.colors, canvas.charts, canvas.limits)
  claim result or no_move_keeps_more(old @colors, canvas.charts, problems, canvas.limits, previous)

  movable = previous.categories_in_need(problems)
  var has_reclaimed = false
  for category, color in previous.colors {
    invariant is_made_from(self, problems, canvas.limits, previous)
    invariant has_reclaimed or @colors == old @colors
    invariant has_reclaimed or every done, its_color in previous.colors {
      _rest.has(done)
        or (old @colors).get(done) == its_color
        or cannot_come_back(
          done,
          its_color,
          old @colors,
          previous.colors,
          canvas.charts,
          canvas.limits,
        )
    }

    invariant has_reclaimed or every done, its_color in previous.colors {
      _rest.has(done) or (old @colors).get(done) == its_color or every mover: Text {
        if needs_help(mover, problems, previous)
            and not outranks(mover, done, old @colors, previous.colors) {
          cannot_make_way(mover, done, its_color, old @colors, canvas.charts, canvas.limits)
        }
      }
    }

    if @colors.get(category) == color { continue }
    in_way = canvas.in_way_of(@colors, category, color) else continue
    if @restore_together(category, color, in_way, previous.colors, canvas) {
      has_reclaimed = true
    } else if in_way.first() is some(mover)
        and in_way.all(other => other == mover)
        and movable.has(mover)
        and not keeps_earlier(mover, category, @colors, previous.colors)
        and @make_way(mover, category, color, canvas) {
      has_reclaimed = true
    }
  }

  has_reclaimed
}

// Puts back a color, and the previous colors of those in its way, and of those in theirs. Each of
// them has to come back if the first does, so if they don't all fit, it changes nothing.
fn Plan.restore_together(
  edit self,
  first: Str,
  color: Color,
  in_way: [Text],
  previous: Map<Text, Color>,
  canvas: Canvas,
) -> Bool {
  proved require previous.get(first) == color
  proved require every other in in_way {
    has_to_change(other, first, color, @colors, canvas.charts, canvas.limits)
  }

  claim takes_colors_from(previous, old self, self)
  claim result or (identical(self, old self) and not in_way.is_empty())
  claim result
    or cannot_come_back(first, color, old @colors, previous, canvas.charts, canvas.limits)

  var group = Plan {}, waiting = copy in_way
  group.colors[first] = color
  while waiting.pop() is some(category) {
    invariant waiting.is_empty() or not in_way.is_empty()
    invariant every member, its_color in group.colors { previous.get(member) == its_color }
    invariant every trial: Map<Text, Color> {
      if trial.get(first) == color
          and only_puts_back(previous, @colors, trial)
          and can_all_stay(trial, canvas.charts, canvas.limits) {
        has_all(trial, group.colors)
          and every other in waiting { trial.get(other) != @colors.get(other) }
      }
    }

    if group.colors.has(category) { continue }
    old_color = previous.get(category) else return false
    if @colors.get(category) == old_color { return false }
    clashing = canvas.in_way_of(group.colors, category, old_color) else return false
    if clashing.any(other => group.colors.has(other)) { return false }
    waiting += canvas.in_way_of(@colors, category, old_color) else return false
    group.colors[category] = old_color
  }

  for category, old_color in group.colors { @colors[category] = old_color }
  true
}

// The categories with a problem that this plan's patterns and labels don't fix.
fn Plan.categories_in_need(self, problems: [Problem]) -> Set<Text> {
  claim every category: Text { result.has(category) == needs_help(category, problems, self) }

  var categories = Set<Text>()
  for problem in problems {
    if @solves_without_colors(problem) { continue }
    categories.add(problem.first.category)
    categories.add(problem.second.category)
  }

  categories
}

// Gives the category this color, and the mover a new one. If none fits, it changes nothing.
fn Plan.make_way(edit self, mover: Str, category: Str, color: Color, canvas: Canvas) -> Bool {
  proved require mover != category
  claim identical(@patterns, old @patterns) and identical(@labels, old @labels)
  claim if result {
    @colors.get(category) == color
      and @colors.get(mover) is some(new)
      and canvas.limits.palette.has(new)
      and agree_except_on(mover, category, @colors, old @colors)
  } else {
    @colors == old @colors
      and cannot_make_way(mover, category, color, old @colors, canvas.charts, canvas.limits)
  }

  replaced = @colors.put(category, color)
  if @recolor(mover, canvas) { return true }
  if replaced is some(before) { @colors[category] = before } else { @colors.swap_remove(category) }
  false
}

// Whether the plan has the previous patterns and labels, and only colors that it may have.
spec fn is_made_from(plan: Plan, problems: [Problem], limits: Limits, previous: Plan) -> Bool {
  identical(plan.patterns, previous.patterns)
    and identical(plan.labels, previous.labels)
    and are_kept_or_offered(plan.colors, problems, limits, previous)
}

spec fn has_all(colors: Map<Text, Color>, previous: Map<Text, Color>) -> Bool {
  every category, color in previous { colors.get(category) == color }
}

spec fn keeps_what_it_can(
  colors: Map<Text, Color>,
  previous: Map<Text, Color>,
  charts: [Chart],
  limits: Limits,
) -> Bool {
  every category, color in previous {
    colors.get(category) == color or not is_allowed(colors, category, color, charts, limits)
  }
}

// Whether the colors can't all stay if any of the dropped ones are put back, however many.
spec fn no_group_fits_back(
  colors: Map<Text, Color>,
  previous: Map<Text, Color>,
  charts: [Chart],
  limits: Limits,
) -> Bool {
  every category, color in previous {
    colors.get(category) == color
      or cannot_come_back(category, color, colors, previous, charts, limits)
  }
}

spec fn cannot_come_back(
  category: Text,
  color: Color,
  colors: Map<Text, Color>,
  previous: Map<Text, Color>,
  charts: [Chart],
  limits: Limits,
) -> Bool {
  every trial: Map<Text, Color> {
    if trial.get(category) == color and only_puts_back(previous, colors, trial) {
      not can_all_stay(trial, charts, limits)
    }
  }
}

spec fn only_puts_back(
  previous: Map<Text, Color>,
  before: Map<Text, Color>,
  after: Map<Text, Color>,
) -> Bool {
  every category: Text {
    after.get(category) == before.get(category)
      or (previous.has(category) and after.get(category) == previous.get(category))
  }
}

// Whether no dropped color would fit if one category that may move were given an offered color.
spec fn no_move_keeps_more(
  colors: Map<Text, Color>,
  charts: [Chart],
  problems: [Problem],
  limits: Limits,
  previous: Plan,
) -> Bool {
  every category, color in previous.colors {
    colors.get(category) == color or every mover: Text {
      if needs_help(mover, problems, previous)
          and not outranks(mover, category, colors, previous.colors) {
        cannot_make_way(mover, category, color, colors, charts, limits)
      }
    }
  }
}

// Whether the category has a problem that the previous patterns and labels don't fix.
spec fn needs_help(category: Text, problems: [Problem], previous: Plan) -> Bool {
  any problem in problems {
    problem.involves(category) and not tells_apart(previous, problem)
  }
}

// Whether the colors can't all stay if the category has this one, whichever offered color the mover
// has, and if nothing else changes.
spec fn cannot_make_way(
  mover: Text,
  category: Text,
  color: Color,
  colors: Map<Text, Color>,
  charts: [Chart],
  limits: Limits,
) -> Bool {
  every trial: Map<Text, Color> {
    if trial.get(category) == color
        and trial.get(mover) is some(new)
        and limits.palette.has(new)
        and agree_except_on(mover, category, trial, colors) {
      not can_all_stay(trial, charts, limits)
    }
  }
}

spec fn agree_except_on(
  one: Text,
  another: Text,
  first: Map<Text, Color>,
  second: Map<Text, Color>,
) -> Bool {
  every category: Text {
    category == one or category == another or first.get(category) == second.get(category)
  }
}
