// Wins back the dropped colors that don't fit alone, but would together or if one series moved.
// choose_colors checks whatever comes of this, so the claims here only say that it misses nothing.
part of plans

// Returns a plan that keeps more of the previous colors, or an earlier one in place of a later.
fn Plan.with_colors_reclaimed(
  self,
  kept: Set<Text>,
  charts: [Chart],
  problems: [Problem],
  homes: Homes,
  limits: Limits,
  previous: Plan,
) -> Plan? {
  proved require is_index_of(homes, charts) and is_made_from(self, problems, limits, previous)
  claim if result is some(better) {
    is_made_from(better, problems, limits, previous) and not has_all(@colors, previous.colors)
  } else {
    no_group_fits_back(@colors, previous.colors, charts, limits)
      and no_move_keeps_more(@colors, charts, problems, limits, previous)
  }

  if previous.colors.all((category, color) => @colors.get(category) == color) { return none }

  // A dropped color may have been given to its neighbors since, so this first tries without the new
  // colors. But one of those may also be what took a second series out of its way.
  var bare = copy self
  bare.take_back_new_colors(kept, charts, homes, limits.vision)
  if bare.reclaim_colors(charts, problems, homes, limits, previous) { return bare }

  var whole = copy self
  if whole.reclaim_colors(charts, problems, homes, limits, previous) { whole } else { none }
}

// Returns whether any color came back.
fn Plan.reclaim_colors(
  edit self,
  charts: [Chart],
  problems: [Problem],
  homes: Homes,
  limits: Limits,
  previous: Plan,
) -> Bool {
  proved require is_index_of(homes, charts) and is_made_from(self, problems, limits, previous)
  claim is_made_from(self, problems, limits, previous)
  claim result or no_group_fits_back(old @colors, previous.colors, charts, limits)
  claim result or no_move_keeps_more(old @colors, charts, problems, limits, previous)

  movable = previous.categories_in_need(problems)
  var has_reclaimed = false
  for category, color in previous.colors {
    invariant is_made_from(self, problems, limits, previous)
    invariant has_reclaimed or @colors == old @colors
    invariant has_reclaimed or every done, its_color in previous.colors {
      _rest.has(done)
        or (old @colors).get(done) == its_color
        or cannot_come_back(done, its_color, old @colors, previous.colors, charts, limits)
    }

    invariant has_reclaimed or every done, its_color in previous.colors {
      _rest.has(done) or (old @colors).get(done) == its_color or every mover: Text {
        if needs_help(mover, problems, previous)
            and not outranks(mover, done, old @colors, previous.colors) {
          cannot_make_way(mover, done, its_color, old @colors, charts, limits)
        }
      }
    }

    if @colors.get(category) == color { continue }
    in_way = @in_way_of(category, color, charts, homes, limits) else continue
    if @restore_together(category, color, in_way, previous.colors, charts, homes, limits) {
      has_reclaimed = true
    } else if in_way.first() is some(mover)
        and in_way.all(other => other == mover)
        and movable.has(mover)
        and not keeps_earlier(mover, category, @colors, previous.colors)
        and @make_way(mover, category, color, charts, homes, limits) {
      has_reclaimed = true
    }
  }

  has_reclaimed
}

// Puts back a color, and the previous colors of those in its way, and of those in theirs. Each of
// them has to come back if the first does, so if they don't all fit, it changes nothing.
fn Plan.restore_together(
  edit self,
  first: Str,
  color: Color,
  in_way: [Text],
  previous: Map<Text, Color>,
  charts: [Chart],
  homes: Homes,
  limits: Limits,
) -> Bool {
  proved require is_index_of(homes, charts) and previous.get(first) == color
  proved require every other in in_way {
    has_to_change(other, first, color, @colors, charts, limits)
  }

  claim takes_colors_from(previous, old self, self)
  claim result or (identical(self, old self) and not in_way.is_empty())
  claim result or cannot_come_back(first, color, old @colors, previous, charts, limits)

  var group = Plan {}, waiting = copy in_way
  group.colors[first] = color
  while waiting.pop() is some(category) {
    invariant waiting.is_empty() or not in_way.is_empty()
    invariant every member, its_color in group.colors { previous.get(member) == its_color }
    invariant every trial: Map<Text, Color> {
      if trial.get(first) == color
          and only_puts_back(previous, @colors, trial)
          and can_all_stay(trial, charts, limits) {
        has_all(trial, group.colors)
          and every other in waiting { trial.get(other) != @colors.get(other) }
      }
    }

    if group.colors.has(category) { continue }
    old_color = previous.get(category) else return false
    if @colors.get(category) == old_color { return false }
    clashing = group.in_way_of(category, old_color, charts, homes, limits) else return false
    if clashing.any(other => group.colors.has(other)) { return false }
    waiting += @in_way_of(category, old_color, charts, homes, limits) else return false
    group.colors[category] = old_color
  }

  for category, old_color in group.colors { @colors[category] = old_color }
  true
}

// The categories with a problem that this plan's patterns and labels don't fix.
fn Plan.categories_in_need(self, problems: [Problem]) -> Set<Text> {
  claim every category: Text { result.has(category) == needs_help(category, problems, self) }

  var categories = Set<Text>()
  for problem in problems {
    if @solves_without_colors(problem) { continue }
    categories.add(problem.first.category)
    categories.add(problem.second.category)
  }

  categories
}

// Gives the category this color, and the mover a new one. If none fits, it changes nothing.
fn Plan.make_way(
  edit self,
  mover: Str,
  category: Str,
  color: Color,
  charts: [Chart],
  homes: Homes,
  limits: Limits,
) -> Bool {
  proved require is_index_of(homes, charts) and mover != category
  claim identical(@patterns, old @patterns) and identical(@labels, old @labels)
  claim if result {
    @colors.get(category) == color
      and @colors.get(mover) is some(new)
      and limits.palette.has(new)
      and agree_except_on(mover, category, @colors, old @colors)
  } else {
    @colors == old @colors and cannot_make_way(mover, category, color, old @colors, charts, limits)
  }

  replaced = @colors.put(category, color)
  if @recolor(mover, charts, homes.get(mover) else [], limits) { return true }
  if replaced is some(before) { @colors[category] = before } else { @colors.swap_remove(category) }
  false
}

// The categories that she'd confuse with this one if it had this color, once for each chart. It's
// none if a lock or a background rules the color out anyway.
fn Plan.in_way_of(
  self,
  category: Str,
  color: Color,
  charts: [Chart],
  homes: Homes,
  limits: Limits,
) -> List<Text>? {
  proved require is_index_of(homes, charts)
  claim if result is some(found) {
    every other in found {
      other != category and has_to_change(other, category, color, @colors, charts, limits)
    }
  } else {
    every trial: Map<Text, Color> {
      if trial.get(category) == color { not can_all_stay(trial, charts, limits) }
    }
  }

  if limits.locked.has(category) { return none }
  var found = List<Text>()
  for at in homes.get(category) else [] {
    chart = charts[at]
    if not chart.series.any(series => series.category == category) { continue }
    if limits.vision.confuses(color, chart.background) { return none }
    for other in chart.series {
      if other.category != category and limits.vision.confuses(color, @color_of(other)) {
        found.push(other.category)
      }
    }
  }

  found
}

// Whether the category can't have this color unless the other's is changed.
spec fn has_to_change(
  other: Text,
  category: Text,
  color: Color,
  colors: Map<Text, Color>,
  charts: [Chart],
  limits: Limits,
) -> Bool {
  every trial: Map<Text, Color> {
    if trial.get(category) == color and trial.get(other) == colors.get(other) {
      not can_all_stay(trial, charts, limits)
    }
  }
}

// Whether the plan has the previous patterns and labels, and only colors that it may have.
spec fn is_made_from(plan: Plan, problems: [Problem], limits: Limits, previous: Plan) -> Bool {
  identical(plan.patterns, previous.patterns)
    and identical(plan.labels, previous.labels)
    and are_kept_or_offered(plan.colors, problems, limits, previous)
}

spec fn has_all(colors: Map<Text, Color>, previous: Map<Text, Color>) -> Bool {
  every category, color in previous { colors.get(category) == color }
}
