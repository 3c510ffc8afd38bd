// Carries colors over from a previous plan. They're judged together with the new ones, since a
// color may fit only because another category has been recolored.
part of plans

// Every previous color starts in place, so a problem that it fixes gets no new one. If any has to
// go, the new colors are chosen again. After the first round, a kept color goes only to make way
// for an earlier one, and each round but the last brings one back, so this ends.
fn choose_colors(
  charts: [Chart],
  problems: [Problem],
  limits: Limits,
  previous: Plan,
) -> Map<Text, Color> {
  claim can_all_stay(result, charts, limits)
  claim are_kept_or_offered(result, problems, limits, previous)
  claim every problem in problems {
    tells_apart(previous, problem)
      or not colors_are_alike(result, problem, limits.vision)
      or result.has(problem.first.category)
      or result.has(problem.second.category)
      or is_out_of_colors(result, problem, charts, limits)
  }

  claim keeps_what_it_can(result, previous.colors, charts, limits)
  claim no_group_fits_back(result, previous.colors, charts, limits)
  claim no_move_keeps_more(result, charts, problems, limits, previous)
  claim if can_all_stay(previous.colors, charts, limits) {
    only_adds_to(previous, result, problems, limits.vision)
  }

  claim if can_all_stay(previous.colors, charts, limits)
      and needs_no_color(previous, charts, problems, limits) {
    identical(result, previous.colors)
  }

  canvas = Canvas(charts, limits)
  var plan = copy previous
  loop {
    invariant is_made_from(plan, problems, limits, previous)
    invariant if can_all_stay(previous.colors, charts, limits) { identical(plan, previous) }

    missing = previous.colors.filter((category, color) => plan.colors.get(category) != color)
    plan.add_colors(problems, canvas)
    has_dropped = plan.drop_misfits(canvas)
    plan.restore_alone(previous.colors, canvas)

    // An old color may also have come back by being chosen as a new one.
    has_regained = missing.any((category, color) => plan.colors.get(category) == color)
    if not has_dropped and not has_regained {
      plan = plan.with_colors_reclaimed(canvas, problems, previous) else return plan.colors
    }

    plan.take_back_new_colors(previous.colors, canvas)
    plan.colors = kept_first(plan.colors, previous.colors)
  }
}

// Removes the colors that can't stay, and returns whether there were any. It starts with the
// latest, so that of two that clash, she keeps the one that she has had for longer.
fn Plan.drop_misfits(edit self, canvas: Canvas) -> Bool {
  claim only_loses_colors(old self, self)
  claim result != can_all_stay(old @colors, canvas.charts, canvas.limits)
  claim result or identical(self, old self)

  // A category that loses its color shows its own again, which may be in another's way.
  var has_dropped = false
  loop {
    count = @colors.size
    for category in reverse @colors.keys() {
      if not canvas.allows(@colors, category, @colors[category]) { @colors.swap_remove(category) }
    }

    if @colors.size == count { return has_dropped }
    has_dropped = true
  }
}

// Removes the new colors that no other color depends on.
fn Plan.take_back_new_colors(edit self, previous: Colors, canvas: Canvas) {
  claim only_loses_colors(old self, self)
  claim every category, color in previous {
    if (old @colors).get(category) == color { @colors.get(category) == color }
  }

  loop {
    count = @colors.size
    for category in reverse @colors.keys() {
      if @colors.get(category) == previous.get(category) { continue }
      if canvas.makes_room(@colors, category) { continue }
      @colors.swap_remove(category)
    }

    if @colors.size == count { return }
  }
}

// The same replacements, with those that were kept first and in their old order.
fn kept_first<T: Key + Copy>(current: Map<Text, T>, previous: Map<Text, T>) -> Map<Text, T> {
  claim every category: Text { result.get(category) == current.get(category) }

  var ordered = still_in(current, previous)
  for category, replacement in current { ordered[category] = replacement }
  ordered
}

// The previous replacements that are kept, in their old order.
fn still_in<T: Key + Copy>(current: Map<Text, T>, previous: Map<Text, T>) -> Map<Text, T> {
  previous.filter((category, replacement) => current.get(category) == replacement)
}

fn keeps_earlier<T: Equal + Copy>(
  holder: Str,
  category: Str,
  current: Map<Text, T>,
  previous: Map<Text, T>,
) -> Bool {
  claim result == outranks(holder, category, current, previous)

  first = previous.position(holder) else return false
  second = previous.position(category) else return false
  first < second and current.get(holder) == previous.get(holder)
}

// Whether the holder is keeping a replacement that's earlier in the old file than the category's.
spec fn outranks<T: Equal + Copy>(
  holder: Text,
  category: Text,
  current: Map<Text, T>,
  previous: Map<Text, T>,
) -> Bool {
  current.get(holder) == previous.get(holder)
    and previous.position(holder) is some(first)
    and previous.position(category) is some(second)
    and first < second
}

// Whether these are the previous plan's colors, and others only for the problems that it leaves.
spec fn only_adds_to(
  previous: Plan,
  colors: Map<Text, Color>,
  problems: [Problem],
  vision: Vision,
) -> Bool {
  (every category, color in previous.colors { colors.get(category) == color })
    and every category, _ in colors {
      previous.colors.has(category) or any problem in problems {
        problem.involves(category) and not is_fixed(previous, problem, vision)
      }
    }
}

spec fn only_loses_colors(before: Plan, after: Plan) -> Bool {
  identical(after.patterns, before.patterns)
    and identical(after.labels, before.labels)
    and every category, color in after.colors { before.colors.get(category) == color }
}

spec fn takes_colors_from(previous: Map<Text, Color>, before: Plan, after: Plan) -> Bool {
  identical(after.patterns, before.patterns)
    and identical(after.labels, before.labels)
    and every category, color in after.colors {
      before.colors.get(category) == color or previous.get(category) == color
    }
}
