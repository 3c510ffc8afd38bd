// Carries colors over from a previous plan. They're judged together with the new ones, since a
// color may fit only because another category has been recolored.
part of plans

// Every previous color starts in place, so a problem that it fixes gets no new one. If any has to
// go, the new colors are chosen again. After the first round, a kept color goes only to make way
// for an earlier one, and each round but the last brings one back, so this ends.
fn choose_colors(
  charts: [Chart],
  problems: [Problem],
  limits: Limits,
  previous: Plan,
) -> Map<Text, Color> {
  claim can_all_stay(result, charts, limits)
  claim are_kept_or_offered(result, problems, limits, previous)
  claim every problem in problems {
    tells_apart(previous, problem)
      or not colors_are_alike(result, problem, limits.vision)
      or result.has(problem.first.category)
      or result.has(problem.second.category)
      or is_out_of_colors(result, problem, charts, limits)
  }

  claim keeps_what_it_can(result, previous.colors, charts, limits)
  claim no_group_fits_back(result, previous.colors, charts, limits)
  claim no_move_keeps_more(result, charts, problems, limits, previous)
  claim if can_all_stay(previous.colors, charts, limits) {
    only_adds_to(previous, result, problems, limits.vision)
  }

  claim if can_all_stay(previous.colors, charts, limits)
      and needs_no_color(previous, charts, problems, limits) {
    identical(result, previous.colors)
  }

  canvas = Canvas(charts, limits)
  var plan = copy previous, kept = Set.of(previous.colors.keys())
  loop {
    invariant is_made_from(plan, problems, limits, previous)
    invariant are_in_place(kept, plan.colors, previous.colors)
    invariant if can_all_stay(previous.colors, charts, limits) {
      identical(plan, previous) and every category, _ in previous.colors { kept.has(category) }
    }

    plan.add_colors(problems, canvas)
    if not plan.revise_colors(previous.colors, edit kept, canvas) {
      plan = plan.with_colors_reclaimed(kept, canvas, problems, previous) else return plan.colors
      kept = Set.of(still_in(plan.colors, previous.colors).keys())
    }

    prove is_made_from(plan, problems, limits, previous)
    prove are_in_place(kept, plan.colors, previous.colors)
    plan.take_back_new_colors(kept, canvas)
    prove is_made_from(plan, problems, limits, previous)
    plan.colors = kept_first(plan.colors, previous.colors)
  }
}

// Drops and restores colors until each can stay and no other can come back, and returns whether
// any changed. `kept` has the categories whose previous colors are in place.
fn Plan.revise_colors(
  edit self,
  previous: Map<Text, Color>,
  edit kept: Set<Text>,
  canvas: Canvas,
) -> Bool {
  proved require are_in_place(kept, @colors, previous)
  claim are_in_place(kept, @colors, previous) and takes_colors_from(previous, old self, self)
  claim if not result {
    identical(self, old self)
      and can_all_stay(@colors, canvas.charts, canvas.limits)
      and keeps_what_it_can(@colors, previous, canvas.charts, canvas.limits)
  }

  claim if can_all_stay(old @colors, canvas.charts, canvas.limits)
      and every category, _ in previous { (old kept).has(category) } {
    not result
  }

  var has_changed = false
  while @drop_misfits(edit kept, canvas) or @restore(previous, edit kept, canvas) {
    invariant are_in_place(kept, @colors, previous) and takes_colors_from(previous, old self, self)
    invariant has_changed or (identical(self, old self) and identical(kept, old kept))
    invariant if can_all_stay(old @colors, canvas.charts, canvas.limits)
        and every category, _ in previous { (old kept).has(category) } {
      not has_changed
    }

    has_changed = true
  }

  has_changed
}

// Removes the colors that can't stay, and returns whether there were any. It starts with the
// latest, so that of two that clash, she keeps the one that she has had for longer.
fn Plan.drop_misfits(edit self, edit kept: Set<Text>, canvas: Canvas) -> Bool {
  claim only_loses_colors(old self, self)
  claim every category in kept {
    (old kept).has(category) and @colors.get(category) == (old @colors).get(category)
  }

  claim result != can_all_stay(old @colors, canvas.charts, canvas.limits)
  claim if not result { identical(self, old self) and identical(kept, old kept) }

  var has_dropped = false
  categories = @colors.keys()
  for at, category in reverse categories {
    invariant if has_dropped {
      not can_all_stay(old @colors, canvas.charts, canvas.limits)
    } else {
      identical(self, old self) and every done in categories[at..] {
        is_allowed(@colors, done, @colors[done], canvas.charts, canvas.limits)
      }
    }

    if canvas.allows(@colors, category, @colors[category]) { continue }
    @colors.swap_remove(category)
    kept.swap_remove(category)
    has_dropped = true
  }

  has_dropped
}

// Brings back the dropped colors that there's now room for, and returns whether there were any.
fn Plan.restore(
  edit self,
  previous: Map<Text, Color>,
  edit kept: Set<Text>,
  canvas: Canvas,
) -> Bool {
  proved require are_in_place(kept, @colors, previous)
  claim are_in_place(kept, @colors, previous) and takes_colors_from(previous, old self, self)
  claim result == any category, color in previous {
    not (old kept).has(category)
      and is_allowed(old @colors, category, color, canvas.charts, canvas.limits)
  }

  claim if not result { identical(self, old self) and identical(kept, old kept) }

  var has_restored = false
  for category, color in previous {
    if kept.has(category) or not canvas.allows(@colors, category, color) { continue }
    @colors[category] = color
    kept.add(category)
    has_restored = true
  }

  has_restored
}

// Removes the new colors that no other color depends on.
fn Plan.take_back_new_colors(edit self, kept: Set<Text>, canvas: Canvas) {
  claim only_loses_colors(old self, self)
  claim every category in kept { @colors.get(category) == (old @colors).get(category) }

  loop {
    count = @colors.size
    for category in reverse @colors.keys() {
      if kept.has(category) { continue }
      if canvas.makes_room(@colors, category) { continue }
      @colors.swap_remove(category)
    }

    if @colors.size == count { return }
  }
}

// The same replacements, with those that were kept first and in their old order.
fn kept_first<T: Key + Copy>(current: Map<Text, T>, previous: Map<Text, T>) -> Map<Text, T> {
  claim every category: Text { result.get(category) == current.get(category) }

  var ordered = still_in(current, previous)
  for category, replacement in current { ordered[category] = replacement }
  ordered
}

// The previous replacements that are kept, in their old order.
fn still_in<T: Key + Copy>(current: Map<Text, T>, previous: Map<Text, T>) -> Map<Text, T> {
  previous.filter((category, replacement) => current.get(category) == replacement)
}

fn keeps_earlier<T: Equal + Copy>(
  holder: Str,
  category: Str,
  current: Map<Text, T>,
  previous: Map<Text, T>,
) -> Bool {
  claim result == outranks(holder, category, current, previous)

  first = previous.position(holder) else return false
  second = previous.position(category) else return false
  first < second and current.get(holder) == previous.get(holder)
}

spec fn keeps_what_it_can(
  colors: Map<Text, Color>,
  previous: Map<Text, Color>,
  charts: [Chart],
  limits: Limits,
) -> Bool {
  every category, color in previous {
    colors.get(category) == color or not is_allowed(colors, category, color, charts, limits)
  }
}

// Whether the colors can't all stay if any of the dropped ones are put back, however many.
spec fn no_group_fits_back(
  colors: Map<Text, Color>,
  previous: Map<Text, Color>,
  charts: [Chart],
  limits: Limits,
) -> Bool {
  every category, color in previous {
    colors.get(category) == color
      or cannot_come_back(category, color, colors, previous, charts, limits)
  }
}

spec fn cannot_come_back(
  category: Text,
  color: Color,
  colors: Map<Text, Color>,
  previous: Map<Text, Color>,
  charts: [Chart],
  limits: Limits,
) -> Bool {
  every trial: Map<Text, Color> {
    if trial.get(category) == color and only_puts_back(previous, colors, trial) {
      not can_all_stay(trial, charts, limits)
    }
  }
}

spec fn only_puts_back(
  previous: Map<Text, Color>,
  before: Map<Text, Color>,
  after: Map<Text, Color>,
) -> Bool {
  every category: Text {
    after.get(category) == before.get(category)
      or (previous.has(category) and after.get(category) == previous.get(category))
  }
}

// Whether no dropped color would fit if one category that may move were given an offered color.
spec fn no_move_keeps_more(
  colors: Map<Text, Color>,
  charts: [Chart],
  problems: [Problem],
  limits: Limits,
  previous: Plan,
) -> Bool {
  every category, color in previous.colors {
    colors.get(category) == color or every mover: Text {
      if needs_help(mover, problems, previous)
          and not outranks(mover, category, colors, previous.colors) {
        cannot_make_way(mover, category, color, colors, charts, limits)
      }
    }
  }
}

// Whether the category has a problem that the previous patterns and labels don't fix.
spec fn needs_help(category: Text, problems: [Problem], previous: Plan) -> Bool {
  any problem in problems {
    problem.involves(category) and not tells_apart(previous, problem)
  }
}

// Whether the holder is keeping a replacement that's earlier in the old file than the category's.
spec fn outranks<T: Equal + Copy>(
  holder: Text,
  category: Text,
  current: Map<Text, T>,
  previous: Map<Text, T>,
) -> Bool {
  current.get(holder) == previous.get(holder)
    and previous.position(holder) is some(first)
    and previous.position(category) is some(second)
    and first < second
}

// Whether the colors can't all stay if the category has this one, whichever offered color the mover
// has, and if nothing else changes.
spec fn cannot_make_way(
  mover: Text,
  category: Text,
  color: Color,
  colors: Map<Text, Color>,
  charts: [Chart],
  limits: Limits,
) -> Bool {
  every trial: Map<Text, Color> {
    if trial.get(category) == color
        and trial.get(mover) is some(new)
        and limits.palette.has(new)
        and agree_except_on(mover, category, trial, colors) {
      not can_all_stay(trial, charts, limits)
    }
  }
}

spec fn agree_except_on(
  one: Text,
  another: Text,
  first: Map<Text, Color>,
  second: Map<Text, Color>,
) -> Bool {
  every category: Text {
    category == one or category == another or first.get(category) == second.get(category)
  }
}

// Whether these are the previous plan's colors, and others only for the problems that it leaves.
spec fn only_adds_to(
  previous: Plan,
  colors: Map<Text, Color>,
  problems: [Problem],
  vision: Vision,
) -> Bool {
  (every category, color in previous.colors { colors.get(category) == color })
    and every category, _ in colors {
      previous.colors.has(category) or any problem in problems {
        problem.involves(category) and not is_fixed(previous, problem, vision)
      }
    }
}

spec fn are_in_place(
  kept: Set<Text>,
  colors: Map<Text, Color>,
  previous: Map<Text, Color>,
) -> Bool {
  every category in kept {
    previous.has(category) and colors.get(category) == previous.get(category)
  }
}

spec fn only_loses_colors(before: Plan, after: Plan) -> Bool {
  identical(after.patterns, before.patterns)
    and identical(after.labels, before.labels)
    and every category, color in after.colors { before.colors.get(category) == color }
}

spec fn takes_colors_from(previous: Map<Text, Color>, before: Plan, after: Plan) -> Bool {
  identical(after.patterns, before.patterns)
    and identical(after.labels, before.labels)
    and every category, color in after.colors {
      before.colors.get(category) == color or previous.get(category) == color
    }
}
