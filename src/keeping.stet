// Carries colors over from a previous plan. They're judged together with the new ones, since a
// color may fit only because another category has been recolored.
part of plans

// Every previous color starts in place, so a problem that it fixes gets no new one. If any has to
// go, the new colors are chosen again. Colors go only in the first round, and each later round but
// the last brings one back, so this ends.
fn choose_colors(
  charts: [Chart],
  problems: [Problem],
  limits: Limits,
  previous: Plan,
) -> Map<Text, Color> {
  claim every category, _ in result { not limits.locked.has(category) }
  claim every chart in charts { stands_out(result, chart, limits.vision) }
  claim are_kept_or_offered(result, problems, limits, previous)
  claim every problem in problems {
    tells_apart(previous, problem)
      or not colors_are_alike(result, problem, limits.vision)
      or result.has(problem.first.category)
      or result.has(problem.second.category)
      or is_out_of_colors(result, problem, charts, limits)
  }

  homes = index_charts(charts)
  wanted = previous.colors.filter((category, _) => not limits.locked.has(category))
  var plan = Plan { ..previous, colors: wanted }, kept = Set.of(wanted.keys())
  loop {
    invariant identical(plan.patterns, previous.patterns)
      and identical(plan.labels, previous.labels)
    invariant every category, _ in plan.colors { not limits.locked.has(category) }
    invariant are_kept_or_offered(plan.colors, problems, limits, previous)

    plan.add_colors(problems, charts, homes, limits)
    var has_changed = false
    while plan.drop_misfits(edit kept, charts, homes, limits.vision)
        or plan.restore(wanted, edit kept, charts, homes, limits.vision) {
      has_changed = true
    }

    if not has_changed { return plan.colors }
    while plan.take_back_new_colors(kept, charts, homes, limits.vision) {}
    plan.colors = kept_first(plan.colors, wanted)
  }
}

// Removes the colors that don't stand out, and returns whether there were any. It starts with the
// latest, so that of two that clash, she keeps the one that she has had for longer.
fn Plan.drop_misfits(
  edit self,
  edit kept: Set<Text>,
  charts: [Chart],
  homes: Homes,
  vision: Vision,
) -> Bool {
  proved require is_index_of(homes, charts)
  claim only_loses_colors(old self, self)
  claim if not result {
    identical(self, old self) and every chart in charts { stands_out(@colors, chart, vision) }
  }

  var has_dropped = false
  categories = @colors.keys()
  for at, category in reverse categories {
    invariant has_dropped
      or (identical(self, old self) and every done in categories[at..] {
        every chart in charts { would_stand_out(@colors, done, @colors[done], chart, vision) }
      })

    if @fits_everywhere(category, @colors[category], charts, homes, vision) { continue }
    @colors.swap_remove(category)
    kept.swap_remove(category)
    has_dropped = true
  }

  has_dropped
}

// Brings back the dropped colors that there's now room for, and returns whether there were any.
fn Plan.restore(
  edit self,
  wanted: Map<Text, Color>,
  edit kept: Set<Text>,
  charts: [Chart],
  homes: Homes,
  vision: Vision,
) -> Bool {
  proved require is_index_of(homes, charts)
  claim identical(@patterns, old @patterns) and identical(@labels, old @labels)
  claim every category, color in @colors {
    (old @colors).get(category) == color or wanted.get(category) == color
  }

  claim if not result { identical(self, old self) }

  var has_restored = false
  for category, color in wanted {
    if kept.has(category) or not @fits_everywhere(category, color, charts, homes, vision) {
      continue
    }

    @colors[category] = color
    kept.add(category)
    has_restored = true
  }

  has_restored
}

// Removes the new colors that no other color depends on, and returns whether there were any.
fn Plan.take_back_new_colors(
  edit self,
  kept: Set<Text>,
  charts: [Chart],
  homes: Homes,
  vision: Vision,
) -> Bool {
  claim only_loses_colors(old self, self)

  var has_removed = false
  for category in reverse @colors.keys() {
    if kept.has(category) { continue }
    if homes[category].any(at => @makes_room(category, charts[at], vision)) { continue }
    @colors.swap_remove(category)
    has_removed = true
  }

  has_removed
}

// Whether the category's own color would be confused with another category's replacement.
fn Plan.makes_room(self, category: Str, chart: Chart, vision: Vision) -> Bool {
  chart.series.any(
    own => own.category == category and chart.series.any(other => {
      other.category != category
        and @colors.get(other.category) is some(color)
        and vision.confuses(color, own.color)
    })
  )
}

fn Plan.fits_everywhere(
  self,
  category: Str,
  color: Color,
  charts: [Chart],
  homes: Homes,
  vision: Vision,
) -> Bool {
  proved require is_index_of(homes, charts)
  claim result == every chart in charts { would_stand_out(@colors, category, color, chart, vision) }

  (homes.get(category) else []).all(at => @fits(category, color, charts[at], vision))
}

// The same colors, with those that were kept first and in their old order.
fn kept_first(colors: Map<Text, Color>, wanted: Map<Text, Color>) -> Map<Text, Color> {
  claim every category: Text { result.get(category) == colors.get(category) }

  var ordered = wanted.filter((category, color) => colors.get(category) == color)
  for category, color in colors { ordered[category] = color }
  ordered
}

spec fn only_loses_colors(before: Plan, after: Plan) -> Bool {
  identical(after.patterns, before.patterns)
    and identical(after.labels, before.labels)
    and every category, color in after.colors { before.colors.get(category) == color }
}
