// Proposes replacements. A plan is keyed by category alone, so it can't treat one differently in
// two charts.
import ./charts { Chart, Series }
import ./color { Color, Tolerance }
import ./coloring {
  are_kept_or_offered, choose_colors, is_out_of_colors, keeps_what_it_can, needs_no_color,
  no_group_fits_back, no_move_keeps_more, only_adds_to,
}
import ./deficiencies { Deficiency }
import ./fitting { can_all_stay, stands_out, would_stand_out }
import ./labeling
import ./patterning { must_differ, needs_no_pattern, yields_only_if_it_must }
import ./problems { Problem }
import ./vision { Vision }

// Each pattern is a fill for an area, and a dash style for a line.
pub type Pattern = stripes | dots | crosshatch | grid

// The color that replaces each category's own.
pub type Colors = Map<Text, Color>

pub data Plan {
  colors: Colors = Map(),
  patterns: Map<Text, Pattern> = Map(),
  labels: Set<Text> = Set(),
}

// What a plan has to work with. `palette` has the colors that it may use, best first.
pub data Limits { vision: Vision, palette: List<Color>, locked: Set<Text> }

pub fn color_of(colors: Colors, series: Series) -> Color {
  colors.get(series.category) else series.color
}

// The replacements that the other plan lacks, or has changed.
pub fn Plan.without(self, other: Plan) -> Plan {
  // **Each replacement is either in the other plan or in the result,** and never in both.
  claim every category, color in @colors {
    (other.colors.get(category) == color) != (result.colors.get(category) == color)
  }

  claim every category, pattern in @patterns {
    (other.patterns.get(category) == pattern) != (result.patterns.get(category) == pattern)
  }

  claim every category in @labels { other.labels.has(category) != result.labels.has(category) }

  Plan {
    colors: @colors.filter((category, color) => other.colors.get(category) != color),
    patterns: @patterns.filter((category, pattern) => other.patterns.get(category) != pattern),
    labels: @labels.difference(other.labels),
  }
}

// The replacements for the categories that these charts have.
pub fn Plan.limited_to(self, charts: [Chart]) -> Plan {
  claim every category: Text {
    if is_drawn(category, charts) {
      result.agrees_on(category, self)
    } else {
      not result.has(category)
    }
  }

  var drawn = Set<Str>()
  for chart in charts {
    for series in chart.series { drawn.add(series.category) }
  }

  Plan {
    colors: @colors.filter((category, _) => drawn.has(category)),
    patterns: @patterns.filter((category, _) => drawn.has(category)),
    labels: @labels.filter(category => drawn.has(category)),
  }
}

pub spec fn is_drawn(category: Text, charts: [Chart]) -> Bool {
  any chart in charts { chart.draws(category) }
}

pub spec fn Plan.has(self, category: Text) -> Bool {
  @colors.has(category) or @patterns.has(category) or @labels.has(category)
}

pub spec fn Plan.agrees_on(self, category: Text, other: Plan) -> Bool {
  @colors.get(category) == other.colors.get(category)
    and @patterns.get(category) == other.patterns.get(category)
    and @labels.has(category) == other.labels.has(category)
}

fn Plan.is_labeled(self, series: Series) -> Bool {
  series.is_labeled or @labels.has(series.category)
}

pub fn leaves_alike(colors: Colors, problem: Problem, vision: Vision) -> Bool {
  claim result == colors_are_alike(colors, problem, vision)

  vision.confuses(color_of(colors, problem.first), color_of(colors, problem.second))
}

pub fn Plan.patterns_differ(self, problem: Problem) -> Bool {
  @patterns.get(problem.first.category) != @patterns.get(problem.second.category)
}

pub fn Plan.solves(self, problem: Problem, vision: Vision) -> Bool {
  claim result == is_fixed(self, problem, vision)

  not leaves_alike(@colors, problem, vision) or @solves_without_colors(problem)
}

// A label says which series is which, but doesn't help her follow one through a crossing or find
// the border between two areas.
pub fn Plan.solves_without_colors(self, problem: Problem) -> Bool {
  @patterns_differ(problem)
    or (problem.cause is :legend and (@is_labeled(problem.first) or @is_labeled(problem.second)))
}

// Starts from the previous plan. For the problems that it leaves, this tries colors, then patterns
// for what still crosses or touches, and then labels.
pub fn propose(charts: [Chart], problems: [Problem], limits: Limits, previous: Plan) -> Plan {
  proved require every problem in problems {
    any chart in charts { problem.is_in(chart) }
  }

  // **Locked colors stay.**
  claim every category, _ in result.colors { not limits.locked.has(category) }

  // **A new color stands out** from all else in every chart that it's in.
  claim every chart in charts { stands_out(result.colors, chart, limits.vision) }

  // **No new confusing pair.** Two series that she'd confuse afterward, she confused before.
  claim every chart in charts { adds_no_confusion(result.colors, chart, limits.vision) }

  // **Every problem gets help.**
  claim every problem in problems { is_helped(result, problem, limits.vision) }

  // **The palette comes first.** Two colors are left alike only if neither can be replaced, or if
  // the previous plan tells the series apart.
  claim every problem in problems {
    if colors_are_alike(result.colors, problem, limits.vision)
        and not tells_apart(previous, problem) {
      is_out_of_colors(result.colors, problem, charts, limits)
    }
  }

  // **A new color is one that was offered,** for a category that had a problem.
  claim are_kept_or_offered(result.colors, problems, limits, previous)

  // **Patterns come next.** Two series in contact are left alike only if both have run out of them.
  claim needs_no_pattern(result, problems, limits.vision, previous)

  // **A new pattern or label is only for a problem that's still there,** and that the previous ones
  // don't fix. Nothing else changes them.
  claim every category: Text {
    result.patterns.get(category) == previous.patterns.get(category)
      or (result.patterns.has(category) and any problem in problems {
        problem.involves(category)
          and problem.cause is not :legend
          and colors_are_alike(result.colors, problem, limits.vision)
          and not tells_apart(previous, problem)
      })
  }

  // **An old pattern is lost only to a series that had it earlier, or that has no other free.**
  claim yields_only_if_it_must(result, problems, limits.vision, previous)

  claim every category in previous.labels { result.labels.has(category) }
  claim every category in result.labels {
    previous.labels.has(category) or any problem in problems {
      problem.involves(category)
        and looks_alike(result, problem, limits.vision)
        and not tells_apart(previous, problem)
    }
  }

  // **A color is carried over as far as possible.** It's dropped only if it's locked, or wouldn't
  // stand out beside the colors that she ends up with.
  claim keeps_what_it_can(result.colors, previous.colors, charts, limits)

  // **No colors are dropped that would all fit if they were put back together.**
  claim no_group_fits_back(result.colors, previous.colors, charts, limits)

  // **Nor is one dropped for the sake of one series that could move** out of its way.
  claim no_move_keeps_more(result.colors, charts, problems, limits, previous)

  // **Colors that still fit together all stay,** and a problem that they fix gets no new one.
  claim if can_all_stay(previous.colors, charts, limits) {
    only_adds_to(previous, result.colors, problems, limits.vision)
  }

  // **Nothing is added for a category that isn't drawn.**
  claim every category: Text {
    if result.has(category) { previous.has(category) or is_drawn(category, charts) }
  }

  // **A plan that comes back is left as it is.**
  claim is_settled(result, charts, problems, limits)
  claim if is_settled(previous, charts, problems, limits) { identical(result, previous) }

  colors = choose_colors(charts, problems, limits, previous)
  prove every chart in charts { adds_no_confusion(colors, chart, limits.vision) } by {
    standing_out_is_harmless(colors, chart, limits.vision)
  }

  prove every problem in problems {
    if colors_are_alike(colors, problem, limits.vision) {
      not colors.has(problem.first.category) and not colors.has(problem.second.category)
    }
  } by {
    one_new_color_is_enough(colors, problem, charts, limits.vision)
  }

  var plan = Plan { ..previous, colors }
  patterning.add_patterns(edit plan, problems, limits.vision)
  labeling.add_labels(edit plan, problems, limits.vision)
  prove every problem in problems {
    is_drawn(problem.first.category, charts) and is_drawn(problem.second.category, charts)
  }

  prove every category: Text {
    if plan.has(category) and not previous.has(category) {
      any problem in problems { problem.involves(category) }
    }
  }

  plan
}

// Whether there's nothing to drop from a plan, and no more help to give.
pub spec fn is_settled(plan: Plan, charts: [Chart], problems: [Problem], limits: Limits) -> Bool {
  can_all_stay(plan.colors, charts, limits)
    and needs_no_color(plan, charts, problems, limits)
    and needs_no_pattern(plan, problems, limits.vision, plan)
    and every problem in problems { is_helped(plan, problem, limits.vision) }
}

pub spec fn drawn_color(colors: Map<Text, Color>, series: Series) -> Color {
  colors.get(series.category) else series.color
}

pub spec fn colors_are_alike(colors: Map<Text, Color>, problem: Problem, vision: Vision) -> Bool {
  vision.sees_alike(drawn_color(colors, problem.first), drawn_color(colors, problem.second))
}

// Whether this kind tells each new color from the background, and from the other series as they end
// up.
pub spec fn stands_out_to(
  deficiency: Deficiency,
  tolerance: Tolerance,
  colors: Map<Text, Color>,
  chart: Chart,
) -> Bool {
  every series in chart.series {
    if colors.get(series.category) is some(new) {
      not deficiency.sees_alike(new, chart.background, tolerance) and every other in chart.series {
        other.category == series.category
          or not deficiency.sees_alike(new, drawn_color(colors, other), tolerance)
      }
    }
  }
}

pub spec fn adds_no_confusion(colors: Map<Text, Color>, chart: Chart, vision: Vision) -> Bool {
  every first in chart.series {
    every second in chart.series {
      if first.category != second.category
          and vision.sees_alike(drawn_color(colors, first), drawn_color(colors, second)) {
        vision.sees_alike(first.color, second.color)
      }
    }
  }
}

pub spec fn looks_alike(plan: Plan, problem: Problem, vision: Vision) -> Bool {
  colors_are_alike(plan.colors, problem, vision)
    and plan.patterns.get(problem.first.category) == plan.patterns.get(problem.second.category)
}

spec fn is_named(plan: Plan, series: Series) -> Bool {
  series.is_labeled or plan.labels.has(series.category)
}

pub spec fn has_unlike_patterns(plan: Plan, problem: Problem) -> Bool {
  plan.patterns.get(problem.first.category) != plan.patterns.get(problem.second.category)
}

// Whether the plan's patterns or labels fix a problem, whatever the colors.
pub spec fn tells_apart(plan: Plan, problem: Problem) -> Bool {
  has_unlike_patterns(plan, problem)
    or (problem.cause is :legend
      and (is_named(plan, problem.first) or is_named(plan, problem.second)))
}

pub spec fn is_fixed(plan: Plan, problem: Problem, vision: Vision) -> Bool {
  not colors_are_alike(plan.colors, problem, vision) or tells_apart(plan, problem)
}

pub spec fn is_helped(plan: Plan, problem: Problem, vision: Vision) -> Bool {
  is_fixed(plan, problem, vision)
    or (is_named(plan, problem.first) and is_named(plan, problem.second))
}

proof fn standing_out_is_harmless(colors: Map<Text, Color>, chart: Chart, vision: Vision) {
  require stands_out(colors, chart, vision)
  claim adds_no_confusion(colors, chart, vision)
}

proof fn one_new_color_is_enough(
  colors: Map<Text, Color>,
  problem: Problem,
  charts: [Chart],
  vision: Vision,
) {
  require any chart in charts { problem.is_in(chart) }
  require every chart in charts { stands_out(colors, chart, vision) }
  claim if colors.has(problem.first.category) or colors.has(problem.second.category) {
    not colors_are_alike(colors, problem, vision)
  }
}

// Neither the order of a plan's entries nor a vision's cache matters.
pub proof fn stays_settled(
  plan: Plan,
  reordered: Plan,
  charts: [Chart],
  problems: [Problem],
  limits: Limits,
  vision: Vision,
) {
  require every category: Text { reordered.agrees_on(category, plan) }
  require vision.agrees_with(limits.vision) and is_settled(plan, charts, problems, limits)
  claim is_settled(reordered, charts, problems, Limits { ..limits, vision })

  // The proof is found without these, but only by a long search.
  prove every one: Text {
    every other: Text {
      must_differ(one, other, reordered.colors, problems, vision, reordered)
        == must_differ(one, other, plan.colors, problems, limits.vision, plan)
    }
  }

  prove needs_no_pattern(reordered, problems, vision, reordered)
  prove every category: Text {
    every color: Color {
      every chart in charts {
        would_stand_out(reordered.colors, category, color, chart, vision)
          == would_stand_out(plan.colors, category, color, chart, limits.vision)
      }
    }
  }

  prove needs_no_color(reordered, charts, problems, Limits { ..limits, vision })
}
