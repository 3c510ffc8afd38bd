// A set of replacements, and what they fix. A plan is keyed by category alone, so it can't treat
// one differently in two charts.
import ./charts { Chart, Series, categories_in, is_drawn }
import ./color { Color }
import ./problems { Problem }
import ./vision { Vision }

// Each pattern is a fill for an area, and a dash style for a line.
pub type Pattern = stripes | dots | crosshatch | grid

// The color that replaces each category's own.
pub type Colors = Map<Text, Color>

pub data Plan {
  colors: Colors = Map(),
  patterns: Map<Text, Pattern> = Map(),
  labels: Set<Text> = Set(),
}

// What a plan has to work with. `palette` has the colors that it may use, best first.
pub data Limits { vision: Vision, palette: List<Color>, locked: Set<Text> }

pub fn color_of(colors: Colors, series: Series) -> Color {
  colors.get(series.category) else series.color
}

// The replacements that the other plan lacks, or has changed.
pub fn Plan.without(self, other: Plan) -> Plan {
  // **Each replacement is either in the other plan or in the result,** and never in both.
  claim every category, color in @colors {
    (other.colors.get(category) == color) != (result.colors.get(category) == color)
  }

  claim every category, pattern in @patterns {
    (other.patterns.get(category) == pattern) != (result.patterns.get(category) == pattern)
  }

  claim every category in @labels { other.labels.has(category) != result.labels.has(category) }

  Plan {
    colors: @colors.filter((category, color) => other.colors.get(category) != color),
    patterns: @patterns.filter((category, pattern) => other.patterns.get(category) != pattern),
    labels: @labels.difference(other.labels),
  }
}

// The replacements for the categories that these charts have.
pub fn Plan.limited_to(self, charts: [Chart]) -> Plan {
  claim every category: Text {
    if is_drawn(category, charts) {
      result.agrees_on(category, self)
    } else {
      not result.has(category)
    }
  }

  drawn = categories_in(charts)
  Plan {
    colors: @colors.filter((category, _) => drawn.has(category)),
    patterns: @patterns.filter((category, _) => drawn.has(category)),
    labels: @labels.filter(category => drawn.has(category)),
  }
}

fn Plan.is_labeled(self, series: Series) -> Bool {
  series.is_labeled or @labels.has(series.category)
}

pub fn leaves_alike(colors: Colors, problem: Problem, vision: Vision) -> Bool {
  claim result == colors_are_alike(colors, problem, vision)

  vision.confuses(color_of(colors, problem.first), color_of(colors, problem.second))
}

pub fn Plan.patterns_differ(self, problem: Problem) -> Bool {
  @patterns.get(problem.first.category) != @patterns.get(problem.second.category)
}

pub fn Plan.solves(self, problem: Problem, vision: Vision) -> Bool {
  claim result == is_fixed(self, problem, vision)

  not leaves_alike(@colors, problem, vision) or @solves_without_colors(problem)
}

// A label says which series is which, but doesn't help her follow one through a crossing or find
// the border between two areas.
pub fn Plan.solves_without_colors(self, problem: Problem) -> Bool {
  @patterns_differ(problem)
    or (problem.cause is :legend and (@is_labeled(problem.first) or @is_labeled(problem.second)))
}

// ## The terms that claims use

pub spec fn Plan.has(self, category: Text) -> Bool {
  @colors.has(category) or @patterns.has(category) or @labels.has(category)
}

pub spec fn Plan.agrees_on(self, category: Text, other: Plan) -> Bool {
  @colors.get(category) == other.colors.get(category)
    and @patterns.get(category) == other.patterns.get(category)
    and @labels.has(category) == other.labels.has(category)
}

pub spec fn drawn_color(colors: Colors, series: Series) -> Color {
  colors.get(series.category) else series.color
}

pub spec fn colors_are_alike(colors: Colors, problem: Problem, vision: Vision) -> Bool {
  vision.sees_alike(drawn_color(colors, problem.first), drawn_color(colors, problem.second))
}

pub spec fn looks_alike(plan: Plan, problem: Problem, vision: Vision) -> Bool {
  colors_are_alike(plan.colors, problem, vision)
    and plan.patterns.get(problem.first.category) == plan.patterns.get(problem.second.category)
}

spec fn is_named(plan: Plan, series: Series) -> Bool {
  series.is_labeled or plan.labels.has(series.category)
}

pub spec fn has_unlike_patterns(plan: Plan, problem: Problem) -> Bool {
  plan.patterns.get(problem.first.category) != plan.patterns.get(problem.second.category)
}

// Whether the plan's patterns or labels fix a problem, whatever the colors.
pub spec fn tells_apart(plan: Plan, problem: Problem) -> Bool {
  has_unlike_patterns(plan, problem)
    or (problem.cause is :legend
      and (is_named(plan, problem.first) or is_named(plan, problem.second)))
}

pub spec fn is_fixed(plan: Plan, problem: Problem, vision: Vision) -> Bool {
  not colors_are_alike(plan.colors, problem, vision) or tells_apart(plan, problem)
}

pub spec fn is_helped(plan: Plan, problem: Problem, vision: Vision) -> Bool {
  is_fixed(plan, problem, vision)
    or (is_named(plan, problem.first) and is_named(plan, problem.second))
}
