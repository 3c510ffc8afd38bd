// Says where a color fits. It has to stand out in every chart that has its category.
import ./charts { Chart }
import ./color { Color, Tolerance }
import ./deficiencies { Deficiency }
import ./plans { Colors, Limits, color_of, drawn_color }
import ./vision { Vision }

// The charts and the limits that colors are judged by.
pub type Canvas {
  pub readonly charts: [Chart],
  pub readonly limits: read Limits,
  wary: Vision,                  // her vision, with a margin
  homes: Map<Text, List<Size>>,  // the positions of the charts that have each category
}
  claim every category: Text { are_homes(@homes.get(category) else [], category, @charts) }

spec fn are_homes(homes: [Size], category: Text, charts: [Chart]) -> Bool {
  (every at in homes { at < charts.size and charts[at].draws(category) })
    and every at, chart in charts { homes.has(at) or not chart.draws(category) }
}

pub fn Canvas.new(charts: [Chart], limits: Limits) -> Canvas {
  claim result.charts == charts and identical(result.limits, limits)

  var homes = Map<Text, List<Size>>()
  for at, chart in charts {
    invariant every category: Text {
      are_homes(homes.get(category) else [], category, charts[..at])
    }

    for count, series in chart.series {
      invariant every category: Text {
        every home in homes.get(category) else [] { home <= at and charts[home].draws(category) }
      }

      invariant every category: Text {
        every done in 0..at {
          (homes.get(category) else []).has(done) or not charts[done].draws(category)
        }
      }

      invariant every done in chart.series[..count] { (homes.get(done.category) else []).has(at) }

      homes.get_or_insert(series.category, []).push(at)
    }
  }

  Canvas { charts, limits, wary: limits.vision.with_margin(), homes }
}

// The categories that she'd confuse with this one if it had this color, once for each chart. It's
// none if a lock or a background rules the color out anyway.
pub fn Canvas.in_way_of(self, colors: Colors, category: Str, color: Color) -> List<Str>? {
  from self
  claim if result is some(found) {
    every other in found {
      other != category and has_to_change(other, category, color, colors, @charts, @limits)
    }
  } else {
    every trial: Colors {
      if trial.get(category) == color { not can_all_stay(trial, @charts, @limits) }
    }
  }

  if @limits.locked.has(category) { return none }
  @find_clashes(colors, category, color, @limits.vision, stops_at_first: false)
}

pub fn Canvas.allows(self, colors: Colors, category: Str, color: Color) -> Bool {
  claim result == is_allowed(colors, category, color, @charts, @limits)

  not @limits.locked.has(category) and @fits(colors, category, color, @limits.vision)
}

// Returns the first offered color that's allowed. One that only just fits comes last, so that an
// orange isn't replaced by a slightly different orange.
pub fn Canvas.best_color(self, colors: Colors, category: Str) -> Color? {
  claim if result is some(color) {
    @limits.palette.has(color) and is_allowed(colors, category, color, @charts, @limits)
  } else {
    not could_recolor(colors, category, @charts, @limits)
  }

  if @limits.locked.has(category) { return none }
  var fallback: Color? = none
  for color in @limits.palette {
    if not @fits(colors, category, color, @limits.vision) { continue }
    if @fits(colors, category, color, @wary) { return color }
    if fallback is none { fallback = color }
  }

  fallback
}

fn Canvas.fits(self, colors: Colors, category: Str, color: Color, vision: Vision) -> Bool {
  claim result == every chart in @charts { would_stand_out(colors, category, color, chart, vision) }

  @find_clashes(colors, category, color, vision, stops_at_first: true) is some([])
}

// Returns the categories that look like this color, or none if a background does. Every other
// series counts, even one that the category doesn't touch today, since tomorrow's data may.
fn Canvas.find_clashes(
  self,
  colors: Colors,
  category: Str,
  color: Color,
  vision: Vision,
  stops_at_first: Bool,
) -> List<Str>? {
  from self
  claim (result is some([]))
    == every chart in @charts { would_stand_out(colors, category, color, chart, vision) }

  claim if result is some(found) {
    every name in found { @is_clash(name, colors, category, color, vision) }
  } else {
    any chart in @charts {
      chart.draws(category) and vision.sees_alike(color, chart.background)
    }
  }

  var found = List<Str>()
  homes = @homes.get(category) else []
  for count, at in homes {
    invariant every name in found { @is_clash(name, colors, category, color, vision) }
    invariant not found.is_empty() or every done in homes[..count] {
      would_stand_out(colors, category, color, @charts[done], vision)
    }

    chart = @charts[at]
    if vision.confuses(color, chart.background) { return none }
    for position, other in chart.series {
      invariant every name in found { @is_clash(name, colors, category, color, vision) }
      invariant not found.is_empty() or every done in homes[..count] {
        would_stand_out(colors, category, color, @charts[done], vision)
      }

      invariant not found.is_empty() or every done in chart.series[..position] {
        done.category == category or not vision.sees_alike(color, drawn_color(colors, done))
      }

      if other.category != category and vision.confuses(color, color_of(colors, other)) {
        found.push(other.category)
        if stops_at_first { return found }
      }
    }
  }

  found
}

// Whether the category's own color would be confused with another category's replacement.
pub fn Canvas.makes_room(self, colors: Colors, category: Str) -> Bool {
  @homes[category].any(at => {
    series = @charts[at].series
    series.any(
      own => own.category == category and series.any(other => {
        other.category != category
          and colors.get(other.category) is some(color)
          and @limits.vision.confuses(color, own.color)
      })
    )
  })
}

// ## The terms that claims use

// Whether the named category is drawn beside this one, and looks like this color.
spec fn Canvas.is_clash(
  self,
  name: Text,
  colors: Colors,
  category: Text,
  color: Color,
  vision: Vision,
) -> Bool {
  name != category and any chart in @charts {
    chart.draws(category) and any other in chart.series {
      other.category == name and vision.sees_alike(color, drawn_color(colors, other))
    }
  }
}

pub spec fn would_stand_out(
  colors: Colors,
  category: Text,
  new: Color,
  chart: Chart,
  vision: Vision,
) -> Bool {
  (every series in chart.series { series.category != category })
    or (not vision.sees_alike(new, chart.background) and every other in chart.series {
      other.category == category or not vision.sees_alike(new, drawn_color(colors, other))
    })
}

pub spec fn stands_out(colors: Colors, chart: Chart, vision: Vision) -> Bool {
  every series in chart.series {
    if colors.get(series.category) is some(new) {
      not vision.sees_alike(new, chart.background) and every other in chart.series {
        other.category == series.category or not vision.sees_alike(new, drawn_color(colors, other))
      }
    }
  }
}

pub spec fn is_allowed(
  colors: Colors,
  category: Text,
  color: Color,
  charts: [Chart],
  limits: Limits,
) -> Bool {
  not limits.locked.has(category) and every chart in charts {
    would_stand_out(colors, category, color, chart, limits.vision)
  }
}

pub spec fn can_all_stay(colors: Colors, charts: [Chart], limits: Limits) -> Bool {
  (every category, _ in colors { not limits.locked.has(category) })
    and every chart in charts { stands_out(colors, chart, limits.vision) }
}

pub spec fn could_recolor(colors: Colors, category: Text, charts: [Chart], limits: Limits) -> Bool {
  not limits.locked.has(category) and any new in limits.palette {
    every chart in charts { would_stand_out(colors, category, new, chart, limits.vision) }
  }
}

// Whether the category can't have this color unless the other's is changed.
pub spec fn has_to_change(
  other: Text,
  category: Text,
  color: Color,
  colors: Colors,
  charts: [Chart],
  limits: Limits,
) -> Bool {
  every trial: Colors {
    if trial.get(category) == color and trial.get(other) == colors.get(other) {
      not can_all_stay(trial, charts, limits)
    }
  }
}

// Whether this kind tells each new color from the background, and from the other series as they end
// up.
pub spec fn stands_out_to(
  deficiency: Deficiency,
  tolerance: Tolerance,
  colors: Colors,
  chart: Chart,
) -> Bool {
  every series in chart.series {
    if colors.get(series.category) is some(new) {
      not deficiency.sees_alike(new, chart.background, tolerance) and every other in chart.series {
        other.category == series.category
          or not deficiency.sees_alike(new, drawn_color(colors, other), tolerance)
      }
    }
  }
}

pub spec fn adds_no_confusion(colors: Colors, chart: Chart, vision: Vision) -> Bool {
  every first in chart.series {
    every second in chart.series {
      if first.category != second.category
          and vision.sees_alike(drawn_color(colors, first), drawn_color(colors, second)) {
        vision.sees_alike(first.color, second.color)
      }
    }
  }
}

pub proof fn standing_out_is_harmless(colors: Colors, chart: Chart, vision: Vision) {
  require stands_out(colors, chart, vision)
  claim adds_no_confusion(colors, chart, vision)
}
