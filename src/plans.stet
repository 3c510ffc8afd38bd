// Proposes replacements. A plan is keyed by category alone, so it can't treat one differently in
// two charts.
import ./charts { Chart, Series }
import ./color { Color }
import ./problems { Problem }
import ./triage
import ./vision { Vision }

pub data Plan { colors: Map<Text, Color> = Map() }

// What a plan has to work with. `palette` has the colors that it may use, best first.
pub data Limits { vision: Vision, palette: List<Color>, locked: Set<Text> }

pub fn Plan.color_of(self, series: Series) -> Color {
  @colors.get(series.category) else series.color
}

pub fn propose(charts: [Chart], problems: [Problem], limits: Limits) -> Plan {
  // **Locked colors stay.**
  claim every category, _ in result.colors { not limits.locked.has(category) }

  // **A new color stands out** from all else in every chart that it's in.
  claim every chart in charts { stands_out(result.colors, chart, limits.vision) }

  // **No new confusing pair.** Two series that she'd confuse afterward, she confused before.
  claim every chart in charts { adds_no_confusion(result.colors, chart, limits.vision) }

  colors = choose_colors(charts, problems, limits)
  prove every chart in charts { adds_no_confusion(colors, chart, limits.vision) } by {
    standing_out_is_harmless(colors, chart, limits.vision)
  }

  Plan { colors }
}

spec fn drawn_color(colors: Map<Text, Color>, series: Series) -> Color {
  colors.get(series.category) else series.color
}

spec fn stands_out(colors: Map<Text, Color>, chart: Chart, vision: Vision) -> Bool {
  every series in chart.series {
    if colors.get(series.category) is some(new) {
      not vision.confuses(new, chart.background) and every other in chart.series {
        other.category == series.category or not vision.confuses(new, drawn_color(colors, other))
      }
    }
  }
}

spec fn adds_no_confusion(colors: Map<Text, Color>, chart: Chart, vision: Vision) -> Bool {
  every first in chart.series {
    every second in chart.series {
      if first.category != second.category
          and vision.confuses(drawn_color(colors, first), drawn_color(colors, second)) {
        vision.confuses(first.color, second.color)
      }
    }
  }
}

fn choose_colors(charts: [Chart], problems: [Problem], limits: Limits) -> Map<Text, Color> {
  claim every category, _ in result { not limits.locked.has(category) }
  claim every chart in charts { stands_out(result, chart, limits.vision) }

  var plan = Plan {}
  triage.settle(problems, (category, _) => {
    invariant every name, _ in plan.colors { not limits.locked.has(name) }
    invariant every chart in charts { stands_out(plan.colors, chart, limits.vision) }

    plan.recolor(category, charts, limits)
  })

  plan.colors
}

// Gives a category the first color that fits in all of its charts, or returns false.
fn Plan.recolor(edit self, category: Str, charts: [Chart], limits: Limits) -> Bool {
  claim every name, _ in @colors { (old @colors).has(name) or not limits.locked.has(name) }
  claim every chart in charts {
    if stands_out(old @colors, chart, limits.vision) { stands_out(@colors, chart, limits.vision) }
  }

  if limits.locked.has(category) { return false }
  for color in limits.palette {
    if charts.all(chart => @fits(category, color, chart, limits.vision)) {
      @colors[category] = color
      return true
    }
  }

  false
}

// Every other series counts, even one that this doesn't touch today, since tomorrow's data may.
fn Plan.fits(self, category: Str, color: Color, chart: Chart, vision: Vision) -> Bool {
  if not chart.series.any(series => series.category == category) { return true }
  not vision.confuses(color, chart.background) and chart.series.all(other => {
    other.category == category or not vision.confuses(color, @color_of(other))
  })
}

proof fn standing_out_is_harmless(colors: Map<Text, Color>, chart: Chart, vision: Vision) {
  require stands_out(colors, chart, vision)
  claim adds_no_confusion(colors, chart, vision)
}
