// A chart as it's drawn with today's data.
import json { Json }
import ./color { Color }
import ./shapes { Kind }

// The ids of a chart and of the dashboard that it's on, and a title that names both for a person.
pub data Place { dashboard: Text, chart: Text, title: Text }
pub Place is Json

// A chart that couldn't be checked, or a whole dashboard if `chart` is none.
pub data Unchecked { dashboard: Text, chart: Text?, title: Text, reason: Text }
pub Unchecked is Json

pub fn Place.unchecked(self, reason: Str) -> Unchecked {
  Unchecked { dashboard: @dashboard, chart: @chart, title: @title, reason }
}

pub spec fn Place.is_at(self, dashboard: Text, chart: Text?) -> Bool {
  @dashboard == dashboard and some(@chart) == chart
}

pub spec fn Unchecked.is_at(self, dashboard: Text, chart: Text?) -> Bool {
  @dashboard == dashboard and @chart == chart
}

// A series that isn't labeled is named only in the legend. One is invisible if its color isn't
// visible, which is so if it's wholly transparent or drawn in its chart's background color.
pub data Series { category: Text, color: Color, is_labeled: Bool }

// The series are in drawing order, and no two have the same category.
pub data Chart { place: Place, kind: Kind, background: Color, series: List<Series> }

pub spec fn Chart.draws(self, category: Text) -> Bool {
  any series in @series { series.category == category }
}

// Whether each series that's drawn in the background's color is marked as invisible.
pub spec fn Chart.hides_background_colored_series(self) -> Bool {
  every series in @series {
    if series.color.is_same_solid(@background) { not series.color.is_visible() }
  }
}

pub spec fn is_drawn(category: Text, charts: [Chart]) -> Bool {
  any chart in charts { chart.draws(category) }
}

pub fn categories_in(charts: [Chart]) -> Set<Text> {
  claim every category: Text { result.has(category) == is_drawn(category, charts) }

  var categories = Set<Text>()
  for at, chart in charts {
    for count, series in chart.series {
      invariant every category: Text {
        categories.has(category)
          == (is_drawn(category, charts[..at])
            or chart.series[..count].any(done => done.category == category))
      }

      categories.add(series.category)
    }
  }

  categories
}
