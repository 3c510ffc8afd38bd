// Draws every chart with its current data, and gathers what's wrong with it.
import tasks
import web
import ./chart_server { Catalog, Definition }
import ./charts { Chart, Series, Unchecked }
import ./color
import ./data_server { Table }
import ./problems { Problem }
import ./vision { Vision }

const max_calls_at_once = 8

// `problems` is ranked, worst first.
pub data Survey { checked: List<Chart>, problems: List<Problem>, unchecked: List<Unchecked> }

// How often the survey has a chart, or a whole dashboard if `chart` is none.
pub spec fn Survey.times_listed(self, dashboard: Text, chart: Text?) -> Int {
  @checked.count(each => each.place.is_at(dashboard, chart))
    + @unchecked.count(each => each.is_at(dashboard, chart))
}

type Finding = checked(Chart, List<Problem>) | unchecked(Unchecked)

pub fn conduct(catalog: Catalog, data_api: web.Client, vision: Vision) -> Survey {
  // **No chart goes missing.**
  claim result.checked.size + result.unchecked.size
    == catalog.definitions.size + catalog.unchecked.size
  claim every dashboard: Text {
    every chart: Text? {
      result.times_listed(dashboard, chart) == catalog.times_listed(dashboard, chart)
    }
  }

  // **What's unchecked stays so.**
  claim catalog.unchecked.is_prefix_of(result.unchecked)

  // Each chart is examined as its data arrives, so that only a few charts' data is held at once.
  findings = tasks.map(catalog.definitions, max_tasks: max_calls_at_once, definition => {
    examine(definition, data_api, vision)
  })

  var survey = Survey { checked: [], problems: [], unchecked: catalog.unchecked }
  for at, finding in take findings {
    invariant every dashboard: Text {
      every chart: Text? {
        survey.times_listed(dashboard, chart)
          == catalog.unchecked.count(each => each.is_at(dashboard, chart))
            + catalog.definitions[..at].count(each => each.place.is_at(dashboard, chart))
      }
    }

    prove finding.is_at(
      catalog.definitions[at].place.dashboard,
      catalog.definitions[at].place.chart,
    )
    survey.record(finding)
  }

  problems.rank(edit survey.problems)
  survey
}

spec fn Finding.is_at(self, dashboard: Text, chart: Text?) -> Bool {
  match self {
    :checked(drawn, _) => drawn.place.is_at(dashboard, chart)
    :unchecked(unchecked) => unchecked.is_at(dashboard, chart)
  }
}

fn Survey.record(edit self, take finding: Finding) {
  claim every dashboard: Text {
    every chart: Text? {
      @times_listed(dashboard, chart) - (old self).times_listed(dashboard, chart)
        == if (old finding).is_at(dashboard, chart) { 1 } else { 0 }
    }
  }

  match take finding {
    :checked(chart, found) => {
      @checked.push(chart)
      @problems.append(found)
    }
    :unchecked(unchecked) => @unchecked.push(unchecked)
  }
}

fn examine(definition: Definition, data_api: web.Client, vision: Vision) -> Finding {
  // **No chart is checked without its data.**
  claim if result is :checked(_, _) { data_server.fetch_table returned _ }
  claim result.is_at(definition.place.dashboard, definition.place.chart)

  current = data_server.fetch_table(data_api, definition.query) catch e {
    return :unchecked(definition.place.unchecked("its data is unavailable: {e.operator_message()}"))
  }

  chart = draw(definition, current) catch e {
    return :unchecked(definition.place.unchecked("its style has no color for {e.category}"))
  }

  found = problems.find(chart, current.series.map(row => row.values), vision)
  :checked(chart, found)
}

fn draw(definition: Definition, current: Table) -> Chart {
  categories = current.series.map(row => row.category)
  colors = definition.style.colors_for(categories)
  series = List.filled_by(categories.size, at => Series {
    category: categories[at],
    color: colors[at],
    is_labeled: definition.labels_all or definition.labeled.has(categories[at]),
  })

  background = definition.style.background else color.of("white")
  Chart { place: definition.place, kind: definition.kind, background, series }
}
