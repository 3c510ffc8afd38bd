// Draws every chart with its current data, and gathers what's wrong with it.
import tasks
import web
import ./answers { max_calls_at_once }
import ./catalogs { Catalog }
import ./charts { Chart, Series, Unchecked }
import ./color { Color }
import ./data_server { Table }
import ./definitions { Definition }
import ./problems { Problem }
import ./vision { Vision }

// `problems` is ranked, worst first.
pub data Survey { checked: List<Chart>, problems: List<Problem>, unchecked: List<Unchecked> }

// Whether there were charts, and none could be checked.
pub fn Survey.is_outage(self) -> Bool { @checked.is_empty() and not @unchecked.is_empty() }

// How often the survey has a chart, or a whole dashboard if `chart` is none.
spec fn Survey.times_listed(self, dashboard: Text, chart: Text?) -> Int {
  @checked.count(each => each.place.is_at(dashboard, chart))
    + @unchecked.count(each => each.is_at(dashboard, chart))
}

pub spec fn Survey.accounts_for(self, catalog: Catalog) -> Bool {
  every dashboard: Text {
    every chart: Text? {
      @times_listed(dashboard, chart) == catalog.times_listed(dashboard, chart)
    }
  }
}

pub spec fn Survey.is_invisible_somewhere(self, category: Text) -> Bool {
  any chart in @checked {
    any series in chart.series {
      series.category == category and not series.color.is_visible()
    }
  }
}

// The categories that are invisible in some checked chart, where a color would show as data.
pub fn Survey.invisible_categories(self) -> Set<Text> {
  claim every category: Text { result.has(category) == @is_invisible_somewhere(category) }

  var invisible = Set<Text>()
  for chart in @checked {
    for series in chart.series {
      if not series.color.is_visible() { invisible.add(series.category) }
    }
  }

  invisible
}

// Each color that a checked chart has as a series or as its background.
pub fn Survey.colors(self) -> List<Color> {
  var colors = List<Color>()
  for chart in @checked {
    colors.push(chart.background)
    for series in chart.series { colors.push(series.color) }
  }

  colors
}

type Finding = checked(Chart, List<Problem>) | unchecked(Unchecked)

pub fn conduct(catalog: Catalog, data_api: web.Client, vision: Vision) -> Survey {
  // **No chart goes missing.**
  claim result.checked.size + result.unchecked.size
    == catalog.definitions.size + catalog.unchecked.size
  claim result.accounts_for(catalog)

  // **What's unchecked stays so.**
  claim catalog.unchecked.is_prefix_of(result.unchecked)

  // **The list has just the problems that were found,** worst first.
  claim every definition in catalog.definitions { examine(definition) called }
  claim every examine(_, _, _) returned finding { result.has_finding(finding) }
  claim every problem in result.problems {
    any examine(_, _, _) returned finding { finding.has_problem(problem) }
  }

  claim problems.is_ranked(result.problems)
  claim every problem in result.problems {
    any chart in result.checked { problem.is_in(chart) }
  }

  claim every chart in result.checked { chart.hides_background_colored_series() }

  findings = examine_all(catalog.definitions, data_api, vision)
  var survey = Survey { checked: [], problems: [], unchecked: catalog.unchecked }
  spec examined = findings
  for at, finding in take findings {
    invariant every dashboard: Text {
      every chart: Text? {
        survey.times_listed(dashboard, chart)
          == catalog.unchecked.count(each => each.is_at(dashboard, chart))
            + catalog.definitions[..at].count(each => each.place.is_at(dashboard, chart))
      }
    }

    invariant every done in examined[..at] { survey.has_finding(done) }

    survey.record(finding)
  }

  problems.rank(edit survey.problems)
  survey
}

// Each chart is examined as its data arrives, so that only a few charts' data is held at once.
fn examine_all(definitions: [Definition], data_api: web.Client, vision: Vision) -> List<Finding> {
  claim result.size == definitions.size
  claim every at, definition in definitions {
    result[at].is_at(definition.place.dashboard, definition.place.chart)
  }

  claim every definition in definitions { examine(definition) called }
  claim every finding in result { finding.is_consistent() }
  claim every examine(_, _, _) returned finding { result.has(finding) }
  claim every finding in result {
    any examine(_, _, _) returned found { found == finding }
  }

  tasks.map(definitions, max_tasks: max_calls_at_once, definition => {
    examine(definition, data_api, vision)
  })
}

spec fn Finding.is_consistent(self) -> Bool {
  if self is :checked(chart, found) {
    chart.hides_background_colored_series() and every problem in found { problem.is_in(chart) }
  } else {
    true
  }
}

spec fn Finding.has_problem(self, problem: Problem) -> Bool {
  self is :checked(_, found) and found.has(problem)
}

spec fn Finding.is_at(self, dashboard: Text, chart: Text?) -> Bool {
  match self {
    :checked(drawn, _) => drawn.place.is_at(dashboard, chart)
    :unchecked(unchecked) => unchecked.is_at(dashboard, chart)
  }
}

spec fn Survey.has_finding(self, finding: Finding) -> Bool {
  match finding {
    :checked(chart, found) => @checked.has(chart)
      and every problem in found { @problems.has(problem) }
    :unchecked(unchecked) => @unchecked.has(unchecked)
  }
}

fn Survey.record(edit self, take finding: Finding) {
  claim every dashboard: Text {
    every chart: Text? {
      @times_listed(dashboard, chart) - (old self).times_listed(dashboard, chart)
        == if (old finding).is_at(dashboard, chart) { 1 } else { 0 }
    }
  }

  claim @has_finding(old finding)
  claim every problem in @problems {
    (old @problems).has(problem) or (old finding).has_problem(problem)
  }

  match take finding {
    :checked(chart, found) => {
      @checked.push(chart)
      @problems.append(found)
    }
    :unchecked(unchecked) => @unchecked.push(unchecked)
  }
}

fn examine(definition: Definition, data_api: web.Client, vision: Vision) -> Finding {
  // **No chart is checked without its data,** or with data that came with an error.
  claim if result is :checked(_, _) { data_server.fetch_table returned _ }
  claim if result is :checked(_, _) { answers.came_without_error() }
  claim result.is_consistent()
  claim result.is_at(definition.place.dashboard, definition.place.chart)

  // **A chart is judged by its own data,** whenever that arrives and has colors.
  claim if result is :checked(chart, found) {
    any data_server.fetch_table(_, query) returned current {
      query == definition.query
        and is_drawn_from(chart, definition, current)
        and found == problems.find(chart, current.series.map(row => row.values), vision)
    }
  }

  claim if result is :unchecked(_) { data_server.fetch_table failed _ or draw failed _ }

  current = data_server.fetch_table(data_api, definition.query) catch e {
    return :unchecked(definition.place.unchecked("its data is unavailable: {e.reason}"))
  }

  chart = draw(definition, current) catch e {
    return :unchecked(definition.place.unchecked("its style has no color for {e.category}"))
  }

  found = problems.find(chart, current.series.map(row => row.values), vision)
  :checked(chart, found)
}

spec fn is_drawn_from(chart: Chart, definition: Definition, current: Table) -> Bool {
  categories = current.series.map(row => row.category)
  chart.place == definition.place
    and chart.kind == definition.kind
    and chart.background == definition.background
    and chart.series.map(series => series.category) == categories
    and chart.series.all_distinct(series => series.category)
    and definition.style.colors_for(categories) returns paints
    and definition.style.are_colors_of(paints, categories)
    and every at, series in chart.series {
      series.color == paints[at].drawn_on(definition.background)
        and series.is_labeled == (definition.labels_all or definition.labeled.has(series.category))
    }
}

fn draw(definition: Definition, current: Table) -> Chart {
  claim if succeeds {
    is_drawn_from(result, definition, current) and result.hides_background_colored_series()
  }

  categories = current.series.map(row => row.category)
  paints = definition.style.colors_for(categories)
  background = definition.background
  series = List.filled_by(categories.size, at => Series {
    category: categories[at],
    color: paints[at].drawn_on(background),
    is_labeled: definition.labels_all or definition.labeled.has(categories[at]),
  })

  Chart { place: definition.place, kind: definition.kind, background, series }
}
