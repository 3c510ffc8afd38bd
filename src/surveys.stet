// Draws every chart with its current data, and gathers what's wrong with it.
import tasks
import web
import ./chart_server { Catalog, Definition }
import ./charts { Chart, Series, Unchecked }
import ./color
import ./data_server { Table }
import ./problems { Problem }
import ./vision { Vision }

const max_calls_at_once = 8

// `problems` is ranked, worst first.
pub data Survey { checked: List<Chart>, problems: List<Problem>, unchecked: List<Unchecked> }

type Finding = checked(Chart, List<Problem>) | unchecked(Unchecked)

pub fn conduct(catalog: Catalog, data_api: web.Client, vision: Vision) -> Survey {
  // **No chart goes missing.**
  claim result.checked.size + result.unchecked.size
    == catalog.definitions.size + catalog.unchecked.size

  // Each chart is examined as its data arrives, so that only a few charts' data is held at once.
  findings = tasks.map(catalog.definitions, max_tasks: max_calls_at_once, definition => {
    examine(definition, data_api, vision)
  })

  var survey = Survey { checked: [], problems: [], unchecked: catalog.unchecked }
  for finding in take findings {
    match take finding {
      :checked(chart, found) => {
        survey.checked.push(chart)
        survey.problems.append(found)
      }
      :unchecked(unchecked) => survey.unchecked.push(unchecked)
    }
  }

  problems.rank(edit survey.problems)
  survey
}

fn examine(definition: Definition, data_api: web.Client, vision: Vision) -> Finding {
  // **No chart is checked without its data.**
  claim if result is :checked(_, _) { data_server.fetch_table returned _ }

  current = data_server.fetch_table(data_api, definition.query) catch e {
    return :unchecked(definition.place.unchecked("its data is unavailable: {e.operator_message()}"))
  }

  chart = draw(definition, current) catch e {
    return :unchecked(definition.place.unchecked("its style has no color for {e.category}"))
  }

  found = problems.find(chart, current.series.map(row => row.values), vision)
  :checked(chart, found)
}

fn draw(definition: Definition, current: Table) -> Chart {
  categories = current.series.map(row => row.category)
  colors = definition.style.colors_for(categories)
  series = List.filled_by(categories.size, at => Series {
    category: categories[at],
    color: colors[at],
    is_labeled: definition.labels_all or definition.labeled.has(categories[at]),
  })

  background = definition.style.background else color.of("white")
  Chart { place: definition.place, kind: definition.kind, background, series }
}
