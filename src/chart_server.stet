// The server that has the dashboards, their charts' definitions and the themes.
import error
import json { Json }
import tasks
import web
import ./charts { Place, Unchecked }
import ./shapes { Kind }
import ./style { Style, ThemeCycle }

const max_calls_at_once = 8

// A chart before it has data. Its style includes all that it inherits.
pub data Definition {
  place: Place,
  kind: Kind,
  query: Text,
  style: Style,
  labels_all: Bool,
  labeled: List<Text>,
}

// `locked` has every lock that was seen, including those on unchecked charts.
pub data Catalog {
  definitions: List<Definition> = [],
  unchecked: List<Unchecked> = [],
  locked: Set<Text> = Set(),
}

data ListPage is Json { dashboards: List<Text>, next: Text? }

// Each chart is decoded by itself, so that a broken one doesn't hide the others.
data Dashboard is Json { title: Text?, style: Style = Style {}, charts: List<json.RawJson> }
data ChartName is Json { id: Text, title: Text? }

data ChartBody is Json {
  kind: Text,
  query: Text,
  style: Style = Style {},
  labels_all: Bool = false,
  labeled: List<Text> = [],
}

type Fetched<T> = found(T) | unavailable(Text)
data Unusable { reason: Text }

// Fails only if the dashboards can't be listed. Any other trouble leaves something unchecked.
pub fn fetch_catalog(api: web.Client) -> Catalog {
  ids = list_dashboards(api)
  dashboards =
    tasks.map(ids, max_tasks: max_calls_at_once, id => fetch<Dashboard>(api, "/dashboards/{id}"))

  var catalog = Catalog {}, themes = Themes { api }
  for at, id in ids {
    catalog.add_dashboard(id, dashboards[at], edit themes) catch e {
      catalog.unchecked.push(Unchecked { dashboard: id, chart: none, title: id, reason: e.reason })
    }
  }

  catalog
}

fn list_dashboards(api: web.Client) -> List<Text> {
  var ids = Set<Text>(), cursors = Set<Text>()
  var page = api.get_json<ListPage>("/dashboards")
  loop {
    ids.extend(page.dashboards)
    cursor = page.next else return ids.keys()
    if cursors.has(cursor) {
      fail error.new(502, "the list's pages go around in a circle")
    }

    cursors.add(cursor)
    page = api.get_json<ListPage>("/dashboards?cursor={cursor}")
  }
}

fn fetch<T: Json + Owned>(api: web.Client, path: Url) -> Fetched<T> {
  :found(api.get_json<T>(path) catch e { return :unavailable(e.operator_message()) })
}

fn Catalog.add_dashboard(edit self, id: Str, fetched: Fetched<Dashboard>, edit themes: Themes) {
  dashboard = match fetched {
    :found(found) => found
    :unavailable(why) => fail Unusable { reason: "the dashboard is unavailable: {why}" }
  }

  var inherited = dashboard.style
  trouble = themes.resolve(edit inherited)
  @locked.extend(inherited.locked)

  for at, name in chart_names(dashboard) {
    title = "{dashboard.title else id} > {name.title else name.id}"
    place = Place { dashboard: id, chart: name.id, title }
    @add_chart(place, dashboard.charts[at], inherited, trouble, edit themes) catch e {
      @unchecked.push(place.unchecked(e.reason))
    }
  }
}

// The override file names charts by id, so each needs its own.
fn chart_names(dashboard: Dashboard) -> List<ChartName> {
  names = dashboard.charts.map(chart => {
    chart.decode<ChartName>() catch e { fail Unusable { reason: "a chart can't be named: {e}" } }
  })

  if Set.of(names.map(name => name.id)).size < names.size {
    fail Unusable { reason: "two charts have the same id" }
  }

  names
}

fn Catalog.add_chart(
  edit self,
  place: Place,
  source: json.RawJson,
  inherited: Style,
  inherited_trouble: Unusable?,
  edit themes: Themes,
) {
  ChartBody {
    kind: kind_name,
    query,
    style: own,
    labels_all,
    labeled,
  } = source.decode<ChartBody>() catch e {
    fail Unusable { reason: "its definition can't be read: {e}" }
  }

  var style = own
  trouble = themes.resolve(edit style)
  @locked.extend(style.locked)
  if (trouble else inherited_trouble) is some(unusable) { fail unusable }

  style.inherit(inherited)
  kind = Kind.from_name(kind_name)
    else fail Unusable { reason: "{kind_name} is an unknown kind of chart" }
  @definitions.push(Definition { place, kind, query, style, labels_all, labeled })
}

// Fetches each theme once, so that all the charts that share it see the same one.
type Themes { api: read web.Client, by_id: Map<Text, Fetched<Style>> = Map() }

// Gives a style as much as can be fetched of its themes, and returns why if that wasn't all.
fn Themes.resolve(edit self, edit style: Style) -> Unusable? {
  style.inherit_themes(id => @get(id)) catch e {
    return match e {
      Unusable(unusable) => unusable
      ThemeCycle(cycle) => Unusable { reason: "theme {cycle.theme} inherits from itself" }
    }
  }

  none
}

fn Themes.get(edit self, id: Str) -> Style {
  if not @by_id.has(id) { @by_id[id] = fetch<Style>(@api, "/themes/{id}") }
  match @by_id[id] {
    :found(theme) => theme
    :unavailable(why) => fail Unusable { reason: "theme {id} is unavailable: {why}" }
  }
}
