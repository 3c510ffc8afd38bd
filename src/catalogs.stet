// Gathers all that the chart server has: each chart's definition or why it has none, and the locks.
import json { Json }
import web
import ./answers { Outcome, Unavailable }
import ./chart_server { Answer, Dashboard, fetch_dashboard, fetch_theme, list_dashboards }
import ./charts { Place, Unchecked }
import ./definitions { Definition }
import ./inheritance { WholeThemes }
import ./mentions { Mentions }
import ./style { Style }
import ./theme_fetching { Themes }

// `locked` has every lock that was seen, including those on unchecked charts.
pub data Catalog {
  definitions: List<Definition> = [],
  unchecked: List<Unchecked> = [],
  locked: Set<Text> = Set(),
}

data ChartName is Json { id: Text, title: Text? }

// Fails only if the dashboards can't be listed. Any other trouble leaves something unchecked.
pub fn fetch_catalog(api: web.Client) -> Catalog {
  claim if succeeds { list_dashboards returned _ } else { list_dashboards failed _ }

  // **No lock is lost,** whatever becomes of the chart, dashboard or theme that has it.
  claim if succeeds {
    every fetch_dashboard(_, _) returned answer { has_locks(result.locked, answer.mentions) }
  }

  claim if succeeds {
    every fetch_theme(_, _) returned answer { has_locks(result.locked, answer.mentions) }
  }

  // **No lock is left unread** in a theme that a dashboard or another theme names.
  claim before gather_locks(_, _) {
    (every fetch_dashboard(_, _) returned answer { has_fetched_themes(answer.mentions) })
      and every fetch_theme(_, _) returned answer { has_fetched_themes(answer.mentions) }
  }

  // **Every dashboard on the list is fetched.**
  claim after list_dashboards(_) returned listed {
    every id in listed { fetch_dashboard(_, id) called }
  }

  // **No chart goes missing, or is listed twice.**
  claim if succeeds {
    every fetch_dashboard(_, id) returned answer { is_accounted_for(result, id, answer.contents) }
  }

  ids = list_dashboards(api)
  dashboards = chart_server.fetch_dashboards(api, ids)
  named = dashboards.flat_map(answer => answer.mentions.themes)
  themes = theme_fetching.fetch_themes(api, named)

  // The proof is found without these, but only by a long search.
  prove every id in named { fetch_theme(_, id) called }
  prove every answer in dashboards { has_fetched_themes(answer.mentions) }
  prove every theme in themes { has_fetched_themes(theme.answer.mentions) }

  whole_themes = inheritance.complete_themes(named, themes)
  var catalog = Catalog { locked: gather_locks(dashboards, themes) }
  for at, id in ids {
    invariant every done in 0..at {
      is_accounted_for(catalog, ids[done], dashboards[done].contents)
    }

    invariant every left in at..ids.size {
      every chart: Text? { catalog.times_listed(ids[left], chart) == 0 }
    }

    catalog.add_dashboard(id, dashboards[at].contents, whole_themes)
  }

  catalog
}

fn gather_locks(dashboards: [Answer<Dashboard>], themes: Themes) -> Set<Text> {
  claim every answer in dashboards { has_locks(result, answer.mentions) }
  claim every theme in themes { has_locks(result, theme.answer.mentions) }

  var locked = Set<Text>()
  for answer in dashboards { locked.extend(answer.mentions.locked) }
  for theme in themes { locked.extend(theme.answer.mentions.locked) }
  locked
}

fn Catalog.add_dashboard(edit self, id: Str, fetched: Outcome<Dashboard>, themes: WholeThemes) {
  claim identical(@locked, old @locked)
  claim every other: Text {
    every chart: Text? {
      @times_listed(other, chart) - (old self).times_listed(other, chart)
        == if other == id { times_owed(fetched, chart) } else { 0 }
    }
  }

  dashboard = fetched.get() catch e {
    return @skip_dashboard(id, "the dashboard is unavailable: {e.reason}")
  }

  names = chart_names(dashboard) catch e { return @skip_dashboard(id, e.reason) }
  inherited: Outcome<Style> = (:found(inheritance.resolved(dashboard.style, themes))) catch e {
    :failed(e)
  }

  for at, name in names {
    invariant every other: Text {
      every chart: Text? {
        @times_listed(other, chart) - (old self).times_listed(other, chart)
          == if other == id and names[..at].any(done => some(done.id) == chart) { 1 } else { 0 }
      }
    }

    title = "{dashboard.title else id} > {name.title else name.id}"
    place = Place { dashboard: id, chart: name.id, title }
    @definitions.push(definitions.define(place, dashboard.charts[at], inherited, themes)) catch e {
      @unchecked.push(place.unchecked(e.reason))
    }
  }
}

fn Catalog.skip_dashboard(edit self, id: Str, reason: Str) {
  @unchecked.push(Unchecked { dashboard: id, chart: none, title: id, reason })
}

// The override file names charts by id, so each needs its own.
fn chart_names(dashboard: Dashboard) -> List<ChartName> {
  claim if succeeds {
    result.size == dashboard.charts.size and result.all_distinct(name => name.id)
  }

  claim if succeeds {
    every at, chart in dashboard.charts { result[at] == chart.decode<ChartName>() }
  }

  names = dashboard.charts.map(chart => {
    chart.decode<ChartName>() catch e { fail Unavailable { reason: "a chart can't be named: {e}" } }
  })

  if Set.of(names.map(name => name.id)).size < names.size {
    fail Unavailable { reason: "two charts have the same id" }
  }

  names
}

// ## The terms that claims use

// How often the catalog has a chart, or a whole dashboard if `chart` is none.
pub spec fn Catalog.times_listed(self, dashboard: Text, chart: Text?) -> Int {
  @definitions.count(each => each.place.is_at(dashboard, chart))
    + @unchecked.count(each => each.is_at(dashboard, chart))
}

spec fn has_locks(locked: Set<Text>, found: Mentions) -> Bool {
  every category in found.locked { locked.has(category) }
}

spec fn has_fetched_themes(found: Mentions) -> Bool {
  every id in found.themes { fetch_theme(_, id) called }
}

spec fn is_accounted_for(catalog: Catalog, id: Text, fetched: Outcome<Dashboard>) -> Bool {
  every chart: Text? {
    catalog.times_listed(id, chart) == times_owed(fetched, chart)
  }
}

// Each of a dashboard's charts is listed once. If they can't be named, the dashboard is instead.
spec fn times_owed(fetched: Outcome<Dashboard>, chart: Text?) -> Int {
  is_owed = if fetched is :found(dashboard) and chart_names(dashboard) returns names {
    names.any(name => some(name.id) == chart)
  } else {
    chart is none
  }

  if is_owed { 1 } else { 0 }
}
