// The server that has the dashboards, their charts' definitions and the themes.
import json { Json }
import tasks
import web
import ./answers { Outcome, Unavailable, max_calls_at_once }
import ./charts { Place, Unchecked }
import ./color { Color, Paint }
import ./mentions { Mentions }
import ./shapes { Kind }
import ./style { Style, ThemeCycle }

// A chart before it has data. Its style includes all that it inherits, and its background all that
// shows through.
pub data Definition {
  place: Place,
  kind: Kind,
  query: Text,
  style: Style,
  background: Color,
  labels_all: Bool,
  labeled: List<Text>,
}

// `locked` has every lock that was seen, including those on unchecked charts.
pub data Catalog {
  definitions: List<Definition> = [],
  unchecked: List<Unchecked> = [],
  locked: Set<Text> = Set(),
}

// How often the catalog has a chart, or a whole dashboard if `chart` is none.
pub spec fn Catalog.times_listed(self, dashboard: Text, chart: Text?) -> Int {
  @definitions.count(each => each.place.is_at(dashboard, chart))
    + @unchecked.count(each => each.is_at(dashboard, chart))
}

data ListPage is Json { dashboards: List<Text>, next: Text? }

// Each chart is decoded by itself, so that a broken one doesn't hide the others.
data Dashboard is Json { title: Text?, style: Style?, charts: List<json.RawJson> }
data ChartName is Json { id: Text, title: Text? }

data ChartBody is Json {
  kind: Text,
  query: Text,
  style: Style?,
  labels_all: Bool?,
  labeled: List<Text> = [],
}

// An answer that has an error, or can't be decoded, may still mention locks and themes.
data Answer<T> { contents: Outcome<T>, mentions: Mentions = Mentions {} }

// Each theme is fetched once, so that all the charts that share it see the same one.
type Themes = Map<Text, Answer<Style>>

// The tasks that fetch themes share this, so that only one of them asks for each.
shared port ThemeTurns = AskedThemes { is_first_to_ask }

type AskedThemes { ids: Set<Text> = Set() }

fn AskedThemes.is_first_to_ask(edit self, id: Str) -> Bool { @ids.add(id) }

// Each theme that a chart or a dashboard names, with all that it inherits, or why it can't be used.
type WholeThemes = Map<Text, Outcome<Style>>

// Fails only if the dashboards can't be listed. Any other trouble leaves something unchecked.
pub fn fetch_catalog(api: web.Client) -> Catalog {
  claim if succeeds { list_dashboards returned _ } else { list_dashboards failed _ }

  // **No lock is lost,** whatever becomes of the chart, dashboard or theme that has it.
  claim if succeeds {
    every fetch_dashboard(_, _) returned answer { has_locks(result.locked, answer.mentions) }
  }

  claim if succeeds {
    every fetch_theme(_, _) returned answer { has_locks(result.locked, answer.mentions) }
  }

  // **No lock is left unread** in a theme that a dashboard or another theme names.
  claim before gather_locks(_, _) {
    (every fetch_dashboard(_, _) returned answer { has_fetched_themes(answer.mentions) })
      and every fetch_theme(_, _) returned answer { has_fetched_themes(answer.mentions) }
  }

  // **Every dashboard on the list is fetched.**
  claim after list_dashboards(_) returned listed {
    every id in listed { fetch_dashboard(_, id) called }
  }

  // **No chart goes missing, or is listed twice.**
  claim if succeeds {
    every fetch_dashboard(_, id) returned answer { is_accounted_for(result, id, answer.contents) }
  }

  ids = list_dashboards(api)
  dashboards = fetch_dashboards(api, ids)
  named = dashboards.flat_map(answer => answer.mentions.themes)
  themes = fetch_themes(api, named)
  whole_themes = complete_themes(named, themes)

  var catalog = Catalog { locked: gather_locks(dashboards, themes) }
  for at, id in ids {
    invariant every done in 0..at {
      is_accounted_for(catalog, ids[done], dashboards[done].contents)
    }

    invariant every left in at..ids.size {
      every chart: Text? { catalog.times_listed(ids[left], chart) == 0 }
    }

    catalog.add_dashboard(id, dashboards[at].contents, whole_themes)
  }

  catalog
}

spec fn has_locks(locked: Set<Text>, found: Mentions) -> Bool {
  every category in found.locked { locked.has(category) }
}

spec fn has_fetched_themes(found: Mentions) -> Bool {
  every id in found.themes { fetch_theme(_, id) called }
}

spec fn is_accounted_for(catalog: Catalog, id: Text, fetched: Outcome<Dashboard>) -> Bool {
  every chart: Text? {
    catalog.times_listed(id, chart) == times_owed(fetched, chart)
  }
}

// Each of a dashboard's charts is listed once. If they can't be named, the dashboard is instead.
spec fn times_owed(fetched: Outcome<Dashboard>, chart: Text?) -> Int {
  is_owed = if fetched is :found(dashboard) and chart_names(dashboard) returns names {
    names.any(name => some(name.id) == chart)
  } else {
    chart is none
  }

  if is_owed { 1 } else { 0 }
}

fn list_dashboards(api: web.Client) -> List<Text> {
  // It has what's on each page, once, and stops only at the last page.
  claim if succeeds {
    every answers.fetch<ListPage>(_, _) returned page {
      every id in page.dashboards { result.has(id) }
    }
  }

  claim if succeeds { answers.came_without_error() }
  claim if succeeds { result.all_distinct(id => id) }
  claim if succeeds {
    last answers.fetch<ListPage> returned page and page.next is none
  }

  var ids = Set<Text>(), cursors = Set<Text>()
  var page = answers.fetch<ListPage>(api, "/dashboards")
  loop {
    invariant answers.came_without_error()
    invariant every answers.fetch<ListPage>(_, _) returned earlier {
      earlier == page or every id in earlier.dashboards { ids.has(id) }
    }

    ids.extend(page.dashboards)
    cursor = page.next else return ids.keys()
    if cursors.has(cursor) {
      fail Unavailable { reason: "the list's pages go around in a circle" }
    }

    cursors.add(cursor)
    page = answers.fetch<ListPage>(api, "/dashboards?cursor={cursor}")
  }
}

fn fetch_dashboards(api: web.Client, ids: [Text]) -> List<Answer<Dashboard>> {
  claim result.size == ids.size
  claim every fetch_dashboard(_, id) returned answer {
    any at in 0..ids.size { ids[at] == id and identical(result[at], answer) }
  }

  claim every id in ids { fetch_dashboard(_, id) called }

  tasks.map(ids, max_tasks: max_calls_at_once, id => fetch_dashboard(api, id))
}

fn fetch_dashboard(api: web.Client, id: Str) -> Answer<Dashboard> {
  claim every web.Client.get_json<json.RawJson>(_, _) returned source {
    result.mentions == mentions.in_dashboard(source)
  }

  claim if result.contents is :found(_) { answers.came_without_error() }

  fetch<Dashboard>(api, "/dashboards/{id}", mentions.in_dashboard)
}

fn fetch_theme(api: web.Client, id: Str) -> Answer<Style> {
  claim every web.Client.get_json<json.RawJson>(_, _) returned source {
    result.mentions == mentions.in_theme(source)
  }

  claim if result.contents is :found(_) { answers.came_without_error() }

  fetch<Style>(api, "/themes/{id}", mentions.in_theme)
}

fn fetch<T: Json + Owned>(
  api: web.Client,
  path: Url,
  find_mentions: fn(json.RawJson) -> Mentions,
) -> Answer<T> {
  source = answers.fetch_raw(api, path) catch e { return Answer { contents: :failed(e) } }

  mentions = find_mentions(source)
  answers.refuse_error(source) catch e { return Answer { contents: :failed(e), mentions } }

  contents: Outcome<T> = (:found(source.decode<T>())) catch e {
    :failed(Unavailable { reason: "{e}" })
  }

  Answer { contents, mentions }
}

// Fetches the named themes, and all that they extend.
fn fetch_themes(api: web.Client, named: [Text]) -> Themes {
  claim every id in named { result.has(id) }
  claim every _, answer in result {
    every id in answer.mentions.themes { result.has(id) }
  }

  claim every id, _ in result { fetch_theme(_, id) called }
  claim every fetch_theme(_, id) returned answer { identical(result.get(id), some(answer)) }

  var themes: Themes = Map(), waiting = copy named
  with ThemeTurns = AskedThemes {} {
    // Only a broken theme, which names several others, leaves any for a second round.
    while not waiting.is_empty() {
      invariant every name in named { themes.has(name) or waiting.has(name) }
      invariant every _, known in themes {
        every name in known.mentions.themes { themes.has(name) or waiting.has(name) }
      }

      invariant every name, _ in themes { fetch_theme(_, name) called }
      invariant every fetch_theme(_, name) returned known {
        identical(themes.get(name), some(known))
      }

      chains = fetch_chains(api, waiting)
      add_chains(edit themes, chains)
      waiting.extend(mentioned_themes(chains))
      waiting.retain(id => not themes.has(id))
    }
  }

  themes
}

fn add_chains(edit themes: Themes, chains: [Themes]) {
  claim every id, answer in old themes { identical(themes.get(id), some(answer)) }
  claim every chain in chains {
    every id, answer in chain { identical(themes.get(id), some(answer)) }
  }

  claim every id, _ in themes {
    (old themes).has(id) or any chain in chains { chain.has(id) }
  }

  for chain in chains {
    for id, answer in chain {
      if themes.has(id) { panic("a theme is fetched once") }
      themes[id] = answer
    }
  }
}

fn mentioned_themes(chains: [Themes]) -> List<Text> {
  claim every chain in chains {
    every _, answer in chain {
      every id in answer.mentions.themes { result.has(id) }
    }
  }

  var ids = List<Text>()
  for chain in chains {
    for _, answer in chain { ids.extend(answer.mentions.themes) }
  }

  ids
}

fn fetch_chains(api: web.Client, firsts: [Text]) -> List<Themes> {
  claim every chain in result {
    every id, _ in chain { fetch_theme(_, id) called }
  }

  claim every fetch_theme(_, id) returned answer {
    any chain in result { identical(chain.get(id), some(answer)) }
  }

  tasks.map(firsts, max_tasks: max_calls_at_once, first => fetch_chain(api, first))
}

// Follows a theme's ancestors until one has been asked for already. Each chain goes at its own
// pace, so a slow theme holds up only the ones that it leads to.
fn fetch_chain(api: web.Client, first: Str) -> Themes {
  claim every id, _ in result { fetch_theme(_, id) called }
  claim every fetch_theme(_, id) returned answer { identical(result.get(id), some(answer)) }

  var chain: Themes = Map(), next: Text? = first
  while next is some(id) and not chain.has(id) and ThemeTurns.is_first_to_ask(id) {
    chain[id] = fetch_theme(api, id)
    next = chain[id].mentions.themes.first()
  }

  chain
}

fn gather_locks(dashboards: [Answer<Dashboard>], themes: Themes) -> Set<Text> {
  claim every answer in dashboards { has_locks(result, answer.mentions) }
  claim every _, answer in themes { has_locks(result, answer.mentions) }

  var locked = Set<Text>()
  for answer in dashboards { locked.extend(answer.mentions.locked) }
  for _, answer in themes { locked.extend(answer.mentions.locked) }
  locked
}

fn Catalog.add_dashboard(edit self, id: Str, fetched: Outcome<Dashboard>, themes: WholeThemes) {
  claim identical(@locked, old @locked)
  claim every other: Text {
    every chart: Text? {
      @times_listed(other, chart) - (old self).times_listed(other, chart)
        == if other == id { times_owed(fetched, chart) } else { 0 }
    }
  }

  dashboard = fetched.get() catch e {
    return @skip_dashboard(id, "the dashboard is unavailable: {e.reason}")
  }

  names = chart_names(dashboard) catch e { return @skip_dashboard(id, e.reason) }
  inherited: Outcome<Style> = (:found(resolved(dashboard.style, themes))) catch e { :failed(e) }

  for at, name in names {
    invariant every other: Text {
      every chart: Text? {
        @times_listed(other, chart) - (old self).times_listed(other, chart)
          == if other == id and names[..at].any(done => some(done.id) == chart) { 1 } else { 0 }
      }
    }

    title = "{dashboard.title else id} > {name.title else name.id}"
    place = Place { dashboard: id, chart: name.id, title }
    @definitions.push(define(place, dashboard.charts[at], inherited, themes)) catch e {
      @unchecked.push(place.unchecked(e.reason))
    }
  }
}

fn Catalog.skip_dashboard(edit self, id: Str, reason: Str) {
  @unchecked.push(Unchecked { dashboard: id, chart: none, title: id, reason })
}

// The override file names charts by id, so each needs its own.
fn chart_names(dashboard: Dashboard) -> List<ChartName> {
  claim if succeeds {
    result.size == dashboard.charts.size and result.all_distinct(name => name.id)
  }

  claim if succeeds {
    every at, chart in dashboard.charts { result[at] == chart.decode<ChartName>() }
  }

  names = dashboard.charts.map(chart => {
    chart.decode<ChartName>() catch e { fail Unavailable { reason: "a chart can't be named: {e}" } }
  })

  if Set.of(names.map(name => name.id)).size < names.size {
    fail Unavailable { reason: "two charts have the same id" }
  }

  names
}

fn define(
  place: Place,
  source: json.RawJson,
  inherited: Outcome<Style>,
  themes: WholeThemes,
) -> Definition {
  claim if succeeds { result.place == place }

  // **A definition says what its chart does.**
  claim if succeeds {
    source.decode<ChartBody>() returns body
      and result.query == body.query
      and Kind.from_name(body.kind) == result.kind
      and result.labels_all == (body.labels_all == true)
      and result.labeled == body.labeled
  }

  // **A chart is judged on its own background,** over its dashboard's, and that over white.
  claim if succeeds {
    source.decode<ChartBody>() returns body
      and inherited is :found(dashboard_style)
      and result.background == painted(
        given_background(body.style, themes),
        painted(dashboard_style.background, color.of("white")),
      )
  }

  ChartBody {
    kind: kind_name,
    query,
    style: own,
    labels_all,
    labeled,
  } = source.decode<ChartBody>() catch e {
    fail Unavailable { reason: "its definition can't be read: {e}" }
  }

  var style = resolved(own, themes)
  parent = inherited.get()
  background = style.background_over(parent.background_over(color.of("white")))
  style.inherit(parent)

  kind = Kind.from_name(kind_name)
    else fail Unavailable { reason: "{kind_name} is an unknown kind of chart" }
  Definition { place, kind, query, style, background, labels_all: labels_all else false, labeled }
}

// The background that a style gives, or else the one that its theme does.
spec fn given_background(own: Style?, themes: WholeThemes) -> Paint? {
  style = own else return none
  if style.background is some(paint) { return paint }
  id = style.extends else return none
  if themes.get(id) is some(:found(theme)) { theme.background } else { none }
}

spec fn painted(paint: Paint?, behind: Color) -> Color {
  if paint is some(top) { top.blend_with(behind) } else { behind }
}

// A style with all that it inherits from its themes.
fn resolved(own: Style?, themes: WholeThemes) -> Style {
  var style = own else Style {}
  if style.extends is some(id) {
    theme = themes.get(id) else panic("every theme that a style names was completed")
    style.inherit(theme.get())
  }

  style
}

// A chain may be as long as the time limit allowed, so it's followed once and not for each chart.
fn complete_themes(named: [Text], themes: Themes) -> WholeThemes {
  var whole: WholeThemes = Map()
  for id in named {
    if whole.has(id) { continue }
    whole[id] = (:found(whole_theme(id, themes))) catch e { :failed(e) }
  }

  whole
}

fn whole_theme(first: Str, themes: Themes) -> Style {
  var style = Style { extends: first }
  style.inherit_themes(id => theme_named(id, themes)) catch ThemeCycle(cycle) {
    fail Unavailable { reason: "theme {cycle.theme} inherits from itself" }
  }

  style
}

fn theme_named(id: Str, themes: Themes) -> Style {
  answer = themes.get(id) else panic("every theme that a style names was fetched")
  answer.contents.get() catch e {
    fail Unavailable { reason: "theme {id} is unavailable: {e.reason}" }
  }
}
