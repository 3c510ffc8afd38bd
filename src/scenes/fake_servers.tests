// The two servers that the scenes run against. They start with a good day's answers.
import server/scenarios { FakeResponse, PeerRequest, Peers }

with scenarios

// ## A good day

const company_theme = `
  {"palette": ["#d62728", "#2ca02c", "#1f77b4"], "colors": {"Errors": "#d62728"}, "locked": ["Errors"]}
  `

const sales = `
  {"title": "Sales", "style": {"extends": "team"}, "charts": [
    {"id": "share", "title": "Share", "kind": "pie", "query": "share&year=2027"},
    {"id": "revenue", "title": "Revenue", "kind": "line", "query": "revenue", "labels_all": true}]}
  `

pub const operations = `
  {"title": "Operations", "style": {"extends": "company", "palette": ["#2ca02c"]}, "charts": [
    {"id": "requests", "title": "Requests", "kind": "line", "query": "requests"}]}
  `

pub fn series(rows: [(Str, Str)]) -> Text {
  items =
    rows.map(((category, values)) => "\{\"category\": \"{category}\", \"values\": [{values}]\}")
  `{"series": [` + items.join(", ") + "]}"
}

// `pages` has each server's answers, by the query, the cursor or else the path. One that's in
// `delays` comes late.
pub shared type Servers {
  pub pages: Map<Text, Text>,
  pub delays: Map<Text, Duration> = Map(),
  is_list_endless: Bool = false,
}

pub fn good_day() -> Servers {
  Servers {
    pages: Map.of_pairs([
      ("charts dashboards", `{"dashboards": ["sales", "ops"]}`),
      ("charts dashboards/sales", sales),
      ("charts dashboards/ops", operations),
      ("charts themes/team", `{"extends": "company"}`),
      ("charts themes/company", company_theme),
      ("data share&year=2027", series([("APAC", "5"), ("EMEA", "3"), ("US", "2")])),
      ("data revenue", series([("EMEA", "1, 3, 1"), ("APAC", "2, 2, 2")])),
      ("data requests", series([("Errors", "1, 1"), ("Served", "90, 95")])),
    ]),
  }
}

pub Servers is Peers {
  fn respond(edit self, request: PeerRequest) -> FakeResponse {
    expect request.route[0] == "GET"  // Nothing shared is ever changed.
    expect request.header("authorization") == "Bearer {request.peer}-placeholder"
    name =
      request.query.get("query") else request.query.get("cursor") else request.route[1..].join("/")
    if @is_list_endless {
      return FakeResponse { body: `{"dashboards": ["d"], "next": "` + name + `x"}`, delay_ms: 50 }
    }

    page = "{request.peer} {name}"
    body = @pages.get(page) else return FakeResponse { status: 404 }
    FakeResponse { body, delay_ms: (@delays.get(page) else 0s).ms() }
  }
}

pub fn Servers.set_page(edit self, name: Str, body: Str) { @pages[name] = body }

pub fn Servers.remove_page(edit self, name: Str) { _ = @pages.swap_remove(name) }

pub fn Servers.set_delay(edit self, name: Str, delay: Duration) { @delays[name] = delay }

pub fn Servers.make_list_endless(edit self) { @is_list_endless = true }

with Peers = good_day()

// ## Other days

// An object with one more member.
pub fn with_member(object: Str, member: Str) -> Text { "\{{member}, {object.trim()[1..]}" }

pub const red_and_green = `{"palette": ["#d62728", "#2ca02c"]}`

pub fn crosses(first: Str, second: Str) -> Text { series([(first, "1, 3"), (second, "3, 1")]) }

// An unlabeled chart, whose query is its id. If it has no `data`, the server answers with 404.
pub data Sketch {
  id: Text = "c",
  style: Text = `{}`,
  kind: Text = "line",
  data: Text? = crosses("A", "B"),
}

// Puts the chart's data on the data server, and returns its definition.
pub fn publish(chart: Sketch) -> Text {
  Sketch { id, style, kind, data } = chart
  if data is some(body) {
    Peers.set_page("data {id}", body)
  } else {
    Peers.remove_page("data {id}")
  }

  "\{\"id\": \"{id}\", \"query\": \"{id}\", \"kind\": \"{kind}\", \"style\": {style}}"
}

// Leaves one dashboard, d, in this style and with these charts.
pub fn set_charts(charts: [Sketch], style: Str = red_and_green) {
  Peers.set_page("charts dashboards", `{"dashboards": ["d"]}`)
  definitions = charts.map(chart => publish(chart)).join(", ")
  Peers.set_page("charts dashboards/d", "\{\"style\": {style}, \"charts\": [{definitions}]}")
}
