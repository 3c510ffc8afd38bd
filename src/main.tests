// These tests run the real main against two fake servers, on a simulated machine.
import json
import server/scenarios {
  Behavior, CommandResult, FakeResponse, PeerRequest, Peers, check_concurrent, checkpoint,
  peer_address, run_command, set_peer, set_peer_behavior, write_file, read_file,
}

with scenarios

// ## The fake servers

const company_theme = `
  {"palette": ["#d62728", "#2ca02c", "#1f77b4"], "colors": {"Errors": "#d62728"}, "locked": ["Errors"]}
  `

const sales = `
  {"title": "Sales", "style": {"extends": "team"}, "charts": [
    {"id": "share", "title": "Share", "kind": "pie", "query": "share&year=2027"},
    {"id": "revenue", "title": "Revenue", "kind": "line", "query": "revenue", "labels_all": true}]}
  `

const operations = `
  {"title": "Operations", "style": {"extends": "company", "palette": ["#2ca02c"]}, "charts": [
    {"id": "requests", "title": "Requests", "kind": "line", "query": "requests"}]}
  `

fn series(rows: [(Str, Str)]) -> Text {
  items =
    rows.map(((category, values)) => "\{\"category\": \"{category}\", \"values\": [{values}]\}")
  `{"series": [` + items.join(", ") + "]}"
}

// `pages` has each server's answers, by the query, the cursor or else the path. One that's in
// `delays` comes late.
shared type Servers {
  pages: Map<Text, Text>,
  delays: Map<Text, Duration> = Map(),
  is_list_endless: Bool = false,
}

fn good_day() -> Servers {
  Servers {
    pages: Map.of_pairs([
      ("charts dashboards", `{"dashboards": ["sales", "ops"]}`),
      ("charts dashboards/sales", sales),
      ("charts dashboards/ops", operations),
      ("charts themes/team", `{"extends": "company"}`),
      ("charts themes/company", company_theme),
      ("data share&year=2027", series([("APAC", "5"), ("EMEA", "3"), ("US", "2")])),
      ("data revenue", series([("EMEA", "1, 3, 1"), ("APAC", "2, 2, 2")])),
      ("data requests", series([("Errors", "1, 1"), ("Served", "90, 95")])),
    ]),
  }
}

Servers is Peers {
  fn respond(edit self, request: PeerRequest) -> FakeResponse {
    expect request.route[0] == "GET"  // Nothing shared is ever changed.
    expect request.header("authorization") == "Bearer {request.peer}-placeholder"
    name =
      request.query.get("query") else request.query.get("cursor") else request.route[1..].join("/")
    if @is_list_endless {
      return FakeResponse { body: `{"dashboards": ["d"], "next": "` + name + `x"}`, delay_ms: 50 }
    }

    page = "{request.peer} {name}"
    body = @pages.get(page) else return FakeResponse { status: 404 }
    FakeResponse { body, delay_ms: (@delays.get(page) else 0s).ms() }
  }
}

fn Servers.set_page(edit self, name: Str, body: Str) { @pages[name] = body }

fn Servers.remove_page(edit self, name: Str) { _ = @pages.swap_remove(name) }

fn Servers.set_delay(edit self, name: Str, delay: Duration) { @delays[name] = delay }

fn Servers.make_list_endless(edit self) { @is_list_endless = true }

with Peers = good_day()

// An object with one more member.
fn with_member(object: Str, member: Str) -> Text { "\{{member}, {object.trim()[1..]}" }

const red_and_green = `{"palette": ["#d62728", "#2ca02c"]}`

fn crosses(first: Str, second: Str) -> Text { series([(first, "1, 3"), (second, "3, 1")]) }

// An unlabeled chart, whose query is its id. If it has no `data`, the server answers with 404.
data Sketch {
  id: Text = "c",
  style: Text = `{}`,
  kind: Text = "line",
  data: Text? = crosses("A", "B"),
}

// Puts the chart's data on the data server, and returns its definition.
fn publish(chart: Sketch) -> Text {
  Sketch { id, style, kind, data } = chart
  if data is some(body) {
    Peers.set_page("data {id}", body)
  } else {
    Peers.remove_page("data {id}")
  }

  "\{\"id\": \"{id}\", \"query\": \"{id}\", \"kind\": \"{kind}\", \"style\": {style}}"
}

// Leaves one dashboard, d, in this style and with these charts.
fn set_charts(charts: [Sketch], style: Str = red_and_green) {
  Peers.set_page("charts dashboards", `{"dashboards": ["d"]}`)
  definitions = charts.map(chart => publish(chart)).join(", ")
  Peers.set_page("charts dashboards/d", "\{\"style\": {style}, \"charts\": [{definitions}]}")
}

// ## Running the tool

const one_row = "color,confused_with\n#d62728,#2ca02c\n"
const two_rows = "{one_row}#ff7f0e,#bcbd22\n"
const command = "table.csv --out mine.json"

fn with_servers(table: Str = one_row, scene: fn()) {
  settings: [Str] = [
    "CHARTS_URL={peer_address("charts")}",
    "CHARTS_TOKEN=charts-placeholder",
    "DATA_URL={peer_address("data")}",
    "DATA_TOKEN=data-placeholder",
  ]
  scenarios.run(main, autostart: false, settings: settings, files: [("table.csv", table)], scene)
}

const full_report = """
  Checked 3 charts, and found 3 problems.

  Problems, worst first
  1. Sales > Revenue: EMEA (#d62728) and APAC (#2ca02c) cross or meet in 2 places. Fixed.
  2. Sales > Share: APAC (#d62728) and EMEA (#2ca02c) touch in 1 place. Fixed.
  3. Operations > Requests: Errors (#d62728) and Served (#2ca02c) are named only in the legend. Fixed.

  Replacements
  - EMEA: the color #e69f00
  - Served: the color #0072b2

  """

// The report on just this chart, on a dashboard with this background.
fn report_on(chart: Sketch, options: Str = "", behind: Str = "white") -> Text {
  set_charts([chart], with_member(red_and_green, "\"background\": \"{behind}\""))
  run_command("{command} {options}".trim()).stdout
}

fn saved() -> json.Doc {
  json.parse(read_file("mine.json") else panic("the overrides were saved"))
}

fn saved_titles(list: Str) -> List<Text> {
  saved().at(list).items().map(item => item.at("title").text())
}

// ## Tests

test "it ranks the problems, and proposes replacements" {
  with_servers(() => {
    expect run_command(command) == CommandResult { stdout: full_report }
  })
}

test "her own palette is used, and then patterns and labels" {
  with_servers(() => {
    expect run_command("{command} --color #d62728").stdout
      .ends_with("Replacements\n- EMEA: the pattern stripes\n- Errors: a label\n")
  })
}

test "a problem that only labels can help isn't called fixed" {
  with_servers(() => {
    Peers.set_page(
      "data requests",
      series("ABCDEF".char_list().map(c => "{c}").map(name => (name[..], "1"))),
    )
    expect run_command("{command} --color #2ca02c").stdout
      .contains("E (#2ca02c) and F (#2ca02c) cross or meet in 1 place. Not fixed")
  })
}

test "when no data comes in time, every chart is unchecked and her old overrides are kept" {
  with_servers(() => {
    write_file("mine.json", "old")
    set_peer_behavior("data", Behavior { delay: 20s })
    run = run_command(command)
    expect run.exit_code == 3 and read_file("mine.json") == "old"
    expect run.stdout.starts_with("Checked 0 charts, and found 0 problems.\n\nUnchecked\n")
    expect run.stdout.count("its data is unavailable") == 3
    expect run_command("{command} --timeout 30s").stdout == full_report
  })
}

test "without the list of dashboards, it tries three times and fails" {
  with_servers(() => {
    set_peer("charts", :status(503))
    since = checkpoint()
    run = run_command(command)
    expect run.exit_code == 3
      and run.stdout == ""
      and run.stderr.contains("can't list the dashboards")
    expect since.outgoing_calls("GET /dashboards").size == 3
  })
}

test "a server's text can't add a line to the report, or steer the terminal" {
  with_servers(() => {
    Peers.set_page("data requests", series([("Errors", "1"), (`a\nb\u001b[2J`, "2")]))
    expect run_command(command).stdout.ends_with("- a\u{fffd}b\u{fffd}[2J: the color #0072b2\n")
  })
}

test "bad input is refused before any call" {
  with_servers(() => {
    write_file("typo.csv", "color,confused_with\nred,gren\n")
    since = checkpoint()
    run = run_command(
      each(
        command.replace("table", "typo"),
        command.replace("table", "missing"),
        "{command} --color gren",
        "{command} --tolerance 101",
        "{command} --timeout 0s",
        "{command} --time-limit -1s",
        "{command} --vision deuteranope",
        "{command} --vision deutan:0",
        "{command} --vision deutan:101",
        "DATA_URL=nowhere {command}",
        "table.csv --out ./table.csv",
      )
    )
    expect run.exit_code == 2 and run.stdout == "" and since.outgoing_calls("GET").is_empty()
  })
}

test "a table with no rows is refused, and her overrides are kept" {
  with_servers(() => {
    write_file("mine.json", "old")
    (rows, options) = each(("\n", ""), ("\n\n\n", " --time-limit 90s"), ("", ""), ("\r\n\r\n", ""))
    write_file("table.csv", "color,confused_with{rows}")
    since = checkpoint()

    // As with any bad table, that comes before the servers' addresses are looked at.
    expect run_command("{each("", "DATA_URL=nowhere ")}{command}{options}")
      == CommandResult { exit_code: 2, stderr: "readable-charts: the table has no rows\n" }
    expect read_file("mine.json") == "old" and since.outgoing_calls("GET").is_empty()
  })
}

test "the table isn't overwritten, however --out spells it" {
  without_servers(() => {
    write_file("t.csv", one_row)
    run = run_command("t.csv --out ./t.csv")
    expect run.exit_code == 2 and run.stdout == "" and run.stderr.contains("overwrite")
  })
}

test "each server's address is required" {
  (given, missing) = each(("CHARTS_URL", "DATA_URL"), ("DATA_URL", "CHARTS_URL"))
  settings: [Str] = ["{given}={peer_address("charts")}"]
  scenarios.run(main, autostart: false, settings: settings, files: [("table.csv", one_row)], () => {
    run = run_command(command)
    expect run.exit_code == 2 and run.stderr.contains("{missing} isn't set")
  })
}

test "the override file has each replacement once, and says where they apply" {
  with_servers(() => {
    Peers.remove_page("data share&year=2027")
    Peers.set_page("data requests", series([("Errors", "1"), ("Served", "2"), ("Cached", "3")]))
    run = run_command("{command} --color gold")
    expect run.exit_code == 1 and run.stdout.contains("Unchecked\n- Sales > Share: its data is")
    expected = `
      {
        "colors": {"Served": "#ffd700", "EMEA": "#ffd700"},
        "patterns": {},
        "labels": ["Errors"],
        "applies_to": [
          {"dashboard": "sales", "chart": "revenue", "title": "Sales > Revenue"},
          {"dashboard": "ops", "chart": "requests", "title": "Operations > Requests"}
        ],
        "unchecked": [
          {"dashboard": "sales", "chart": "share", "title": "Sales > Share",
           "reason": "its data is unavailable: the peer refused it: 404"}
        ]
      }
      `
    expect read_file("mine.json") == "{json.pretty(expected)}\n"
  })
}

test "a lock on an unchecked chart still holds in the others" {
  with_servers(() => {
    Peers.set_page(
      "charts dashboards/ops",
      operations.replace(`"palette"`, `"locked": ["EMEA"], "palette"`),
    )
    Peers.remove_page("data requests")
    expect run_command(command).stdout.ends_with("Replacements\n- APAC: the color #e69f00\n")
  })
}

test "a lock on a chart that can't be read still holds in the others" {
  with_servers(() => {
    rest = each(`"id": "2"`, `"id": "requests", "kind": "line", "query": "requests"`)
    broken = `{"style": {"locked": ["EMEA"]}, ` + rest + "}, "
    Peers.set_page("charts dashboards/ops", operations.replace(`{"id"`, broken + `{"id"`))
    expect run_command(command).exit_code == 1
    expect saved().at("colors").get("EMEA") is none and saved().at("colors").at("APAC").has_value()
  })
}

// A chart in this style, whose series A, B and C all meet.
fn tangle(style: Str) -> Sketch {
  Sketch { style, data: series([("A", "1"), ("B", "1"), ("C", "1")]) }
}

test "a translucent series is judged by how it looks on its background" {
  with_servers(() => {
    style = `{"palette": ["#0000ff80", "#7f7fff", "gold"]}`
    expect report_on(tangle(style)).contains("A (#0000ff80) and B (#7f7fff) cross")
    expect report_on(tangle(style), behind: "black") == "Checked 1 chart, and found 0 problems.\n"
  })
}

test "translucent series are still confused if their solid colors are" {
  with_servers(() => {
    style = `{"palette": ["#d6272880", "#2ca02c80", "gold"]}`
    expect report_on(tangle(style)).contains("found 1 problem.")
  })
}

test "a replacement doesn't look like a translucent series" {
  with_servers(() => {
    style = `{"palette": ["#d62728", "#2ca02c", "rgba(0, 140, 220, 0.65)"]}`
    expect report_on(tangle(style), "--color #56b4e9 --color gold")
      .ends_with("- A: the color #ffd700\n")
  })
}

test "a replacement stands out from the background in its chart's style" {
  with_servers(() => {
    set_charts([Sketch { style: `{"background": "#0072b2"}` }])
    run = run_command(command)
    expect run.exit_code == 0 and run.stdout.ends_with("Replacements\n- A: the color #e69f00\n")
  })
}

test "a transparent background shows what's behind it" {
  with_servers(() => {
    style = `{"palette": ["#d62728", "#2ca02c", "gold"], "background": "transparent"}`
    (behind, expected) =
      each(("transparent", "#000000"), ("white", "#000000"), ("black", "#ffffff"))
    expect report_on(tangle(style), "--color white --color black", behind)
      .ends_with("- A: the color {expected}\n")
  })
}

test "a transparent series, such as a waterfall's base, isn't made visible" {
  with_servers(() => {
    expect report_on(tangle(`{"palette": ["transparent", "black"]}`))
      == "Checked 1 chart, and found 0 problems.\n"
  })
}

test "an invisible series isn't painted for the sake of another chart" {
  with_servers(() => {
    report = """
      Checked 2 charts, and found 1 problem.

      Problems, worst first
      1. d > c: A (#d62728) and B (#2ca02c) cross or meet in 1 place. Fixed.

      Replacements
      - B: the color #0072b2

      """
    set_waterfall(`{"colors": {"A": "transparent", "B": "#000000"}}`)
    expect run_command(command) == CommandResult { stdout: report }
  })
}

test "an invisible series can have a pattern, and one that's only faint can have a color" {
  with_servers(() => {
    (colors, expected) = each(
      (`{"A": "transparent", "B": "#12345600"}`, "- A: the pattern stripes\n"),
      (`{"A": "#00000001", "B": "#000000"}`, "- A: the color #0072b2\n"),
    )
    set_waterfall(`{"colors": ` + colors + "}")
    expect run_command(command).stdout.ends_with("Replacements\n{expected}")
  })
}

// A red line crosses a green one, and then A is the base of a waterfall in this style.
fn set_waterfall(style: Str) {
  set_charts([Sketch {}, Sketch { id: "w", style, kind: "stacked_bar" }])
}

test "a base in its background's color is invisible, and one that's only near it isn't" {
  with_servers(table: two_rows, () => {
    (base, background, changed) = each(
      ("#ffffff", "null", "B"),
      ("#fffbe6", `"#fffbe6"`, "B"),
      ("#fefefe", "null", "A"),
      ("#ffffff", `"#fffbe6"`, "A"),
    )
    set_waterfall("\{\"palette\": [\"{base}\", \"#000000\"], \"background\": {background}}")
    expect run_command(command).stdout.ends_with("Replacements\n- {changed}: the color #0072b2\n")
  })
}

test "a series in its background's color is never a problem, whatever its opacity" {
  with_servers(() => {
    (own, behind) = each(("white", "white"), ("#ffffff80", "white"), ("#fefefe", "#fefefe"))
    expect report_on(tangle("\{\"palette\": [\"{own}\", \"#fdfdfd\"]}"), behind: behind)
      == "Checked 1 chart, and found 0 problems.\n"
  })
}

test "an old color is dropped if it would paint a base in its background's color" {
  with_servers(table: two_rows, () => {
    set_old_file(colors: `"A":"#0072b2"`)
    set_waterfall(`{"palette": ["#ffffff", "#000000"], "background": null}`)
    expect run_command(keep_command).stdout
      .ends_with("Replacements\n- B: the color #0072b2\n\nDropped\n- A: the color #0072b2\n")
  })
}

test "nothing is called fixed if the overrides can't be saved" {
  with_servers(() => {
    run = run_command("table.csv --out missing/mine.json")
    expect run.exit_code == 3 and run.stdout == "" and run.stderr.contains("can't save")
  })
}

test "an error that comes with status 200 leaves a chart unchecked, and its locks still hold" {
  with_servers(() => {
    set_charts([
      Sketch { data: `{"series": [], "error": "query timed out"}` },
      Sketch { id: "e", data: with_member(crosses("A", "B"), `"error": ""`) },
      Sketch { id: "f", style: `{"extends": "t"}` },
    ])
    Peers.set_page("charts themes/t", `{"error": "not allowed", "locked": ["A"]}`)
    report = """
      Checked 1 chart, and found 1 problem.

      Unchecked
      - d > f: theme t is unavailable: the server reported the error "not allowed"
      - d > c: its data is unavailable: the server reported the error "query timed out"

      Problems, worst first
      1. d > e: A (#d62728) and B (#2ca02c) cross or meet in 1 place. Fixed.

      Replacements
      - B: the color #0072b2

      """
    expect run_command(command) == CommandResult { exit_code: 1, stdout: report }
  })
}

test "a list that comes with an error doesn't empty her overrides" {
  with_servers(() => {
    write_file("mine.json", "old")
    Peers.set_page("charts dashboards", `{"dashboards": [], "error": "token expired"}`)
    run = run_command(command)
    expect run.exit_code == 3 and read_file("mine.json") == "old"
    expect run.stderr.ends_with(
      `can't list the dashboards: the server reported the error "token expired"` + "\n"
    )
  })
}

// A run's exit code, and which charts it checked and didn't, unless it kept her old file.
fn outcome() -> Text {
  write_file("mine.json", "old")
  exit_code = run_command(command).exit_code
  if read_file("mine.json") == "old" { return "{exit_code}" }
  "{exit_code} {saved_titles("applies_to")} {saved_titles("unchecked")}"
}

fn expect_error_counts_as_no_answer(page: Str, error: Str) {
  as_usual = outcome()
  Peers.set_page(page, with_member(Peers.pages[page], `"error": ` + error))
  with_error = outcome()
  Peers.remove_page(page)
  expect with_error == if error is "null" | "false" | `""` { as_usual } else { outcome() }
}

test "an answer with an error counts as no answer, whichever it is" {
  with_servers(() => {
    Peers.set_page("charts dashboards", `{"dashboards": ["sales"], "next": "2"}`)
    Peers.set_page("charts 2", `{"dashboards": ["ops"]}`)
    pages = Peers.pages.keys()
    expect_error_counts_as_no_answer(pages[each(0..pages.size)], each(`"down"`, `""`, "[]"))
  })
}

type Source = list | dashboard | theme | series

test "any value is an error but null, false and empty text" (source: Source, error: json.Sample) {
  page = match source {
    :list => "charts dashboards"
    :dashboard => "charts dashboards/ops"
    :theme => "charts themes/team"
    :series => "data revenue"
  }

  with_servers(() => expect_error_counts_as_no_answer(page, error.tree().json()))
}

fn timed_run(options: Str) -> (CommandResult, Duration) {
  started = Clock.monotonic()
  run = run_command("{command} {options}".trim())
  (run, Clock.monotonic() - started)
}

// What a run may take beyond its time limit, to start and to save its file.
const overhead = 100ms

test "at the time limit, the data that came is checked and the rest is unchecked" {
  (options, limit, count) = each(("--time-limit 2s", 2s, 40), ("--timeout 2m", 5m, 10))
  with_servers(() => {
    set_charts(List.filled_by(count, n => Sketch { id: "{n}" }))
    for n in 1..count { Peers.set_delay("data {n}", 1h) }

    (run, took) = timed_run(options)
    expect run.exit_code == 1 and limit <= took <= limit + overhead
    expect saved_titles("applies_to") == ["d > 0"]
      and saved().at("colors").at("A").text() == "#0072b2"
    expect run.stdout.count("its data is unavailable: the time limit was reached\n") == count - 1
  })
}

test "a list that always has a new page is given up at the time limit" {
  with_servers(() => {
    write_file("mine.json", "old")
    Peers.make_list_endless()
    (run, took) = timed_run("--time-limit 2s")
    expect run.exit_code == 3 and 2s <= took <= 2s + overhead and read_file("mine.json") == "old"
    expect run.stderr.contains("can't list the dashboards: the time limit was reached")
  })
}

type Seconds = Int where 0 <= it <= 3

test "however late each answer is, just the charts whose data came in time are checked" (
  delays: [Seconds; 8],
  spare: [Seconds; 3],
) {
  queries: [Str] = ["share&year=2027", "revenue", "requests"]  // Each begins with its chart's id.
  with_servers(() => {
    write_file("mine.json", "old")
    for at, page in Peers.pages.keys() { Peers.set_delay(page, 1s * delays[at]) }
    limit = 1s * spare.sum() + 500ms
    since = checkpoint()
    (run, took) = timed_run("--time-limit {limit}")
    deadline = since.since + limit.ms()
    expect took <= limit + overhead and since.outgoing_calls("GET").all(call => call.at < deadline)

    in_time = queries.filter(query => since.outgoing_calls("GET /series").any(call => {
      call.contains(query.percent_encode())
        and call.at + Peers.delays["data {query}"].ms() < deadline
    }))

    expect "{run.stdout}{run.stderr}".contains("time limit") == (in_time.size < 3)
    if in_time.is_empty() {
      expect run.exit_code == 3 and read_file("mine.json") == "old"
      return
    }

    expect run.exit_code == if in_time.size < 3 { 1 } else { 0 }
    checked = saved().at("applies_to").items().map(item => item.at("chart").text())
    expect checked.size == in_time.size and checked.all(id => in_time.any(q => q.starts_with(id)))
    expect_every_chart_accounted_for()
  })
}

test "no way of stalling outlasts the time limit" {
  with_servers(() => {
    write_file("mine.json", "old")
    stalling = each(
      Behavior { response: :stall },
      Behavior { send_duration: 1h },
      Behavior { response: :status(503), headers: [("retry-after", "20")] },
    )
    set_peer_behavior(each("charts", "data"), stalling)
    (run, took) = timed_run("--time-limit 2s --timeout {each("900ms", "980ms", "1h")}")
    expect run.exit_code == 3 and took <= 2s + overhead and read_file("mine.json") == "old"
    expect "{run.stdout}{run.stderr}".contains("time limit")
  })
}

test "the time limit is named if it was reached, though the chart was broken anyway" {
  with_servers(() => {
    set_charts([Sketch { style: `{"extends": "team", "palette": 7}`, data: none }])
    (delay, in_time) = each((0s, ""), (1h, " within the time limit"))
    Peers.set_delay("charts themes/team", delay)
    expect run_command("{command} --time-limit 2s").stderr
      .ends_with("no chart could be checked{in_time}, so no overrides were saved\n")
  })
}

test "a time limit needs a unit, and has to be more than zero" {
  with_servers(() => {
    (limit, complaint) = each(("0s", "zero"), ("90", "length"))
    run = run_command("{command} --time-limit {limit}")
    expect run.exit_code == 2 and run.stdout == "" and run.stderr.contains(complaint)
  })
}

fn expect_every_chart_accounted_for() {
  checked = saved_titles("applies_to")
  unchecked = saved_titles("unchecked")
  for (dashboard, title) in [
    ("sales", "Sales > Share"),
    ("sales", "Sales > Revenue"),
    ("ops", "Operations > Requests"),
  ] {
    expect checked.has(title) != (unchecked.has(title) or unchecked.has(dashboard))
  }
}

test "whichever calls fail, each chart is either checked or marked unchecked" {
  with_servers(() => {
    set_peer(each("charts", "data"), :flaky(60))
    run = simulate(only: [], () => run_command(command))
    if run.exit_code == 3 {
      expect read_file("mine.json") is none
      return
    }

    expect_every_chart_accounted_for()
    is_complete = saved_titles("unchecked").is_empty()
    expect run.exit_code == if is_complete { 0 } else { 1 }
    expect (run.stdout == full_report) == is_complete
  })
}

// A failed call rightly changes what's saved, so there's more than one correct new file.
test "a crash, a power cut or a failing disk leaves the old override file or a whole new one" {
  with_servers(() => {
    write_file("mine.json", "old")
    run = simulate(() => run_command(command))
    if read_file("mine.json") == "old" {
      expect run.exit_code is not 0 | 1
    } else {
      expect_every_chart_accounted_for()
    }

    expect run_command(command).stdout == full_report
  })
}

// ## Slow themes

fn extending(theme: Int) -> Text { "\{\"extends\": \"{theme}\"}" }

fn set_theme(id: Int, style: Str, delay: Duration) {
  Peers.set_page("charts themes/{id}", style)
  Peers.set_delay("charts themes/{id}", delay)
}

// Leaves a dashboard in each of these styles, with one chart in which A crosses B.
fn set_dashboards(styles: [Text]) {
  ids = List.filled_by(styles.size, n => "d{n}")
  Peers.set_page("charts dashboards", "\{\"dashboards\": {json.encode(ids)}}")
  for n, style in styles {
    dashboard = "\{\"style\": {style}, \"charts\": [{publish(Sketch {})}]}"
    Peers.set_page("charts dashboards/{ids[n]}", dashboard)
  }
}

test "slow themes don't add up" {
  with_servers(() => {
    set_dashboards(List.filled_by(40, n => extending(n)))
    for n in 0..40 { set_theme(n, red_and_green, 400ms) }
    run = run_command("{command} --time-limit 8s")
    expect run.exit_code == 0
      and run.stdout.starts_with("Checked 40 charts, and found 40 problems.")
  })
}

test "themes that hang leave time for the other dashboards" {
  with_servers(() => {
    set_dashboards(List.filled_by(10, n => extending(n)) + List.filled(30, Text(red_and_green)))
    for n in 0..10 { set_theme(n, red_and_green, 1h) }
    run = run_command("{command} --timeout 500ms --time-limit 8s")
    expect run.exit_code == 1
      and run.stdout.starts_with("Checked 30 charts, and found 30 problems.")
    expect saved_titles("unchecked") == List.filled_by(10, n => "d{n} > c")
  })
}

const calls_at_once = 8

// The most calls that one server had in hand at any time.
fn most_at_once(
  calls: [scenarios.OutgoingCall],
  delay_of: fn(scenarios.OutgoingCall) -> Int,
) -> Int {
  calls.map(call => calls.count(other => other.at <= call.at < other.at + delay_of(other))).max()
    else 0
}

test "answers that don't depend on each other take as long, whichever kind they are" (
  delays: [Seconds; 20],
) {
  with_servers(() => {
    times = ["dashboards/d", "themes/"].map(slow => {
      set_dashboards(List.filled_by(delays.size, n => extending(n)))
      for n, delay in delays {
        set_theme(n, red_and_green, 0s)
        Peers.set_delay("charts dashboards/d{n}", 0s)
        Peers.set_delay("charts {slow}{n}", 1s * delay)
      }

      (run, took) = timed_run("")
      expect run.exit_code == 0
      took
    })

    expect times[1] <= times[0] + overhead
  })
}

// A theme extends the one that's `step` places later, if there is one, or else has the palette.
type Step = Int where 0 <= it <= 3
data SlowTheme { delay: Seconds, step: Step, is_named: Bool }

test "a theme is fetched once, and waits only for its heirs or for a free turn" (
  themes: [SlowTheme; 32],
) {
  parents = List.filled_by(themes.size, n => {
    parent = n + themes[n].step
    if n < parent < themes.size { some(parent) } else { none }
  })

  named = List.filled_by(themes.size, n => n).filter(n => n == 0 or themes[n].is_named)
  var needed = Set<Int>(), longest_chain = 0s
  for first in named {
    var next: Int? = first, chain = 0s
    while next is some(n) {
      needed.add(n)
      chain += 1s * themes[n].delay
      next = parents[n]
    }

    longest_chain = max(longest_chain, chain)
  }

  with_servers(() => {
    set_dashboards((named + [0]).map(n => extending(n)))
    for n, theme in themes {
      set_theme(n, parents[n].map(extending) else red_and_green, 1s * theme.delay)
    }

    since = checkpoint()
    (run, took) = timed_run("")
    calls = since.outgoing_calls("GET /themes/")
    expect run.exit_code == 0 and calls.map(theme_asked).sorted() == needed.keys().sorted()
    expect most_at_once(calls, call => 1000 * themes[theme_asked(call)].delay) <= calls_at_once

    // Every turn is taken until the last chain begins.
    in_all = 1s * needed.keys().sum(n => themes[n].delay)
    expect took <= (in_all - longest_chain) / calls_at_once + longest_chain + 5 * overhead
  })
}

fn theme_asked(call: scenarios.OutgoingCall) -> Int {
  call.text.trim_prefix("GET /themes/").cut(' ').0.to_int() else panic("a theme's id is a number")
}

test "a broken theme that names two others has each asked for once, and their locks hold" {
  with_servers(table: two_rows, () => {
    set_charts([Sketch {}, Sketch { id: "e", style: `{"extends": "t"}` }])
    Peers.set_page("charts themes/t", `{"extends": ["u", "v"]}`)
    Peers.set_page("charts themes/u", `{}`)
    Peers.set_page("charts themes/v", `{"locked": ["A"]}`)
    since = checkpoint()
    run = run_command(command)
    expect run.exit_code == 1 and run.stdout.starts_with("Checked 1 chart, and found 1 problem.")
    expect run.stdout.ends_with("Replacements\n- B: the color #0072b2\n")
    expect saved_titles("unchecked") == ["d > e"]
    expect ["t", "u", "v"].all(id => since.outgoing_calls("GET /themes/{id}").size == 1)
  })
}

// ## Kinds of colorblindness

test "a kind can't be named twice, even with another strength" {
  with_servers(() => {
    between = each("", "--vision protan ")
    run = run_command(
      "--out o.json --vision deutan {between}--vision {each("deutan", "deutan:80")}"
    )
    expect run.exit_code == 2 and run.stdout == "" and run.stderr.contains("twice")
  })
}

// The whole report on one chart in which only A and B are confused.
fn report_of(problem: Str, replacement: Str) -> CommandResult {
  CommandResult {
    stdout: "Checked 1 chart, and found 1 problem.\n\n"
      + "Problems, worst first\n1. d > c: {problem}\n\nReplacements\n- {replacement}\n",
  }
}

test "a replacement has to stand out to her kind too, and by twice the tolerance if it can" {
  with_servers(() => {
    style = `{"palette": ["#d62728", "#2ca02c", "#9467bd"], "locked": ["B", "C"]}`
    set_charts([Sketch { style, data: series([("A", "1, 3"), ("B", "3, 1"), ("C", "9, 9")]) }])
    (options, expected) = each(
      ("", "the color #0072b2"),
      (" --vision protan", "the color #56b4e9"),
      (" --vision protan --color #0072b2 --color #e69f00", "the color #e69f00"),
      (" --vision protan --color #0072b2", "the pattern stripes"),
    )
    expect run_command("{command}{options}")
      == report_of("A (#d62728) and B (#2ca02c) cross or meet in 1 place. Fixed.", "A: {expected}")
  })
}

test "a replacement doesn't look like the background to her kind" {
  with_servers(() => {
    set_charts([Sketch { style: `{"background": "#9467bd"}` }])
    (options, expected) = each(("", "#0072b2"), (" --vision protan", "#56b4e9"))
    expect run_command("{command}{options}").stdout.ends_with("- A: the color {expected}\n")
  })
}

test "a problem that only kinds find names each that does, as she wrote them and in her order" {
  with_servers(() => {
    (kinds, named) = each(
      ("protan tritan deutan:100", "protan, deutan:100"),
      ("deutan protan:90 tritan", "deutan, protan:90"),
      ("deutan:10 protan", "protan"),
    )
    options = kinds.words().map(name => "--vision {name}").join(" ")
    expect report_on(Sketch { style: `{"palette": ["#0072b2", "#7b68c0"]}` }, options).lines()[3]
      == "1. d > c: A (#0072b2) and B (#7b68c0) cross or meet in 1 place (predicted for {named}). Fixed."
  })
}

test "areas that touch and legends can be predicted too" {
  with_servers(() => {
    (kind, trouble) = each(("pie", "touch in 1 place"), ("line", "are named only in the legend"))
    style = `{"palette": ["#ff7f0e", "#2ca02c"]}`
    chart = Sketch { style, kind, data: series([("A", "1"), ("B", "2")]) }
    expect report_on(chart, "--vision protan").lines()[3]
      == "1. d > c: A (#ff7f0e) and B (#2ca02c) {trouble} (predicted for protan). Fixed."
  })
}

test "a problem isn't called predicted if the colors are near, or in her table" {
  with_servers(() => {
    style = each(red_and_green, `{"palette": ["gold", "gold"]}`)
    expect report_on(Sketch { style }, "--vision deutan")
      .lines()[3]
      .ends_with(" cross or meet in 1 place. Fixed.")
  })
}

test "with a kind, the table can be left out or have no rows" {
  with_servers(() => {
    set_charts([Sketch {}])
    write_file("table.csv", "color,confused_with\n")
    start = each("--out mine.json", command)
    problem = "A (#d62728) and B (#2ca02c) cross or meet in 1 place (predicted for deutan). Fixed."
    expect run_command("{start} --vision protan --vision deutan")
      == report_of(problem, "A: the color #0072b2")
    expect saved().at("colors").json() == `{"A":"#0072b2"}`

    expect run_command("{start} --vision protan")
      == CommandResult { stdout: "Checked 1 chart, and found 0 problems.\n" }
    expect saved().at("colors").json() == `{}`
  })
}

test "a kind can confuse a translucent series by its blend alone" {
  with_servers(() => {
    set_charts([Sketch { style: `{"palette": ["#d6272880", "#8fbc8f"], "locked": ["A", "B"]}` }])
    problem =
      "A (#d6272880) and B (#8fbc8f) cross or meet in 1 place (predicted for deutan). Fixed."
    expect run_command("--out mine.json --vision deutan")
      == report_of(problem, "A: the pattern stripes")
  })
}

test "without a table, she's told of --vision" {
  with_servers(() => {
    since = checkpoint()
    run = run_command("--out mine.json")
    expect run.exit_code == 2 and run.stdout == "" and run.stderr.contains("--vision")
    expect since.outgoing_calls("GET").is_empty()
  })
}

test "a table that can't be read, or would be overwritten, is refused even with a kind" {
  with_servers(() => {
    write_file("bad.csv", each("color,confused_with\nred,gren\n", "red,green\n", ""))
    start =
      each("bad.csv --out mine.json", "missing.csv --out mine.json", "table.csv --out table.csv")
    run = run_command("{start} --vision deutan")
    expect run.exit_code == 2 and run.stdout == "" and run.stderr.contains("the table")
    expect read_file("mine.json") is none and read_file("table.csv") == one_row
  })
}

// ## Comparing colors

// Neither server has an address.
fn without_servers(scene: fn()) { scenarios.run(main, autostart: false, scene) }

const three_colors = "--compare #d62728 --compare #2ca02c --compare #ff7f0e"

test "each color is compared with each later one" {
  without_servers(() => {
    lines = """
      #d62728 and #2ca02c: confused (deutan)
      #d62728 and #ff7f0e: distinct
      #2ca02c and #ff7f0e: confused (protan)

      """
    expect run_command("--vision deutan --vision protan {three_colors}")
      == CommandResult { stdout: lines }
  })
}

test "a comparison goes by each kind's strength" {
  without_servers(() => {
    write_file("t.csv", "color,confused_with\n")
    lines = """
      #d62728 and #2ca02c: distinct
      #d62728 and #ff7f0e: distinct
      #2ca02c and #ff7f0e: confused (protan:90)

      """
    expect run_command("t.csv --vision deutan:80 --vision protan:90 --vision tritan {three_colors}")
      == CommandResult { stdout: lines }
  })
}

test "a comparison takes the colors as solid, and gives every reason in order" {
  without_servers(() => {
    write_file("t.csv", "color,confused_with\ngreen,red\n")
    options = "t.csv --tolerance 9 --vision tritan --vision protan"
    lines = """
      #ff0000 and #008000: confused (table, protan)
      #ff0000 and #fe0000: confused (near, tritan, protan)
      #008000 and #fe0000: confused (table, protan)

      """
    expect run_command("{options} --compare red --compare green --compare #FE000080")
      == CommandResult { stdout: lines }

    write_file("t.csv", "color,confused_with\nblack,black\n")
    expect run_command("t.csv --vision tritan:5 --compare black --compare transparent").stdout
      == "#000000 and #000000: confused (near, table, tritan:5)\n"
  })
}

test "the table's rows don't chain" {
  without_servers(() => {
    write_file("t.csv", "color,confused_with\n#d62728,#8c564b\n#8c564b,#2ca02c\n")
    lines = """
      #2ca02c and #8c564b: confused (table)
      #2ca02c and #d62728: distinct
      #8c564b and #d62728: confused (table)

      """
    expect run_command("t.csv --tolerance 0 --compare #2ca02c --compare #8c564b --compare #d62728")
      == CommandResult { stdout: lines }
  })
}

test "a row covers a near shade, and a color that's given twice is paired with itself" {
  without_servers(() => {
    write_file("t.csv", one_row)
    lines = """
      #d02a2a and #2ca02c: confused (table)
      #d02a2a and #2ca02c: confused (table)
      #2ca02c and #2ca02c: confused (near)

      """
    expect run_command("t.csv --compare #d02a2a --compare #2ca02c --compare #2CA02C")
      == CommandResult { stdout: lines }
  })
}

test "a comparison has no background, so white is a color like any other" {
  without_servers(() => {
    write_file("t.csv", one_row)
    lines = """
      #ffffff and #fefefe: confused (near)
      #ffffff and #000000: distinct
      #fefefe and #000000: distinct

      """
    expect run_command("t.csv --compare white --compare #fefefe --compare black")
      == CommandResult { stdout: lines }
  })
}

test "a comparison needs two colors, and a row or a kind" {
  without_servers(() => {
    write_file("t.csv", "color,confused_with\n")
    (options, complaint) = each(
      ("--compare red --compare green", "--vision"),
      ("t.csv --compare red --compare green", "no rows"),
      ("missing.csv --vision deutan --compare red --compare green", "can't read the table"),
      ("--vision deutan --compare red", "two colors"),
      ("--vision deutan --compare red --out o.json", "two colors"),
      ("t.csv --compare red --out o.json", "two colors"),
      ("--vision deutan --compare red --compare gren", "CSS color"),
    )
    run = run_command(options)
    expect run.exit_code == 2 and run.stdout == "" and run.stderr.contains(complaint)
  })
}

test "a comparison asks no server and writes no file, even with --out" {
  with_servers(() => {
    since = checkpoint()
    out = each("", " --out mine.json", " --out table.csv")
    expect run_command("table.csv --compare #d62728 --compare #2ca02c{out}")
      == CommandResult { stdout: "#d62728 and #2ca02c: confused (table)\n" }
    expect since.outgoing_calls("GET").is_empty()
    expect read_file("mine.json") is none and read_file("table.csv") == one_row
  })
}

test "without --compare, --out is still needed" {
  with_servers(() => {
    expect run_command(each("table.csv", "missing.csv", "--vision deutan"))
      == CommandResult { exit_code: 2, stderr: "readable-charts: --out is needed (see --help)\n" }
  })
}

// ## Keeping replacements

const keep_command = "table.csv --out mine.json --keep"

// Writes the file that an earlier run left.
fn set_old_file(colors: Str = "", patterns: Str = "", labels: Str = "") {
  write_file("mine.json", replacements_json(colors, patterns, labels))
}

fn replacements_json(colors: Str = "", patterns: Str = "", labels: Str = "") -> Text {
  `{"colors":{` + colors + `},"patterns":{` + patterns + `},"labels":[` + labels + "]}"
}

fn expect_saved(colors: Str = "", patterns: Str = "", labels: Str = "") {
  expect saved().at("colors").json() == "\{{colors}}"
  expect saved().at("patterns").json() == "\{{patterns}}"
  expect saved().at("labels").json() == "[{labels}]"
}

test "the old file's replacements are saved again, but only with --keep" {
  with_servers(table: two_rows, () => {
    set_old_file(colors: `"B":"Indigo"`, patterns: `"A":"dots"`, labels: `"B"`)
    set_charts([Sketch {}])
    expect run_command(keep_command).exit_code == 0
    expect_saved(colors: `"B":"#4b0082"`, patterns: `"A":"dots"`, labels: `"B"`)
    expect run_command(command).exit_code == 0
    expect_saved(colors: `"A":"#0072b2"`)
  })
}

test "an old file that's invalid is refused before the settings, and stays as it is" {
  without_servers(() => {
    contents: Text = each(
      `{"colors": {"A": "#00`,
      `{"colors": {"A": "#0072b2"}, "patterns": {"B": "waves"}, "labels": [], "applies_to": [], "unchecked": []}`,
      "",
      "[]",
      `{"patterns": {}, "labels": []}`,
      `{"colors": {}, "labels": []}`,
      `{"colors": {}, "patterns": {}}`,
      `{"colors": null, "patterns": {}, "labels": []}`,
      replacements_json(colors: `"A": "gren"`),
      replacements_json(colors: `"A": "red", "A": "blue"`),
      replacements_json(labels: "7"),
    )
    write_file("t.csv", one_row)
    write_file("o.json", contents)
    run = run_command(each("t.csv --out o.json --keep", "--vision deutan --keep --out o.json"))
    expect run.exit_code == 2 and run.stdout == "" and run.stderr.contains("overrides")
    expect read_file("o.json") == contents
  })
}

test "an old file that can't be read isn't taken for a missing one" {
  with_servers(() => {
    since = checkpoint()
    run = run_command("table.csv --keep --out {each(".", "table.csv", "table.csv/mine.json")}")
    expect run.exit_code == 2 and run.stdout == "" and run.stderr.contains("overrides")
    expect since.outgoing_calls("GET").is_empty() and read_file("table.csv") == one_row
  })
}

test "the old file's other fields are ignored" {
  with_servers(table: two_rows, () => {
    set_charts([Sketch {}])
    write_file("mine.json", with_member(replacements_json(`"B":"#5500aa"`), `"applies_to": 7`))
    expect run_command(keep_command).exit_code == 0
    expect_saved(colors: `"B":"#5500aa"`)
  })
}

test "a comparison ignores --keep" {
  without_servers(() => {
    write_file("t.csv", one_row)
    write_file("o.json", "not JSON")
    expect run_command("t.csv --out o.json --keep --compare #d62728 --compare #2ca02c")
      == CommandResult { stdout: "#d62728 and #2ca02c: confused (table)\n" }
  })
}

test "whatever fails, a replacement that still fits isn't lost" {
  with_servers(table: two_rows, () => {
    set_old_file(colors: `"B":"#5500aa"`)
    set_charts([Sketch {}])
    _ = simulate(() => run_command(keep_command))
    expect_saved(colors: `"B":"#5500aa"`)
  })
}

const fixed_crossing = "A (#d62728) and B (#2ca02c) cross or meet in 1 place. Fixed."

test "with no old file the report is as usual, and a second run keeps everything" {
  with_servers(table: two_rows, () => {
    set_charts([Sketch {}])
    expect run_command(keep_command) == report_of(fixed_crossing, "A: the color #0072b2")
    expect_saved(colors: `"A":"#0072b2"`)

    first_file = read_file("mine.json")
    expect run_command(keep_command) == report_of(fixed_crossing, "A: the color #0072b2 (kept)")
    expect read_file("mine.json") == first_file
  })
}

test "a problem that an old color or pattern fixes gets nothing more" {
  with_servers(table: two_rows, () => {
    (colors, patterns, line) =
      each((`"B":"#5500aa"`, "", "B: the color #5500aa"), ("", `"B":"dots"`, "B: the pattern dots"))
    set_old_file(colors: colors, patterns: patterns)
    set_charts([Sketch {}])
    expect run_command(keep_command) == report_of(fixed_crossing, "{line} (kept)")
    expect_saved(colors, patterns)
  })
}

test "the other problems get help around what's kept" {
  with_servers(table: two_rows, () => {
    set_old_file(colors: `"B":"#0072b2"`)
    style = `{"palette": ["#d62728", "#2ca02c", "#ff7f0e", "#bcbd22"]}`
    data = series([("A", "1, 3"), ("B", "3, 1"), ("C", "5, 7"), ("D", "7, 5")])
    set_charts([Sketch { style, data }])
    run = run_command(keep_command)
    expect run.exit_code == 0 and run.stdout.count("Fixed.") == 2
    expect run.stdout.ends_with(
      "Replacements\n- B: the color #0072b2 (kept)\n- C: the color #56b4e9\n"
    )
    expect_saved(colors: `"B":"#0072b2","C":"#56b4e9"`)
  })
}

test "an old color is dropped if it's now locked, or would paint an invisible series" {
  with_servers(table: two_rows, () => {
    set_old_file(colors: `"A":"#5500aa"`)
    style = each(`{"locked": ["A"]}`, `{"colors": {"A": "transparent"}}`)
    set_charts([Sketch {}, Sketch { id: "w", style }])
    expect run_command(keep_command).stdout
      .ends_with("Replacements\n- B: the color #0072b2\n\nDropped\n- A: the color #5500aa\n")
    expect_saved(colors: `"B":"#0072b2"`)
  })
}

test "an old color is dropped if it would give her a new pair to confuse" {
  with_servers(table: two_rows, () => {
    (style, color, options) = each(
      (`{"palette": ["#d62728", "#1f77b4"]}`, "#2ca02c", ""),
      (`{"palette": ["#9467bd", "black"]}`, "#0072b2", " --vision protan"),
      (`{"palette": ["gold", "black"], "background": "#9467bd"}`, "#0072b2", " --vision protan"),
    )
    set_old_file(colors: `"B":"` + color + `"`)
    set_charts([Sketch { style }])
    report = "Checked 1 chart, and found 0 problems.\n\nDropped\n- B: the color {color}\n"
    expect run_command("{keep_command}{options}") == CommandResult { stdout: report }
    expect_saved()
  })
}

const apart = series([("A", "1, 1"), ("B", "3, 3")])

// The report of a run with --keep, from its list of replacements on.
fn replacements_reported() -> Text {
  run = run_command(keep_command)
  expect run.exit_code == 0
  run.stdout.cut_text("\nReplacements\n").1 else ""
}

test "an old color stays if the one series in its way can have another" {
  with_servers(table: two_rows, () => {
    set_old_file(colors: `"B":"#0072b2"`)
    set_charts([
      Sketch { data: each(crosses("A", "B"), crosses("B", "A")) },
      Sketch { id: "e", style: `{"palette": ["#1f77b4", "#d62728"]}`, data: apart },
    ])
    expect replacements_reported() == "- B: the color #0072b2 (kept)\n- A: the color #e69f00\n"
    expect_saved(colors: `"B":"#0072b2","A":"#e69f00"`)
  })
}

test "of two old colors that clash, the later gives way though its own color is in the way too" {
  with_servers(table: two_rows, () => {
    set_old_file(colors: `"A":"#0072b2","B":"#0072b2"`)
    set_charts([
      Sketch { data: crosses("A", "C") },
      Sketch { id: "e", data: crosses("B", "D") },
      Sketch { id: "f", style: `{"palette": ["#9467bd", "#1f77b4"]}`, data: apart },
    ])
    ending = """
      - A: the color #0072b2 (kept)
      - B: the color #e69f00

      Dropped
      - B: the color #0072b2

      """
    expect replacements_reported() == ending
    expect_saved(colors: `"A":"#0072b2","B":"#e69f00"`)
  })
}

test "two old colors that fit only together outlast a third that has to go" {
  with_servers(table: two_rows, () => {
    style = `{"palette": ["#d62728", "#1f77b4", "#000000"], "locked": ["C"]}`
    set_old_file(colors: `"C":"#d62728","A":"#1f77b4","B":"#d62728"`)
    set_charts([Sketch { style, data: series([("A", "1, 1"), ("B", "3, 3"), ("C", "5, 5")]) }])
    report = """
      Checked 1 chart, and found 0 problems.

      Replacements
      - A: the color #1f77b4 (kept)
      - B: the color #d62728 (kept)

      Dropped
      - C: the color #d62728

      """
    expect run_command(keep_command) == CommandResult { stdout: report }
    expect_saved(colors: `"A":"#1f77b4","B":"#d62728"`)
  })
}

test "of two series that share an old pattern, the one that's later in the file changes" {
  with_servers(table: two_rows, () => {
    (earlier, later) = each(("A", "B"), ("B", "A"))
    set_old_file(patterns: "\"{earlier}\":\"stripes\",\"{later}\":\"stripes\"")
    Peers.set_page("charts dashboards", `{"dashboards": ["d", "e"]}`)
    for (id, data) in [("d", crosses("A", "B")), ("e", crosses("B", "C"))] {
      style = with_member(red_and_green, `"locked": ["A", "B", "C"]`)
      chart = with_member(publish(Sketch { id, style, data }), `"labels_all": true`)
      Peers.set_page("charts dashboards/{id}", "\{\"charts\": [{chart}]}")
    }

    ending = """
      - {earlier}: the pattern stripes (kept)
      - {later}: the pattern dots

      Dropped
      - {later}: the pattern stripes

      """
    expect replacements_reported() == ending
    expect_saved(patterns: "\"{earlier}\":\"stripes\",\"{later}\":\"dots\"")
  })
}

test "a replacement that changes is listed as new, and as dropped" {
  with_servers(table: two_rows, () => {
    set_old_file(patterns: `"A":"dots","B":"dots"`)
    set_charts([Sketch { style: `{"locked": ["A", "B"]}` }])
    ending = """
      Replacements
      - A: the pattern dots (kept)
      - B: the pattern stripes

      Dropped
      - B: the pattern dots

      """
    expect run_command(keep_command).stdout.ends_with(ending)
    expect_saved(patterns: `"A":"dots","B":"stripes"`)
  })
}

test "when no chart can be checked, the file stays and nothing is called dropped" {
  with_servers(table: two_rows, () => {
    set_old_file(colors: `"A":"#5500aa"`)
    set_charts([Sketch { style: `{"locked": ["A"]}`, data: none }])
    run = run_command(keep_command)
    expect run.exit_code == 3 and run.stdout.ends_with("- A: the color #5500aa (kept)\n")
    expect read_file("mine.json") == replacements_json(`"A":"#5500aa"`)
  })
}

// A has no problem today, and Z is in no chart.
fn set_quiet_day() {
  set_old_file(colors: `"A":"#e69f00"`, patterns: `"Z":"grid"`, labels: `"Z"`)
  set_charts([Sketch {}], `{"palette": ["#d62728", "#1f77b4"]}`)
}

test "a category that's in no chart loses its replacements" {
  with_servers(table: two_rows, () => {
    set_quiet_day()
    report = """
      Checked 1 chart, and found 0 problems.

      Replacements
      - A: the color #e69f00 (kept)

      Dropped
      - Z: the pattern grid
      - Z: a label

      """
    expect run_command(keep_command) == CommandResult { stdout: report }
    expect_saved(colors: `"A":"#e69f00"`)
  })
}

test "it keeps them while a chart or a dashboard is unchecked" {
  with_servers(table: two_rows, () => {
    set_quiet_day()
    down = publish(Sketch { id: "down", data: none })
    (page, before, after) = each(
      ("charts dashboards/d", `"charts": [`, `"charts": [` + down + ", "),
      ("charts dashboards", `["d"`, `["d", "down"`),
    )
    Peers.set_page(page, Peers.pages[page].replace(before, after))
    ending = """
      Replacements
      - A: the color #e69f00 (kept)
      - Z: the pattern grid (kept)
      - Z: a label (kept)

      """
    run = run_command(keep_command)
    expect run.exit_code == 1 and run.stdout.ends_with(ending)
    expect_saved(colors: `"A":"#e69f00"`, patterns: `"Z":"grid"`, labels: `"Z"`)
  })
}

test "a lock on an unchecked chart drops an old color, even one that no checked chart has" {
  with_servers(table: two_rows, () => {
    set_old_file(colors: `"Y":"#5500aa","Z":"#5500aa"`)
    set_charts([Sketch {}, Sketch { id: "down", style: `{"locked": ["Z"]}`, data: none }])
    expect run_command(keep_command).stdout.ends_with("Dropped\n- Z: the color #5500aa\n")
    expect_saved(colors: `"Y":"#5500aa","A":"#0072b2"`)
  })
}

test "two runs at once both keep her replacements" {
  with_servers(table: two_rows, () => {
    set_old_file(colors: `"B":"#5500aa"`)
    set_charts([Sketch {}])
    check_concurrent(keep_command, "{keep_command} --color gold")
  })
}

test "an old color stays, though that leaves another series with only a pattern" {
  with_servers(table: two_rows, () => {
    set_old_file(colors: `"B":"#0072b2"`)
    set_charts([
      Sketch { data: crosses("A", "C") },
      Sketch { id: "e", style: `{"locked": ["E"]}`, data: crosses("D", "E") },
      Sketch {
        id: "f",
        style: `{"palette": ["#1f77b4", "#d62728", "#000000"]}`,
        data: series([("A", "1, 1"), ("B", "3, 3"), ("D", "5, 5")]),
      },
    ])
    ending = """
      Replacements
      - B: the color #0072b2 (kept)
      - A: the color #e69f00
      - D: the pattern stripes

      """
    run = run_command("{keep_command} --color #0072b2 --color #e69f00")
    expect run.exit_code == 0 and run.stdout.ends_with(ending)
  })
}

test "--keep needs --out, and the old file is read before the table" {
  without_servers(() => {
    write_file("t.csv", one_row)
    write_file("typo.csv", "color,confused_with\nred,gren\n")
    write_file("o.json", `{"colors": {}, "patterns": {"A": "dots", "A": "grid"}, "labels": []}`)
    (options, complaint) = each(("t.csv", "--out"), ("typo.csv --out o.json", "overrides"))
    run = run_command("{options} --keep")
    expect run.exit_code == 2 and run.stdout == "" and run.stderr.contains(complaint)
  })
}
