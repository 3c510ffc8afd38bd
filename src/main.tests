// These tests run the real main against two fake servers, on a simulated machine.
import server/scenarios {
  Behavior, CommandResult, FakeResponse, PeerRequest, Peers, checkpoint, peer_address, run_command,
  set_peer, set_peer_behavior, write_file,
}

with scenarios

// ## The fake servers

const company_theme = `
  {"palette": ["#d62728", "#2ca02c", "#1f77b4"], "colors": {"Errors": "#d62728"}, "locked": ["Errors"]}
  `

const sales = `
  {"title": "Sales", "style": {"extends": "team"}, "charts": [
    {"id": "share", "title": "Share", "kind": "pie", "query": "share&year=2027"},
    {"id": "revenue", "title": "Revenue", "kind": "line", "query": "revenue", "labels_all": true}]}
  `

const operations = `
  {"title": "Operations", "style": {"extends": "company", "palette": ["#2ca02c"]}, "charts": [
    {"id": "requests", "title": "Requests", "kind": "line", "query": "requests"}]}
  `

fn series(rows: [(Str, Str)]) -> Text {
  items =
    rows.map(((category, values)) => "\{\"category\": \"{category}\", \"values\": [{values}]\}")
  `{"series": [` + items.join(", ") + "]}"
}

// `pages` has each server's answers, by the path or the query.
shared type Servers { pages: Map<Text, Text> }

fn good_day() -> Servers {
  Servers {
    pages: Map.of_pairs([
      ("charts dashboards", `{"dashboards": ["sales", "ops"]}`),
      ("charts dashboards/sales", sales),
      ("charts dashboards/ops", operations),
      ("charts themes/team", `{"extends": "company"}`),
      ("charts themes/company", company_theme),
      ("data share&year=2027", series([("APAC", "5"), ("EMEA", "3"), ("US", "2")])),
      ("data revenue", series([("EMEA", "1, 3, 1"), ("APAC", "2, 2, 2")])),
      ("data requests", series([("Errors", "1, 1"), ("Served", "90, 95")])),
    ]),
  }
}

Servers is Peers {
  fn respond(edit self, request: PeerRequest) -> FakeResponse {
    expect request.route[0] == "GET"  // Nothing shared is ever changed.
    expect request.header("authorization") == "Bearer {request.peer}-placeholder"
    name = request.query.get("query") else request.route[1..].join("/")
    body = @pages.get("{request.peer} {name}") else return FakeResponse { status: 404 }
    FakeResponse { body }
  }
}

fn Servers.set_page(edit self, name: Str, body: Str) { @pages[name] = body }

with Peers = good_day()

// ## Running the tool

const confusions = "color,confused_with\n#d62728,#2ca02c\n"
const command = "table.csv"

fn with_servers(scene: fn()) {
  settings: [Str] = [
    "CHARTS_URL={peer_address("charts")}",
    "CHARTS_TOKEN=charts-placeholder",
    "DATA_URL={peer_address("data")}",
    "DATA_TOKEN=data-placeholder",
  ]
  scenarios.run(
    main,
    autostart: false,
    settings: settings,
    files: [("table.csv", confusions)],
    scene,
  )
}

const full_report = """
  Checked 3 charts, and found 3 problems.

  Problems, worst first
  1. Sales > Revenue: EMEA (#d62728) and APAC (#2ca02c) cross or meet in 2 places. Fixed.
  2. Sales > Share: APAC (#d62728) and EMEA (#2ca02c) touch in 1 place. Fixed.
  3. Operations > Requests: Errors (#d62728) and Served (#2ca02c) are named only in the legend. Fixed.

  Replacements
  - EMEA: the color #e69f00
  - Served: the color #0072b2

  """

// ## Tests

test "it ranks the problems, and proposes replacements" {
  with_servers(() => {
    expect run_command(command) == CommandResult { stdout: full_report }
  })
}

test "her own palette is used, and then patterns and labels" {
  with_servers(() => {
    expect run_command("{command} --color #d62728").stdout
      .ends_with("Replacements\n- EMEA: the pattern stripes\n- Errors: a label\n")
  })
}

test "a problem that only labels can help isn't called fixed" {
  with_servers(() => {
    Peers.set_page(
      "data requests",
      series("ABCDEF".char_list().map(c => "{c}").map(name => (name[..], "1"))),
    )
    expect run_command("{command} --color #2ca02c").stdout
      .contains("E (#2ca02c) and F (#2ca02c) cross or meet in 1 place. Not fixed")
  })
}

test "a chart whose data comes too late is marked unchecked" {
  with_servers(() => {
    set_peer_behavior("data", Behavior { delay: 20s })
    run = run_command(command)
    expect run.exit_code == 1
    expect run.stdout.starts_with("Checked 0 charts, and found 0 problems.\n\nUnchecked\n")
    expect run.stdout.count("its data is unavailable") == 3
    expect run_command("{command} --timeout 30s").stdout == full_report
  })
}

test "without the list of dashboards, it tries three times and fails" {
  with_servers(() => {
    set_peer("charts", :status(503))
    since = checkpoint()
    run = run_command(command)
    expect run.exit_code == 3
      and run.stdout == ""
      and run.stderr.contains("can't list the dashboards")
    expect since.outgoing_calls("GET /dashboards").size == 3
  })
}

test "a server's text can't add a line to the report, or steer the terminal" {
  with_servers(() => {
    Peers.set_page("data requests", series([("Errors", "1"), (`a\nb\u001b[2J`, "2")]))
    expect run_command(command).stdout.ends_with("- a\u{fffd}b\u{fffd}[2J: the color #0072b2\n")
  })
}

test "bad input is refused before any call" {
  with_servers(() => {
    write_file("typo.csv", "color,confused_with\nred,gren\n")
    since = checkpoint()
    run = run_command(
      each(
        command.replace("table", "typo"),
        command.replace("table", "missing"),
        "{command} --color gren",
        "{command} --tolerance 101",
        "{command} --timeout 0s",
        "DATA_URL=nowhere {command}",
      )
    )
    expect run.exit_code == 2 and run.stdout == "" and since.outgoing_calls("GET").is_empty()
  })
}
