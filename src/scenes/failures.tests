// Servers and disks that fail.
import json
import server/scenarios {
  Behavior, CommandResult, Peers, checkpoint, run_command, set_peer, set_peer_behavior, write_file,
  read_file,
}
import ../main { command, with_servers }
import ./fake_servers { Sketch, crosses, good_day, operations, series, set_charts, with_member }
import ./runs { expect_every_chart_accounted_for, full_report, saved, saved_titles }

with scenarios
with Peers = good_day()

// ## Calls that fail

test "without the list of dashboards, it tries three times and fails" {
  with_servers(() => {
    set_peer("charts", :status(503))
    since = checkpoint()
    run = run_command(command)
    expect run.exit_code == 3
      and run.stdout == ""
      and run.stderr.contains("can't list the dashboards")
    expect since.outgoing_calls("GET /dashboards").size == 3
  })
}

test "when no data comes in time, every chart is unchecked and her old overrides are kept" {
  with_servers(() => {
    write_file("mine.json", "old")
    set_peer_behavior("data", Behavior { delay: 20s })
    run = run_command(command)
    expect run.exit_code == 3 and read_file("mine.json") == "old"
    expect run.stdout.starts_with("Checked 0 charts, and found 0 problems.\n\nUnchecked\n")
    expect run.stdout.count("its data is unavailable") == 3
    expect run_command("{command} --timeout 30s").stdout == full_report
  })
}

test "whichever calls fail, each chart is either checked or marked unchecked" {
  with_servers(() => {
    set_peer(each("charts", "data"), :flaky(60))
    run = simulate(only: [], () => run_command(command))
    if run.exit_code == 3 {
      expect read_file("mine.json") is none
      return
    }

    expect_every_chart_accounted_for()
    is_complete = saved_titles("unchecked").is_empty()
    expect run.exit_code == if is_complete { 0 } else { 1 }
    expect (run.stdout == full_report) == is_complete
  })
}

// ## Errors that come with status 200

test "an error that comes with status 200 leaves a chart unchecked, and its locks still hold" {
  with_servers(() => {
    set_charts([
      Sketch { data: `{"series": [], "error": "query timed out"}` },
      Sketch { id: "e", data: with_member(crosses("A", "B"), `"error": ""`) },
      Sketch { id: "f", style: `{"extends": "t"}` },
    ])
    Peers.set_page("charts themes/t", `{"error": "not allowed", "locked": ["A"]}`)
    report = """
      Checked 1 chart, and found 1 problem.

      Unchecked
      - d > f: theme t is unavailable: the server reported the error "not allowed"
      - d > c: its data is unavailable: the server reported the error "query timed out"

      Problems, worst first
      1. d > e: A (#d62728) and B (#2ca02c) cross or meet in 1 place. Fixed.

      Replacements
      - B: the color #0072b2

      """
    expect run_command(command) == CommandResult { exit_code: 1, stdout: report }
  })
}

test "a list that comes with an error doesn't empty her overrides" {
  with_servers(() => {
    write_file("mine.json", "old")
    Peers.set_page("charts dashboards", `{"dashboards": [], "error": "token expired"}`)
    run = run_command(command)
    expect run.exit_code == 3 and read_file("mine.json") == "old"
    expect run.stderr.ends_with(
      `can't list the dashboards: the server reported the error "token expired"` + "\n"
    )
  })
}

// A run's exit code, and which charts it checked and didn't, unless it kept her old file.
fn outcome() -> Text {
  write_file("mine.json", "old")
  exit_code = run_command(command).exit_code
  if read_file("mine.json") == "old" { return "{exit_code}" }
  "{exit_code} {saved_titles("applies_to")} {saved_titles("unchecked")}"
}

fn expect_error_counts_as_no_answer(page: Str, error: Str) {
  as_usual = outcome()
  Peers.set_page(page, with_member(Peers.pages[page], `"error": ` + error))
  with_error = outcome()
  Peers.remove_page(page)
  expect with_error == if error is "null" | "false" | `""` { as_usual } else { outcome() }
}

test "an answer with an error counts as no answer, whichever it is" {
  with_servers(() => {
    Peers.set_page("charts dashboards", `{"dashboards": ["sales"], "next": "2"}`)
    Peers.set_page("charts 2", `{"dashboards": ["ops"]}`)
    pages = Peers.pages.keys()
    expect_error_counts_as_no_answer(pages[each(0..pages.size)], each(`"down"`, `""`, "[]"))
  })
}

type Source = list | dashboard | theme | series

test "any value is an error but null, false and empty text" (source: Source, error: json.Sample) {
  page = match source {
    :list => "charts dashboards"
    :dashboard => "charts dashboards/ops"
    :theme => "charts themes/team"
    :series => "data revenue"
  }

  with_servers(() => expect_error_counts_as_no_answer(page, error.tree().json()))
}

// ## Locks on what is unchecked

test "a lock on an unchecked chart still holds in the others" {
  with_servers(() => {
    Peers.set_page(
      "charts dashboards/ops",
      operations.replace(`"palette"`, `"locked": ["EMEA"], "palette"`),
    )
    Peers.remove_page("data requests")
    expect run_command(command).stdout.ends_with("Replacements\n- APAC: the color #e69f00\n")
  })
}

test "a lock on a chart that can't be read still holds in the others" {
  with_servers(() => {
    rest = each(`"id": "2"`, `"id": "requests", "kind": "line", "query": "requests"`)
    broken = `{"style": {"locked": ["EMEA"]}, ` + rest + "}, "
    Peers.set_page("charts dashboards/ops", operations.replace(`{"id"`, broken + `{"id"`))
    expect run_command(command).exit_code == 1
    expect saved().at("colors").get("EMEA") is none and saved().at("colors").at("APAC").has_value()
  })
}

// ## Saving

test "nothing is called fixed if the overrides can't be saved" {
  with_servers(() => {
    run = run_command("table.csv --out missing/mine.json")
    expect run.exit_code == 3 and run.stdout == "" and run.stderr.contains("can't save")
  })
}

// A failed call rightly changes what's saved, so there's more than one correct new file.
test "a crash, a power cut or a failing disk leaves the old override file or a whole new one" {
  with_servers(() => {
    write_file("mine.json", "old")
    run = simulate(() => run_command(command))
    if read_file("mine.json") == "old" {
      expect run.exit_code is not 0 | 1
    } else {
      expect_every_chart_accounted_for()
    }

    expect run_command(command).stdout == full_report
  })
}
