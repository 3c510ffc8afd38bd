// How --keep reads the old file, and what it carries over from it.
import server/scenarios {
  CommandResult, Peers, check_concurrent, checkpoint, run_command, write_file, read_file,
}
import ../main { command, keep_command, one_row, two_rows, with_servers, without_servers }
import ./fake_servers { Sketch, good_day, publish, set_charts, with_member }
import ./runs { expect_saved, replacements_json, set_old_file }

with scenarios
with Peers = good_day()

// ## Reading it

test "the old file's replacements are saved again, but only with --keep" {
  with_servers(table: two_rows, () => {
    set_old_file(colors: `"B":"Indigo"`, patterns: `"A":"dots"`, labels: `"B"`)
    set_charts([Sketch {}])
    expect run_command(keep_command).exit_code == 0
    expect_saved(colors: `"B":"#4b0082"`, patterns: `"A":"dots"`, labels: `"B"`)
    expect run_command(command).exit_code == 0
    expect_saved(colors: `"A":"#0072b2"`)
  })
}

test "--keep needs --out, and the old file is read before the table" {
  without_servers(() => {
    write_file("t.csv", one_row)
    write_file("typo.csv", "color,confused_with\nred,gren\n")
    write_file("o.json", `{"colors": {}, "patterns": {"A": "dots", "A": "grid"}, "labels": []}`)
    (options, complaint) = each(("t.csv", "--out"), ("typo.csv --out o.json", "overrides"))
    run = run_command("{options} --keep")
    expect run.exit_code == 2 and run.stdout == "" and run.stderr.contains(complaint)
  })
}

test "an old file that's invalid is refused before the settings, and stays as it is" {
  without_servers(() => {
    contents: Text = each(
      `{"colors": {"A": "#00`,
      `{"colors": {"A": "#0072b2"}, "patterns": {"B": "waves"}, "labels": [], "applies_to": [], "unchecked": []}`,
      "",
      "[]",
      `{"patterns": {}, "labels": []}`,
      `{"colors": {}, "labels": []}`,
      `{"colors": {}, "patterns": {}}`,
      `{"colors": null, "patterns": {}, "labels": []}`,
      replacements_json(colors: `"A": "gren"`),
      replacements_json(colors: `"A": "red", "A": "blue"`),
      replacements_json(labels: "7"),
    )
    write_file("t.csv", one_row)
    write_file("o.json", contents)
    run = run_command(each("t.csv --out o.json --keep", "--vision deutan --keep --out o.json"))
    expect run.exit_code == 2 and run.stdout == "" and run.stderr.contains("overrides")
    expect read_file("o.json") == contents
  })
}

test "an old file that can't be read isn't taken for a missing one" {
  with_servers(() => {
    since = checkpoint()
    run = run_command("table.csv --keep --out {each(".", "table.csv", "table.csv/mine.json")}")
    expect run.exit_code == 2 and run.stdout == "" and run.stderr.contains("overrides")
    expect since.outgoing_calls("GET").is_empty() and read_file("table.csv") == one_row
  })
}

test "the old file's other fields are ignored" {
  with_servers(table: two_rows, () => {
    set_charts([Sketch {}])
    write_file("mine.json", with_member(replacements_json(`"B":"#5500aa"`), `"applies_to": 7`))
    expect run_command(keep_command).exit_code == 0
    expect_saved(colors: `"B":"#5500aa"`)
  })
}

// ## Categories that are in no checked chart

// A has no problem today, and Z is in no chart.
fn set_quiet_day() {
  set_old_file(colors: `"A":"#e69f00"`, patterns: `"Z":"grid"`, labels: `"Z"`)
  set_charts([Sketch {}], `{"palette": ["#d62728", "#1f77b4"]}`)
}

test "a category that's in no chart loses its replacements" {
  with_servers(table: two_rows, () => {
    set_quiet_day()
    report = """
      Checked 1 chart, and found 0 problems.

      Replacements
      - A: the color #e69f00 (kept)

      Dropped
      - Z: the pattern grid
      - Z: a label

      """
    expect run_command(keep_command) == CommandResult { stdout: report }
    expect_saved(colors: `"A":"#e69f00"`)
  })
}

test "it keeps them while a chart or a dashboard is unchecked" {
  with_servers(table: two_rows, () => {
    set_quiet_day()
    down = publish(Sketch { id: "down", data: none })
    (page, before, after) = each(
      ("charts dashboards/d", `"charts": [`, `"charts": [` + down + ", "),
      ("charts dashboards", `["d"`, `["d", "down"`),
    )
    Peers.set_page(page, Peers.pages[page].replace(before, after))
    ending = """
      Replacements
      - A: the color #e69f00 (kept)
      - Z: the pattern grid (kept)
      - Z: a label (kept)

      """
    run = run_command(keep_command)
    expect run.exit_code == 1 and run.stdout.ends_with(ending)
    expect_saved(colors: `"A":"#e69f00"`, patterns: `"Z":"grid"`, labels: `"Z"`)
  })
}

test "a lock on an unchecked chart drops an old color, even one that no checked chart has" {
  with_servers(table: two_rows, () => {
    set_old_file(colors: `"Y":"#5500aa","Z":"#5500aa"`)
    set_charts([Sketch {}, Sketch { id: "down", style: `{"locked": ["Z"]}`, data: none }])
    expect run_command(keep_command).stdout.ends_with("Dropped\n- Z: the color #5500aa\n")
    expect_saved(colors: `"Y":"#5500aa","A":"#0072b2"`)
  })
}

// ## When something fails, or another run is under way

test "when no chart can be checked, the file stays and nothing is called dropped" {
  with_servers(table: two_rows, () => {
    set_old_file(colors: `"A":"#5500aa"`)
    set_charts([Sketch { style: `{"locked": ["A"]}`, data: none }])
    run = run_command(keep_command)
    expect run.exit_code == 3 and run.stdout.ends_with("- A: the color #5500aa (kept)\n")
    expect read_file("mine.json") == replacements_json(`"A":"#5500aa"`)
  })
}

test "whatever fails, a replacement that still fits isn't lost" {
  with_servers(table: two_rows, () => {
    set_old_file(colors: `"B":"#5500aa"`)
    set_charts([Sketch {}])
    _ = simulate(() => run_command(keep_command))
    expect_saved(colors: `"B":"#5500aa"`)
  })
}

test "two runs at once both keep her replacements" {
  with_servers(table: two_rows, () => {
    set_old_file(colors: `"B":"#5500aa"`)
    set_charts([Sketch {}])
    check_concurrent(keep_command, "{keep_command} --color gold")
  })
}
