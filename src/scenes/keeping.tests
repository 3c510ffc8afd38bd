// Which old replacements --keep holds on to, and which it drops.
import server/scenarios { CommandResult, Peers, run_command, read_file }
import ../main { keep_command, two_rows, with_servers }
import ./fake_servers {
  Sketch, crosses, good_day, publish, red_and_green, series, set_charts, with_member,
}
import ./runs { expect_saved, report_of, set_old_file }

with scenarios
with Peers = good_day()

const fixed_crossing = "A (#d62728) and B (#2ca02c) cross or meet in 1 place. Fixed."

const apart = series([("A", "1, 1"), ("B", "3, 3")])

// The report of a run with --keep, from its list of replacements on.
fn replacements_reported() -> Text {
  run = run_command(keep_command)
  expect run.exit_code == 0
  run.stdout.cut_text("\nReplacements\n").1 else ""
}

// ## What still fits

test "with no old file the report is as usual, and a second run keeps everything" {
  with_servers(table: two_rows, () => {
    set_charts([Sketch {}])
    expect run_command(keep_command) == report_of(fixed_crossing, "A: the color #0072b2")
    expect_saved(colors: `"A":"#0072b2"`)

    first_file = read_file("mine.json")
    expect run_command(keep_command) == report_of(fixed_crossing, "A: the color #0072b2 (kept)")
    expect read_file("mine.json") == first_file
  })
}

test "a problem that an old color or pattern fixes gets nothing more" {
  with_servers(table: two_rows, () => {
    (colors, patterns, line) =
      each((`"B":"#5500aa"`, "", "B: the color #5500aa"), ("", `"B":"dots"`, "B: the pattern dots"))
    set_old_file(colors: colors, patterns: patterns)
    set_charts([Sketch {}])
    expect run_command(keep_command) == report_of(fixed_crossing, "{line} (kept)")
    expect_saved(colors, patterns)
  })
}

test "the other problems get help around what's kept" {
  with_servers(table: two_rows, () => {
    set_old_file(colors: `"B":"#0072b2"`)
    style = `{"palette": ["#d62728", "#2ca02c", "#ff7f0e", "#bcbd22"]}`
    data = series([("A", "1, 3"), ("B", "3, 1"), ("C", "5, 7"), ("D", "7, 5")])
    set_charts([Sketch { style, data }])
    run = run_command(keep_command)
    expect run.exit_code == 0 and run.stdout.count("Fixed.") == 2
    expect run.stdout.ends_with(
      "Replacements\n- B: the color #0072b2 (kept)\n- C: the color #56b4e9\n"
    )
    expect_saved(colors: `"B":"#0072b2","C":"#56b4e9"`)
  })
}

// ## Colors that have to go

test "an old color is dropped if it's now locked, or would paint an invisible series" {
  with_servers(table: two_rows, () => {
    set_old_file(colors: `"A":"#5500aa"`)
    style = each(`{"locked": ["A"]}`, `{"colors": {"A": "transparent"}}`)
    set_charts([Sketch {}, Sketch { id: "w", style }])
    expect run_command(keep_command).stdout
      .ends_with("Replacements\n- B: the color #0072b2\n\nDropped\n- A: the color #5500aa\n")
    expect_saved(colors: `"B":"#0072b2"`)
  })
}

test "an old color is dropped if it would give her a new pair to confuse" {
  with_servers(table: two_rows, () => {
    (style, color, options) = each(
      (`{"palette": ["#d62728", "#1f77b4"]}`, "#2ca02c", ""),
      (`{"palette": ["#9467bd", "black"]}`, "#0072b2", " --vision protan"),
      (`{"palette": ["gold", "black"], "background": "#9467bd"}`, "#0072b2", " --vision protan"),
    )
    set_old_file(colors: `"B":"` + color + `"`)
    set_charts([Sketch { style }])
    report = "Checked 1 chart, and found 0 problems.\n\nDropped\n- B: the color {color}\n"
    expect run_command("{keep_command}{options}") == CommandResult { stdout: report }
    expect_saved()
  })
}

// ## Colors that room is made for

test "an old color stays if the one series in its way can have another" {
  with_servers(table: two_rows, () => {
    set_old_file(colors: `"B":"#0072b2"`)
    set_charts([
      Sketch { data: each(crosses("A", "B"), crosses("B", "A")) },
      Sketch { id: "e", style: `{"palette": ["#1f77b4", "#d62728"]}`, data: apart },
    ])
    expect replacements_reported() == "- B: the color #0072b2 (kept)\n- A: the color #e69f00\n"
    expect_saved(colors: `"B":"#0072b2","A":"#e69f00"`)
  })
}

test "an old color stays, though that leaves another series with only a pattern" {
  with_servers(table: two_rows, () => {
    set_old_file(colors: `"B":"#0072b2"`)
    set_charts([
      Sketch { data: crosses("A", "C") },
      Sketch { id: "e", style: `{"locked": ["E"]}`, data: crosses("D", "E") },
      Sketch {
        id: "f",
        style: `{"palette": ["#1f77b4", "#d62728", "#000000"]}`,
        data: series([("A", "1, 1"), ("B", "3, 3"), ("D", "5, 5")]),
      },
    ])
    ending = """
      Replacements
      - B: the color #0072b2 (kept)
      - A: the color #e69f00
      - D: the pattern stripes

      """
    run = run_command("{keep_command} --color #0072b2 --color #e69f00")
    expect run.exit_code == 0 and run.stdout.ends_with(ending)
  })
}

test "of two old colors that clash, the later gives way though its own color is in the way too" {
  with_servers(table: two_rows, () => {
    set_old_file(colors: `"A":"#0072b2","B":"#0072b2"`)
    set_charts([
      Sketch { data: crosses("A", "C") },
      Sketch { id: "e", data: crosses("B", "D") },
      Sketch { id: "f", style: `{"palette": ["#9467bd", "#1f77b4"]}`, data: apart },
    ])
    ending = """
      - A: the color #0072b2 (kept)
      - B: the color #e69f00

      Dropped
      - B: the color #0072b2

      """
    expect replacements_reported() == ending
    expect_saved(colors: `"A":"#0072b2","B":"#e69f00"`)
  })
}

test "two old colors that fit only together outlast a third that has to go" {
  with_servers(table: two_rows, () => {
    style = `{"palette": ["#d62728", "#1f77b4", "#000000"], "locked": ["C"]}`
    set_old_file(colors: `"C":"#d62728","A":"#1f77b4","B":"#d62728"`)
    set_charts([Sketch { style, data: series([("A", "1, 1"), ("B", "3, 3"), ("C", "5, 5")]) }])
    report = """
      Checked 1 chart, and found 0 problems.

      Replacements
      - A: the color #1f77b4 (kept)
      - B: the color #d62728 (kept)

      Dropped
      - C: the color #d62728

      """
    expect run_command(keep_command) == CommandResult { stdout: report }
    expect_saved(colors: `"A":"#1f77b4","B":"#d62728"`)
  })
}

// ## Patterns

test "of two series that share an old pattern, the one that's later in the file changes" {
  with_servers(table: two_rows, () => {
    (earlier, later) = each(("A", "B"), ("B", "A"))
    set_old_file(patterns: "\"{earlier}\":\"stripes\",\"{later}\":\"stripes\"")
    Peers.set_page("charts dashboards", `{"dashboards": ["d", "e"]}`)
    for (id, data) in [("d", crosses("A", "B")), ("e", crosses("B", "C"))] {
      style = with_member(red_and_green, `"locked": ["A", "B", "C"]`)
      chart = with_member(publish(Sketch { id, style, data }), `"labels_all": true`)
      Peers.set_page("charts dashboards/{id}", "\{\"charts\": [{chart}]}")
    }

    ending = """
      - {earlier}: the pattern stripes (kept)
      - {later}: the pattern dots

      Dropped
      - {later}: the pattern stripes

      """
    expect replacements_reported() == ending
    expect_saved(patterns: "\"{earlier}\":\"stripes\",\"{later}\":\"dots\"")
  })
}

test "a replacement that changes is listed as new, and as dropped" {
  with_servers(table: two_rows, () => {
    set_old_file(patterns: `"A":"dots","B":"dots"`)
    set_charts([Sketch { style: `{"locked": ["A", "B"]}` }])
    ending = """
      Replacements
      - A: the pattern dots (kept)
      - B: the pattern stripes

      Dropped
      - B: the pattern dots

      """
    expect run_command(keep_command).stdout.ends_with(ending)
    expect_saved(patterns: `"A":"dots","B":"stripes"`)
  })
}
