// Series that are translucent or invisible, and what they're drawn on.
import server/scenarios { CommandResult, Peers, run_command }
import ../main { command, keep_command, two_rows, with_servers }
import ./fake_servers { Sketch, good_day, series, set_charts }
import ./runs { report_on, set_old_file }

with scenarios
with Peers = good_day()

// A chart in this style, whose series A, B and C all meet.
fn tangle(style: Str) -> Sketch {
  Sketch { style, data: series([("A", "1"), ("B", "1"), ("C", "1")]) }
}

// ## Backgrounds

test "a replacement stands out from the background in its chart's style" {
  with_servers(() => {
    set_charts([Sketch { style: `{"background": "#0072b2"}` }])
    run = run_command(command)
    expect run.exit_code == 0 and run.stdout.ends_with("Replacements\n- A: the color #e69f00\n")
  })
}

test "a transparent background shows what's behind it" {
  with_servers(() => {
    style = `{"palette": ["#d62728", "#2ca02c", "gold"], "background": "transparent"}`
    (behind, expected) =
      each(("transparent", "#000000"), ("white", "#000000"), ("black", "#ffffff"))
    expect report_on(tangle(style), "--color white --color black", behind)
      .ends_with("- A: the color {expected}\n")
  })
}

// ## Translucent series

test "a translucent series is judged by how it looks on its background" {
  with_servers(() => {
    style = `{"palette": ["#0000ff80", "#7f7fff", "gold"]}`
    expect report_on(tangle(style)).contains("A (#0000ff80) and B (#7f7fff) cross")
    expect report_on(tangle(style), behind: "black") == "Checked 1 chart, and found 0 problems.\n"
  })
}

test "translucent series are still confused if their solid colors are" {
  with_servers(() => {
    style = `{"palette": ["#d6272880", "#2ca02c80", "gold"]}`
    expect report_on(tangle(style)).contains("found 1 problem.")
  })
}

test "a replacement doesn't look like a translucent series" {
  with_servers(() => {
    style = `{"palette": ["#d62728", "#2ca02c", "rgba(0, 140, 220, 0.65)"]}`
    expect report_on(tangle(style), "--color #56b4e9 --color gold")
      .ends_with("- A: the color #ffd700\n")
  })
}

// ## Invisible series

// A red line crosses a green one, and then A is the base of a waterfall in this style.
fn set_waterfall(style: Str) {
  set_charts([Sketch {}, Sketch { id: "w", style, kind: "stacked_bar" }])
}

test "a transparent series, such as a waterfall's base, isn't made visible" {
  with_servers(() => {
    expect report_on(tangle(`{"palette": ["transparent", "black"]}`))
      == "Checked 1 chart, and found 0 problems.\n"
  })
}

test "a series in its background's color is never a problem, whatever its opacity" {
  with_servers(() => {
    (own, behind) = each(("white", "white"), ("#ffffff80", "white"), ("#fefefe", "#fefefe"))
    expect report_on(tangle("\{\"palette\": [\"{own}\", \"#fdfdfd\"]}"), behind: behind)
      == "Checked 1 chart, and found 0 problems.\n"
  })
}

test "an invisible series isn't painted for the sake of another chart" {
  with_servers(() => {
    report = """
      Checked 2 charts, and found 1 problem.

      Problems, worst first
      1. d > c: A (#d62728) and B (#2ca02c) cross or meet in 1 place. Fixed.

      Replacements
      - B: the color #0072b2

      """
    set_waterfall(`{"colors": {"A": "transparent", "B": "#000000"}}`)
    expect run_command(command) == CommandResult { stdout: report }
  })
}

test "an invisible series can have a pattern, and one that's only faint can have a color" {
  with_servers(() => {
    (colors, expected) = each(
      (`{"A": "transparent", "B": "#12345600"}`, "- A: the pattern stripes\n"),
      (`{"A": "#00000001", "B": "#000000"}`, "- A: the color #0072b2\n"),
    )
    set_waterfall(`{"colors": ` + colors + "}")
    expect run_command(command).stdout.ends_with("Replacements\n{expected}")
  })
}

test "a base in its background's color is invisible, and one that's only near it isn't" {
  with_servers(table: two_rows, () => {
    (base, background, changed) = each(
      ("#ffffff", "null", "B"),
      ("#fffbe6", `"#fffbe6"`, "B"),
      ("#fefefe", "null", "A"),
      ("#ffffff", `"#fffbe6"`, "A"),
    )
    set_waterfall("\{\"palette\": [\"{base}\", \"#000000\"], \"background\": {background}}")
    expect run_command(command).stdout.ends_with("Replacements\n- {changed}: the color #0072b2\n")
  })
}

test "an old color is dropped if it would paint a base in its background's color" {
  with_servers(table: two_rows, () => {
    set_old_file(colors: `"A":"#0072b2"`)
    set_waterfall(`{"palette": ["#ffffff", "#000000"], "background": null}`)
    expect run_command(keep_command).stdout
      .ends_with("Replacements\n- B: the color #0072b2\n\nDropped\n- A: the color #0072b2\n")
  })
}
