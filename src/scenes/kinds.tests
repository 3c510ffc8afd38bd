// Runs with --vision.
import server/scenarios { CommandResult, Peers, run_command, write_file }
import ../main { command, with_servers }
import ./fake_servers { Sketch, good_day, red_and_green, series, set_charts }
import ./runs { report_of, report_on, saved }

with scenarios
with Peers = good_day()

// ## Problems

test "with a kind, the table can be left out or have no rows" {
  with_servers(() => {
    set_charts([Sketch {}])
    write_file("table.csv", "color,confused_with\n")
    start = each("--out mine.json", command)
    problem = "A (#d62728) and B (#2ca02c) cross or meet in 1 place (predicted for deutan). Fixed."
    expect run_command("{start} --vision protan --vision deutan")
      == report_of(problem, "A: the color #0072b2")
    expect saved().at("colors").json() == `{"A":"#0072b2"}`

    expect run_command("{start} --vision protan")
      == CommandResult { stdout: "Checked 1 chart, and found 0 problems.\n" }
    expect saved().at("colors").json() == `{}`
  })
}

test "a problem that only kinds find names each that does, as she wrote them and in her order" {
  with_servers(() => {
    (kinds, named) = each(
      ("protan tritan deutan:100", "protan, deutan:100"),
      ("deutan protan:90 tritan", "deutan, protan:90"),
      ("deutan:10 protan", "protan"),
    )
    options = kinds.words().map(name => "--vision {name}").join(" ")
    expect report_on(Sketch { style: `{"palette": ["#0072b2", "#7b68c0"]}` }, options).lines()[3]
      == "1. d > c: A (#0072b2) and B (#7b68c0) cross or meet in 1 place (predicted for {named}). Fixed."
  })
}

test "areas that touch and legends can be predicted too" {
  with_servers(() => {
    (kind, trouble) = each(("pie", "touch in 1 place"), ("line", "are named only in the legend"))
    style = `{"palette": ["#ff7f0e", "#2ca02c"]}`
    chart = Sketch { style, kind, data: series([("A", "1"), ("B", "2")]) }
    expect report_on(chart, "--vision protan").lines()[3]
      == "1. d > c: A (#ff7f0e) and B (#2ca02c) {trouble} (predicted for protan). Fixed."
  })
}

test "a problem isn't called predicted if the colors are near, or in her table" {
  with_servers(() => {
    style = each(red_and_green, `{"palette": ["gold", "gold"]}`)
    expect report_on(Sketch { style }, "--vision deutan")
      .lines()[3]
      .ends_with(" cross or meet in 1 place. Fixed.")
  })
}

test "a kind can confuse a translucent series by its blend alone" {
  with_servers(() => {
    set_charts([Sketch { style: `{"palette": ["#d6272880", "#8fbc8f"], "locked": ["A", "B"]}` }])
    problem =
      "A (#d6272880) and B (#8fbc8f) cross or meet in 1 place (predicted for deutan). Fixed."
    expect run_command("--out mine.json --vision deutan")
      == report_of(problem, "A: the pattern stripes")
  })
}

// ## Replacements

test "a replacement has to stand out to her kind too, and by twice the tolerance if it can" {
  with_servers(() => {
    style = `{"palette": ["#d62728", "#2ca02c", "#9467bd"], "locked": ["B", "C"]}`
    set_charts([Sketch { style, data: series([("A", "1, 3"), ("B", "3, 1"), ("C", "9, 9")]) }])
    (options, expected) = each(
      ("", "the color #0072b2"),
      (" --vision protan", "the color #56b4e9"),
      (" --vision protan --color #0072b2 --color #e69f00", "the color #e69f00"),
      (" --vision protan --color #0072b2", "the pattern stripes"),
    )
    expect run_command("{command}{options}")
      == report_of("A (#d62728) and B (#2ca02c) cross or meet in 1 place. Fixed.", "A: {expected}")
  })
}

test "a replacement doesn't look like the background to her kind" {
  with_servers(() => {
    set_charts([Sketch { style: `{"background": "#9467bd"}` }])
    (options, expected) = each(("", "#0072b2"), (" --vision protan", "#56b4e9"))
    expect run_command("{command}{options}").stdout.ends_with("- A: the color {expected}\n")
  })
}
