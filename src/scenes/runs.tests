// Helpers that run the tool, and look at what it printed and saved.
import json
import server/scenarios { CommandResult, Peers, run_command, write_file, read_file }
import ../main { command }
import ./fake_servers { Sketch, good_day, red_and_green, set_charts, with_member }

with scenarios
with Peers = good_day()

// ## The report

pub const full_report = """
  Checked 3 charts, and found 3 problems.

  Problems, worst first
  1. Sales > Revenue: EMEA (#d62728) and APAC (#2ca02c) cross or meet in 2 places. Fixed.
  2. Sales > Share: APAC (#d62728) and EMEA (#2ca02c) touch in 1 place. Fixed.
  3. Operations > Requests: Errors (#d62728) and Served (#2ca02c) are named only in the legend. Fixed.

  Replacements
  - EMEA: the color #e69f00
  - Served: the color #0072b2

  """

// The whole report on one chart in which only A and B are confused.
pub fn report_of(problem: Str, replacement: Str) -> CommandResult {
  CommandResult {
    stdout: "Checked 1 chart, and found 1 problem.\n\n"
      + "Problems, worst first\n1. d > c: {problem}\n\nReplacements\n- {replacement}\n",
  }
}

// The report on just this chart, on a dashboard with this background.
pub fn report_on(chart: Sketch, options: Str = "", behind: Str = "white") -> Text {
  set_charts([chart], with_member(red_and_green, "\"background\": \"{behind}\""))
  run_command("{command} {options}".trim()).stdout
}

// ## The override file

pub fn replacements_json(colors: Str = "", patterns: Str = "", labels: Str = "") -> Text {
  `{"colors":{` + colors + `},"patterns":{` + patterns + `},"labels":[` + labels + "]}"
}

// Writes the file that an earlier run left.
pub fn set_old_file(colors: Str = "", patterns: Str = "", labels: Str = "") {
  write_file("mine.json", replacements_json(colors, patterns, labels))
}

pub fn saved() -> json.Doc {
  json.parse(read_file("mine.json") else panic("the overrides were saved"))
}

pub fn saved_titles(list: Str) -> List<Text> {
  saved().at(list).items().map(item => item.at("title").text())
}

pub fn expect_saved(colors: Str = "", patterns: Str = "", labels: Str = "") {
  expect saved().at("colors").json() == "\{{colors}}"
  expect saved().at("patterns").json() == "\{{patterns}}"
  expect saved().at("labels").json() == "[{labels}]"
}

pub fn expect_every_chart_accounted_for() {
  checked = saved_titles("applies_to")
  unchecked = saved_titles("unchecked")
  for (dashboard, title) in [
    ("sales", "Sales > Share"),
    ("sales", "Sales > Revenue"),
    ("ops", "Operations > Requests"),
  ] {
    expect checked.has(title) != (unchecked.has(title) or unchecked.has(dashboard))
  }
}

// ## Time

pub type Seconds = Int where 0 <= it <= 3

// What a run may take beyond its time limit, to start and to save its file.
pub const overhead = 100ms

pub fn timed_run(options: Str) -> (CommandResult, Duration) {
  started = Clock.monotonic()
  run = run_command("{command} {options}".trim())
  (run, Clock.monotonic() - started)
}
