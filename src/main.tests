// Runs the real main against two fake servers, on a simulated machine. These tests are of a plain
// run, and scenes/ has a file for each other topic.
import json
import server/scenarios { CommandResult, Peers, peer_address, run_command, read_file }
import ./scenes/fake_servers { good_day, series }
import ./scenes/runs { full_report }

with scenarios
with Peers = good_day()

// ## Starting the machine

pub const one_row = "color,confused_with\n#d62728,#2ca02c\n"
pub const two_rows = "{one_row}#ff7f0e,#bcbd22\n"
pub const command = "table.csv --out mine.json"
pub const keep_command = "table.csv --out mine.json --keep"

pub fn with_settings(settings: [Str], table: Str = one_row, scene: fn()) {
  scenarios.run(main, autostart: false, settings: settings, files: [("table.csv", table)], scene)
}

pub fn with_servers(table: Str = one_row, scene: fn()) {
  settings: [Str] = [
    "CHARTS_URL={peer_address("charts")}",
    "CHARTS_TOKEN=charts-placeholder",
    "DATA_URL={peer_address("data")}",
    "DATA_TOKEN=data-placeholder",
  ]
  with_settings(settings, table, scene)
}

// Neither server has an address.
pub fn without_servers(scene: fn()) { scenarios.run(main, autostart: false, scene) }

// ## Tests

test "it ranks the problems, and proposes replacements" {
  with_servers(() => {
    expect run_command(command) == CommandResult { stdout: full_report }
  })
}

test "her own palette is used, and then patterns and labels" {
  with_servers(() => {
    expect run_command("{command} --color #d62728").stdout
      .ends_with("Replacements\n- EMEA: the pattern stripes\n- Errors: a label\n")
  })
}

test "a problem that only labels can help isn't called fixed" {
  with_servers(() => {
    Peers.set_page(
      "data requests",
      series("ABCDEF".char_list().map(c => "{c}").map(name => (name[..], "1"))),
    )
    expect run_command("{command} --color #2ca02c").stdout
      .contains("E (#2ca02c) and F (#2ca02c) cross or meet in 1 place. Not fixed")
  })
}

test "the override file has each replacement once, and says where they apply" {
  with_servers(() => {
    Peers.remove_page("data share&year=2027")
    Peers.set_page("data requests", series([("Errors", "1"), ("Served", "2"), ("Cached", "3")]))
    run = run_command("{command} --color gold")
    expect run.exit_code == 1 and run.stdout.contains("Unchecked\n- Sales > Share: its data is")
    expected = `
      {
        "colors": {"Served": "#ffd700", "EMEA": "#ffd700"},
        "patterns": {},
        "labels": ["Errors"],
        "applies_to": [
          {"dashboard": "sales", "chart": "revenue", "title": "Sales > Revenue"},
          {"dashboard": "ops", "chart": "requests", "title": "Operations > Requests"}
        ],
        "unchecked": [
          {"dashboard": "sales", "chart": "share", "title": "Sales > Share",
           "reason": "its data is unavailable: the peer refused it: 404"}
        ]
      }
      `
    expect read_file("mine.json") == "{json.pretty(expected)}\n"
  })
}

test "a server's text can't add a line to the report, or steer the terminal" {
  with_servers(() => {
    Peers.set_page("data requests", series([("Errors", "1"), (`a\nb\u001b[2J`, "2")]))
    expect run_command(command).stdout.ends_with("- a\u{fffd}b\u{fffd}[2J: the color #0072b2\n")
  })
}
