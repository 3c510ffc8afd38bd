// Tables, options and settings that are refused.
import server/scenarios {
  CommandResult, Peers, checkpoint, peer_address, run_command, write_file, read_file,
}
import ../main { command, one_row, with_servers, with_settings, without_servers }
import ./fake_servers { good_day }

with scenarios
with Peers = good_day()

test "bad input is refused before any call" {
  with_servers(() => {
    write_file("typo.csv", "color,confused_with\nred,gren\n")
    since = checkpoint()
    run = run_command(
      each(
        command.replace("table", "typo"),
        command.replace("table", "missing"),
        "{command} --color gren",
        "{command} --tolerance 101",
        "{command} --timeout 0s",
        "{command} --time-limit -1s",
        "{command} --vision deuteranope",
        "{command} --vision deutan:0",
        "{command} --vision deutan:101",
        "DATA_URL=nowhere {command}",
        "table.csv --out ./table.csv",
      )
    )
    expect run.exit_code == 2 and run.stdout == "" and since.outgoing_calls("GET").is_empty()
  })
}

test "a table with no rows is refused, and her overrides are kept" {
  with_servers(() => {
    write_file("mine.json", "old")
    (rows, options) = each(("\n", ""), ("\n\n\n", " --time-limit 90s"), ("", ""), ("\r\n\r\n", ""))
    write_file("table.csv", "color,confused_with{rows}")
    since = checkpoint()

    // As with any bad table, that comes before the servers' addresses are looked at.
    expect run_command("{each("", "DATA_URL=nowhere ")}{command}{options}")
      == CommandResult { exit_code: 2, stderr: "readable-charts: the table has no rows\n" }
    expect read_file("mine.json") == "old" and since.outgoing_calls("GET").is_empty()
  })
}

test "without a table, she's told of --vision" {
  with_servers(() => {
    since = checkpoint()
    run = run_command("--out mine.json")
    expect run.exit_code == 2 and run.stdout == "" and run.stderr.contains("--vision")
    expect since.outgoing_calls("GET").is_empty()
  })
}

test "a table that can't be read, or would be overwritten, is refused even with a kind" {
  with_servers(() => {
    write_file("bad.csv", each("color,confused_with\nred,gren\n", "red,green\n", ""))
    start =
      each("bad.csv --out mine.json", "missing.csv --out mine.json", "table.csv --out table.csv")
    run = run_command("{start} --vision deutan")
    expect run.exit_code == 2 and run.stdout == "" and run.stderr.contains("the table")
    expect read_file("mine.json") is none and read_file("table.csv") == one_row
  })
}

test "the table isn't overwritten, however --out spells it" {
  without_servers(() => {
    write_file("t.csv", one_row)
    run = run_command("t.csv --out ./t.csv")
    expect run.exit_code == 2 and run.stdout == "" and run.stderr.contains("overwrite")
  })
}

test "a kind can't be named twice, even with another strength" {
  with_servers(() => {
    between = each("", "--vision protan ")
    run = run_command(
      "--out o.json --vision deutan {between}--vision {each("deutan", "deutan:80")}"
    )
    expect run.exit_code == 2 and run.stdout == "" and run.stderr.contains("twice")
  })
}

test "a time limit needs a unit, and has to be more than zero" {
  with_servers(() => {
    (limit, complaint) = each(("0s", "zero"), ("90", "length"))
    run = run_command("{command} --time-limit {limit}")
    expect run.exit_code == 2 and run.stdout == "" and run.stderr.contains(complaint)
  })
}

test "without --compare, --out is still needed" {
  with_servers(() => {
    expect run_command(each("table.csv", "missing.csv", "--vision deutan"))
      == CommandResult { exit_code: 2, stderr: "readable-charts: --out is needed (see --help)\n" }
  })
}

test "each server's address is required" {
  (given, missing) = each(("CHARTS_URL", "DATA_URL"), ("DATA_URL", "CHARTS_URL"))
  settings: [Str] = ["{given}={peer_address("charts")}"]
  with_settings(settings, () => {
    run = run_command(command)
    expect run.exit_code == 2 and run.stderr.contains("{missing} isn't set")
  })
}
