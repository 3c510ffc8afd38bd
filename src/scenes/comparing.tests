// Runs with --compare.
import server/scenarios { CommandResult, Peers, checkpoint, run_command, write_file, read_file }
import ../main { one_row, with_servers, without_servers }
import ./fake_servers { good_day }

with scenarios
with Peers = good_day()

const three_colors = "--compare #d62728 --compare #2ca02c --compare #ff7f0e"

test "each color is compared with each later one" {
  without_servers(() => {
    lines = """
      #d62728 and #2ca02c: confused (deutan)
      #d62728 and #ff7f0e: distinct
      #2ca02c and #ff7f0e: confused (protan)

      """
    expect run_command("--vision deutan --vision protan {three_colors}")
      == CommandResult { stdout: lines }
  })
}

test "a comparison goes by each kind's strength" {
  without_servers(() => {
    write_file("t.csv", "color,confused_with\n")
    lines = """
      #d62728 and #2ca02c: distinct
      #d62728 and #ff7f0e: distinct
      #2ca02c and #ff7f0e: confused (protan:90)

      """
    expect run_command("t.csv --vision deutan:80 --vision protan:90 --vision tritan {three_colors}")
      == CommandResult { stdout: lines }
  })
}

test "a comparison takes the colors as solid, and gives every reason in order" {
  without_servers(() => {
    write_file("t.csv", "color,confused_with\ngreen,red\n")
    options = "t.csv --tolerance 9 --vision tritan --vision protan"
    lines = """
      #ff0000 and #008000: confused (table, protan)
      #ff0000 and #fe0000: confused (near, tritan, protan)
      #008000 and #fe0000: confused (table, protan)

      """
    expect run_command("{options} --compare red --compare green --compare #FE000080")
      == CommandResult { stdout: lines }

    write_file("t.csv", "color,confused_with\nblack,black\n")
    expect run_command("t.csv --vision tritan:5 --compare black --compare transparent").stdout
      == "#000000 and #000000: confused (near, table, tritan:5)\n"
  })
}

test "the table's rows don't chain" {
  without_servers(() => {
    write_file("t.csv", "color,confused_with\n#d62728,#8c564b\n#8c564b,#2ca02c\n")
    lines = """
      #2ca02c and #8c564b: confused (table)
      #2ca02c and #d62728: distinct
      #8c564b and #d62728: confused (table)

      """
    expect run_command("t.csv --tolerance 0 --compare #2ca02c --compare #8c564b --compare #d62728")
      == CommandResult { stdout: lines }
  })
}

test "a row covers a near shade, and a color that's given twice is paired with itself" {
  without_servers(() => {
    write_file("t.csv", one_row)
    lines = """
      #d02a2a and #2ca02c: confused (table)
      #d02a2a and #2ca02c: confused (table)
      #2ca02c and #2ca02c: confused (near)

      """
    expect run_command("t.csv --compare #d02a2a --compare #2ca02c --compare #2CA02C")
      == CommandResult { stdout: lines }
  })
}

test "a comparison has no background, so white is a color like any other" {
  without_servers(() => {
    write_file("t.csv", one_row)
    lines = """
      #ffffff and #fefefe: confused (near)
      #ffffff and #000000: distinct
      #fefefe and #000000: distinct

      """
    expect run_command("t.csv --compare white --compare #fefefe --compare black")
      == CommandResult { stdout: lines }
  })
}

test "a comparison needs two colors, and a row or a kind" {
  without_servers(() => {
    write_file("t.csv", "color,confused_with\n")
    (options, complaint) = each(
      ("--compare red --compare green", "--vision"),
      ("t.csv --compare red --compare green", "no rows"),
      ("missing.csv --vision deutan --compare red --compare green", "can't read the table"),
      ("--vision deutan --compare red", "two colors"),
      ("--vision deutan --compare red --out o.json", "two colors"),
      ("t.csv --compare red --out o.json", "two colors"),
      ("--vision deutan --compare red --compare gren", "CSS color"),
    )
    run = run_command(options)
    expect run.exit_code == 2 and run.stdout == "" and run.stderr.contains(complaint)
  })
}

test "a comparison asks no server and writes no file, even with --out" {
  with_servers(() => {
    since = checkpoint()
    out = each("", " --out mine.json", " --out table.csv")
    expect run_command("table.csv --compare #d62728 --compare #2ca02c{out}")
      == CommandResult { stdout: "#d62728 and #2ca02c: confused (table)\n" }
    expect since.outgoing_calls("GET").is_empty()
    expect read_file("mine.json") is none and read_file("table.csv") == one_row
  })
}

test "a comparison ignores --keep" {
  without_servers(() => {
    write_file("t.csv", one_row)
    write_file("o.json", "not JSON")
    expect run_command("t.csv --out o.json --keep --compare #d62728 --compare #2ca02c")
      == CommandResult { stdout: "#d62728 and #2ca02c: confused (table)\n" }
  })
}
