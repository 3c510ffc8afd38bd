import ./color
import ./samples { analyst, chart_of }

fn limits_of(palette: Str, locked: Str) -> Limits {
  Limits {
    vision: analyst(),
    palette: palette.words().map(name => color.of(name)),
    locked: Set.of(locked.words().map(name => Text(name))),
  }
}

// The problems of charts in which all the lines meet.
fn tangled(charts: [Chart]) -> List<Problem> {
  charts.flat_map(chart => problems.find(chart, chart.series.map(_ => [some(1.0)]), analyst()))
}

fn summary(plan: Plan) -> Text {
  plan.colors.map((category, color) => "{category}={color}").join(" ")
}

// Charts are separated by "|".
fn planned(charts_text: Str, palette: Str, locked: Str = "") -> Text {
  charts = charts_text.split('|').map(text => chart_of(text))
  summary(propose(charts, tangled(charts), limits_of(palette, locked)))
}

test "one change serves every chart" {
  expect planned("A:red X:green | B:brown X:green | X:red C:green", "blue") == "X=#0000ff"
}

test "nothing is changed without a problem" {
  expect planned("A:red B:brown | C:green", "blue") == ""
}

test "a color has to fit even in the charts that had no problem" {
  expect planned("A:red B:green | A:red C:blue", "blue gold", locked: "B") == "A=#ffd700"
}

test "a color has to stand out from the background, and from other new colors" {
  expect planned("A:red B:red C:red", "white blue gold") == "A=#0000ff B=#ffd700"
}

test "a locked category's rival is changed in its place" {
  expect planned("A:red X:green B:brown", "blue gold", locked: "X") == "A=#0000ff B=#ffd700"
}

test "a color that one change frees can be used by another" {
  expect planned(
    "A:red B:green | A:red C:blue | C:gold D:gold F:blue | A:red E:pink",
    "blue pink",
    locked: "B D",
  ) == "C=#ffc0cb A=#0000ff"
}
