import ./samples { analyst, chart_of, rows_of }

fn summary(problems: [Problem]) -> Text {
  problems.map(p => "{p.first.category}{p.second.category} {p.cause.name} {p.contacts}").join(", ")
}

fn found(kind: shapes.Kind, series: Str, rows: Str) -> Text {
  summary(find(chart_of(series, kind), rows_of(rows), analyst()))
}

test found {
  :line, "A:red B:green", "1 3 | 2 2"                        => "AB crossing 1"
  :line, "A:red:labeled B:green:labeled", "1 3 | 2 2"        => "AB crossing 1"
  :line, "A:red B:blue", "1 3 | 2 2"                         => ""
  :line, "A:red B:green", "1 1 | 2 2"                        => "AB legend 0"
  :line, "A:red B:green:labeled", "1 1 | 2 2"                => ""
  :line, "A:blue B:blue", "1 1 | 2 2"                        => "AB legend 0"
  :stacked_bar, "A:red B:green:labeled C:brown", "1 | 1 | 1" => "AB touching 1, BC touching 1"
  :stacked_bar, "A:red:labeled B:blue C:green", "1 | 1 | 1"  => ""
  :pie, "A:red", "1"                                         => ""
}

test "crossings come first, then touching areas, then legends, and more contacts before fewer" {
  var problems = find(chart_of("A:red B:green"), rows_of("1 | 2"), analyst())
    + find(chart_of("C:red D:green", :stacked_bar), rows_of("1 1 1 | 1 1 1"), analyst())
    + find(chart_of("E:red F:green"), rows_of("1 3 | 2 2"), analyst())
    + find(chart_of("G:red H:green"), rows_of("1 3 1 | 2 2 2"), analyst())
    + find(chart_of("I:red J:green"), rows_of("3 1 | 2 2"), analyst())
  rank(edit problems)
  expect summary(problems)
    == "GH crossing 2, EF crossing 1, IJ crossing 1, CD touching 3, AB legend 0"
}
