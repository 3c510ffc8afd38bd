import ./samples { analyst, chart_of, rows_of }

// Reads problems written as "AB BC".
fn problems_of(pairs: Str) -> List<Problem> {
  pairs.words().list().flat_map(pair => {
    problems.find(chart_of("{pair[..1]}:red {pair[1..]}:green"), rows_of("1 | 2"), analyst())
  })
}

fn changed(pairs: Str, refused: Str) -> Text {
  var names = ""
  settle(problems_of(pairs), (category, _) => {
    if refused.contains(category) { return false }
    names += category
    true
  })

  names
}

test changed {
  "", ""            => ""
  "AX BX CX", ""    => "X"
  "AX BX CX", "X"   => "ABC"
  "AB BC CD DE", "" => "BD"
  "AB BC BC", ""    => "B"
  "AB", "AB"        => ""
}

test "a refused category is offered again after another has changed" {
  var names = ""
  settle(problems_of("AB AB CD"), (category, _) => {
    if category != "C" and not names.contains("C") { return false }
    names += category
    true
  })

  expect names == "CA"
}
