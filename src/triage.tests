import ./problems { Problem }
import ./samples { analyst, chart_of, rows_of }

// Reads problems written as "AB BC".
fn problems_of(pairs: Str) -> List<Problem> {
  pairs.words().list().flat_map(pair => {
    problems.find(chart_of("{pair[..1]}:red {pair[1..]}:green"), rows_of("1 | 2"), analyst())
  })
}

// The categories that get settled, in order. `accepts` sees the ones so far, and the one on offer.
fn settled(pairs: Str, accepts: fn(Str, Str) -> Bool) -> Text {
  found = problems_of(pairs)
  var names = "", queue = Queue(Rivals(found, found.map(_ => true)))
  while queue.next() is some(category) {
    if accepts(names, category) {
      names += category
      queue.settle(category)
    } else {
      queue.refuse(category)
    }
  }

  names
}

fn changed(pairs: Str, refused: Str) -> Text {
  settled(pairs, (_, category) => not refused.contains(category))
}

test changed {
  "", ""            => ""
  "AX BX CX", ""    => "X"
  "AX BX CX", "X"   => "ABC"
  "AB BC CD DE", "" => "BD"
  "AB BC BC", ""    => "B"
  "AB", "AB"        => ""
}

test "a refused category is offered again after another has changed" {
  expect settled("AB AB CD", (names, category) => category == "C" or names.contains("C")) == "CA"
}
