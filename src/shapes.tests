import ./samples { rows_of }

fn first_and_last(kind: Kind, text: Str) -> Size {
  rows = rows_of(text)
  contacts(kind, rows, 0, rows.size - 1)
}

test first_and_last {
  :line, "1 2 3 | 4 5 6"                 => 0
  :line, "1 3 1 | 2 2 2"                 => 2
  :line, "1 2 3 | 3 2 1"                 => 1  // They cross at a point, which counts once.
  :line, "1 _ 3 | 2 2 2"                 => 0  // Nothing is drawn across a gap.
  :line, "-1e308 1e308 | 1e308 -1e308"   => 1
  :line, " | "                           => 0
  :stacked_bar, "1 1 1 | 1 0 _ | 1 1 1"  => 2
  :stacked_bar, "1 | -1 | 1"             => 1
  :stacked_bar, "1 | 1 | -1"             => 1  // They touch along the axis.
  :stacked_bar, "1 0 | 0 1"              => 0
  :stacked_area, "1 0 | 0 1"             => 1  // One tapers off under the other.
  :stacked_area, "1 1 | 1 1 | 1 1"       => 0
  :stacked_area, "1 1 1 | 1 0 1 | 1 1 1" => 1
  :grouped_bar, "1 1 0 1 | 1 -1 1 2"     => 2
  :grouped_bar, "1 | 0 | 1"              => 0  // An empty bar leaves a space.
  :pie, "1 | 1 | 1 | 1"                  => 1
  :pie, "0 | 1"                          => 0
}

test "slices touch only if none is drawn between them" {
  expect contacts(:pie, rows_of("1 | 1 | 1 | 1"), 0, 2) == 0
  expect contacts(:pie, rows_of("1 | 0 | 1 | 1"), 0, 2) == 1
  expect contacts(:pie, rows_of("1 | 1 | 1 | _"), 0, 2) == 1
}

// ## A model that draws the stack, and compares the edges of its layers

type Height = Int where -1 <= it <= 2

// Each layer's (bottom, top) edges at one x, from how far it reaches above and below the axis.
fn draw_stack(reaches: [(Int, Int)]) -> List<List<(Int, Int)>> {
  var top = 0, bottom = 0, layers = List<List<(Int, Int)>>()
  for (up, down) in reaches {
    layers.push([(top, top + up), (bottom - down, bottom)].filter(((low, high)) => low < high))
    top += up
    bottom -= down
  }

  layers
}

// Whether two layers share an edge halfway from `left` to `right`, drawn at twice the scale.
fn share_edge(heights: [[Height; 3]], first: Size, second: Size, left: Size, right: Size) -> Bool {
  layers = draw_stack(heights.map(row => {
    (max(row[left], 0) + max(row[right], 0), -min(row[left], 0) - min(row[right], 0))
  }))

  layers[first].any(a => layers[second].any(b => a.1 == b.0 or a.0 == b.1))
}

test "stacks agree with a drawing" (heights: [[Height; 3]; 4]) {
  rows: List<Values> = heights.map(row => row.map(height => some(F64(height))))
  for second in 0..4 {
    for first in 0..second {
      bars = [0, 1, 2].count(x => share_edge(heights, first, second, x, x))
      areas = [0, 1, 2].count(x => {
        share_edge(heights, first, second, x, x)
          or share_edge(heights, first, second, x, min(x + 1, 2))
      })

      expect contacts(:stacked_bar, rows, first, second) == bars
      expect contacts(:stacked_area, rows, first, second) == areas
    }
  }
}

test "unbroken lines are apart only if one is always above" (points: List<(Height, Height)>) {
  rows: List<Values> = [points.map(p => some(F64(p.0))), points.map(p => some(F64(p.1)))]
  are_apart = points.all(p => p.0 < p.1) or points.all(p => p.0 > p.1)
  expect (contacts(:line, rows, 0, 1) == 0) == are_apart
}
