// Finds the pairs of series that the analyst would confuse where it matters.
import ./charts { Chart, Place, Series }
import ./shapes { Values }
import ./vision { Vision }

// Why a pair matters, worst first. At a crossing she can follow the wrong line without noticing.
pub type Cause = crossing | touching | legend

// `contacts` is the number of positions at which the two cross or touch.
pub data Problem { place: Place, first: Series, second: Series, cause: Cause, contacts: Size }

// If either series is labeled, she can work out the other from the legend.
fn cause_between(kind: shapes.Kind, first: Series, second: Series, contacts: Size) -> Cause? {
  if contacts > 0 {
    return if kind is :line { :crossing } else { :touching }
  }

  if first.is_labeled or second.is_labeled { none } else { :legend }
}

spec fn is_trouble(chart: Chart, rows: [Values], vision: Vision, first: Int, second: Int) -> Bool {
  0 <= first < second < chart.series.size
    and second < rows.size
    and vision.confuses(chart.series[first].color, chart.series[second].color)
    and (shapes.contacts(chart.kind, rows, first, second) > 0
      or not (chart.series[first].is_labeled or chart.series[second].is_labeled))
}

// Whether the list has each problem between the series at `second` and the first `count` series.
spec fn covers(
  problems: [Problem],
  chart: Chart,
  rows: [Values],
  vision: Vision,
  second: Int,
  count: Int,
) -> Bool {
  every first in 0..count {
    if is_trouble(chart, rows, vision, first, second) {
      any problem in problems {
        problem.first == chart.series[first] and problem.second == chart.series[second]
      }
    }
  }
}

// `rows` has the values of each of the chart's series.
pub fn find(chart: Chart, rows: [Values], vision: Vision) -> List<Problem> {
  require rows.size == chart.series.size

  // **Nothing is missed.**
  claim every j in 0..rows.size { covers(result, chart, rows, vision, j, j) }

  // **No false alarm** about colors that she can tell apart.
  claim every problem in result { vision.confuses(problem.first.color, problem.second.color) }

  var problems = List<Problem>()
  for j, second in chart.series {
    for i, first in chart.series[..j] {
      invariant every done in 0..j { covers(problems, chart, rows, vision, done, done) }
      invariant covers(problems, chart, rows, vision, j, i)

      if not vision.confuses(first.color, second.color) { continue }
      contacts = shapes.contacts(chart.kind, rows, i, j)
      cause = cause_between(chart.kind, first, second, contacts) else continue
      problems.push(Problem { place: chart.place, first, second, cause, contacts })
    }
  }

  problems
}

// Puts the worst first: by cause, and then by the most contacts. Ties keep their order.
pub fn rank(edit problems: List<Problem>) {
  claim is_permutation(problems, old problems)

  problems.sort_by(problem => (Int(problem.cause), -problem.contacts))
}
