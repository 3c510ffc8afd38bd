// Finds the pairs of series that the analyst would confuse where it matters.
import ./charts { Chart, Place, Series }
import ./shapes { Values }
import ./vision { Vision }

// Why a pair matters, worst first. At a crossing she can follow the wrong line without noticing.
pub type Cause = crossing | touching | legend

// `contacts` is the number of positions at which the two cross or touch.
pub data Problem { place: Place, first: Series, second: Series, cause: Cause, contacts: Size }

pub spec fn Problem.is_between(self, one: Text, other: Text) -> Bool {
  (@first.category == one and @second.category == other)
    or (@first.category == other and @second.category == one)
}

pub spec fn Problem.involves(self, category: Text) -> Bool {
  @first.category == category or @second.category == category
}

// Whether it's between two categories that are drawn together in this chart.
pub spec fn Problem.is_in(self, chart: Chart) -> Bool {
  @first.category != @second.category and chart.series.has(@first) and chart.series.has(@second)
}

// If either series is labeled, she can work out the other from the legend.
fn cause_between(kind: shapes.Kind, first: Series, second: Series, contacts: Size) -> Cause? {
  if contacts > 0 {
    return if kind is :line { :crossing } else { :touching }
  }

  if first.is_labeled or second.is_labeled { none } else { :legend }
}

spec fn is_trouble(chart: Chart, rows: [Values], vision: Vision, first: Int, second: Int) -> Bool {
  0 <= first < second < chart.series.size
    and second < rows.size
    and chart.series[first].color.is_visible()
    and chart.series[second].color.is_visible()
    and vision.sees_alike(chart.series[first].color, chart.series[second].color)
    and (shapes.contacts(chart.kind, rows, first, second) > 0
      or not (chart.series[first].is_labeled or chart.series[second].is_labeled))
}

// Whether a problem says just what's wrong between two of a chart's series.
spec fn describes(
  problem: Problem,
  chart: Chart,
  rows: [Values],
  vision: Vision,
  first: Int,
  second: Int,
) -> Bool {
  is_trouble(chart, rows, vision, first, second)
    and problem.place == chart.place
    and problem.first == chart.series[first]
    and problem.second == chart.series[second]
    and problem.contacts == shapes.contacts(chart.kind, rows, first, second)
    and match problem.cause {
      :crossing => problem.contacts > 0 and chart.kind is :line
      :touching => problem.contacts > 0 and chart.kind is not :line
      :legend => problem.contacts == 0
    }
}

spec fn is_real(problem: Problem, chart: Chart, rows: [Values], vision: Vision) -> Bool {
  any j in 0..rows.size {
    any i in 0..j { describes(problem, chart, rows, vision, i, j) }
  }
}

// Whether the list has each problem between the series at `second` and the first `count` series.
spec fn covers(
  problems: [Problem],
  chart: Chart,
  rows: [Values],
  vision: Vision,
  second: Int,
  count: Int,
) -> Bool {
  every first in 0..count {
    if is_trouble(chart, rows, vision, first, second) {
      any problem in problems { describes(problem, chart, rows, vision, first, second) }
    }
  }
}

// `rows` has the values of each of the chart's series.
pub fn find(chart: Chart, rows: [Values], vision: Vision) -> List<Problem> {
  require rows.size == chart.series.size
  require rows.all(values => values.size == rows[0].size)

  // **Nothing is missed.**
  claim every j in 0..rows.size { covers(result, chart, rows, vision, j, j) }

  // **No false alarm** about colors that she can tell apart.
  claim every problem in result { vision.sees_alike(problem.first.color, problem.second.color) }

  // **Each problem is real,** and has the right place, cause and number of contacts.
  claim every problem in result { is_real(problem, chart, rows, vision) }

  // **No pair is listed twice,** and no category is paired with itself.
  claim if chart.series.all_distinct(series => series.category) {
    result.all_distinct(problem => (problem.first.category, problem.second.category))
      and every problem in result { problem.is_in(chart) }
  }

  prepared = vision.prepared_for(chart.series.map(series => series.color))
  var problems = List<Problem>()
  for j, second in chart.series {
    for i, first in chart.series[..j] {
      invariant every done in 0..j { covers(problems, chart, rows, vision, done, done) }
      invariant covers(problems, chart, rows, vision, j, i)
      invariant every problem in problems {
        any b in 0..=j {
          any a in 0..b {
            (b < j or a < i) and describes(problem, chart, rows, vision, a, b)
          }
        }
      }

      invariant if chart.series.all_distinct(series => series.category) {
        problems.all_distinct(problem => (problem.first.category, problem.second.category))
      }

      // An invisible series only takes up room, and a new color would turn it into data.
      if not (first.color.is_visible() and second.color.is_visible()) { continue }
      if not prepared.confuses(first.color, second.color) { continue }
      contacts = shapes.contacts(chart.kind, rows, i, j)
      cause = cause_between(chart.kind, first, second, contacts) else continue
      problems.push(Problem { place: chart.place, first, second, cause, contacts })
    }
  }

  problems
}

// **Naming a kind never takes a problem off her list.**
pub proof fn kinds_only_add(chart: Chart, rows: [Values], fewer: Vision, more: Vision) {
  require rows.size == chart.series.size and rows.all(values => values.size == rows[0].size)
  require more.confusions == fewer.confusions and more.tolerance == fewer.tolerance
  require every named in fewer.deficiencies {
    any kept in more.deficiencies { kept.is_same_as(named) }
  }

  require find(chart, rows, fewer) returns _ and find(chart, rows, more) returns _
  claim every problem in find(chart, rows, fewer) { find(chart, rows, more).has(problem) } by {
    stays_listed(problem, find(chart, rows, more), chart, rows, fewer, more)
  }
}

proof fn stays_listed(
  problem: Problem,
  after: [Problem],
  chart: Chart,
  rows: [Values],
  fewer: Vision,
  more: Vision,
) {
  require is_real(problem, chart, rows, fewer)
  require more.sees_alike(problem.first.color, problem.second.color)
  require every j in 0..rows.size { covers(after, chart, rows, more, j, j) }
  claim after.has(problem)
}

spec fn is_worse(problem: Problem, other: Problem) -> Bool {
  if problem.cause == other.cause {
    problem.contacts > other.contacts
  } else {
    problem.cause is :crossing or other.cause is :legend
  }
}

pub spec fn is_ranked(problems: [Problem]) -> Bool {
  every j in 0..problems.size {
    every i in 0..j { not is_worse(problems[j], problems[i]) }
  }
}

// Puts the worst first: by cause, and then by the most contacts. Ties keep their order.
pub fn rank(edit problems: List<Problem>) {
  claim is_permutation(problems, old problems)
  claim is_ranked(problems)

  problems.sort_by(problem => (Int(problem.cause), -problem.contacts))
}
