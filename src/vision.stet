// Which colors the analyst confuses.
import csv
import ./color { Color, Tolerance }
import ./deficiencies { Deficiency }

// One row of her table.
pub data Confusion { color: Color, confused_with: Color }
Confusion is csv.Csv

// `deficiencies` has the kinds that she named, in her order.
pub data Vision {
  confusions: List<Confusion>,
  tolerance: Tolerance,
  deficiencies: List<Deficiency>,
}

// Whether they have the same table, tolerance and kinds, whatever colors they're prepared for.
pub spec fn Vision.is_same_as(self, other: Vision) -> Bool {
  @confusions == other.confusions
    and @tolerance == other.tolerance
    and @deficiencies.size == other.deficiencies.size
    and every at, deficiency in @deficiencies { deficiency.is_same_as(other.deficiencies[at]) }
}

pub spec fn Vision.agrees_with(self, other: Vision) -> Bool {
  every first: Color {
    every second: Color {
      @sees_alike(first, second) == other.sees_alike(first, second)
    }
  }
}

pub fn parse_table(text: Str) -> List<Confusion> { csv.decode<Confusion>(text, ',') }

// What claims mean by confusion. They can't call `confuses`, which isn't proved not to panic.
pub spec fn Vision.sees_alike(self, first: Color, second: Color) -> Bool {
  first.is_near(second, @tolerance)
    or @has_row_for(first, second)
    or any deficiency in @deficiencies { deficiency.sees_alike(first, second, @tolerance) }
}

// Nobody can tell two nearly equal colors apart.
pub fn Vision.confuses(self, first: Color, second: Color) -> Bool {
  claim result == @sees_alike(first, second)

  first.is_near(second, @tolerance)
    or @has_row_for(first, second)
    or @deficiencies.any(deficiency => deficiency.confuses(first, second, @tolerance))
}

// Why she confuses two colors.
pub type Reason = near | in_table | predicted(Deficiency)

pub Reason is Shown {
  fn text(self) -> Text {
    match self {
      :near => "near"
      :in_table => "table"
      :predicted(deficiency) => deficiency.text()
    }
  }
}

// Every reason that applies, with the kinds last and in her order.
pub fn Vision.reasons(self, first: Color, second: Color) -> List<Reason> {
  claim result.is_empty() == not @sees_alike(first, second)

  var reasons = List<Reason>()
  if first.is_near(second, @tolerance) { reasons.push(:near) }
  if @has_row_for(first, second) { reasons.push(:in_table) }
  for deficiency in @deficiencies {
    if deficiency.confuses(first, second, @tolerance) { reasons.push(:predicted(deficiency)) }
  }

  reasons
}

// A row works in both directions, but rows don't chain: she may confuse red with brown and brown
// with green, and still tell red from green. It's about the real colors, and not how a kind sees
// them.
fn Vision.has_row_for(self, first: Color, second: Color) -> Bool {
  @confusions.any(row => {
    row.covers(first, second, @tolerance) or row.covers(second, first, @tolerance)
  })
}

// Gives the same answers, but sooner for these colors.
pub fn Vision.prepared_for(self, expected: [Color]) -> Vision {
  claim result.is_same_as(self) and result.agrees_with(self)

  Vision {
    ..self,
    deficiencies: @deficiencies.map(deficiency => deficiency.prepared_for(expected)),
  }
}

// The same table and kinds at twice the tolerance, or at the most that there is.
pub fn Vision.with_margin(self) -> Vision { Vision { ..self, tolerance: min(@tolerance * 2, 100) } }

fn Confusion.covers(self, first: Color, second: Color, tolerance: Tolerance) -> Bool {
  first.is_near(@color, tolerance) and second.is_near(@confused_with, tolerance)
}

pub proof fn order_is_ignored(vision: Vision, first: Color, second: Color) {
  claim vision.sees_alike(first, second) == vision.sees_alike(second, first)
}

pub proof fn every_row_counts(vision: Vision) {
  claim every row in vision.confusions { vision.sees_alike(row.color, row.confused_with) }
}

pub proof fn equal_colors_are_confused(vision: Vision, color: Color) {
  claim vision.sees_alike(color, color)
}
