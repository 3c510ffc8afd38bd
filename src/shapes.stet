// Works out from a chart's data where two of its series come into contact.

pub type Kind = line | stacked_area | stacked_bar | grouped_bar | pie

// A series' value at each position along the x axis, or none where it has a gap.
pub type Values = List<F64?>

// Which side of the axis a shape is on. A zero or a gap has no shape.
type Side = above | below

// Counts the positions at which two series cross or touch. `rows` has every series in drawing
// order, and they're all the same length.
pub fn contacts(kind: Kind, rows: [Values], first: Size, second: Size) -> Size {
  require first < second < rows.size

  // **Lines that have no contact never change places.**
  claim if kind is :line and result == 0 {
    every x in 1..rows[first].size { not changes_places(rows[first], rows[second], x) }
  }

  // **Neighbors touch** if both have a bar or a layer on the same side of the axis.
  claim if kind is :stacked_area | :stacked_bar | :grouped_bar
      and second == first + 1
      and result == 0 {
    every x in 0..rows[first].size { not are_on_one_side(rows[first], rows[second], x) }
  }

  width = rows[first].size
  match kind {
    :line => count_positions(width, x => lines_meet(rows[first], rows[second], x))
    :stacked_bar => count_positions(width, x => layers_touch(rows, first, second, x, x))
    :stacked_area => count_positions(width, x => {
      layers_touch(rows, first, second, x, x)
        or (x + 1 < width and layers_touch(rows, first, second, x, x + 1))
    })
    :grouped_bar => count_positions(width, x => {
      second == first + 1 and bars_touch(rows[first][x], rows[second][x])
    })
    :pie => if slices_touch(rows, first, second) { 1 } else { 0 }
  }
}

// Whether both lines are drawn from x - 1 to x, and neither stays strictly above the other.
spec fn changes_places(first: [F64?], second: [F64?], x: Int) -> Bool {
  (first.get(x - 1), second.get(x - 1), first.get(x), second.get(x))
      is (some(some(a)), some(some(b)), some(some(next_a)), some(some(next_b)))
    and (a >= b or next_a >= next_b)
    and (b >= a or next_b >= next_a)
}

spec fn are_on_one_side(first: [F64?], second: [F64?], x: Int) -> Bool {
  (first.get(x), second.get(x)) is (some(some(a)), some(some(b)))
    and ((a > 0.0 and b > 0.0) or (a < 0.0 and b < 0.0))
}

fn count_positions(width: Size, is_contact: fn(Size) -> Bool) -> Size {
  claim if result == 0 {
    every x in 0..width { not is_contact(x) }
  }

  var count: Size = 0
  for x in 0..width {
    if is_contact(x) { count += 1 }
  }

  count
}

// Whether two lines meet at x, or cross on their way to the next position.
fn lines_meet(first: [F64?], second: [F64?], x: Size) -> Bool {
  (some(a), some(b)) = (first[x], second[x]) else return false
  if a == b { return true }
  if x + 1 == first.size { return false }
  (some(next_a), some(next_b)) = (first[x + 1], second[x + 1]) else return false
  (a < b and next_a > next_b) or (a > b and next_a < next_b)
}

fn side_of(value: F64?) -> Side? {
  number = try value
  if number > 0.0 { :above } else if number < 0.0 { :below } else { none }
}

fn bars_touch(first: F64?, second: F64?) -> Bool {
  side_of(first) is some(side) and side_of(second) == side
}

// Whether two layers of a stack touch at a position, if `left` and `right` are the same, or else
// between two positions. There a layer shows if it does at either end, since it tapers to the
// other. Positive values stack up from the axis and negative ones down, so the two stacks touch
// there.
fn layers_touch(rows: [Values], first: Size, second: Size, left: Size, right: Size) -> Bool {
  for first_side in Side.all {
    if not shows(rows[first], first_side, left, right) { continue }
    for second_side in Side.all {
      if not shows(rows[second], second_side, left, right) { continue }
      is_parted = if first_side == second_side {
        any_shows(rows[first + 1..second], first_side, left, right)
      } else {
        any_shows(rows[..first], first_side, left, right)
          or any_shows(rows[..second], second_side, left, right)
      }

      if not is_parted { return true }
    }
  }

  false
}

fn shows(values: [F64?], side: Side, left: Size, right: Size) -> Bool {
  side_of(values[left]) == side or side_of(values[right]) == side
}

fn any_shows(rows: [Values], side: Side, left: Size, right: Size) -> Bool {
  rows.any(values => shows(values, side, left, right))
}

// A pie is a ring, so its last slice touches its first.
fn slices_touch(rows: [Values], first: Size, second: Size) -> Bool {
  has_slice(rows[first])
    and has_slice(rows[second])
    and (not rows[first + 1..second].any(has_slice)
      or not (rows[..first].any(has_slice) or rows[second + 1..].any(has_slice)))
}

fn has_slice(values: Values) -> Bool { values.filter_map(value => value).sum() > 0.0 }
