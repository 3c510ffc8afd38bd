// Chooses which categories to change, so that a few changes settle many problems. Finding the very
// fewest is vertex cover, which is too slow, so this is greedy.
import ./rivalries { Rivals }

type Count = Int where it > 0

// Offers the category with the most open problems, until none is left. The caller then settles all
// of that category's problems, or refuses it. A category that was refused is offered again after
// other changes, which may have made room.
pub type Queue {
  pub readonly rivals: Rivals,
  pub readonly settled: Set<Text> = Set(),
  open_problems: Map<Text, Int>,
  refused: Set<Text> = Set(),      // in this round
  has_progressed: Bool = false,    // in this round
  tied: List<(Text, Count)> = [],  // the busiest at the last count, with the next to offer last
}
  claim @rivals.are_mutual()
  claim every category: Text {
    @open_problems.has(category) == @rivals.by_category.has(category)
  }
  claim every category, count in @open_problems {
    count == if @settled.has(category) { 0 } else { count_open(@rivals, @settled, category) }
  }

spec fn count_open(rivals: Rivals, settled: Set<Text>, category: Text) -> Int {
  rivals.listed_for(category).count(rival => not settled.has(rival))
}

// Whether a category was refused, and nothing has been settled since.
pub spec fn Queue.is_stuck(self, category: Text) -> Bool {
  @refused.has(category) and not @has_progressed
}

pub fn Queue.new(take rivals: Rivals) -> Queue {
  proved require rivals.are_mutual()
  claim identical(result.rivals, old rivals)
  claim every category: Text {
    not result.settled.has(category) and not result.is_stuck(category)
  }

  var open_problems = Map<Text, Int>()
  for category, others in rivals.by_category { open_problems[category] = others.size }
  Queue { rivals, open_problems }
}

pub fn Queue.next(edit self) -> Text? {
  claim identical(@rivals, old @rivals) and identical(@settled, old @settled)
  claim every category: Text {
    if @is_stuck(category) { (old self).is_stuck(category) }
  }

  // It offers only a category that has an open problem.
  claim if result is some(category) {
    not @settled.has(category)
      and @rivals.listed_for(category).any(rival => not @settled.has(rival))
  }

  // **It doesn't give up early.** A problem is left open only if both its categories are stuck.
  claim if result is none {
    every one: Text {
      every other: Text {
        if @rivals.has_pair(one, other) {
          @settled.has(one) or @settled.has(other) or @is_stuck(one)
        }
      }
    }
  }

  if @busiest() is some(category) { return category }
  if not @has_progressed { return none }
  @has_progressed = false
  @refused = Set()
  @busiest()
}

pub fn Queue.refuse(edit self, category: Str) {
  claim identical(@rivals, old @rivals) and identical(@settled, old @settled)
  claim every other: Text {
    if @is_stuck(other) { other == category or (old self).is_stuck(other) }
  }

  @refused.add(category)
}

pub fn Queue.settle(edit self, category: Str) {
  proved require @rivals.by_category.has(category) and not @settled.has(category)
  require @rivals.by_category.has(category)  // Tests' calls aren't proved.
  claim identical(@rivals, old @rivals)
  claim every other: Text {
    not @is_stuck(other) and @settled.has(other) == (other == category or (old @settled).has(other))
  }

  @has_progressed = true
  @settled.add(category)
  @open_problems[category] = 0
  for at, rival in @rivals.by_category[category] {
    invariant every name: Text { @open_problems.has(name) == @rivals.by_category.has(name) }
    invariant every name, count in @open_problems {
      count
        == if @settled.has(name) {
          0
        } else {
          count_open(@rivals, old @settled, name)
            - @rivals.by_category[category][..at].count_of(name)
        }
    }

    if not @settled.has(rival) { @open_problems[rival] -= 1 }
  }

  prove every name, _ in @open_problems {
    count_open(@rivals, @settled, name)
      == count_open(@rivals, old @settled, name) - @rivals.listed_for(name).count_of(category)
  } by {
    settling_closes(@rivals.listed_for(name), old @settled, @settled, category)
  }
}

// A tie goes to the category that the problems name first. Counts only fall, so one that was among
// the busiest still is if its own hasn't changed, and there's no need to look at them all again.
fn Queue.busiest(edit self) -> Text? {
  claim if result is some(category) { @open_problems.get(category) is some(count) and count > 0 }
  claim if result is none {
    every category, count in @open_problems { count <= 0 or @refused.has(category) }
  }

  while @tied.pop() is some((category, count)) {
    if @open_problems.get(category) == count { return category }
  }

  @tied = @all_busiest().reversed()
  @tied.pop()?.0
}

fn Queue.all_busiest(self) -> List<(Text, Count)> {
  claim if result.is_empty() {
    every category, count in @open_problems { count <= 0 or @refused.has(category) }
  }

  claim every entry in result { @open_problems.get(entry.0) == entry.1 }

  var busiest = List<(Text, Count)>(), most = 0
  for category, count in @open_problems {
    invariant busiest.is_empty() == (most == 0)

    if count < max(most, 1) or @refused.has(category) { continue }
    if count > most { busiest.clear() }
    most = count
    busiest.push((category, count))
  }

  busiest
}

proof fn settling_closes(rivals: [Str], before: Set<Text>, after: Set<Text>, category: Text) {
  require not before.has(category)
  require every name: Text { after.has(name) == (name == category or before.has(name)) }
  claim rivals.count(rival => not after.has(rival))
    == rivals.count(rival => not before.has(rival)) - rivals.count_of(category)
}
