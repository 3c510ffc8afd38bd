// Two categories are rivals if they have a problem with each other that has to be dealt with.
import ./problems { Problem }

// `by_category` has each one's rivals, in the order that the problems name them.
pub type Rivals { pub readonly by_category: Map<Text, List<Str>> }

// `is_included` says which of the problems count. A rival is listed once for each of them.
pub fn Rivals.new(problems: [Problem], is_included: [Bool]) -> Rivals {
  from problems
  require is_included.size == problems.size
  claim result.are_from(problems, is_included) and result.are_mutual()

  var rivals = Rivals { by_category: Map() }
  for at, problem in problems {
    invariant rivals.are_mutual()
    invariant every one: Text {
      every other: Text {
        rivals.has_pair(one, other)
          == any done in 0..at { is_included[done] and problems[done].is_between(one, other) }
      }
    }

    if not is_included[at] { continue }
    rivals.by_category.get_or_insert(problem.first.category, []).push(problem.second.category)
    rivals.by_category.get_or_insert(problem.second.category, []).push(problem.first.category)
  }

  rivals
}

// Lists each rival only once, for a caller that doesn't care how many problems a pair has.
pub fn Rivals.remove_repeats(edit self) {
  claim every one: Text {
    every other: Text { @has_pair(one, other) == (old self).has_pair(one, other) }
  }

  for _, edit others in @by_category { others = Set.of(others).keys() }
}

pub fn Rivals.against(self, category: Str) -> [Str] {
  from self

  @by_category.get(category) else []
}

// ## The terms that claims use

pub spec fn Rivals.listed_for(self, category: Text) -> [Str] { @by_category.get(category) else [] }

pub spec fn Rivals.has_pair(self, one: Text, other: Text) -> Bool { @listed_for(one).has(other) }

pub spec fn Rivals.are_from(self, problems: [Problem], is_included: [Bool]) -> Bool {
  is_included.size == problems.size and every one: Text {
    every other: Text {
      @has_pair(one, other)
        == any at, problem in problems { is_included[at] and problem.is_between(one, other) }
    }
  }
}

// Whether each of two rivals lists the other equally often.
pub spec fn Rivals.are_mutual(self) -> Bool {
  every one: Text {
    every other: Text {
      @listed_for(one).count_of(other) == @listed_for(other).count_of(one)
    }
  }
}
