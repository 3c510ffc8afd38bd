// Chooses the colors on every run. A first run is one with no old colors to start from. Old and new
// colors are judged together, since one may fit only because another category has been recolored.
part reclaiming

import ./charts { Chart }
import ./color { Color }
import ./fitting { Canvas, can_all_stay, could_recolor, has_to_change, is_allowed, stands_out }
import ./seniority { keeps_earlier, kept_first, outranks }
import ./plans { Colors, Limits, Plan, colors_are_alike, is_fixed, tells_apart }
import ./problems { Problem }
import ./rivalries { Rivals }
import ./triage
import ./vision { Vision }

// What stays the same while the colors are chosen. Each of its steps edits only the colors.
type Painter { canvas: Canvas, problems: [Problem], previous: read Plan }

// Every old color starts in place, so a problem that it fixes gets no new one. If any goes or comes
// back, the new colors are chosen again. After the first round, a kept color goes only to make way
// for an earlier one, and each round but the last brings one back, so this ends.
pub fn choose_colors(
  charts: [Chart],
  problems: [Problem],
  limits: Limits,
  previous: Plan,
) -> Colors {
  claim can_all_stay(result, charts, limits)
  claim are_kept_or_offered(result, problems, limits, previous)
  claim every problem in problems {
    tells_apart(previous, problem)
      or not colors_are_alike(result, problem, limits.vision)
      or result.has(problem.first.category)
      or result.has(problem.second.category)
      or is_out_of_colors(result, problem, charts, limits)
  }

  claim no_group_fits_back(result, previous.colors, charts, limits)
  claim no_move_keeps_more(result, charts, problems, limits, previous)
  claim if can_all_stay(previous.colors, charts, limits) {
    only_adds_to(previous, result, problems, limits.vision)
  }

  claim if can_all_stay(previous.colors, charts, limits)
      and needs_no_color(previous, charts, problems, limits) {
    identical(result, previous.colors)
  }

  painter = Painter { canvas: Canvas(charts, limits), problems, previous }
  var colors = copy previous.colors
  loop {
    invariant are_kept_or_offered(colors, problems, limits, previous)
    invariant if can_all_stay(previous.colors, charts, limits) {
      identical(colors, previous.colors)
    }

    missing = previous.colors.filter((category, color) => colors.get(category) != color)
    painter.add_new_colors(edit colors)
    spec helped = colors
    prove are_kept_or_offered(colors, problems, limits, previous)
    has_dropped = painter.drop_misfits(edit colors)
    prove are_kept_or_offered(colors, problems, limits, previous)
    painter.restore_alone(edit colors)

    // An old color may also have come back by being chosen as a new one.
    has_regained = missing.any((category, color) => colors.get(category) == color)
    if not has_dropped and not has_regained {
      prove identical(colors, helped)
      colors = painter.with_room_made(colors) else return colors
    }

    painter.take_back_new_colors(edit colors)
    prove are_kept_or_offered(colors, problems, limits, previous)
    colors = kept_first(colors, previous.colors)
  }
}

// Helps with the problems that are open. A category that has a color already keeps it.
fn Painter.add_new_colors(self, edit colors: Colors) {
  spec charts = @canvas.charts
  spec limits = @canvas.limits

  claim has_all(colors, old colors)
  claim every chart in charts {
    if stands_out(old colors, chart, limits.vision) { stands_out(colors, chart, limits.vision) }
  }

  claim @has_added_only_help(old colors, colors)
  claim every problem in @problems {
    not @is_open(old colors, problem)
      or colors.has(problem.first.category)
      or colors.has(problem.second.category)
      or is_out_of_colors(colors, problem, charts, limits)
  }

  claim if @is_out_of_help(old colors) { identical(colors, old colors) }

  is_open = @problems.map(problem => {
    plans.leaves_alike(colors, problem, @canvas.limits.vision)
      and not @previous.solves_without_colors(problem)
  })

  prove every at, problem in @problems { is_open[at] == @is_open(colors, problem) }
  var queue = triage.Queue(Rivals(@problems, is_open))
  while queue.next() is some(category) {
    // Whichever category triage offers, and in whatever order, these still hold.
    invariant has_all(colors, old colors) and @has_added_only_help(old colors, colors)
    invariant every chart in charts {
      if stands_out(old colors, chart, limits.vision) { stands_out(colors, chart, limits.vision) }
    }

    invariant if @is_out_of_help(old colors) { identical(colors, old colors) }
    invariant every name in queue.settled { colors.has(name) }
    invariant every name: Text {
      if queue.is_stuck(name) {
        colors.has(name) or not could_recolor(colors, name, charts, limits)
      }
    }

    prove any problem in @problems {
      problem.involves(category) and @is_open(old colors, problem)
    } by {
      prove any rival: Text { queue.rivals.has_pair(category, rival) }
    }

    if not colors.has(category) and @recolor(edit colors, category) {
      queue.settle(category)
    } else {
      queue.refuse(category)
    }
  }
}

// Returns false if the category is locked, or the palette has no color for it.
fn Painter.recolor(self, edit colors: Colors, category: Str) -> Bool {
  spec charts = @canvas.charts
  spec limits = @canvas.limits

  claim every name, _ in colors { (old colors).has(name) or not limits.locked.has(name) }
  claim every chart in charts {
    if stands_out(old colors, chart, limits.vision) { stands_out(colors, chart, limits.vision) }
  }

  claim result == could_recolor(old colors, category, charts, limits)
  claim if result {
    colors.get(category) is some(new) and limits.palette.has(new)
  } else {
    identical(colors, old colors)
  }

  claim every other: Text {
    other == category or colors.get(other) == (old colors).get(other)
  }

  color = @canvas.best_color(colors, category) else return false

  // Confusion works both ways, so the other colors still stand out from this one.
  prove every other: Color {
    limits.vision.sees_alike(other, color) == limits.vision.sees_alike(color, other)
  }

  colors[category] = color
  true
}

// Removes the colors that can't stay, and returns whether there were any. It starts with the
// latest, so that of two that clash, she keeps the one that she has had for longer.
fn Painter.drop_misfits(self, edit colors: Colors) -> Bool {
  claim has_all(old colors, colors)
  claim result != can_all_stay(old colors, @canvas.charts, @canvas.limits)
  claim result or identical(colors, old colors)

  // A category that loses its color shows its own again, which may be in another's way.
  var has_dropped = false
  loop {
    invariant has_dropped or identical(colors, old colors)

    categories = colors.keys()
    for at, category in reverse categories {
      invariant colors.size <= categories.size
      invariant if has_dropped or colors.size < categories.size {
        not can_all_stay(old colors, @canvas.charts, @canvas.limits)
      } else {
        identical(colors, old colors) and every done in categories[at..] {
          is_allowed(colors, done, colors[done], @canvas.charts, @canvas.limits)
        }
      }

      if not @canvas.allows(colors, category, colors[category]) { colors.swap_remove(category) }
    }

    if colors.size == categories.size { return has_dropped }
    has_dropped = true
  }
}

// Removes the new colors that no other color depends on.
fn Painter.take_back_new_colors(self, edit colors: Colors) {
  claim has_all(old colors, colors)
  claim every category, color in @previous.colors {
    if (old colors).get(category) == color { colors.get(category) == color }
  }

  loop {
    count = colors.size
    for category in reverse colors.keys() {
      is_kept = colors.get(category) == @previous.colors.get(category)
      if not is_kept and not @canvas.makes_room(colors, category) { colors.swap_remove(category) }
    }

    if colors.size == count { return }
  }
}

// ## The terms that claims use

pub spec fn needs_no_color(
  plan: Plan,
  charts: [Chart],
  problems: [Problem],
  limits: Limits,
) -> Bool {
  every problem in problems {
    is_fixed(plan, problem, limits.vision) or is_out_of_colors(plan.colors, problem, charts, limits)
  }
}

pub spec fn is_out_of_colors(
  colors: Colors,
  problem: Problem,
  charts: [Chart],
  limits: Limits,
) -> Bool {
  not could_recolor(colors, problem.first.category, charts, limits)
    and not could_recolor(colors, problem.second.category, charts, limits)
}

pub spec fn are_kept_or_offered(
  colors: Colors,
  problems: [Problem],
  limits: Limits,
  previous: Plan,
) -> Bool {
  every category, color in colors {
    previous.colors.get(category) == color
      or (limits.palette.has(color) and any problem in problems {
        problem.involves(category) and not tells_apart(previous, problem)
      })
  }
}

// Whether these are the previous plan's colors, and others only for the problems that it leaves.
pub spec fn only_adds_to(
  previous: Plan,
  colors: Colors,
  problems: [Problem],
  vision: Vision,
) -> Bool {
  (every category, color in previous.colors { colors.get(category) == color })
    and every category, _ in colors {
      previous.colors.has(category) or any problem in problems {
        problem.involves(category) and not is_fixed(previous, problem, vision)
      }
    }
}

spec fn has_all(colors: Colors, wanted: Colors) -> Bool {
  every category, color in wanted { colors.get(category) == color }
}

// Whether neither these colors nor the old patterns and labels fix the problem.
spec fn Painter.is_open(self, colors: Colors, problem: Problem) -> Bool {
  colors_are_alike(colors, problem, @canvas.limits.vision) and not tells_apart(@previous, problem)
}

spec fn Painter.is_out_of_help(self, colors: Colors) -> Bool {
  every problem in @problems {
    if @is_open(colors, problem) {
      is_out_of_colors(colors, problem, @canvas.charts, @canvas.limits)
    }
  }
}

// Whether each color that was added is an offered one, for a category with an open problem.
spec fn Painter.has_added_only_help(self, before: Colors, after: Colors) -> Bool {
  every category, color in after {
    before.has(category)
      or (not @canvas.limits.locked.has(category)
        and @canvas.limits.palette.has(color)
        and any problem in @problems { problem.involves(category) and @is_open(before, problem) })
  }
}
