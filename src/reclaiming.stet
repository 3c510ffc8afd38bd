// The three ways in which a dropped color comes back: alone, together with other dropped ones, or
// once one series has moved. choose_colors checks whatever comes of them, so the claims here mostly
// say that they miss nothing.
part of coloring

// Puts back each dropped color that there's now room for. That may make room for another.
fn Painter.restore_alone(self, edit colors: Colors) {
  claim only_puts_back(@previous.colors, old colors, colors)
  claim every category, color in @previous.colors {
    colors.get(category) == color
      or not is_allowed(colors, category, color, @canvas.charts, @canvas.limits)
  }

  claim identical(colors, old colors) or any category, color in @previous.colors {
    (old colors).get(category) != color and colors.get(category) == color
  }

  loop {
    var has_restored = false
    previous = @previous.colors
    for category, color in previous {
      invariant has_restored or every done, its_color in previous {
        _rest.has(done)
          or colors.get(done) == its_color
          or not is_allowed(colors, done, its_color, @canvas.charts, @canvas.limits)
      }

      if colors.get(category) == color or not @canvas.allows(colors, category, color) { continue }
      colors[category] = color
      has_restored = true
    }

    if not has_restored { return }
  }
}

// For when no dropped color fits alone. Returns colors that keep more of the old ones, or an
// earlier one in place of a later, if there are such.
fn Painter.with_room_made(self, colors: Colors) -> Colors? {
  proved require @may_use(colors)
  claim if result is some(better) {
    @may_use(better) and not has_all(colors, @previous.colors)
  } else {
    @has_no_room_to_make(colors)
  }

  if @previous.colors.all((category, color) => colors.get(category) == color) { return none }

  // A dropped color may have been given to its neighbors since, so this first tries without the new
  // colors. But one of those may also be what took a second series out of its way.
  var bare = copy colors
  @take_back_new_colors(edit bare)
  if @make_room(edit bare) { return bare }

  var whole = copy colors
  if @make_room(edit whole) { whole } else { none }
}

// Tries the other two ways for each dropped color, and returns whether any came back.
fn Painter.make_room(self, edit colors: Colors) -> Bool {
  spec charts = @canvas.charts
  spec limits = @canvas.limits

  proved require @may_use(colors)
  claim @may_use(colors)
  claim result or @has_no_room_to_make(old colors)

  movable = @categories_in_need()
  previous = @previous.colors
  var has_restored = false
  for category, color in previous {
    invariant @may_use(colors)
    invariant has_restored or colors == old colors
    invariant has_restored or every done, its_color in previous {
      _rest.has(done)
        or (old colors).get(done) == its_color
        or cannot_come_back(done, its_color, old colors, previous, charts, limits)
    }

    invariant has_restored or every done, its_color in previous {
      _rest.has(done) or (old colors).get(done) == its_color or every mover: Text {
        if needs_help(mover, @problems, @previous)
            and not outranks(mover, done, old colors, previous) {
          cannot_make_way(mover, done, its_color, old colors, charts, limits)
        }
      }
    }

    if colors.get(category) == color { continue }
    in_way = @canvas.in_way_of(colors, category, color) else continue
    if @restore_together(edit colors, category, color, in_way) {
      has_restored = true
    } else if in_way.first() is some(mover)
        and in_way.all(other => other == mover)
        and movable.has(mover)
        and not keeps_earlier(mover, category, colors, previous)
        and @restore_by_moving(edit colors, category, color, mover) {
      has_restored = true
    }
  }

  has_restored
}

// Puts back a color, and the old colors of those in its way, and of those in theirs. Each of them
// has to come back if the first does, so if they don't all fit, it changes nothing.
fn Painter.restore_together(
  self,
  edit colors: Colors,
  first: Str,
  color: Color,
  in_way: [Str],
) -> Bool {
  spec charts = @canvas.charts
  spec limits = @canvas.limits

  proved require @previous.colors.get(first) == color
  proved require every other in in_way {
    has_to_change(other, first, color, colors, charts, limits)
  }

  claim only_puts_back(@previous.colors, old colors, colors)
  claim result or (identical(colors, old colors) and not in_way.is_empty())
  claim result or cannot_come_back(first, color, old colors, @previous.colors, charts, limits)

  var group: Colors = Map(), waiting = copy in_way
  group[first] = color
  while waiting.pop() is some(category) {
    invariant waiting.is_empty() or not in_way.is_empty()
    invariant has_all(@previous.colors, group)
    invariant every trial: Colors {
      if trial.get(first) == color
          and only_puts_back(@previous.colors, colors, trial)
          and can_all_stay(trial, charts, limits) {
        has_all(trial, group) and every other in waiting { trial.get(other) != colors.get(other) }
      }
    }

    if group.has(category) { continue }
    old_color = @previous.colors.get(category) else return false
    if colors.get(category) == old_color { return false }
    clashing = @canvas.in_way_of(group, category, old_color) else return false
    if clashing.any(other => group.has(other)) { return false }
    waiting += @canvas.in_way_of(colors, category, old_color) else return false
    group[category] = old_color
  }

  for category, old_color in group { colors[category] = old_color }
  true
}

// Gives the category this color, and the mover a new one. If none fits, it changes nothing.
fn Painter.restore_by_moving(
  self,
  edit colors: Colors,
  category: Str,
  color: Color,
  mover: Str,
) -> Bool {
  proved require mover != category
  claim if result {
    colors.get(category) == color
      and colors.get(mover) is some(new)
      and @canvas.limits.palette.has(new)
      and agree_except_on(mover, category, colors, old colors)
  } else {
    colors == old colors
      and cannot_make_way(mover, category, color, old colors, @canvas.charts, @canvas.limits)
  }

  replaced = colors.put(category, color)
  if @recolor(edit colors, mover) { return true }
  if replaced is some(before) { colors[category] = before } else { colors.swap_remove(category) }
  false
}

// The categories with a problem that the old patterns and labels don't fix.
fn Painter.categories_in_need(self) -> Set<Text> {
  claim every category: Text {
    result.has(category) == needs_help(category, @problems, @previous)
  }

  var categories = Set<Text>()
  for problem in @problems {
    if @previous.solves_without_colors(problem) { continue }
    categories.add(problem.first.category)
    categories.add(problem.second.category)
  }

  categories
}

// ## The terms that claims use

// Whether the colors can't all stay if any of the dropped ones are put back, however many.
pub spec fn no_group_fits_back(
  colors: Colors,
  previous: Colors,
  charts: [Chart],
  limits: Limits,
) -> Bool {
  every category, color in previous {
    colors.get(category) == color
      or cannot_come_back(category, color, colors, previous, charts, limits)
  }
}

spec fn cannot_come_back(
  category: Text,
  color: Color,
  colors: Colors,
  previous: Colors,
  charts: [Chart],
  limits: Limits,
) -> Bool {
  every trial: Colors {
    if trial.get(category) == color and only_puts_back(previous, colors, trial) {
      not can_all_stay(trial, charts, limits)
    }
  }
}

spec fn only_puts_back(previous: Colors, before: Colors, after: Colors) -> Bool {
  every category: Text {
    after.get(category) == before.get(category)
      or (previous.has(category) and after.get(category) == previous.get(category))
  }
}

// Whether no dropped color would fit if one category that may move were given an offered color.
pub spec fn no_move_keeps_more(
  colors: Colors,
  charts: [Chart],
  problems: [Problem],
  limits: Limits,
  previous: Plan,
) -> Bool {
  every category, color in previous.colors {
    colors.get(category) == color or every mover: Text {
      if needs_help(mover, problems, previous)
          and not outranks(mover, category, colors, previous.colors) {
        cannot_make_way(mover, category, color, colors, charts, limits)
      }
    }
  }
}

// Whether the category has a problem that the previous patterns and labels don't fix.
spec fn needs_help(category: Text, problems: [Problem], previous: Plan) -> Bool {
  any problem in problems {
    problem.involves(category) and not tells_apart(previous, problem)
  }
}

// Whether the colors can't all stay if the category has this one, whichever offered color the mover
// has, and if nothing else changes.
spec fn cannot_make_way(
  mover: Text,
  category: Text,
  color: Color,
  colors: Colors,
  charts: [Chart],
  limits: Limits,
) -> Bool {
  every trial: Colors {
    if trial.get(category) == color
        and trial.get(mover) is some(new)
        and limits.palette.has(new)
        and agree_except_on(mover, category, trial, colors) {
      not can_all_stay(trial, charts, limits)
    }
  }
}

spec fn agree_except_on(one: Text, another: Text, first: Colors, second: Colors) -> Bool {
  every category: Text {
    category == one or category == another or first.get(category) == second.get(category)
  }
}

spec fn Painter.may_use(self, colors: Colors) -> Bool {
  are_kept_or_offered(colors, @problems, @canvas.limits, @previous)
}

spec fn Painter.has_no_room_to_make(self, colors: Colors) -> Bool {
  no_group_fits_back(colors, @previous.colors, @canvas.charts, @canvas.limits)
    and no_move_keeps_more(colors, @canvas.charts, @problems, @canvas.limits, @previous)
}
