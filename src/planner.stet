// Proposes replacements. The claims on `propose` are what she can rely on of them, and each term
// that they use is defined beside the code that it's about.
import ./charts { Chart, is_drawn }
import ./color { Color }
import ./coloring {
  are_kept_or_offered, is_out_of_colors, needs_no_color, no_group_fits_back, no_move_keeps_more,
  only_adds_to,
}
import ./fitting { adds_no_confusion, can_all_stay, stands_out, would_stand_out }
import ./labeling
import ./patterning { must_differ, needs_no_pattern, yields_only_if_it_must }
import ./plans { Colors, Limits, Plan, colors_are_alike, is_helped, looks_alike, tells_apart }
import ./problems { Problem }
import ./vision { Vision }

// Starts from the previous plan. For the problems that it leaves, this tries colors, then patterns
// for what still crosses or touches, and then labels.
pub fn propose(charts: [Chart], problems: [Problem], limits: Limits, previous: Plan) -> Plan {
  proved require every problem in problems {
    any chart in charts { problem.is_in(chart) }
  }

  // **Locked colors stay.**
  claim every category, _ in result.colors { not limits.locked.has(category) }

  // **A new color stands out** from all else in every chart that it's in.
  claim every chart in charts { stands_out(result.colors, chart, limits.vision) }

  // **No new confusing pair.** Two series that she'd confuse afterward, she confused before.
  claim every chart in charts { adds_no_confusion(result.colors, chart, limits.vision) }

  // **Every problem gets help.**
  claim every problem in problems { is_helped(result, problem, limits.vision) }

  // **The palette comes first.** Two colors are left alike only if neither can be replaced, or if
  // the previous plan tells the series apart.
  claim every problem in problems {
    if colors_are_alike(result.colors, problem, limits.vision)
        and not tells_apart(previous, problem) {
      is_out_of_colors(result.colors, problem, charts, limits)
    }
  }

  // **A new color is one that was offered,** for a category that had a problem.
  claim are_kept_or_offered(result.colors, problems, limits, previous)

  // **Patterns come next.** Two series in contact are left alike only if both have run out of them.
  claim needs_no_pattern(result, problems, limits.vision, previous)

  // **A new pattern or label is only for a problem that's still there,** and that the previous ones
  // don't fix. Nothing else changes them.
  claim every category: Text {
    result.patterns.get(category) == previous.patterns.get(category)
      or (result.patterns.has(category) and any problem in problems {
        problem.involves(category)
          and problem.cause is not :legend
          and colors_are_alike(result.colors, problem, limits.vision)
          and not tells_apart(previous, problem)
      })
  }

  // **An old pattern is lost only to a series that had it earlier, or that has no other free.**
  claim yields_only_if_it_must(result, problems, limits.vision, previous)

  claim every category in previous.labels { result.labels.has(category) }
  claim every category in result.labels {
    previous.labels.has(category) or any problem in problems {
      problem.involves(category)
        and looks_alike(result, problem, limits.vision)
        and not tells_apart(previous, problem)
    }
  }

  // **No colors are dropped that would fit if they were put back,** alone or together, beside the
  // colors that she ends up with.
  claim no_group_fits_back(result.colors, previous.colors, charts, limits)

  // **Nor is one dropped for the sake of one series that could move** out of its way.
  claim no_move_keeps_more(result.colors, charts, problems, limits, previous)

  // **Colors that still fit together all stay,** and a problem that they fix gets no new one.
  claim if can_all_stay(previous.colors, charts, limits) {
    only_adds_to(previous, result.colors, problems, limits.vision)
  }

  // **Nothing is added for a category that isn't drawn.**
  claim every category: Text {
    if result.has(category) { previous.has(category) or is_drawn(category, charts) }
  }

  // **A plan that comes back is left as it is.**
  claim is_settled(result, charts, problems, limits)
  claim if is_settled(previous, charts, problems, limits) { identical(result, previous) }

  colors = coloring.choose_colors(charts, problems, limits, previous)
  prove every chart in charts { adds_no_confusion(colors, chart, limits.vision) } by {
    fitting.standing_out_is_harmless(colors, chart, limits.vision)
  }

  prove every problem in problems {
    if colors_are_alike(colors, problem, limits.vision) {
      not colors.has(problem.first.category) and not colors.has(problem.second.category)
    }
  } by {
    one_new_color_is_enough(colors, problem, charts, limits.vision)
  }

  var plan = Plan { ..previous, colors }
  patterning.add_patterns(edit plan, problems, limits.vision)
  labeling.add_labels(edit plan, problems, limits.vision)
  prove every problem in problems {
    is_drawn(problem.first.category, charts) and is_drawn(problem.second.category, charts)
  }

  prove every category: Text {
    if plan.has(category) and not previous.has(category) {
      any problem in problems { problem.involves(category) }
    }
  }

  plan
}

// Whether there's nothing to drop from a plan, and no more help to give.
pub spec fn is_settled(plan: Plan, charts: [Chart], problems: [Problem], limits: Limits) -> Bool {
  can_all_stay(plan.colors, charts, limits)
    and needs_no_color(plan, charts, problems, limits)
    and needs_no_pattern(plan, problems, limits.vision, plan)
    and every problem in problems { is_helped(plan, problem, limits.vision) }
}

// Neither the order of a plan's entries nor a vision's cache matters.
pub proof fn stays_settled(
  plan: Plan,
  reordered: Plan,
  charts: [Chart],
  problems: [Problem],
  limits: Limits,
  vision: Vision,
) {
  require every category: Text { reordered.agrees_on(category, plan) }
  require vision.agrees_with(limits.vision) and is_settled(plan, charts, problems, limits)
  claim is_settled(reordered, charts, problems, Limits { ..limits, vision })

  // The proof is found without these, but only by a long search.
  prove every one: Text {
    every other: Text {
      must_differ(one, other, reordered.colors, problems, vision, reordered)
        == must_differ(one, other, plan.colors, problems, limits.vision, plan)
    }
  }

  prove needs_no_pattern(reordered, problems, vision, reordered)
  prove every category: Text {
    every color: Color {
      every chart in charts {
        would_stand_out(reordered.colors, category, color, chart, vision)
          == would_stand_out(plan.colors, category, color, chart, limits.vision)
      }
    }
  }

  prove needs_no_color(reordered, charts, problems, Limits { ..limits, vision })
}

proof fn one_new_color_is_enough(
  colors: Colors,
  problem: Problem,
  charts: [Chart],
  vision: Vision,
) {
  require any chart in charts { problem.is_in(chart) }
  require every chart in charts { stands_out(colors, chart, vision) }
  claim if colors.has(problem.first.category) or colors.has(problem.second.category) {
    not colors_are_alike(colors, problem, vision)
  }
}
