// What the claims on `run` mean. Most ask about the calls that the run has made so far, so they tie
// each stage to what the earlier ones really returned.
part of main

// ## Asking the servers

spec fn is_only_turn(time_left: Duration, options: Options) -> Bool {
  ask_servers never called
    and last time_since returned spent
    and time_left == options.time_limit - spent
}

spec fn has_row_or_kind(analyst: Vision) -> Bool {
  not analyst.confusions.is_empty() or not analyst.deficiencies.is_empty()
}

spec fn is_her_vision(used: Vision) -> Bool {
  any read_vision(_, _) returned analyst { used == analyst }
}

// It may be prepared for other colors.
spec fn is_like_her_vision(used: Vision) -> Bool {
  any read_vision(_, _) returned analyst { used.is_same_as(analyst) }
}

// ## Planning

spec fn is_right_start(start: Plan, options: Options) -> Bool {
  if options.keep {
    any read_overrides(_) returned previous {
      any surveys.conduct(_, _, _) returned survey { keeping.is_start_for(survey, previous, start) }
    }
  } else {
    every category: Text { not start.has(category) }
  }
}

// The planner got every chart and problem, and nothing more than the locks was held back from it.
spec fn is_planners_answer(plan: Plan, survey: Survey, options: Options) -> Bool {
  any planner.propose(charts, found, limits, _) returned proposed {
    identical(proposed, plan)
      and charts == survey.checked
      and found == survey.problems
      and limits.palette
        == (if options.palette.is_empty() { default_palette } else { options.palette })
      and is_like_her_vision(limits.vision)
      and any catalogs.fetch_catalog(_) returned catalog {
        every category: Text {
          limits.locked.has(category)
            == (catalog.locked.has(category) or survey.is_invisible_somewhere(category))
        }
      }
  }
}

// ## Saving

// No problem was dropped between the survey and the file.
spec fn is_whole(survey: Survey) -> Bool {
  any surveys.conduct(_, _, _) returned conducted { identical(conducted, survey) }
}

// An outage leaves her old overrides alone.
spec fn is_worth_saving(survey: Survey) -> Bool {
  survey.checked.size > 0 or survey.unchecked.is_empty()
}

// The plan keeps the chart server's locks, and the survey lists each of its charts.
spec fn honors_catalog(plan: Plan, survey: Survey) -> Bool {
  any catalogs.fetch_catalog(_) returned catalog {
    (every category, _ in plan.colors { not catalog.locked.has(category) })
      and survey.accounts_for(catalog)
  }
}

// This names the background's color too, so that it doesn't depend on how such a series is marked.
spec fn paints_nothing_invisible(plan: Plan, survey: Survey) -> Bool {
  every chart in survey.checked {
    every series in chart.series {
      if plan.colors.has(series.category) {
        series.color.is_visible() and not series.color.is_same_solid(chart.background)
      }
    }
  }
}

// By her own table and kinds, there's no new confusing pair, and every problem gets help.
spec fn helps_without_confusing(plan: Plan, survey: Survey) -> Bool {
  any read_vision(_, _) returned analyst {
    (every chart in survey.checked { fitting.adds_no_confusion(plan.colors, chart, analyst) })
      and every problem in survey.problems { plans.is_helped(plan, problem, analyst) }
  }
}

// No replacement looks like another series or the background to a kind that she named.
spec fn stands_out_to_her_kinds(plan: Plan, survey: Survey, options: Options) -> Bool {
  every deficiency in options.deficiencies {
    every chart in survey.checked {
      fitting.stands_out_to(deficiency, options.tolerance, plan.colors, chart)
    }
  }
}

spec fn was_rendered(contents: [u8]) -> Bool {
  any overrides.render(_, _) returned text { text.bytes == contents }
}

// ## Reporting

// If any chart was checked, this plan has been saved. Unless something has, it's the old plan.
spec fn is_in_file(plan: Plan, survey: Survey, previous: Plan) -> Bool {
  (survey.checked.is_empty() or was_saved(plan, survey))
    and (io.save returned _ or identical(plan, previous))
}

spec fn was_saved(plan: Plan, survey: Survey) -> Bool {
  io.save returned _ and any overrides.render(saved_survey, saved_plan) returned _ {
    identical(saved_survey, survey) and identical(saved_plan, plan)
  }
}

spec fn is_old_plan(previous: Plan, options: Options) -> Bool {
  if options.keep {
    any read_overrides(_) returned saved { identical(saved, previous) }
  } else {
    previous == Plan {}
  }
}
