// readable-charts [TABLE] [--vision KIND]... --out FILE [--keep]
// readable-charts [TABLE] [--vision KIND]... --compare COLOR --compare COLOR...
//
// Finds the colors in shared dashboards that a colorblind analyst would confuse, and proposes
// replacements. CHARTS_URL and DATA_URL say where the two servers are.
part inputs, promises

import cli
import error
import io
import settings
import system
import tasks
import web
import ./answers
import ./catalogs { Catalog }
import ./color { Color, Tolerance }
import ./deficiencies { Deficiency }
import ./fitting
import ./keeping
import ./overrides
import ./planner
import ./plans { Limits, Plan }
import ./problems
import ./report
import ./surveys { Survey }
import ./vision { Vision }

// Okabe and Ito's colors, without black, which would vanish on a dark dashboard.
const default_palette: List<Color> =
  "#0072b2 #e69f00 #56b4e9 #cc79a7 #f0e442 #009e73 #d55e00".words().map(text => color.of(text))

// Lists the colors that you'd confuse in the dashboards at CHARTS_URL, given the data at DATA_URL.
data Options {
  confusions: cli.File?,       // a CSV file with the columns color and confused_with
  deficiencies: Deficiencies,  // protan, deutan or tritan, with any strength as in deutan:80
  out: cli.File?,              // where to save the overrides, as JSON (required without --compare)
  keep: Bool,                  // start from the overrides that are already at --out
  compared: Compared,          // a color to try out, in place of checking the dashboards
  palette: List<Color>,        // a color to offer as a replacement, best first
  tolerance: Tolerance = 5,    // how near two colors count as one, where black to white is 100
  timeout: Timeout = 10s,      // how long to wait for each answer
  time_limit: Timeout = 5m,    // how long to wait for the servers in all
} where confusions is not none or not deficiencies.is_empty(), "a TABLE or --vision is needed"

Options is cli.Cli {
  confusions as "TABLE",
  deficiencies as "--vision KIND",
  compared as "--compare COLOR",
  palette as "--color COLOR"
}

type Deficiencies = List<Deficiency>
  where Set.of(it.map(deficiency => deficiency.kind)).size == it.size, "names a kind twice"

type Compared = List<Color> where it.size != 1, "needs at least two colors"

type Timeout = Duration where it > 0s, "must be more than zero"

table Exit       | code: u8 {
  complete       | 0
  partly_checked | 1
  bad_input      | 2
  failed         | 3
}

data Failure { exit: Exit, message: LogLine }

// The terms in these claims are defined in promises.stet.
fn run(options: Options, out: Path) -> Exit {
  // **The servers are asked once, and get just what's left of her time limit.**
  claim never uses network except [ask_servers]
  claim before ask_servers(_, _, _, time_left) { is_only_turn(time_left, options) }

  // **Charts are judged by her own table and kinds,** and never without a row or a kind.
  claim before ask_servers(_, _, analyst, _) { has_row_or_kind(analyst) }
  claim before problems.find(_, _, used) { is_her_vision(used) }

  // **The plan starts from her old file** just if she asked.
  claim options.keep or read_overrides never called
  claim before planner.propose(_, _, _, start) { is_right_start(start, options) }

  // **What's saved is the planner's answer to the whole survey,** and it does her no harm.
  claim before overrides.render(survey, _) { is_whole(survey) and is_worth_saving(survey) }
  claim before overrides.render(survey, plan) { is_planners_answer(plan, survey, options) }
  claim before overrides.render(survey, plan) { honors_catalog(plan, survey) }
  claim before overrides.render(survey, plan) { paints_nothing_invisible(plan, survey) }
  claim before overrides.render(survey, plan) { helps_without_confusing(plan, survey) }
  claim before overrides.render(survey, plan) { stands_out_to_her_kinds(plan, survey, options) }
  claim before io.save(_, contents, _) { was_rendered(contents) }

  // **The report is about what's in the file,** set against what was there.
  claim before report.render(survey, plan, previous, _) { is_in_file(plan, survey, previous) }
  claim before report.render(_, _, previous, used) {
    is_old_plan(previous, options) and is_like_her_vision(used)
  }

  // **A run that doesn't fail has saved the file,** and is complete just if nothing is unchecked.
  claim if succeeds { surveys.conduct returned _ and io.save returned _ }
  claim if succeeds {
    every surveys.conduct(_, _, _) returned survey {
      (result is :complete) == survey.unchecked.is_empty()
    }
  }

  started = Clock.monotonic()
  previous = if options.keep { read_overrides(out) } else { Plan {} }
  analyst = read_vision(options, out)
  (charts_api, data_api) = connect(options.timeout) catch e {
    fail Failure { exit: :bad_input, message: "{e}" }
  }

  time_left = options.time_limit - time_since(started)
  (catalog, survey) = ask_servers(charts_api, data_api, analyst, time_left)

  // An outage mustn't replace her overrides with an empty set, so the report is about the old ones.
  if survey.is_outage() {
    print_report(survey, previous, previous, analyst)
    fail outage_failure(is_late: time_since(started) >= options.time_limit)
  }

  limits = limits_for(options, analyst, catalog, survey, previous)
  start = keeping.still_wanted(previous, survey)
  plan = planner.propose(survey.checked, survey.problems, limits, start)
  save_overrides(out, survey, plan)
  print_report(survey, plan, previous, limits.vision)
  if survey.unchecked.is_empty() { :complete } else { :partly_checked }
}

fn time_since(start: MonotonicTime) -> Duration { Clock.monotonic() - start }

// One deadline covers every call, retry and pause. Fails only if the dashboards can't be listed.
fn ask_servers(
  charts_api: web.Client,
  data_api: web.Client,
  analyst: Vision,
  time_left: Duration,
) -> (Catalog, Survey) {
  tasks.limit_waits(time_left, () => {
    catalog = catalogs.fetch_catalog(charts_api)
    survey = surveys.conduct(catalog, data_api, analyst)
    (catalog, survey)
  }) catch e {
    fail Failure {
      exit: :failed,
      message: "can't list the dashboards: {system.unquoted_line(e.reason)}",
    }
  }
}

fn outage_failure(is_late: Bool) -> Failure {
  in_time: LogLine = if is_late { " within the time limit" } else { "" }
  Failure {
    exit: :failed,
    message: "no chart could be checked{in_time}, so no overrides were saved",
  }
}

// An invisible category counts as locked. The vision is prepared for every color that it will see.
fn limits_for(
  options: Options,
  analyst: Vision,
  catalog: Catalog,
  survey: Survey,
  previous: Plan,
) -> Limits {
  claim result.vision.is_same_as(analyst) and result.vision.agrees_with(analyst)
  claim result.palette == if options.palette.is_empty() { default_palette } else { options.palette }
  claim every category: Text {
    result.locked.has(category)
      == (catalog.locked.has(category) or survey.is_invisible_somewhere(category))
  }

  palette = if options.palette.is_empty() { default_palette } else { options.palette }
  Limits {
    vision: analyst.prepared_for(survey.colors() + palette + previous.colors.values()),
    palette,
    locked: catalog.locked.union(survey.invisible_categories()),
  }
}

fn save_overrides(out: Path, survey: Survey, plan: Plan) {
  io.save(out, overrides.render(survey, plan)) catch e {
    fail Failure { exit: :failed, message: "can't save the overrides: {e}" }
  }
}

fn print_report(survey: Survey, plan: Plan, previous: Plan, analyst: Vision) {
  io.write_stdout(report.render(survey, plan, previous, analyst)) catch e {
    fail Failure { exit: :failed, message: "can't print the report: {e}" }
  }
}

fn compare(options: Options) -> Exit {
  // **It judges as a run would.**
  claim before report.comparison(_, _, used) {
    any read_vision(_, _) returned analyst { used.agrees_with(analyst) }
  }

  // **It asks no server, and writes no file.**
  claim never uses network
  claim never uses files except [io.read_text, io.is_same_file]

  analyst = read_vision(options, none).prepared_for(options.compared)
  for at, first in options.compared {
    lines = options.compared[at + 1..].map(second => report.comparison(first, second, analyst))
    io.write_stdout(lines.join("")) catch e {
      fail Failure { exit: :failed, message: "can't print the comparison: {e}" }
    }
  }

  :complete
}

fn dispatch(options: Options) -> Exit {
  if not options.compared.is_empty() { return compare(options) }
  out = options.out else fail Failure { exit: :bad_input, message: "--out is needed (see --help)" }
  run(options, out.path())
}

fn main() -> u8 {
  options = cli.read<Options>("readable-charts") catch e { return cli.report(e) }
  exit = dispatch(options) catch e {
    return io.report(e.exit.code, "readable-charts: {e.message}")
  }

  exit.code
}
