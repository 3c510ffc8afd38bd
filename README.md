# Charts I Can Read

This command is for a colorblind analyst who reads other people's dashboards. It fetches their charts
and today's data, and finds the colors that you would confuse where it matters: on lines that cross, on
areas that touch, and on two series that only the legend names. It prints those problems, worst first,
and saves a personal override file that fixes them with a few replacements.

A category gets the same replacement in every chart, and a color that a dashboard has locked stays as
it is. When no new color fits, two series that cross or touch get a pattern, and two in a legend get a
label. If the patterns run out too, both get a label, and the report says that they aren't fixed.

## Trying it
Run these from the project's top folder. The script stands in for both servers while the command runs.

    stet build
    python3 example/demo.py tmp/main example/confusions.csv --vision deutan --out tmp/mine.json --keep

```text
Checked 3 charts, and found 3 problems.

Unchecked
- Sales > Forecast: its data is unavailable: the peer refused it: 404

Problems, worst first
1. Sales > Revenue: EMEA (#ff7f0e) and APAC (#2ca02c) cross or meet in 2 places. Fixed.
2. Operations > Jobs: Passed (#2ca02c) and Failed (#d62728) touch in 2 places. Fixed.
3. Sales > Share: APAC (#ff7f0e) and EMEA (#2ca02c) touch in 1 place. Fixed.

Replacements
- EMEA: the color #56b4e9
- Passed: the pattern stripes
```

It exits with 1, because the example has no data for the Forecast chart, which is left unchecked. The
replacements for the other three are saved in tmp/mine.json. Passed gets a pattern because both its
color and Failed's are locked. If you run it again, both replacements are marked `(kept)`.

## The daily run
Give it the addresses of your two servers, a table of the colors that you confuse, your kind of
colorblindness, and the file to save. With `--keep`, it holds on to the replacements that you've learned.

    export CHARTS_URL=https://charts.example DATA_URL=https://data.example
    tmp/main confusions.csv --vision deutan --out mine.json --keep

If a server needs a bearer token, set `CHARTS_TOKEN` or `DATA_TOKEN` too. The table is a CSV file with
the columns `color` and `confused_with`, like example/confusions.csv, and each row works both ways. It
needs at least one row, unless you use `--vision`, and then you may also leave it out. Two colors that
are the same or nearly so always count as confused.

| Option | Meaning |
|-|-|
| `--out FILE` | This is where to save the overrides. It's required, except with `--compare`. |
| `--keep` | Start from the overrides that are already at `--out`, so that your replacements don't move. |
| `--vision KIND` | Your kind is `protan`, `deutan` or `tritan`. A strength from 1 to 100 may follow, as in `deutan:80`, and is 100 by default. If you're unsure, repeat it for other kinds. |
| `--compare COLOR` | Give it at least twice to try out colors, in place of checking dashboards. |
| `--color COLOR` | Offer this color as a replacement. Repeat it, best first. The default is Okabe and Ito's palette, without black. |
| `--tolerance N` | Two colors this near count as one, in Oklab, where black to white is 100. The default is 5, and 0 matches the table to within a hundredth. |
| `--timeout TIME` | Wait this long for each answer. The default is 10s, and a call is tried up to three times. |
| `--time-limit TIME` | Wait this long for the servers in all, from the start of the run. The default is 5m. |

| Exit code | Meaning |
|-|-|
| 0 | Every chart was checked. |
| 1 | Some charts couldn't be checked, and the report says why. |
| 2 | An option, a setting, the table or the old file is bad. |
| 3 | It couldn't list the dashboards, check any chart, or write its output. In the first two cases, the old file stays as it is. |

At the time limit, no more calls are started or waited for, and whatever hasn't arrived is
unavailable. The data that did arrive is still checked, saved and reported, however long that takes.
No data is asked for until every dashboard and theme has come or been given up, so keep `--timeout`
under a third of the limit, or one that hangs can use it all up. A server gets up to eight calls at
once, and each theme is fetched once.

## Keeping your replacements
Without `--keep`, each run ignores the old file and chooses afresh, so a small change in the data can
move many replacements. With it, the old colors, patterns and labels are carried over, even for a
category that has no problem today, or a color that isn't offered today. A problem that they fix gets
nothing more, and the rest get help as usual. The list of problems still goes by the charts' own colors.

Kept colors and patterns come first, in their old order, both in the file and in the report. The report
also lists what was dropped:

```text
Replacements
- EMEA: the color #56b4e9 (kept)
- APAC: the color #e69f00

Dropped
- APAC: the color #0072b2
- Nordics: a label
```

A replacement is dropped only in these cases:
- Its category is in none of the checked charts, and nothing is unchecked.
- It's a color, and its category is now locked or invisible.
- It's a color that you'd now confuse with another series, or the background, in a checked chart.
  Old colors that fit together all stay. And if just one series is in an old color's way and can move,
  that one gets a new color, and the old color stays.
- It's a pattern that two series share, which now cross or touch in colors that can't be replaced. The
  one that's later in the file gets another pattern, or if it has none free, the earlier one does.

A series can move only if it has a problem that your old patterns and labels don't fix, it isn't locked
or keeping a color that's earlier in the old file, and an offered color fits it once the old color is
back.

If there's no file yet, the run starts with no replacements. If the file can't be read, or its
`colors`, `patterns` or `labels` are missing or invalid, it exits with 2 and leaves the file alone.

## Naming your kind
A table can't cover colors that you haven't met, such as the replacements. With `--vision`, two colors
also count as confused if one of the kinds that you name sees them within the tolerance of each other.
That holds for problems, replacements and backgrounds alike. A problem that only kinds find says so,
as in `cross or meet in 1 place (predicted for deutan, protan:90). Fixed.`

**The simulation is an estimate.** It uses Machado's matrices (2009), and a lower strength goes part of
the way from the real color. Your eyes and your screen may differ. Small marks are harder to tell apart
than large areas, so **thin lines may call for a higher `--tolerance`.**

To choose a kind, strength and tolerance, try some colors that you know:

    tmp/main example/confusions.csv --vision deutan --compare '#d62728' --compare '#2ca02c' --compare '#1f77b4'

```text
#d62728 and #2ca02c: confused (table, deutan)
#d62728 and #1f77b4: distinct
#2ca02c and #1f77b4: distinct
```

The reasons are `near` if the real colors are within the tolerance, `table` if a row covers them, and
then each kind that confuses them. This asks no server, needs no settings, ignores `--keep` and writes
no file. It exits with 0 whatever it finds. It takes the colors as solid, so to try a translucent
series, give its blend with the background too.

## The override file
The file is JSON. `colors` and `patterns` map a category to its replacement, and `labels` lists the
categories to name on the chart itself. They hold in every chart in `applies_to`, and not in those in
`unchecked`. A pattern is `stripes`, `dots`, `crosshatch` or `grid`, and on a line it stands for a dash
style. A locked category can still get a pattern or a label.

A series is *invisible* if it's wholly transparent, or if its color, opacity aside, is exactly its
chart's background. A waterfall's base is one. Such a series is never a problem, and its category
counts as locked in every chart. If it gets a pattern or a label for the sake of another chart, neither
is drawn where it's invisible.

Apply the new colors after the palette has been dealt. Merged into a style's `colors`, they would
shift the other series' colors. Colors follow the data's order, so run the command again when the
data changes.

## The servers
All calls are GETs for JSON, and example/pages.json has a sample of each. `?` marks a field that may
be left out or null.

| Server | Path | Answer |
|-|-|-|
| Charts | `/dashboards` | `dashboards` (ids), and `next`?, which is sent back as `?cursor=` for the next page |
| Charts | `/dashboards/ID` | `title`?, `style`? and `charts` |
| Charts | `/themes/ID` | A style |
| Data | `/series?query=QUERY` | `series` in drawing order, each with a `category` and `values`, which share one x axis and have null for a gap |

- A **chart** has `id`, `title`?, `kind`, `query`, `style`?, and `labeled`? (categories) or
  `labels_all`?. Its kind is `line`, `stacked_area`, `stacked_bar`, `grouped_bar` or `pie`.
- A **style** has `extends`? (a theme), `colors`? (by category), `palette`? (dealt to the other
  categories in the data's order, and repeated), `locked`? (categories) and `background`?.
- The chart's style comes first, then its themes, then the dashboard's style, and then its themes. A
  chart's background lies over its dashboard's, and that lies over white.

Any answer is unavailable if it has a top-level `error` that isn't null, false or `""`, even with
status 200. If the error is text, the reason quotes it, and the answer's locks still hold. No other
form of error is recognized. Other unknown fields, such as `errors`, are ignored, and a chart whose
`series` is empty counts as checked. An answer whose status isn't 2xx is unavailable, and isn't read.

## Limits
- It speaks only the two APIs above. A real dashboard product needs an adapter.
- The replacements are chosen greedily, so they're few, but not always the fewest.
- Overrides don't apply to unchecked charts, so a category keeps its old color there.
- A shade counts as one in the table only if it's within the tolerance. By default, a row for #d62728
  and #2ca02c doesn't catch the red #e41a1c crossing the green #4daf4a. Add a row, or raise `--tolerance`.
- A lock that never arrives can't be kept. If the dashboard or theme that has it doesn't come, its
  charts are unchecked, but that category may be recolored in the others.
- Any value but zero keeps two areas apart, even one that's too thin to see.
- One checked chart is enough to replace the override file. After a poor run, the other charts'
  replacements are gone until the next good one, unless you use `--keep`.
- If no chart can be checked, the old file stays as it is, even if it has a color that's now locked.
- `--keep` reads the file when the run starts, so a change that's made to it during the run is lost.
- With `--keep`, an empty list, dashboard or `series` drops the replacements of the categories that only
  it had.
- An outage can cost a kept color, if the series that made room for it has no problem that day.
- Where several series are in an old color's way, it may be dropped, even if they could all move.
- Thousands of old colors that each fit only with the next are slow to try. A chain of 5,000 takes 10 s.
- A server that answers one call at a time can leave most charts unchecked.
- Only the time limit stops a list that never ends, and its ids are held in memory until then.

## What's proved
`stet prove` shows that these hold of every run that ends. They rest on the jobs in the next section.
- **No chart goes missing.** Each chart of each listed dashboard, or else the whole dashboard, is
  counted once as checked or unchecked. A chart is checked only if its own data came with no error
  found in it, and its series get the colors that its style gives them.
- **No problem is missed or made up.** The list has just the visible pairs that you'd confuse and that
  are found to cross or touch, or that both lack a label. Crossings come first, then touching areas,
  then legends, and more contacts before fewer. Naming a kind takes no problem off the list.
- **Locks hold.** No category is recolored if it's invisible in a checked chart, or if a lock on it was
  found in any answer, however broken. Every theme that's found named in an answer is asked for.
- **No replacement confuses you.** Each color, new or kept, stands out from the other series and the
  background in every checked chart that has it, by your table and by each kind that you named.
- **Every problem gets help,** and is called "Fixed." just if it is. Offered colors are used up before
  patterns, and for series that cross or touch, patterns before labels. Anything new is for a category
  that has a problem which your old patterns and labels don't fix.
- **`--keep` drops a replacement only in the cases above,** and a second run on the same charts and
  options changes none. Whether a color fits is judged beside the final colors, including the day's new
  ones, so it isn't proved that as many are kept as could be.
- **The report and the file are made from the same replacements.** If any chart was checked, the file
  is saved first. If there were charts and none was checked, nothing is saved.
- **`--compare` calls a pair distinct just if a run would.** It asks no server and writes no file.

That no theme is fetched twice is checked on every run. A category can't get different replacements in
two charts, since they're stored by category alone.

## What's only tested
The tests cover the rest, which includes these jobs:
- Reading the options, the table, the old file and the servers' JSON is only tested. That includes
  finding the locks, themes and errors in an answer, and deciding which answers can be used.
- So are the addresses that are asked, that a definition is filed under its own chart's id, and that a
  chart inherits from the right themes and dashboard in the right order.
- So are which shades are near, how a kind sees a color, and how a translucent color blends.
- So is most of the geometry. It's proved only that lines which swap places between two points cross, and
  that consecutive bars or layers on one side of the axis touch.
- So are which of several fitting colors is chosen, that the old file's order is followed, and that an
  old color isn't lost just by being given to other series. That nothing is added for a problem that
  old colors fix is proved only for a day when they all still fit.
- So are the text of the report and the file, including the `(kept)` marks, the `Dropped` section and
  the reasons that `--compare` gives, and the exit codes.
- So are keeping to the time limit, how many calls are made at once, what happens when a server, the
  disk or the power fails, and that a run ends without a panic.

`stet test --scripts` runs the tests, and then the scripts in test/. Two of those compare the built
program with a separate model, test/model.py, on 1,200 charts and on 600 small worlds. A third checks
that the time grows about as fast as the input, and a fourth checks the time limit by the real clock.

## Finding your way in the code
`run` in src/main.stet has the whole job in order, and each stage has its files in src/.

| Stage | Files |
|-|-|
| Reading your table and old file | inputs, overrides, vision, deficiencies, color |
| Gathering the charts' definitions | catalogs, chart_server, answers, mentions, theme_fetching, inheritance, definitions, style |
| Finding the problems | surveys, data_server, charts, problems, shapes |
| Choosing replacements | planner, plans, keeping, seniority, triage, rivalries |
| First colors, then patterns and labels | coloring, reclaiming, fitting, patterning, labeling |
| Saving and printing | overrides, report |

The claims that matter most are on `run`, whose terms are in promises.stet, and on `propose` in
planner.stet. NOTES.md has the finer rules.
