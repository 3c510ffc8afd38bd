# Charts I Can Read

Finds the colors in shared dashboards that a colorblind analyst would confuse where it matters: lines
that cross, areas that touch, and series that only the legend names. It prints a ranked list of
problems, and saves a personal override file with a few new colors, patterns or labels.

## Running it
Build it with `stet build`, which writes tmp/main. To try it, example/demo.py stands in for both
servers while the command runs:

    python3 example/demo.py tmp/main example/confusions.csv --out tmp/mine.json

```text
Checked 3 charts, and found 3 problems.

Unchecked
- Sales > Forecast: its data is unavailable: the peer refused it: 404

Problems, worst first
1. Sales > Revenue: EMEA (#ff7f0e) and APAC (#2ca02c) cross or meet in 2 places. Fixed.
2. Operations > Jobs: Passed (#2ca02c) and Failed (#d62728) touch in 2 places. Fixed.
3. Sales > Share: APAC (#ff7f0e) and EMEA (#2ca02c) touch in 1 place. Fixed.

Replacements
- EMEA: the color #56b4e9
- Passed: the pattern stripes
```

For real servers, set `CHARTS_URL` and `DATA_URL`, and `CHARTS_TOKEN` or `DATA_TOKEN` if one needs a
bearer token. The table is a CSV file with the columns `color` and `confused_with`, in any CSS notation.
It needs at least one row, unless you name a kind with `--vision`. Then it may be left out too.

| Option | Meaning |
|-|-|
| `--out FILE` | Where to save the overrides. Required, except with `--compare`. |
| `--keep` | Start from the overrides that are already at `--out`, so that your replacements don't move. |
| `--vision KIND` | Your kind of colorblindness: `protan`, `deutan` or `tritan`. A strength from 1 to 100 may follow, as in `deutan:80`, and is 100 by default. If you're unsure, repeat it for other kinds. |
| `--compare COLOR` | Give it at least twice to try out colors, in place of checking dashboards. |
| `--color COLOR` | A color to offer as a replacement. Repeat it, best first. The default is Okabe and Ito's palette, without black. |
| `--tolerance N` | How near two colors are to count as one, in Oklab, where black to white is 100. The default is 5, and 0 matches the table to within a hundredth. |
| `--timeout TIME` | How long to wait for each answer. The default is 10s, and a call is tried up to three times. |
| `--time-limit TIME` | How long to wait for the servers in all, from the start of the run. The default is 5m. |

At the time limit, no more calls are started or waited for, and whatever hasn't arrived is
unavailable. The data that did arrive is still checked, saved and reported, however long that takes.
No data is asked for until every dashboard and theme has come or been given up, so keep `--timeout`
under a third of the limit, or one that hangs can use it all up. A server gets up to eight calls at
once, whether for dashboards, themes or data, and each theme is fetched once.

It exits with 0 if every chart was checked, 1 if some weren't, 2 for bad input or settings, and 3 if
it couldn't list the dashboards, check any chart, or write its output. Without the whole list, or if
there were charts and none was checked, it keeps the old override file.

## Keeping your replacements
Without `--keep`, each run chooses afresh, and a small change in the data can move many replacements.
With it, the colors, patterns and labels in the old file are carried over, even for a category that
has no problem today, or a color that isn't offered today. A problem that they fix gets nothing more,
and the rest get help as usual. The list of problems still goes by the charts' own colors.

```text
Replacements
- EMEA: the color #56b4e9 (kept)
- APAC: the color #e69f00

Dropped
- APAC: the color #0072b2
- Nordics: a label
```

A replacement is dropped only in these cases:
- Its category is in none of the checked charts, and nothing is unchecked.
- It's a color, and its category is now locked or wholly transparent.
- It's a color that you'd now confuse with another series, or the background, in a checked chart.
  Old colors that fit together all stay. And if just one series is in an old color's way and can move,
  that one gets a new color, and the old color stays.
- It's a pattern that two series share, which now cross or touch in colors that can't be replaced. The
  one that's later in the file gets another pattern, or if it has none free, the earlier one does.

A series can move if it has a problem that your old patterns and labels don't fix, it isn't locked or
keeping a color that's earlier in the old file, and an offered color fits it once the old color is back.

In the file and the report, kept colors and patterns keep their order, and come before the others.

If there's no file yet, the run starts with no replacements. If the file can't be read, or its
`colors`, `patterns` or `labels` are missing or invalid, it exits with 2 and leaves the file alone.
`--compare` ignores `--keep`.

## Naming your kind
A table can't cover colors that you haven't met, such as the replacements. With `--vision`, two colors
also count as confused if one of the kinds that you name sees them within the tolerance of each other.
That holds for problems, replacements and backgrounds alike. A problem that only kinds find says so,
as in `cross or meet in 1 place (predicted for deutan, protan:90). Fixed.`

**The simulation is an estimate.** It uses Machado's matrices (2009), and a lower strength goes part of
the way from the real color. Your eyes and your screen may differ. Small marks are harder to tell apart
than large areas, so **thin lines may call for a higher `--tolerance`.**

To choose a kind, strength and tolerance, try some colors that you know:

    tmp/main example/confusions.csv --vision deutan --compare '#d62728' --compare '#2ca02c' --compare '#1f77b4'

```text
#d62728 and #2ca02c: confused (table, deutan)
#d62728 and #1f77b4: distinct
#2ca02c and #1f77b4: distinct
```

The reasons are `near` if the real colors are within the tolerance, `table` if a row covers them, and
then each kind that confuses them. This asks no server, needs no settings and writes no file. It exits
with 0 whatever it finds. It takes the colors as solid, so to try a translucent series, give its blend
with the background too.

## The override file
`colors` and `patterns` map a category to its replacement, and `labels` lists the categories to name
on the chart itself. They hold in every chart in `applies_to`, and not in those in `unchecked`. A
pattern is `stripes`, `dots`, `crosshatch` or `grid`, and on a line it stands for a dash style.

A category that's wholly transparent in any checked chart, such as a waterfall's base, counts as
locked. It can still get a pattern or a label for the sake of other charts, but neither is drawn on a
wholly transparent series. A series whose color, opacity aside, is exactly its chart's background
counts as wholly transparent, here and in every other rule. One that's only near it doesn't.

Apply the new colors after the palette has been dealt. Merged into a style's `colors`, they would
shift the other series' colors. Colors follow the data's order, so run the command again when the
data changes.

## The servers
All calls are GETs for JSON, and example/pages.json has a sample of each. `?` marks a field that may
be left out or null.

| Server | Path | Answer |
|-|-|-|
| Charts | `/dashboards` | `dashboards` (ids), and `next`?, which is sent back as `?cursor=` for the next page |
| Charts | `/dashboards/ID` | `title`?, `style`? and `charts` |
| Charts | `/themes/ID` | A style |
| Data | `/series?query=QUERY` | `series` in drawing order, each with a `category` and `values`, which share one x axis and have null for a gap |

- A **chart** has `id`, `title`?, `kind`, `query`, `style`?, and `labeled`? (categories) or
  `labels_all`?. Its kind is `line`, `stacked_area`, `stacked_bar`, `grouped_bar` or `pie`.
- A **style** has `extends`? (a theme), `colors`? (by category), `palette`? (dealt to the other
  categories in the data's order, and repeated), `locked`? (categories) and `background`? (else white).
- The chart's style comes first, then its themes, then the dashboard's style, and then its themes.

Any answer is unavailable if it has a top-level `error` that isn't null, false or `""`, even with
status 200. If the error is text, the reason quotes it, and the answer's locks still hold. No other
form of error is recognized. Other unknown fields, such as `errors`, are ignored, and a chart whose
`series` is empty counts as checked. An answer whose status isn't 2xx is unavailable, and isn't read.

## Limits
- It speaks only the two APIs above. A real dashboard product needs an adapter.
- Overrides don't apply to unchecked charts, so a category keeps its old color there.
- A shade counts as one in the table only if it's within the tolerance. By default, a row for #d62728
  and #2ca02c doesn't catch the red #e41a1c crossing the green #4daf4a. Add a row, or raise `--tolerance`.
- A lock that never arrives can't be kept. If the dashboard or theme that has it doesn't come, its
  charts are unchecked, but that category may be recolored in the others.
- Any value but zero keeps two areas apart, even one that's too thin to see.
- One checked chart is enough to replace the override file. After a poor run, the other charts'
  replacements are gone until the next good one, unless you use `--keep`.
- `--keep` reads the file when the run starts, so a change that's made to it during the run is lost.
- With `--keep`, an empty list, dashboard or `series` drops the replacements of the categories that only
  it had.
- An outage can cost a kept color, if the series that made room for it has no problem that day.
- Where several series are in an old color's way, it may be dropped, even if they could all move.
- Thousands of old colors that each fit only with the next are slow to try. A chain of 5,000 takes 10 s.
- A server that answers one call at a time can leave most charts unchecked.
- Only the time limit stops a list that never ends, and its ids are held in memory until then.

## What's proved
These hold of any run that ends. That it ends, and doesn't panic, is only tested.

The rules about replacements hold of those that a run chooses and saves. Writing them out as the file's
text, and reading them back, is only tested. If there were charts and none could be checked, the old
file stays as it is, even if it has a color that's now locked.

**Locks**
- No category is recolored if a lock on it was found in any of the chart server's answers, however
  broken the rest of that answer is. Every theme that's found named in an answer is asked for too.
  Finding the locks and the themes' names within one answer's JSON is only tested.
- Nor is one that's wholly transparent in a checked chart, or drawn in that chart's background color.
  No other series counts as wholly transparent. Reading a color and its opacity is only tested.

**Charts**
- Every dashboard on the pages that were read is asked for, and reading stops only at a last page.
  Each of its charts is listed exactly once, as checked or unchecked. If the dashboard can't be read
  or its charts can't be named, it's listed once as unchecked instead.
- A chart is checked only with the answer to its own query. One with a usable definition is unchecked
  only if that data is unavailable, or a series has no color. Which definitions, themes and data
  count as usable is only tested. So are the addresses that are asked, and that a definition is
  filed under its own chart's id.
- No page, dashboard, theme or data counts as available unless it arrived, and no error was found in
  it. Finding the error within one answer's JSON is only tested, and so is that an unavailable theme
  leaves its charts unchecked.
- Each series has its style's color for that category, or else its turn of the palette in the data's
  order. When one style inherits from another, its own choices win. That a chart inherits from the
  right themes and dashboard, in the right order, is only tested.
- A chart is judged on the background in its own style, or else its theme's, painted over the one that
  it inherits, and that over white. That the inherited one is its dashboard's is only tested. So are
  what a theme inherits from other themes, and how a translucent color blends.

**Problems**
- The list has every pair that she'd confuse, if the two are found to be in contact (to cross or touch)
  or neither is labeled, and no other pair. A wholly transparent series is left out. Each problem has
  the right chart and colors, and the cause and number of contacts that were found. A chart yields no
  pair twice.
- Crossings come first, then touching areas, then legends, and more contacts before fewer.
- Two lines are in contact if they change places between two neighboring points. So are consecutive
  bars or layers on the same side of the axis. The rest of the geometry, which includes pies, layers
  with nothing between them, and how many contacts there are, is only tested.
- Each row of the table counts as confusable, in both directions, and so does a color with itself.
  So do two colors that a named kind sees as near. How a kind sees a color, and which shades are near,
  is only tested.
- Given the same data, naming a kind takes no problem off a chart's list.

**Replacements**
- No replacement makes two series confusable that weren't, and no color, new or kept, is confusable
  with any other series, or the background, in any checked chart. That holds for each kind that was
  named.
- For each problem, the two series end up different in color or pattern, or else labeled: one for a
  legend problem, and both if they cross or touch.
- Colors come first. A problem's two series keep confusable colors only if an old pattern or label
  fixes it, or if each is locked or has no offered color that would stand out beside the other
  replacements.
- Patterns come next. Two that cross or touch are left with just labels only if neither has a pattern
  free. A pattern is taken if a series of a confusable color has it, and that series is in contact with
  this one, or was told from it by the old patterns.
- A new color is one of those offered, for a category that had a problem. A new pattern is only for a
  problem that colors left, and a new label for one that colors and patterns left.
- A problem's line ends in "Fixed." just if the two differ in color or pattern, or if it's a legend
  problem and one of them is labeled.

**Keeping**
- With `--keep`, a run starts from the old replacements, less those of a category that's in no chart
  when nothing is unchecked. Without it, a run starts with none.
- Of those, a color is dropped only if its category is locked or wholly transparent, or if it wouldn't
  stand out beside the colors that she ends up with.
- No dropped colors would all fit if they were put back together. Nor would one fit if a single series
  that can move were given an offered color.
- **Those rules go by the final colors, which include the day's new ones,** so it isn't proved that as
  many are kept as could be. That a color isn't lost just by being given to other series is only tested.
- If the old colors all still fit together, they all stay.
- A pattern changes only if two series in contact have the same one, and keep confusable colors. A
  label always stays.
- A series loses its pattern only if one that it must differ from ends up with it, and that one is
  keeping it from earlier in the file, or has no other pattern free.
- That the planner is given the old replacements in the file's order, and that kept ones come first in
  the new file, is only tested.
- Nothing is added for a problem that the old patterns or labels fix. The same is proved for old colors
  only on a day when they all still fit. On other days it's only tested, and a category may be
  recolored just to leave room for another's color.
- A second run with `--keep`, on the same charts, problems and options, changes no replacement.
- Comparing the old replacements with the new finds each old one either kept or dropped, never both.
  That the report's "(kept)" marks and `Dropped` section show this is only tested.

**The command**
- Unless a kind is named, no server is asked without a table that has a row.
- `--compare` calls a pair distinct just if a run with the same table and options wouldn't confuse
  those solid colors. It asks no server and writes no file. Which pairs it prints, and the reasons
  that it gives, are only tested.
- Remembering how a kind sees each color, which saves time, never changes whether two are confused.
- Every call to a server is made in one stage, which runs once and is given what's left of the time
  limit. That it keeps to that time, and that the limit counts from the start, is only tested. So are
  how many calls are made at once, and that slow themes don't add up. That no theme is fetched twice is
  checked on every run.
- The report and the override file are made from the same replacements, and if any chart was checked,
  the report comes only after the file is saved. If there were charts and none was checked, nothing is
  saved. A run counts as complete only if nothing is unchecked.

A category can't get different replacements in two charts, since they're stored by category alone.

## What's only tested
Besides what's named above: reading the table and the options, which of several fitting colors is
chosen, the exit codes, the text of the report and the override file, which problems are called
predicted, and what happens when a server, the disk or the power fails. The replacements are chosen
greedily, so they're few, but not always the fewest.

Two scripts compare the built program's report and file with a separate model, test/model.py. One has
1,200 charts. The other has 600 small worlds, with every kind of chart, gaps and negative values,
several tolerances and palettes, translucent colors, dark backgrounds, broken charts and themes, and
answers with errors. Half of them name kinds of colorblindness, and each tries `--compare` too. Most
then have a second day, with the data in another order, on which `--keep` is run twice. A third checks
that the time grows about as fast as the number of charts, categories, points, themes, colors and old
replacements, and that kinds add little to it. A fourth checks the time limit by the real clock,
against servers that hang or never end.
