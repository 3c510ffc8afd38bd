# Charts I Can Read

Finds the colors in shared dashboards that a colorblind analyst would confuse where it matters: lines
that cross, areas that touch, and series that only the legend names. It prints a ranked list of
problems, and saves a personal override file with a few new colors, patterns or labels.

## Running it
Build it with `stet build`, which writes tmp/main. To try it, example/demo.py stands in for both
servers while the command runs:

    python3 example/demo.py tmp/main example/confusions.csv --out tmp/mine.json

```text
Checked 3 charts, and found 3 problems.

Unchecked
- Sales > Forecast: its data is unavailable: the peer refused it: 404

Problems, worst first
1. Sales > Revenue: EMEA (#ff7f0e) and APAC (#2ca02c) cross or meet in 2 places. Fixed.
2. Operations > Jobs: Passed (#2ca02c) and Failed (#d62728) touch in 2 places. Fixed.
3. Sales > Share: APAC (#ff7f0e) and EMEA (#2ca02c) touch in 1 place. Fixed.

Replacements
- EMEA: the color #56b4e9
- Passed: the pattern stripes
```

For real servers, set `CHARTS_URL` and `DATA_URL`, and `CHARTS_TOKEN` or `DATA_TOKEN` if one needs a
bearer token. The table is a CSV file with the columns `color` and `confused_with`, in any CSS notation.

| Option | Meaning |
|-|-|
| `--out FILE` | Where to save the overrides. Required. |
| `--color COLOR` | A color to offer as a replacement. Repeat it, best first. The default is Okabe and Ito's palette, without black. |
| `--tolerance N` | How near two colors are to count as one, in Oklab, where black to white is 100. The default is 5, and 0 matches the table exactly. |
| `--timeout TIME` | How long to wait for each answer. The default is 10s, and a call is tried up to three times. |

It exits with 0 if every chart was checked, 1 if some weren't, 2 for bad input or settings, and 3 if
it couldn't list the dashboards, check any chart, or write its output.

## The override file
`colors` and `patterns` map a category to its replacement, and `labels` lists the categories to name
on the chart itself. They hold in every chart in `applies_to`, and not in those in `unchecked`. A
pattern is `stripes`, `dots`, `crosshatch` or `grid`, and on a line it stands for a dash style. Colors
follow the data's order, so run the command again when the data changes.

## The servers
All calls are GETs for JSON, and example/pages.json has a sample of each. `?` marks an optional field.

| Server | Path | Answer |
|-|-|-|
| Charts | `/dashboards` | `dashboards` (ids), and `next`?, which is sent back as `?cursor=` for the next page |
| Charts | `/dashboards/ID` | `title`?, `style`? and `charts` |
| Charts | `/themes/ID` | A style |
| Data | `/series?query=QUERY` | `series` in drawing order, each with a `category` and `values`, which share one x axis and have null for a gap |

- A **chart** has `id`, `title`?, `kind`, `query`, `style`?, and `labeled`? (categories) or
  `labels_all`?. Its kind is `line`, `stacked_area`, `stacked_bar`, `grouped_bar` or `pie`.
- A **style** has `extends`? (a theme), `colors`? (by category), `palette`? (dealt to the other
  categories in the data's order, and repeated), `locked`? (categories) and `background`? (else white).
- The chart's style comes first, then its themes, then the dashboard's style, and then its themes.

## What's proved
- No replacement makes two series confusable that weren't, and a new color isn't confusable with any
  other series, or the background, in any checked chart.
- The plan recolors no category that it's told is locked. Gathering the locks is only tested.
- For each problem, the plan makes the two series differ in color or pattern, or else labels them: one
  for a legend problem, and both if they cross or touch.
- In a chart, every confusable pair that's in contact or wholly unlabeled is found, no pair of colors
  that she can tell apart is, and ranking drops none. Working out the colors and contacts is only tested.
- Each row of the table counts as confusable, in both directions, and so does a color with itself.
  Which other shades count is only tested.
- A chart is checked only if its data was fetched, and the checked and unchecked add up to all that
  the chart server's answers yielded. Reading those answers is only tested.

A category can't get different replacements in two charts, since the plan is keyed by category alone.

Also only tested: the ranking's order, that the palette is used up before a pattern or a label, the
text of the report and the override file, and what happens when a server, the disk or the power fails.
A script checks the built program against a separate model on 1,200 charts. The replacements are
chosen greedily, so they're few, but not always the fewest.
