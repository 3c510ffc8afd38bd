# Reviews

## 2027-01-09, after `--keep`
Two bugs, both of which cost her a replacement that `--keep` could have kept. The loss is listed under
`Dropped` each time. No run panicked, or damaged the file.

I ran the built program against stand-in servers, with:
- 10,000 small worlds over two days, and 251 and 20,000 charts whose values drift for several days
- old files that are empty, mistyped, a folder, the table, behind a link, or changed during the run
- odd text in categories, ids and queries, and answers that are null, repeated, deep or not UTF-8
- servers that hang, a dashboard that's down for a day, and single charts of up to 3,000 series

No run took over 6 s. Below, the table has the rows `#d62728,#2ca02c` and `#ff7f0e,#bcbd22`, every
chart is a line chart, and every run uses `--keep`.

### Bug 1: a kept color is taken from its category and given to another
**Input.** The old file gives B the color #0072b2, and nothing else. There are two unlabeled charts:
- c0 has the palette #d62728, #2ca02c, and its data is A with [1, 3] and then B with [3, 1].
- c1 has the palette #1f77b4, #d62728, and its data is A with [1, 1] and then B with [3, 3].

A run on c0 alone, with B first, writes that old file.

**Right answer.** `- B: the color #0072b2 (kept)` and `- A: the color #e69f00`. The ticket says to carry
colors over "as far as possible". A has a problem and is recolored anyway, and #e69f00 is offered and
fits. The program gives just this answer with `--color '#e69f00' --color '#0072b2'`, so it breaks no rule.

**What it did.** It exits with 0, and the blue that she learned as B now means A, in the same charts:

    Replacements
    - A: the color #0072b2

    Dropped
    - B: the color #0072b2

If c0's data has B first, B loses its blue too, and gets #e69f00. On drifting charts with
`--vision deutan`, about 1 in 12 dropped colors clashed in the end only with colors that were new that
day (2 of 27 with 251 charts, and 69 of 826 with 20,000). I didn't check that each could have stayed.

### Bug 2: a dashboard that's down for a day can cost her a pattern
**Input.** Dashboards d and e each have the palette #d62728, #2ca02c, lock A, B and C, and have one
chart with `labels_all`. In d, the data is A with [1, 3] and then B with [3, 1].
1. There's no old file. In e, the data is B with [1, 3] and then C with [5, 5]. A gets stripes.
2. d is answered with 404, and C is now [3, 1]. A keeps its stripes, and B gets stripes too.
3. d is back, and the data is as on day 2.

**Right answer.** On day 3, `- A: the pattern stripes (kept)`, and another pattern for B. The ticket says
"A dashboard that's down for a day shouldn't cost me what I've learned". If d stays up on day 2, A keeps
its stripes throughout, and B gets dots. README.md lets one of the two change, but doesn't say which.

**What it did.** The pattern that was chosen during the outage stays, and the one she had before it goes:

    Replacements
    - A: the pattern dots
    - B: the pattern stripes (kept)

    Dropped
    - A: the pattern stripes

### For the owner to decide
README.md or NOTES.md names each of these. I tried them, and each could hurt her.
1. **Two good colors can be lost with a bad third.** A chart with `labels_all` draws A, B and C apart,
   in #0072b2, #e69f00 and #000000, and locks C. The old file gives C #0072b2, A #e69f00 and B #0072b2,
   in that order. All three are dropped. Without C's entry, A's and B's are kept.
2. **An empty answer erases what she has learned, with exit 0.** `{"series": []}` drops the replacements
   of the categories that only that chart had, even with `"errors": ["db down"]` beside it. An empty
   list of dashboards drops them all. Should one empty day count as an outage?
3. **Forgetting `--keep` once replaces the file,** with no `Dropped` section, even if only one chart
   could be checked.
4. **An edit to the file during a run is overwritten,** and isn't listed as dropped.
5. **While a dashboard is down, its locks aren't known,** so its categories can be recolored elsewhere.
   And when no chart can be checked, a color that's now locked stays in the file, marked "(kept)".
6. **One dashboard that hangs until the time limit leaves every chart unchecked,** as with
   `--time-limit 2s` and the default `--timeout`.
7. **Two plain hazards give "0 problems".** One is the red #e41a1c crossing the green #4daf4a, with the
   table above. The other is labeled red and green bars of 1,000, stacked with a layer of 0.001 between.

## 2027-01-09, a second look
Two more bugs. The code is the same as in the review above, so its two are still there. No run panicked,
gave a token to the wrong server, or waited past its time limit.

I ran the built program against stand-in servers, with:
- slow and hanging themes, rate limits, a data server that answers one call at a time, and bodies that
  drip, break off, or are chunked or gzipped. Also redirects, tokens, cursors and base URLs with a path.
- tables as spreadsheets save them, odd values for `--out` and the other options, and styles with null,
  mistyped or escaped fields
- each kind of chart with 1,000 series of 1,000 points (under 3 s), a theme with 5,000 colors, and a
  table of 5,000 rows on 1,000 charts (13 s)
- 8,900 small worlds over three days with an outage on the second, and with two old colors that clash

Below, the table has the rows `#d62728,#2ca02c` and `#ff7f0e,#bcbd22`, and a chart is an unlabeled line
chart unless it's said otherwise. "Crossing data" is A with [1, 3] and then B with [3, 1]. Options that
aren't named have their defaults.

### Bug 1: slow themes add up, until no chart is checked
**Input.** There are 40 dashboards, each with one chart that has crossing data. Each extends a theme of
its own, which has the palette #d62728, #2ca02c and extends nothing. Each theme takes 8 s to come, which
is within `--timeout`. Every other answer comes at once, and both servers take many calls at a time.

**Right answer.** All 40 charts are checked, in under a minute. SPEC.md has her receive "dozens of shared
dashboards", no call fails, and no theme depends on another. If the dashboards take the 8 s and the
themes none, the program does check all 40, in 40 s.

**What it did.** It took the whole 5 minutes, exited with 3 and saved nothing:

    Checked 0 charts, and found 0 problems.

With 2 s for each theme, it checks them all but takes 80 s. If 10 of the themes hang, and the other 30
dashboards have that palette themselves and no theme, it again checks nothing in 5 minutes. Those 30 are
listed with "its data is unavailable: the time limit was reached", though the data server was never
asked. By contrast, 12 dashboards that hang cost 60 s, and the other 28 are checked. README.md's advice,
to keep `--timeout` under a third of the limit, was followed each time.

### Bug 2: of two old colors that clash, the later one can stay
**Input.** Both runs use `--keep`, and there's no file at first.
1. There are two charts with the palette #d62728, #2ca02c. In c1, the data is A with [1, 3] and then C
   with [3, 1]. In c2, it's B with [1, 3] and then D with [3, 1]. The file gives #0072b2 to A, and then
   to B.
2. A chart c0 is added before them, with the palette #9467bd, #1f77b4. Its data is A with [1, 1] and
   then B with [3, 3].

**Right answer.** On day 2, `- A: the color #0072b2 (kept)` and `- B: the color #e69f00`. NOTES.md says
"Of two old colors that clash only with each other, the one that's earlier in the file stays". B has a
problem of its own, so it isn't recolored just to make room. The program gives this answer if B's entry
is taken out of the old file.

**What it did.** It exits with 0, and the earlier one goes. She loses one color either way, so this is
minor. It happened in about 1 in 200 of the small worlds in which I gave two series the same old color.

    Replacements
    - B: the color #0072b2 (kept)
    - A: the color #e69f00

    Dropped
    - A: the color #0072b2

### For the owner to decide
Each of these follows from a rule in README.md or NOTES.md. I tried them, and each could hurt her.
1. **An outage can cost her a color, against the ticket's wish.** The old file gives B #0072b2. Dashboard
   d has c1 from bug 2, and e has c0 with its palette reversed. With both up, `--keep` recolors A and
   keeps B's blue. With d down, A has no problem and stays #1f77b4, so B's blue is dropped. When d is
   back, that blue goes to A. NOTES.md never recolors a series with no problem to make room.
2. **A spacer in the background's color gets painted.** Only a wholly transparent one is locked. A is
   the white base of a stacked bar chart on white, and the red line of crossing data elsewhere. It gets
   #0072b2 in both, with exit 0, so the waterfall grows bars that shouldn't be there.
3. **A data server that's up, but limited, leaves many charts unchecked.** She can't ask for fewer calls
   at once. One that answers one call at a time, in 2 s each, got 5 of 40 charts checked, in 151 s. One
   that allows 5 calls a second, and then answers 429 with `Retry-After: 1`, got 47 of 60.
4. **A list that never ends can fill the memory.** With 100 new ids on each page, from a server on the
   same machine, it held 5.1 GiB by the time limit.
