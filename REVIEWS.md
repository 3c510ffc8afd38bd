# Reviews

## 2027-01-09, after `--keep`
Two bugs, both of which cost her a replacement that `--keep` could have kept. The loss is listed under
`Dropped` each time. No run panicked, or damaged the file.

I ran the built program against stand-in servers, with:
- 10,000 small worlds over two days, and 251 and 20,000 charts whose values drift for several days
- old files that are empty, mistyped, a folder, the table, behind a link, or changed during the run
- odd text in categories, ids and queries, and answers that are null, repeated, deep or not UTF-8
- servers that hang, a dashboard that's down for a day, and single charts of up to 3,000 series

No run took over 6 s. Below, the table has the rows `#d62728,#2ca02c` and `#ff7f0e,#bcbd22`, every
chart is a line chart, and every run uses `--keep`.

### Bug 1: a kept color is taken from its category and given to another
**Input.** The old file gives B the color #0072b2, and nothing else. There are two unlabeled charts:
- c0 has the palette #d62728, #2ca02c, and its data is A with [1, 3] and then B with [3, 1].
- c1 has the palette #1f77b4, #d62728, and its data is A with [1, 1] and then B with [3, 3].

A run on c0 alone, with B first, writes that old file.

**Right answer.** `- B: the color #0072b2 (kept)` and `- A: the color #e69f00`. The ticket says to carry
colors over "as far as possible". A has a problem and is recolored anyway, and #e69f00 is offered and
fits. The program gives just this answer with `--color '#e69f00' --color '#0072b2'`, so it breaks no rule.

**What it did.** It exits with 0, and the blue that she learned as B now means A, in the same charts:

    Replacements
    - A: the color #0072b2

    Dropped
    - B: the color #0072b2

If c0's data has B first, B loses its blue too, and gets #e69f00. On drifting charts with
`--vision deutan`, about 1 in 12 dropped colors clashed in the end only with colors that were new that
day (2 of 27 with 251 charts, and 69 of 826 with 20,000). I didn't check that each could have stayed.

### Bug 2: a dashboard that's down for a day can cost her a pattern
**Input.** Dashboards d and e each have the palette #d62728, #2ca02c, lock A, B and C, and have one
chart with `labels_all`. In d, the data is A with [1, 3] and then B with [3, 1].
1. There's no old file. In e, the data is B with [1, 3] and then C with [5, 5]. A gets stripes.
2. d is answered with 404, and C is now [3, 1]. A keeps its stripes, and B gets stripes too.
3. d is back, and the data is as on day 2.

**Right answer.** On day 3, `- A: the pattern stripes (kept)`, and another pattern for B. The ticket says
"A dashboard that's down for a day shouldn't cost me what I've learned". If d stays up on day 2, A keeps
its stripes throughout, and B gets dots. README.md lets one of the two change, but doesn't say which.

**What it did.** The pattern that was chosen during the outage stays, and the one she had before it goes:

    Replacements
    - A: the pattern dots
    - B: the pattern stripes (kept)

    Dropped
    - A: the pattern stripes

### For the owner to decide
README.md or NOTES.md names each of these. I tried them, and each could hurt her.
1. **Two good colors can be lost with a bad third.** A chart with `labels_all` draws A, B and C apart,
   in #0072b2, #e69f00 and #000000, and locks C. The old file gives C #0072b2, A #e69f00 and B #0072b2,
   in that order. All three are dropped. Without C's entry, A's and B's are kept.
2. **An empty answer erases what she has learned, with exit 0.** `{"series": []}` drops the replacements
   of the categories that only that chart had, even with `"errors": ["db down"]` beside it. An empty
   list of dashboards drops them all. Should one empty day count as an outage?
3. **Forgetting `--keep` once replaces the file,** with no `Dropped` section, even if only one chart
   could be checked.
4. **An edit to the file during a run is overwritten,** and isn't listed as dropped.
5. **While a dashboard is down, its locks aren't known,** so its categories can be recolored elsewhere.
   And when no chart can be checked, a color that's now locked stays in the file, marked "(kept)".
6. **One dashboard that hangs until the time limit leaves every chart unchecked,** as with
   `--time-limit 2s` and the default `--timeout`.
7. **Two plain hazards give "0 problems".** One is the red #e41a1c crossing the green #4daf4a, with the
   table above. The other is labeled red and green bars of 1,000, stacked with a layer of 0.001 between.
