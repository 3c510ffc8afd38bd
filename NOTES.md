# Notes

## Open questions
None.

## Rules that must always hold
1. If I'd confuse two series that cross, touch or rely on the legend alone, it's on my list.
2. A category gets the same replacement in every chart that was checked.
3. No replacement gives me a new pair of colors to confuse.
4. A locked color stays as it is.
5. No problem is left without help: when the palette runs out, I get a pattern or a label.
6. A chart that couldn't be checked is marked unchecked, and never passed off as fine. That includes
   one whose dashboard, theme or data came with an error, or didn't come in time.
7. Whatever the servers do, I wait for them no longer than my time limit.
8. A series that's wholly transparent, or drawn in its chart's background color, is never given a color.
9. No replacement looks, to a kind that I named, like another series or the background in any checked
   chart that has it.
10. Naming a kind never takes a problem off my list.
11. `--compare` calls two colors confused just when a run with the same table and options would.
12. With `--keep`, a second run on the same dashboards, data and options changes no replacement.
13. With `--keep`, each replacement in the old file is either in the new one or listed as dropped.
14. Without `--keep`, the old file makes no difference to a run's answer.
15. `--keep` drops no color that would fit, alone or with other dropped ones, or once the one series in
    its way has moved as README.md describes.

## Other rules
- The two servers speak the JSON APIs in README.md, and no other.
- Overrides don't apply to an unchecked chart, where they might make a new confusing pair.
- The tolerance alone decides which shades count as a color in her table.
- She also confuses two colors if one named kind sees them within the tolerance of each other. That
  counts wherever confusion does. Her table's rows apply to the real colors only.
- A kind is written in lower case, and its strength in digits alone. It can be named only once,
  whatever the strengths.
- With a kind, the table may be left out or have no rows. A file without the two columns' names, even
  an empty one, is unreadable, and is always refused.
- A problem is "predicted" only if its real colors aren't near and no row covers them. That goes by
  the colors that it had before any replacement.
- `--compare` prints each color as #rrggbb, and pairs a color that's given twice with itself. It ignores
  `--out`, and the other options that only a run uses, so long as their values are valid.
- Crossing lines rank above touching areas, and those above legends. Then more contacts come first,
  and ties keep the order of the charts.
- Two series rely on the legend alone if neither is labeled. With one label, she can work out the other.
- Lines that only meet count as crossing, and a line isn't drawn across a gap.
- In a stack, a zero or a gap lets its neighbors touch, and the positive and negative stacks touch at
  the axis. Grouped bars touch the next bar on the same side of the axis. A pie's slice is the sum of
  its values, if that's positive, and the last slice touches the first.
- Any value but zero keeps two areas apart, however thin it's drawn.
- Two series of the same color are a problem too, as when a chart's palette repeats.
- A translucent series counts both as its blend with the background and as its solid color, and a
  kind sees each of those. A wholly transparent one takes up room, but is never a problem.
- A chart's background lies over its dashboard's, and that over white. A series counts as wholly
  transparent if its solid color is exactly the result, and not if only its blend is.
- A color in her table, or one that's offered, is taken as solid, so a replacement is opaque.
- Categories match by their exact text.
- A lock that's seen anywhere holds for that category everywhere, and a style can't lift one that it
  inherits. That includes a lock on a chart, dashboard or theme that's otherwise broken, and in the
  themes that those extend. A locked category can still get a pattern or a label.
- A lock that never arrives can't be kept, and an answer that isn't JSON locks nothing.
- A new replacement is the first offered color that also fits at twice the tolerance, or else the first
  that fits. Categories that share no chart may get the same one.
- When no color fits, series in contact get a pattern, and a legend problem gets a label. If the
  patterns run out too, both series get a label, and the report says that the problem isn't fixed.
- A chart is also unchecked if its kind is unknown, its definition, theme or data can't be read, or a
  series has no color. So is a whole dashboard that can't be read, or whose charts lack distinct ids.
- Data can't be read if it has a NaN, an infinity, a repeated category, or series of unequal length.
- The body of an answer that isn't 2xx isn't read, so an error there isn't quoted and a lock isn't seen.
- If an answer repeats `error`, each one counts.
- A call isn't tried again if the pause before that would pass the time limit, as a long Retry-After
  may. Its reason then gives the last failure, and names the time limit.
- An answer over 16 MiB, which is the HTTP client's own limit, counts as unavailable.
- One checked chart is enough to replace the override file, and so is a whole list with no charts.
- Rules 3, 4, 8 and 9 outrank `--keep`. An old color is dropped if its category is now locked or wholly
  transparent, or if it doesn't stand out beside the day's other replacements as a new one has to. It
  needn't fit at twice the tolerance. It can't stay beside a series that she'd confuse it with, even if
  she'd confuse the category's own color with that series too.
- Of two old colors that clash only with each other, the one that's earlier in the file stays, unless
  the other's own color is in its way too and can't be replaced. A series with no problem is never
  recolored to make room for an old color.
- A category counts as one series in an old color's way, however many charts they share. The old color
  comes before the day's new ones, which are chosen again around it. So a series that moves may end up
  with its own color, if that's in nobody's way and it has no problem left.
- A category may stay recolored to leave room for another's kept color, even if kept colors fix its
  problems.
- A new pattern never undoes what an old pattern fixes, even in a legend.
- Two series in contact don't both keep one pattern, if no color fits and another pattern is free.
- Where several series share an old pattern, it goes by the file's order: each keeps it unless it's in
  contact with an earlier one that does, or with one that has no other free. Those that have to change
  choose before the series that had no pattern, if that saves an old one.
- A replacement is "kept" if the old file has the same one. One that changes is listed twice: the new
  one under `Replacements`, and the old one under `Dropped`.
- If no chart could be checked, the file stays as it is, so all of its replacements are listed as kept.
- A color in the old file may be in any CSS notation, and is taken as solid. An empty file is invalid,
  and so is a category that's named twice in `colors`, `patterns` or `labels`. The other fields are
  ignored. The file is read before the table.
