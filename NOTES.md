# Notes

## Open questions
- **Which servers?** SPEC.md names no product, so the program defines a small JSON API for each of
  the two (see README.md). A real dashboard product needs an adapter.
- **Does a replacement apply to an unchecked chart?** SPEC.md wants the same replacement in every
  chart, and also no new confusing pair. Nobody can promise the second for a chart whose colors are
  unknown, so the override file applies only to the charts that were checked, and names the rest.
- **What about a shade that isn't in her table?** No table lists every color, so a color counts as
  one of the table's if it's very close to it. Any other color is taken to be one that she can see.
  So a row for #d62728 and #2ca02c doesn't catch the red #e41a1c crossing the green #4daf4a.
- **What about a lock on a dashboard or theme that's unavailable?** It can't be seen, so that category
  may be recolored in the charts that were checked. The one that has the lock is left unchecked.
- **Does a sliver keep two areas apart?** Any value but zero does, even one too thin to see. The
  servers don't say how large a chart is drawn, so a threshold would be a guess.
- **Should a poor run replace a good override file?** One checked chart is enough to replace it.
  She then loses the other replacements until the next good run. The
  alternative is to keep the old file, which may no longer be safe.

## Rules that must always hold
1. If I'd confuse two series that cross, touch or rely on the legend alone, it's on my list.
2. A category gets the same replacement in every chart that was checked.
3. No replacement gives me a new pair of colors to confuse.
4. A locked color stays as it is.
5. No problem is left without help: when the palette runs out, I get a pattern or a label.
6. A chart that couldn't be checked is marked unchecked, and never passed off as fine. That includes
   one whose dashboard, theme or data came with an error, or didn't come in time.
7. Whatever the servers do, I wait for them no longer than my time limit.
8. A series that's wholly transparent is never given a color.

## Other rules
- Crossing lines rank above touching areas, and those above legends. Then more contacts come first,
  and ties keep the order of the charts.
- Two series rely on the legend alone if neither is labeled. With one label, she can work out the other.
- Lines that only meet count as crossing, and a line isn't drawn across a gap.
- In a stack, a zero or a gap lets its neighbors touch, and the positive and negative stacks touch at
  the axis. Grouped bars touch the next bar on the same side of the axis. A pie's slice is the sum of
  its values, if that's positive, and the last slice touches the first.
- Two series of the same color are a problem too, as when a chart's palette repeats.
- A translucent series counts both as its blend with the background and as its solid color. A wholly
  transparent one takes up room, but is never a problem.
- A chart's background lies over its dashboard's, and that over white.
- A color in her table, or one that's offered, is taken as solid, so a replacement is opaque.
- Categories match by their exact text.
- A lock that's seen anywhere holds for that category everywhere, and a style can't lift one that it
  inherits. That includes a lock on a chart, dashboard or theme that's otherwise broken, and in the
  themes that those extend. An answer that doesn't arrive, or isn't JSON, locks nothing. A locked
  category can still get a pattern or a label.
- A replacement is the first offered color that also fits at twice the tolerance, or else the first
  that fits. Categories that share no chart may get the same one.
- When no color fits, series in contact get a pattern, and a legend problem gets a label. If the
  patterns run out too, both series get a label, and the report says that the problem isn't fixed.
- A chart is also unchecked if its kind is unknown, its definition, theme or data can't be read, or a
  series has no color. So is a whole dashboard that can't be read, or whose charts lack distinct ids.
- Data can't be read if it has a NaN, an infinity, a repeated category, or series of unequal length.
- If an answer repeats `error`, each one counts. The body of an answer whose status isn't 2xx is never
  read, so its reason gives the status, and it locks nothing.
- A call isn't tried again if the pause before that would pass the time limit, as a long Retry-After
  may. Its reason then gives the last failure, and names the time limit.
- An answer over 16 MiB, which is the HTTP client's own limit, counts as unavailable.
- Each run replaces the override file. But if there were charts and none could be checked, the old
  file is kept.
