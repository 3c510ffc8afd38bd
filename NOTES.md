# Notes

## Open questions
None.

## Rules that must always hold
1. If I'd confuse two series that cross, touch or rely on the legend alone, it's on my list. Naming a
   kind never takes one off.
2. A category gets the same replacement in every chart that was checked.
3. No replacement gives me a new pair of colors to confuse. By my table and by each kind that I named,
   it stands out from the other series and the background in every checked chart that has it.
4. A locked color stays as it is, and a series that's invisible (wholly transparent, or drawn in its
   chart's background color) is never given a color.
5. No problem is left without help: when the palette runs out, I get a pattern or a label.
6. A chart that couldn't be checked is marked unchecked, and never passed off as fine. That includes
   one whose dashboard, theme or data came with an error, or didn't come in time.
7. Whatever the servers do, I wait for them no longer than my time limit.
8. `--compare` calls two colors confused just when a run with the same table and options would.
9. With `--keep`, a second run on the same dashboards, data and options changes no replacement.
10. With `--keep`, each old replacement is either in the new file or listed as dropped. Rules 3 and 4
    come first, but no color is dropped that would fit, alone or with other dropped ones, or once the
    one series in its way has moved as README.md describes.

## Other rules
### The table and the options
- A table without the two columns' names, even an empty file, is refused, with or without a kind.
- The table's rows apply to the real colors only, and not to how a kind sees them.
- A color in the table, in `--color` or in the old file may be in any CSS notation, and is taken as
  solid, so a replacement is opaque.
- A kind is written in lower case, and its strength in digits alone. It can be named only once,
  whatever the strengths.
- `--compare` prints each color as #rrggbb, and pairs a color that's given twice with itself. It ignores
  `--out`, and the other options that only a run uses, so long as their values are valid.

### The servers' answers
- Categories match by their exact text.
- A lock that's seen anywhere holds for that category everywhere, and a style can't lift one that it
  inherits. An answer that isn't JSON locks nothing.
- A chart is unchecked if its kind is unknown, its definition, theme or data can't be read, or a series
  has no color. So is a whole dashboard that can't be read, or whose charts lack distinct ids.
- Data can't be read if it has a NaN, an infinity, a repeated category, or series of unequal length.
- If an answer repeats `error`, each one counts.
- An answer over 16 MiB, which is the HTTP client's own limit, counts as unavailable.
- A call isn't tried again if the pause before that would pass the time limit, as a long Retry-After
  may. Its reason then gives the last failure, and names the time limit.
- A whole list that has no charts replaces the override file, as a checked chart does.

### Problems
- Lines that only meet count as crossing, and a line isn't drawn across a gap.
- In a stack, a zero or a gap lets its neighbors touch, and the positive and negative stacks touch at
  the axis. Grouped bars touch the next bar on the same side of the axis. A pie's slice is the sum of
  its values, if that's positive, and the last slice touches the first.
- A translucent series counts both as its blend with the background and as its solid color, and a
  kind sees each of those. An invisible one still takes up room.
- Problems that rank the same keep the order of the charts.

### New replacements
- A new color is the first offered one that also fits at twice the tolerance, or else the first that
  fits. Categories that share no chart may get the same one.
- A new pattern never undoes what an old pattern fixes, even in a legend.

### Keeping
- The old file is read before the table. It's invalid if it's empty, or names a category twice in
  `colors`, `patterns` or `labels`. Its other fields are ignored.
- An old color has to stand out beside the day's other replacements, but needn't at twice the
  tolerance. It can't stay beside a series that she'd confuse it with, even if she'd confuse the
  category's own color with that series too.
- Of two old colors that clash only with each other, the one that's earlier in the file stays, unless
  the other's own color is in its way too and can't be replaced.
- A category counts as one series in an old color's way, however many charts they share. The old color
  comes before the day's new ones, which are chosen again around it. So a series that moves may end up
  with its own color, if that's in nobody's way and it has no problem left.
- A category may stay recolored to leave room for another's kept color, even if kept colors fix its
  problems.
- Where several series share an old pattern, it goes by the file's order: each keeps it unless it's in
  contact with an earlier one that does, or with one that has no other free. Those that have to change
  choose before the series that had no pattern, if that saves an old one.
- A replacement is "kept" if the old file has the same one. One that changes is listed twice: the new
  one under `Replacements`, and the old one under `Dropped`. If no chart could be checked, all of the
  old ones are listed as kept.
