# Notes

## Open questions
- **Which servers?** SPEC.md names no product, so the program defines a small JSON API for each of
  the two. A real dashboard product needs an adapter.
- **Does a replacement apply to an unchecked chart?** SPEC.md wants the same replacement in every
  chart, and also no new confusing pair. Nobody can promise the second for a chart whose colors are
  unknown, so the override file applies only to the charts that were checked, and names the rest.
- **What about a shade that isn't in her table?** No table lists every color, so a color counts as
  one of the table's if it's very close to it. Any other color is taken to be one that she can see.

## Rules that must always hold
1. If I'd confuse two series that cross, touch or rely on the legend alone, it's on my list.
2. A category gets the same replacement in every chart.
3. No replacement gives me a new pair of colors to confuse.
4. A locked color stays as it is.
5. No problem is left without help: when the palette runs out, I get a pattern or a label.
6. A chart that couldn't be checked is marked unchecked, and never passed off as fine.
