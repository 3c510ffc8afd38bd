#!/usr/bin/env python3
# Judges the built program on dozens of generated dashboards.
# Arguments can raise the size: DASHBOARDS MOST_SERIES POINTS.
import itertools
import random
import sys

import judge

dashboard_count, most_series, points = map(int, sys.argv[1:] or [60, 12, 365])
rng = random.Random(1)
hues = [f"#{rng.randrange(1 << 24):06x}" for _ in range(40)]
table = rng.sample(list(itertools.combinations(hues, 2)), 120)
categories = [f"c{n}" for n in range(most_series * 25)]
locked = categories[::10]
own_colors = {category: rng.choice(hues) for category in locked}
palette = hues[:10]


def values_in_band(band):
    return rng.choices(range(band * 50 + 1, band * 50 + 50), k=points)


pages = {
    "/dashboards": {"dashboards": [f"d{n}" for n in range(dashboard_count)]},
    "/themes/company": {"palette": palette, "colors": own_colors, "locked": locked},
    "/themes/team": {"extends": "company"},
}
for d in range(dashboard_count):
    definitions = []
    for c in range(20):
        name = f"d{d} > {c}"
        kind = rng.choice(["line", "stacked_bar"])
        definitions.append(
            {"id": str(c), "kind": kind, "query": name, "labels_all": rng.random() < 0.5}
        )
        series = [  # The lines come in pairs that share a band, so some cross and some don't.
            {"category": category, "values": values_in_band(n // 2)}
            for n, category in enumerate(rng.sample(categories, rng.randint(1, most_series)))
        ]
        if rng.random() < 0.95:
            pages[f"/series?query={name}"] = {"series": series}
    pages[f"/dashboards/d{d}"] = {"style": {"extends": "team"}, "charts": definitions}

offered = hues[10:13] + ["#123456"]  # Only the last isn't in her table, so the palette runs out.
plan, _ = judge.check(pages, table, tolerance=0, offered=offered)
assert plan["colors"] and plan["patterns"] and plan["labels"] and plan["unchecked"]
