#!/usr/bin/env python3
# Checks that the built program's work grows about as fast as its input. It compares CPU time on a
# world and on one that's eight times as large, so the machine's speed doesn't matter.
import random
import resource

import judge

table = [("#d62728", "#2ca02c")]
palette = ["#d62728", "#2ca02c", "#1f77b4", "#9467bd", "#7f7f7f"]


def world(dashboards, pool=10**9, points=1, kind="line", locked_share=0):
    """Each dashboard has its own theme and 20 charts, which draw their categories from the pool."""
    rng = random.Random(1)
    pages = {"/dashboards": {"dashboards": [f"d{d}" for d in range(dashboards)]}}
    for d in range(dashboards):
        charts = [{"id": str(c), "kind": kind, "query": f"{d}-{c}"} for c in range(20)]
        locked = []
        for chart in charts:
            names = [f"host-{n}" for n in rng.sample(range(pool), rng.randint(10, 30))]
            locked += [name for name in names if rng.random() < locked_share]
            series = [{"category": name, "values": [1] * points} for name in names]
            pages[f"/series?query={chart['query']}"] = {"series": series}
        pages[f"/dashboards/d{d}"] = {"style": {"extends": f"t{d}"}, "charts": charts}
        pages[f"/themes/t{d}"] = {"palette": palette, "locked": locked}
    return pages


def inheriting(count):
    """As many empty charts as there are themes in the one chain that they all inherit."""
    chart = {"kind": "line", "query": "q", "style": {"extends": "0"}}
    return {
        "/dashboards": {"dashboards": ["d"]},
        "/dashboards/d": {"charts": [{"id": str(n), **chart} for n in range(count)]},
        "/series?query=q": {"series": []},
        **{f"/themes/{n}": {"extends": str(n + 1)} for n in range(count)},
        f"/themes/{count}": {"palette": palette},
    }


ways_to_grow = {
    "charts with their own categories": lambda size: world(8 * size),
    "charts that share a few categories": lambda size: world(8 * size, pool=100),
    "charts that share some categories": lambda size: world(8 * size, pool=1000 * size),
    "charts whose colors are all locked": lambda size: world(8 * size, locked_share=1),
    "charts and the themes they share": lambda size: inheriting(1200 * size),
    "points on lines": lambda size: world(2, points=200 * size),
    "points in stacks": lambda size: world(2, points=200 * size, kind="stacked_area"),
    "points in pies": lambda size: world(2, points=200 * size, kind="pie"),
}


def colorful(dashboards):
    """Each dashboard has its own colors too."""
    rng = random.Random(1)
    pages = world(dashboards)
    for d in range(dashboards):
        pages[f"/themes/t{d}"]["palette"] = [f"#{rng.randrange(1 << 24):06x}" for _ in range(30)]
    return pages


def cpu_seconds(pages, options=()):
    before = resource.getrusage(resource.RUSAGE_CHILDREN)
    assert judge.run(pages, table, options).returncode == 0
    after = resource.getrusage(resource.RUSAGE_CHILDREN)
    return after.ru_utime + after.ru_stime - before.ru_utime - before.ru_stime


def cpu_seconds_next_day(pages):
    """The data comes in another order, so many of the first day's colors no longer fit."""
    cpu_seconds(pages)
    rng = random.Random(1)
    for page in pages.values():
        rng.shuffle(page.get("series", []))
    return cpu_seconds(pages, ["--keep"])


ratios = {way: cpu_seconds(make(8)) / cpu_seconds(make(1)) for way, make in ways_to_grow.items()}
kinds = ["--vision=protan", "--vision=deutan", "--vision=tritan:80"]
ratios["colors that kinds see"] = cpu_seconds(colorful(256), kinds) / cpu_seconds(colorful(32), kinds)
ratios["old replacements"] = cpu_seconds_next_day(world(128)) / cpu_seconds_next_day(world(16))

# Work that grows with the square of the input would take 64 times as long.
too_slow = {way: round(ratio) for way, ratio in ratios.items() if ratio > 24}
assert not too_slow, f"8 times the input took this many times as long: {too_slow}"

# If a color were simulated for each comparison, this would take about 14 times as long.
slowdown = cpu_seconds(world(64), kinds) / cpu_seconds(world(64))
assert slowdown < 8, f"three kinds took {slowdown:.0f} times as long as none"
