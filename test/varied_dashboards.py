#!/usr/bin/env python3
# Judges the built program on small worlds that have every kind of chart, style and breakage.
# In the second half of them, she names kinds of colorblindness. An argument can raise their number.
# Each world then has a second day, on which she keeps her replacements.
import collections
import itertools
import random
import sys

import judge
import model

world_count = int(sys.argv[1]) if sys.argv[1:] else 600
categories = [f"c{n}" for n in range(24)]
themes = [f"t{n}" for n in range(6)]
fixed_hues = ["#ffffff", *judge.okabe_ito]
no_errors = [None, False, ""]
errors = ["timed out", " ", True, 0, [], {"code": 7}]


def shade_of(color, spread):
    channels = [c + rng.randint(-spread, spread) for c in bytes.fromhex(color[1:])]
    return "#" + bytes(min(max(c, 0), 255) for c in channels).hex()


def is_borderline(first, second, tolerance, deficiencies):
    """Whether they're so near the tolerance, really or to a kind, that rounding would decide."""
    views = [(model.seen_by(each, first), model.seen_by(each, second)) for each in deficiencies]
    pairs = [(first, second), *views]
    return any(abs(model.distance(a, b) - tolerance) <= 0.05 for a, b in pairs)


def make_deficiencies(tolerance):
    while True:
        kinds = rng.sample(list(model.matrices), rng.randint(1, 3))
        named = [kind + rng.choice(["", "", ":100", f":{rng.randint(1, 100)}"]) for kind in kinds]
        pairs = itertools.combinations(fixed_hues, 2)
        if not any(is_borderline(*pair, tolerance, named) for pair in pairs):
            return named


def make_hues(tolerance, deficiencies):
    """Has shades on both sides of the tolerance, but none so near it that rounding would decide."""
    bases = [shade_of("#808080", 127) for _ in range(5)] + rng.sample(judge.okabe_ito, 2)
    hues = list(fixed_hues)
    for hue in ["#101010", *bases, *(shade_of(base, 25) for base in bases * 2 + ["#101010"])]:
        if not any(is_borderline(hue, other, tolerance, deficiencies) for other in hues):
            hues.append(hue)
    return hues


def sometimes(**fields):
    """Each field is a pair of its chance and its value."""
    return {name: value for name, (chance, value) in fields.items() if rng.random() < chance}


def paint_of(hue):
    """A hue that's sometimes translucent, or wholly transparent."""
    return hue + rng.choice([""] * 12 + ["00", "0a", "f5", f"{rng.randrange(255):02x}"])


def make_style(hues, parents):
    style = sometimes(
        extends=(0.7, rng.choice(parents) if parents else None),
        palette=(0.5, [paint_of(hue) for hue in rng.choices(hues, k=rng.randint(0, 6))]),
        colors=(0.4, {name: paint_of(rng.choice(hues)) for name in rng.sample(categories, 4)}),
        locked=(0.15, rng.choices(categories, k=2)),
        background=(0.3, paint_of(rng.choice(["#101010", *rng.sample(hues, 1)]))),
    )
    breakage = sometimes(extends=(0.03, rng.choice([*themes, "gone"])), palette=(0.03, ["gren"]))
    return style | breakage


def make_series():
    width = rng.randint(0, 6)
    values = rng.choice([[None, -2, -1, 0, 0, 1, 2, 3], [1, 2, 3], range(-20, 100)])
    names = rng.sample(categories, rng.randint(0, 8))
    return [{"category": name, "values": rng.choices(values, k=width)} for name in names]


def make_chart(number, query, hues):
    return sometimes(
        id=(0.99, str(number) if rng.random() < 0.98 else "0"),
        kind=(0.98, rng.choice(model.kinds * 10 + ["heatmap"])),
        query=(0.95, query),
        style=(0.5, make_style(hues, themes)),
        labeled=(0.4, rng.sample(categories, 12)),
        labels_all=(0.2, rng.random() < 0.7),
    )


def make_pages(hues):
    names = ["plain", *(f"d{n}" for n in range(rng.randint(0, 5)))]
    pages = {
        "/dashboards": {"dashboards": names[:3], "next": "2"},
        "/dashboards?cursor=2": {"dashboards": names[2:]},
    }
    for at, theme in enumerate(themes):
        pages[f"/themes/{theme}"] = make_style(hues, themes[:at])
    for name in names[1:]:
        charts = [make_chart(n, f"{name}&{n}", hues) for n in range(rng.randint(0, 6))]
        pages |= {
            f"/series?query={name}&{n}": {"series": make_series()}
            for n in range(len(charts))
            if rng.random() < 0.95
        }
        if rng.random() < 0.95:
            pages[f"/dashboards/{name}"] = {"style": make_style(hues, themes), "charts": charts}

    for path, page in pages.items():
        is_list = "dashboards" in page
        page |= sometimes(error=(0.1, rng.choice(no_errors if is_list else no_errors + errors)))

    # One chart can always be checked, or no overrides would be saved.
    chart = {"id": "0", "kind": "line", "query": "plain"}
    pages["/dashboards/plain"] = {"style": {"palette": rng.sample(hues, 3)}, "charts": [chart]}
    pages["/series?query=plain"] = {"series": make_series()}
    return pages


def shuffle_series(pages):
    """The colors follow the data's order, so this deals them afresh."""
    for page in pages.values():
        rng.shuffle(page.get("series", []))


def with_additions(plan, hues):
    """Adds replacements as if from other days, with other dashboards and options."""
    some = lambda: rng.sample(categories, rng.choice([0, 0, 3, 20]))
    return {
        "colors": plan["colors"] | {name: rng.choice(hues) for name in some()},
        "patterns": plan["patterns"] | {name: rng.choice(["stripes", "dots"]) for name in some()},
        "labels": list(dict.fromkeys(plan["labels"] + some())),
    }


def check_next_day(previous, *world):
    judge.save(previous)
    plan, _ = judge.check(*world, keep=True)
    again, _ = judge.check(*world, keep=True)
    assert repr(again) == repr(plan), "a second run changed the file"

    dropped = judge.without(previous, plan)
    for field in dropped:
        seen["dropped", field] += bool(dropped[field])
        seen["kept", field] += len(dropped[field]) < len(previous[field])
        seen["changed", field] += any(name in plan[field] for name in dropped[field])


def rounding_could_decide(pages, hues, tolerance, deficiencies):
    """Whether blending made a color that make_hues would have left out."""
    for chart in model.survey(pages)[0]:
        looks = {chart.background}.union(*(model.looks(c, chart.background) for c in chart.colors))
        for blend in looks.difference(hues):
            others = {*looks, *hues} - {blend}
            if any(is_borderline(blend, other, tolerance, deficiencies) for other in others):
                return True
    return False


seen = collections.Counter()
for seed in range(world_count):
    print(f"world {seed}: ", end="")
    rng = random.Random(seed)
    tolerance = rng.choice([None, None, 0, 3, 10])
    reach = 5 if tolerance is None else tolerance
    deficiencies = make_deficiencies(reach) if seed >= world_count // 2 else []
    hues = make_hues(reach, deficiencies)
    table = [rng.sample(hues, 2) for _ in range(rng.randint(0, 20))]
    offered = rng.choice([None, rng.sample(hues, 1), rng.sample(hues, 5)])
    pages = make_pages(hues)
    while rounding_could_decide(pages, hues, reach, deficiencies):
        pages = make_pages(hues)
    if not table and not deficiencies:
        assert judge.run(pages, table, []).returncode == 2
        table = [("#ffffff", "#ffffff")]  # the row that says least
    plan, problems = judge.check(pages, table, tolerance, offered, deficiencies)
    judge.check_comparison(hues, table, reach, deficiencies)

    seen.update(key for key in plan if plan[key])
    seen.update((problem.chart.kind, problem.cause == "legend") for problem in problems)
    seen["complete"] += not plan["unchecked"]
    seen["defaults"] += tolerance is None and offered is None and bool(plan["colors"])
    seen["dark"] += any(p.chart.background == "#101010" for p in problems)
    seen["translucent"] += any(p.chart.colors[p.first][7:] for p in problems)
    seen["transparent"] += any(c[7:] == "00" for p in problems for c in p.chart.colors)
    seen["blends in"] += any(p.chart.background in p.chart.colors for p in problems)
    seen["error"] += any("reported" in chart["reason"] for chart in plan["unchecked"])
    seen["tinted"] += any(p.chart.background not in [*hues, "#101010"] for p in problems)
    seen["no rows"] += not table

    confuses = model.vision(table, reach, deficiencies)
    for chart, first, second, *_ in problems:
        pair = chart.colors[first], chart.colors[second]
        reason = confuses(*pair, chart.background)[0].partition(":")[0]
        seen[reason, any(color[7:] for color in pair)] += 1  # and whether either is translucent

    shuffle_series(pages)
    if not rounding_could_decide(pages, hues, reach, deficiencies):
        check_next_day(with_additions(plan, hues), pages, table, tolerance, offered, deficiencies)

# A generator that stopped making one of these would leave it untested.
wanted = ["colors", "patterns", "labels", "unchecked", "complete", "defaults", "dark"]
wanted += ["translucent", "transparent", "blends in", "tinted", "error", "no rows"]
wanted += itertools.product(["near", "table", *model.matrices], (False, True))
wanted += [(kind, is_legend) for kind in model.kinds for is_legend in (False, True)]
wanted += itertools.product(["kept", "dropped"], judge.no_plan)
wanted += [("changed", "colors"), ("changed", "patterns")]
assert all(seen[each] for each in wanted), seen
