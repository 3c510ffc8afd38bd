# A slow model of what the analyst sees, written from README.md and NOTES.md. It reads the same
# pages as the program. Colors are "#rrggbb" or "#rrggbbaa", and values are whole numbers or None.
import collections
import functools
import itertools
import json
import math
import re

Chart = collections.namedtuple("Chart", "title kind background names colors labeled rows")
Problem = collections.namedtuple("Problem", "chart first second cause contacts")
kinds = ["line", "stacked_area", "stacked_bar", "grouped_bar", "pie"]

# ## Colors

matrices = {
    "protan": [
        (0.152286, 1.052583, -0.204868),
        (0.114503, 0.786281, 0.099216),
        (-0.003882, -0.048116, 1.051998),
    ],
    "deutan": [
        (0.367322, 0.860646, -0.227968),
        (0.280085, 0.672501, 0.047413),
        (-0.011820, 0.042940, 0.968881),
    ],
    "tritan": [
        (1.255528, -0.076749, -0.178779),
        (-0.078411, 0.930809, 0.147602),
        (0.004733, 0.691367, 0.303900),
    ],
}


def linear(color):
    srgb = [channel / 255 for channel in bytes.fromhex(color[1:])]
    return [c / 12.92 if c <= 0.04045 else ((c + 0.055) / 1.055) ** 2.4 for c in srgb]


@functools.cache
def oklab(color):
    r, g, b = linear(color)
    l = (0.4122214708 * r + 0.5363325363 * g + 0.0514459929 * b) ** (1 / 3)
    m = (0.2119034982 * r + 0.6806995451 * g + 0.1073969566 * b) ** (1 / 3)
    s = (0.0883024619 * r + 0.2817188376 * g + 0.6299787005 * b) ** (1 / 3)
    return (
        0.2104542553 * l + 0.7936177850 * m - 0.0040720468 * s,
        1.9779984951 * l - 2.4285922050 * m + 0.4505937099 * s,
        0.0259040371 * l + 0.7827717662 * m - 0.8086757660 * s,
    )


def distance(a, b):
    return 100 * math.dist(oklab(a), oklab(b))


def painted(color, behind):
    opacity = int(color[7:] or "ff", 16) / 255
    channels = zip(bytes.fromhex(color[1:7]), bytes.fromhex(behind[1:]))
    return "#" + bytes(round(top * opacity + low * (1 - opacity)) for top, low in channels).hex()


def is_invisible(color, background):
    return color[7:] == "00" or color[:7] == background


def looks(color, background):
    """The opaque colors that she may take this one for."""
    return set() if color[7:] == "00" else {color[:7], painted(color, background)}


@functools.cache
def seen_by(deficiency, color):
    """How an opaque color looks to a kind, which is written as for --vision."""
    kind, _, percent = deficiency.partition(":")
    share = int(percent or 100) / 100
    real = linear(color)
    full = [sum(weight * light for weight, light in zip(row, real)) for row in matrices[kind]]
    clipped = [min(max((1 - share) * old + share * new, 0), 1) for old, new in zip(real, full)]
    srgb = [12.92 * c if c <= 0.0031308 else 1.055 * c ** (1 / 2.4) - 0.055 for c in clipped]
    return "#" + bytes(round(255 * c) for c in srgb).hex()


def vision(table, tolerance, deficiencies):
    """Returns a function that lists her reasons, if any, to confuse two colors on a background."""

    def is_near(a, b):
        return distance(a, b) <= tolerance

    @functools.cache
    def confuses(first, second, background):
        pairs = list(itertools.product(looks(first, background), looks(second, background)))
        rows = table + [row[::-1] for row in table]
        applies = {
            "near": any(is_near(a, b) for a, b in pairs),
            "table": any(is_near(a, x) and is_near(b, y) for a, b in pairs for x, y in rows),
        }
        for each in deficiencies:
            applies[each] = any(is_near(seen_by(each, a), seen_by(each, b)) for a, b in pairs)
        return [reason for reason in applies if applies[reason]]

    return confuses


# ## Shapes


def line_contacts(rows):
    for i, j in itertools.combinations(range(len(rows)), 2):
        gaps = [None if None in pair else pair[0] - pair[1] for pair in zip(rows[i], rows[j])]
        crossings = sum(bool(a and b) and a * b < 0 for a, b in zip(gaps, gaps[1:]))
        yield from [(i, j)] * (gaps.count(0) + crossings)


def stack_contacts(rows, *xs):
    """Draws a stack at one position, or halfway between two, and finds the edges that it shares."""
    owners = collections.defaultdict(set)
    for side in (1, -1):
        edge = 0
        for at, row in enumerate(rows):
            if height := sum(max(side * (row[x] or 0), 0) for x in xs):
                owners[edge].add(at)
                edge += side * height
                owners[edge].add(at)
    return {(min(pair), max(pair)) for pair in owners.values() if len(pair) == 2}


def contacts(kind, rows):
    """Yields a pair of series once for each place where they cross or touch."""
    if kind == "line":
        yield from line_contacts(rows)
    if kind == "pie":
        ring = [at for at, row in enumerate(rows) if sum(filter(None, row)) > 0]
        yield from {(min(pair), max(pair)) for pair in zip(ring, ring[1:] + ring[:1])}
    width = len(rows[0]) if rows else 0
    for x in range(width):
        if kind == "stacked_bar":
            yield from stack_contacts(rows, x)
        if kind == "stacked_area":
            yield from stack_contacts(rows, x) | stack_contacts(rows, x, min(x + 1, width - 1))
        if kind == "grouped_bar":
            bars = [row[x] or 0 for row in rows]
            yield from ((i, i + 1) for i in range(len(bars) - 1) if bars[i] * bars[i + 1] > 0)


def problems(chart, confuses):
    counts = collections.Counter(contacts(chart.kind, chart.rows))
    for i, j in ((i, j) for j in range(len(chart.names)) for i in range(j)):
        if any(is_invisible(chart.colors[at], chart.background) for at in (i, j)):
            continue
        if not confuses(chart.colors[i], chart.colors[j], chart.background):
            continue
        if counts[i, j]:
            yield Problem(chart, i, j, "cross" if chart.kind == "line" else "touch", counts[i, j])
        elif not chart.labeled[i] and not chart.labeled[j]:
            yield Problem(chart, i, j, "legend", 0)


# ## Dashboards


def is_available(answer):
    return answer is not None and json.dumps(answer.get("error")) in ["null", "false", '""']


def lineage(pages, owner):
    """The owner's style and then its themes. It ends in None if one is missing or comes again."""
    styles, seen = [owner.get("style", {})], set()
    while styles[-1] and (theme := styles[-1].get("extends")):
        styles.append(None if theme in seen else pages.get(f"/themes/{theme}"))
        seen.add(theme)
    return styles


def is_readable(style):
    colors = [*style.get("palette", []), *style.get("colors", {}).values()]
    return all(re.fullmatch("#([0-9a-f]{2}){3,4}", color) for color in colors)


def nearest(styles, field, default):
    return next((style[field] for style in styles if style.get(field)), default)


def draw(pages, title, definition, dashboard):
    """Returns None if the chart can't be checked."""
    layers = [lineage(pages, definition), lineage(pages, dashboard)]
    styles = layers[0] + layers[1]
    data = pages.get(f"/series?query={definition.get('query')}")
    if not all(map(is_available, [data, *layers[0][1:], *layers[1][1:]])):
        return None
    if not (definition.get("kind") in kinds and all(map(is_readable, styles))):
        return None

    names = [row["category"] for row in data["series"]]
    own_colors = collections.ChainMap(*(style.get("colors", {}) for style in styles))
    turns = itertools.cycle(nearest(styles, "palette", [None]))
    colors = [own_colors.get(name) or next(turns) for name in names]
    if None in colors:
        return None
    labeled = names if definition.get("labels_all") else definition.get("labeled", [])
    is_labeled = [name in labeled for name in names]
    rows = [row["values"] for row in data["series"]]
    background = "#ffffff"
    for layer in reversed(layers):
        background = painted(nearest(layer, "background", background), background)
    return Chart(title, definition["kind"], background, names, colors, is_labeled, rows)


def survey(pages):
    """Returns the checked charts, the titles of what's unchecked, and the locked categories."""
    checked, unchecked, locked = [], [], set()
    lists = [page for path, page in pages.items() if re.fullmatch(r"/dashboards(\?.*)?", path)]
    for name in dict.fromkeys(name for page in lists for name in page["dashboards"]):
        dashboard = pages.get(f"/dashboards/{name}")
        if dashboard is None:
            unchecked.append(name)
            continue
        for owner in [dashboard, *dashboard["charts"]]:
            for style in filter(None, lineage(pages, owner)):
                locked.update(style.get("locked", []))
        ids = {definition.get("id") for definition in dashboard["charts"]} - {None}
        is_usable = is_available(dashboard) and is_readable(dashboard.get("style", {}))
        if len(ids) < len(dashboard["charts"]) or not is_usable:
            unchecked.append(name)
            continue
        for definition in dashboard["charts"]:
            title = f"{name} > {definition['id']}"
            if chart := draw(pages, title, definition, dashboard):
                checked.append(chart)
                colors = zip(chart.names, chart.colors)
                locked.update(name for name, color in colors if is_invisible(color, chart.background))
            else:
                unchecked.append(title)
    return checked, unchecked, locked
