#!/usr/bin/env python3
# Runs the built program over real sockets on dozens of generated dashboards, and judges what it
# wrote by the rules in NOTES.md. Arguments can raise the size: DASHBOARDS MOST_SERIES POINTS.
import collections
import http.server
import itertools
import json
import os
import random
import re
import subprocess
import sys
import threading
import time
import urllib.parse

dashboard_count, most_series, points = map(int, sys.argv[1:] or [60, 12, 365])
rng = random.Random(1)
hues = [f"#{rng.randrange(1 << 24):06x}" for _ in range(40)]
table = rng.sample(list(itertools.combinations(hues, 2)), 120)
confused = set(table) | {(b, a) for a, b in table}
categories = [f"c{n}" for n in range(most_series * 25)]
locked = categories[::10]
own_colors = {category: rng.choice(hues) for category in locked}
palette = hues[:10]


def values_in_band(band):
    return rng.choices(range(band * 50 + 1, band * 50 + 50), k=points)


pages = {
    "/dashboards": {"dashboards": [f"d{n}" for n in range(dashboard_count)]},
    "/themes/company": {"palette": palette, "colors": own_colors, "locked": locked},
    "/themes/team": {"extends": "company"},
}
charts = {}  # Each has its definition and its series, which are None if the data is unavailable.
for d in range(dashboard_count):
    definitions = []
    for c in range(20):
        name = f"d{d} > {c}"
        kind = rng.choice(["line", "stacked_bar"])
        definitions.append(
            {"id": str(c), "kind": kind, "query": name, "labels_all": rng.random() < 0.5}
        )
        series = [  # The lines come in pairs that share a band, so some cross and some don't.
            {"category": category, "values": values_in_band(n // 2)}
            for n, category in enumerate(rng.sample(categories, rng.randint(1, most_series)))
        ]
        charts[name] = (definitions[-1], series if rng.random() < 0.95 else None)
        if charts[name][1]:
            pages[f"/series?query={name}"] = {"series": series}
    pages[f"/dashboards/d{d}"] = {"style": {"extends": "team"}, "charts": definitions}
bodies = {path: json.dumps(page).encode() for path, page in pages.items()}


class Handler(http.server.BaseHTTPRequestHandler):
    protocol_version = "HTTP/1.1"
    disable_nagle_algorithm = True

    def do_GET(self):
        body = bodies.get(urllib.parse.unquote(self.path), b"")
        self.send_response(200 if body else 404)
        self.send_header("Content-Length", str(len(body)))
        self.end_headers()
        self.wfile.write(body)

    def log_message(self, *_):
        pass


class Server(http.server.ThreadingHTTPServer):
    request_queue_size = 32


server = Server(("127.0.0.1", int(os.environ["PORT"])), Handler)
threading.Thread(target=server.serve_forever, daemon=True).start()
url = f"http://127.0.0.1:{server.server_port}"

with open("table.csv", "w") as file:
    file.write("color,confused_with\n" + "".join(f"{a},{b}\n" for a, b in table))
offered = hues[10:13] + ["#123456"]  # Only the last isn't in her table, so the palette runs out.
options = ["--tolerance", "0"] + [f"--color={color}" for color in offered]
started = time.monotonic()
run = subprocess.run(
    [os.environ["PROGRAM"], "table.csv", "--out", "mine.json", *options],
    env={**os.environ, "CHARTS_URL": url, "DATA_URL": url},
    capture_output=True,
    text=True,
    timeout=300,
)
print(f"{run.stdout.splitlines()[:1]} in {time.monotonic() - started:.1f}s")
assert run.returncode == 1, run.stderr
with open("mine.json") as file:
    plan = json.load(file)


def alike(a, b):
    return a == b or (a, b) in confused


def lines_meet(first, second):
    gaps = [a - b for a, b in zip(first, second)]
    return min(gaps) <= 0 <= max(gaps)


expected = collections.Counter()
neighbors = collections.defaultdict(set)  # the colors that each category ends up beside
for name, (definition, series) in charts.items():
    names = [row["category"] for row in series or []]
    turns = itertools.cycle(palette)
    before = [own_colors.get(category) or next(turns) for category in names]
    after = [plan["colors"].get(category, color) for category, color in zip(names, before)]
    for i, j in itertools.combinations(range(len(names)), 2):
        neighbors[names[i]].add(after[j])
        neighbors[names[j]].add(after[i])
        if not alike(before[i], before[j]):
            assert not alike(after[i], after[j]), f"a new confusing pair in {name}"
            continue

        if definition["kind"] == "line":
            cause = "cross" if lines_meet(series[i]["values"], series[j]["values"]) else "are"
        else:
            cause = "touch" if j == i + 1 else "are"
        if cause == "are" and definition["labels_all"]:
            continue

        labeled = [definition["labels_all"] or names[n] in plan["labels"] for n in (i, j)]
        is_fixed = (
            not alike(after[i], after[j])
            or plan["patterns"].get(names[i]) != plan["patterns"].get(names[j])
            or (cause == "are" and any(labeled))
        )
        assert is_fixed or all(labeled), f"no help in {name}"
        expected[name, names[i], names[j], cause, "Fixed" if is_fixed else "Not fixed"] += 1

line = r"^\d+\. (.*?): (\w+) \S+ and (\w+) \S+ (\w+) .*?\. (Fixed|Not fixed)"
listed = re.findall(line, run.stdout, re.MULTILINE)
assert collections.Counter(listed) == expected
causes = [problem[3] for problem in listed]
assert causes == sorted(causes, key=["cross", "touch", "are"].index)
assert not set(plan["colors"]) & set(locked)
assert plan["colors"] and plan["patterns"] and plan["labels"]
for category in {*plan["patterns"], *plan["labels"]} - set(locked):
    assert all(any(alike(color, other) for other in neighbors[category]) for color in offered)
for key, has_data in [("applies_to", True), ("unchecked", False)]:
    titles = [name for name, (_, series) in charts.items() if bool(series) == has_data]
    assert [chart["title"] for chart in plan[key]] == titles
