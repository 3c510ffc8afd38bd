# Runs the built program over real sockets, and judges what it wrote by the model and NOTES.md.
import collections
import http.server
import itertools
import json
import os
import subprocess
import threading
import time
import urllib.parse

import model

okabe_ito = "#0072b2 #e69f00 #56b4e9 #cc79a7 #f0e442 #009e73 #d55e00".split()
bodies = {}


class Handler(http.server.BaseHTTPRequestHandler):
    protocol_version = "HTTP/1.1"
    disable_nagle_algorithm = True

    def do_GET(self):
        body = bodies.get(urllib.parse.unquote(self.path), b"")
        self.send_response(200 if body else 404)
        self.send_header("Content-Length", str(len(body)))
        self.end_headers()
        self.wfile.write(body)

    def log_message(self, *_):
        pass


class Server(http.server.ThreadingHTTPServer):
    request_queue_size = 32


server = Server(("127.0.0.1", int(os.environ["PORT"])), Handler)
threading.Thread(target=server.serve_forever, daemon=True).start()


def run(pages, table, options):
    bodies.clear()
    bodies.update({path: json.dumps(page).encode() for path, page in pages.items()})
    with open("table.csv", "w") as file:
        file.write("color,confused_with\n" + "".join(f"{a},{b}\n" for a, b in table))
    url = f"http://127.0.0.1:{server.server_port}"
    started = time.monotonic()
    ended = subprocess.run(
        [os.environ["PROGRAM"], "table.csv", "--out", "mine.json", *options],
        env={**os.environ, "CHARTS_URL": url, "DATA_URL": url},
        capture_output=True,
        text=True,
        timeout=300,
    )
    print(f"{ended.stdout.splitlines()[:1]} in {time.monotonic() - started:.1f}s")
    return ended


def counted(count, noun):
    return f"{count:,} {noun}{'' if count == 1 else 's'}"


def new_colors(plan, chart):
    return [plan["colors"].get(name, color) for name, color in zip(chart.names, chart.colors)]


def check_colors(plan, charts, locked, offered, confuses):
    beside = collections.defaultdict(set)  # the colors that each category ends up beside, and on
    for chart in charts:
        after = new_colors(plan, chart)
        for i, name in enumerate(chart.names):
            others = [chart.background, *after[:i], *after[i + 1 :]]
            beside[name].update((other, chart.background) for other in others)
        for i, j in itertools.combinations(range(len(after)), 2):
            was_confusing = confuses(chart.colors[i], chart.colors[j], chart.background)
            is_confusing = confuses(after[i], after[j], chart.background)
            assert was_confusing or not is_confusing, f"a new pair in {chart.title}"

    def fitting(name):
        return [new for new in offered if not any(confuses(new, *other) for other in beside[name])]

    for name, color in plan["colors"].items():
        assert name not in locked, f"{name} is locked"
        assert color in fitting(name), f"{name}'s new color doesn't stand out"
    for name in {*plan["patterns"], *plan["labels"]} - locked:
        assert not fitting(name), f"{name} could have had a color"


def report_line(problem, plan, confuses):
    chart, pair = problem.chart, (problem.first, problem.second)
    after = new_colors(plan, chart)
    labeled = [chart.labeled[at] or chart.names[at] in plan["labels"] for at in pair]
    is_fixed = (
        not confuses(*(after[at] for at in pair), chart.background)
        or len({plan["patterns"].get(chart.names[at]) for at in pair}) == 2
        or (problem.cause == "legend" and any(labeled))
    )
    assert is_fixed or all(labeled), f"no help in {chart.title}"

    names = " and ".join(f"{chart.names[at]} ({chart.colors[at]})" for at in pair)
    trouble = {
        "cross": f"cross or meet in {counted(problem.contacts, 'place')}",
        "touch": f"touch in {counted(problem.contacts, 'place')}",
        "legend": "are named only in the legend",
    }[problem.cause]
    reasons = confuses(*(chart.colors[at] for at in pair), chart.background)
    if "near" not in reasons and "table" not in reasons:
        trouble += f" (predicted for {', '.join(reasons)})"
    outcome = "Fixed." if is_fixed else "Not fixed: only their labels differ."
    return f"{chart.title}: {names} {trouble}. {outcome}"


def section(heading, lines):
    return f"\n{heading}\n" + "".join(f"{line}\n" for line in lines) if lines else ""


def check_comparison(colors, table, tolerance, deficiencies):
    options = [f"--tolerance={tolerance}", *(f"--vision={each}" for each in deficiencies)]
    ended = run({}, table, options + [f"--compare={color}" for color in colors])
    assert ended.returncode == 0, ended.stderr

    confuses = model.vision(table, tolerance, deficiencies)
    pairs = itertools.combinations(colors, 2)
    for line, (first, second) in zip(ended.stdout.splitlines(), pairs, strict=True):
        reasons = confuses(first, second, "#ffffff")
        verdict = f"confused ({', '.join(reasons)})" if reasons else "distinct"
        assert line == f"{first} and {second}: {verdict}", f"{line!r} should be {verdict}"


def check(pages, table, tolerance=None, offered=None, deficiencies=()):
    """Returns the plan and the problems. An option that's None is left to the program's default."""
    options = [f"--color={color}" for color in offered or []]
    options += [f"--vision={each}" for each in deficiencies]
    if tolerance is not None:
        options.append(f"--tolerance={tolerance}")
    ended = run(pages, table, options)

    confuses = model.vision(table, 5 if tolerance is None else tolerance, deficiencies)
    charts, unchecked, locked = model.survey(pages)
    assert ended.returncode == (1 if unchecked else 0), ended.stderr
    with open("mine.json") as file:
        plan = json.load(file)
    assert [chart["title"] for chart in plan["applies_to"]] == [chart.title for chart in charts]
    assert sorted(chart["title"] for chart in plan["unchecked"]) == sorted(unchecked)
    check_colors(plan, charts, locked, offered or okabe_ito, confuses)

    problems = [problem for chart in charts for problem in model.problems(chart, confuses)]
    troubled = {p.chart.names[at] for p in problems for at in (p.first, p.second)}
    assert {*plan["colors"], *plan["patterns"], *plan["labels"]} <= troubled

    # The sort is stable, so ties stay in the order of the charts.
    problems.sort(key=lambda p: (["cross", "touch", "legend"].index(p.cause), -p.contacts))
    ranked = [f"{n}. {report_line(p, plan, confuses)}" for n, p in enumerate(problems, 1)]
    replacements = (
        [f"- {name}: the color {color}" for name, color in plan["colors"].items()]
        + [f"- {name}: the pattern {pattern}" for name, pattern in plan["patterns"].items()]
        + [f"- {name}: a label" for name in plan["labels"]]
    )
    report = (
        f"Checked {counted(len(charts), 'chart')}, and found {counted(len(problems), 'problem')}.\n"
        + section("Unchecked", [f"- {c['title']}: {c['reason']}" for c in plan["unchecked"]])
        + section("Problems, worst first", ranked)
        + section("Replacements", replacements)
    )
    for line, expected in itertools.zip_longest(ended.stdout.split("\n"), report.split("\n")):
        assert line == expected, f"{line!r} should be {expected!r}"
    return plan, problems
