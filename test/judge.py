# Runs the built program over real sockets, and judges what it wrote by the model and NOTES.md.
import collections
import http.server
import itertools
import json
import os
import subprocess
import threading
import time
import urllib.parse

import model

okabe_ito = "#0072b2 #e69f00 #56b4e9 #cc79a7 #f0e442 #009e73 #d55e00".split()
no_plan = {"colors": {}, "patterns": {}, "labels": []}
bodies = {}


class Handler(http.server.BaseHTTPRequestHandler):
    protocol_version = "HTTP/1.1"
    disable_nagle_algorithm = True

    def do_GET(self):
        body = bodies.get(urllib.parse.unquote(self.path), b"")
        self.send_response(200 if body else 404)
        self.send_header("Content-Length", str(len(body)))
        self.end_headers()
        self.wfile.write(body)

    def log_message(self, *_):
        pass


class Server(http.server.ThreadingHTTPServer):
    request_queue_size = 32


server = Server(("127.0.0.1", int(os.environ["PORT"])), Handler)
threading.Thread(target=server.serve_forever, daemon=True).start()


def run(pages, table, options):
    bodies.clear()
    bodies.update({path: json.dumps(page).encode() for path, page in pages.items()})
    with open("table.csv", "w") as file:
        file.write("color,confused_with\n" + "".join(f"{a},{b}\n" for a, b in table))
    url = f"http://127.0.0.1:{server.server_port}"
    started = time.monotonic()
    ended = subprocess.run(
        [os.environ["PROGRAM"], "table.csv", "--out", "mine.json", *options],
        env={**os.environ, "CHARTS_URL": url, "DATA_URL": url},
        capture_output=True,
        text=True,
        timeout=300,
    )
    print(f"{ended.stdout.splitlines()[:1]} in {time.monotonic() - started:.1f}s")
    return ended


def read_saved():
    with open("mine.json") as file:
        return json.load(file)


def save(plan):
    with open("mine.json", "w") as file:
        json.dump(plan, file)


def counted(count, noun):
    return f"{count:,} {noun}{'' if count == 1 else 's'}"


def new_colors(plan, chart):
    return [plan["colors"].get(name, color) for name, color in zip(chart.names, chart.colors)]


def check_colors(plan, wanted, charts, locked, offered, confuses):
    beside = collections.defaultdict(set)  # the colors that each category ends up beside, and on
    for chart in charts:
        after = new_colors(plan, chart)
        for i, name in enumerate(chart.names):
            others = [chart.background, *after[:i], *after[i + 1 :]]
            beside[name].update((other, chart.background) for other in others)
        for i, j in itertools.combinations(range(len(after)), 2):
            was_confusing = confuses(chart.colors[i], chart.colors[j], chart.background)
            is_confusing = confuses(after[i], after[j], chart.background)
            assert was_confusing or not is_confusing, f"a new pair in {chart.title}"

    def fits(name, color):
        return name not in locked and not any(confuses(color, *other) for other in beside[name])

    for name, color in plan["colors"].items():
        assert fits(name, color), f"{name} is locked, or its color doesn't stand out"
        assert color in [*offered, wanted["colors"].get(name)], f"{name}'s color wasn't offered"
    for name, color in without(wanted, plan)["colors"].items():
        assert not fits(name, color), f"{name} could have kept its color"
    added = without(plan, wanted)
    for name in {*added["patterns"], *added["labels"]}:
        assert not any(fits(name, new) for new in offered), f"{name} could have had a color"


def check_dropped_colors(plan, wanted, charts, problems, locked, offered, confuses):
    """No color is dropped that would fit with others, or once one series had moved."""
    homes = collections.defaultdict(list)
    for chart in charts:
        for name in chart.names:
            homes[name].append(chart)

    def in_way(name, color, changes):
        """The categories that keep it from this color, with None for a lock or a background."""
        found = {None} if name in locked else set()
        for chart in homes[name]:
            beside = zip([None, *chart.names], [chart.background, *new_colors(plan, chart)])
            for other, its_color in beside:
                if other != name and confuses(color, changes.get(other, its_color), chart.background):
                    found.add(other)
        return found

    marks = {**wanted, "colors": {}}
    troubled = {name for p in problems if not solves(marks, p, confuses) for name in names_in(p)}
    dropped, keeping_earlier = without(wanted, plan)["colors"], set()
    for name, color in wanted["colors"].items():
        if name not in dropped:
            keeping_earlier.add(name)
            continue
        group = {name: color}  # It grows by those that have to come back too, if this one does.
        while needed := {other for each in group for other in in_way(each, group[each], group)}:
            if not needed <= dropped.keys() - group.keys():
                break
            group |= {other: dropped[other] for other in needed}
        assert needed, f"{list(group)} could have kept their colors"

        mover, *others = in_way(name, color, {})
        if not others and mover in troubled and mover not in keeping_earlier:
            assert all(in_way(mover, new, {name: color}) for new in offered), f"{mover} could move"


def check_changed_patterns(plan, wanted, problems, confuses):
    """A pattern is lost only to a series that had it earlier, or that has no other free."""
    rivals = collections.defaultdict(set)
    for problem in problems:
        first, second = names_in(problem)
        old_ones_differ = wanted["patterns"].get(first) != wanted["patterns"].get(second)
        is_alike = not solves({**no_plan, "colors": plan["colors"]}, problem, confuses)
        if is_alike and (problem.cause != "legend" or old_ones_differ):
            rivals[first].add(second)
            rivals[second].add(first)

    def is_stuck(name):
        return len({plan["patterns"].get(each) for each in [name, *rivals[name]]} - {None}) == 4

    kept = {}
    for name, pattern in wanted["patterns"].items():
        if plan["patterns"][name] == pattern:
            kept[name] = pattern
            continue
        holders = [rival for rival in rivals[name] if plan["patterns"].get(rival) == pattern]
        assert any(each in kept or is_stuck(each) for each in holders), f"{name} lost its pattern"
    assert list(plan["patterns"])[: len(kept)] == list(kept), "kept patterns should come first"


def only(plan, is_included):
    """The replacements for which is_included(field, name) holds."""
    return {
        "colors": {n: new for n, new in plan["colors"].items() if is_included("colors", n)},
        "patterns": {n: new for n, new in plan["patterns"].items() if is_included("patterns", n)},
        "labels": dict.fromkeys(n for n in plan["labels"] if is_included("labels", n)),
    }


def is_in_both(plan, other, field, name):
    return name in other[field] and (field == "labels" or plan[field][name] == other[field][name])


def without(plan, other):
    return only(plan, lambda field, name: not is_in_both(plan, other, field, name))


def names_in(problem):
    return problem.chart.names[problem.first], problem.chart.names[problem.second]


def labeled_in(problem, plan):
    chart, pair = problem.chart, (problem.first, problem.second)
    return [chart.labeled[at] or chart.names[at] in plan["labels"] for at in pair]


def solves(plan, problem, confuses):
    after = new_colors(plan, problem.chart)
    return (
        not confuses(after[problem.first], after[problem.second], problem.chart.background)
        or len({plan["patterns"].get(name) for name in names_in(problem)}) == 2
        or (problem.cause == "legend" and any(labeled_in(problem, plan)))
    )


def check_changes(plan, wanted, charts, problems, confuses):
    """Each new replacement has to be for a problem that the old ones leave."""
    added, dropped = without(plan, wanted), without(wanted, plan)
    carried = {**wanted, "colors": without(wanted, dropped)["colors"]}
    troubled = {name for p in problems if not solves(carried, p, confuses) for name in names_in(p)}
    assert {*added["patterns"], *added["labels"]} <= troubled
    assert not dropped["labels"] and {*dropped["patterns"]} <= {*added["patterns"]}

    # A category that had a problem may also stay recolored to leave room for another's color.
    had_trouble = {name for problem in problems for name in names_in(problem)}
    for name in added["colors"].keys() - troubled:
        assert carried["colors"] and name in had_trouble and any(
            confuses(chart.colors[chart.names.index(name)], plan["colors"][other], chart.background)
            for chart in charts
            if name in chart.names
            for other in (plan["colors"].keys() & chart.names) - {name}
        ), f"{name} didn't need a color"


def replacement_lines(plan, previous):
    lines = {
        "colors": {n: f"- {n}: the color {new}" for n, new in plan["colors"].items()},
        "patterns": {n: f"- {n}: the pattern {new}" for n, new in plan["patterns"].items()},
        "labels": {n: f"- {n}: a label" for n in plan["labels"]},
    }
    return [
        line + (" (kept)" if is_in_both(plan, previous, field, name) else "")
        for field in lines
        for name, line in lines[field].items()
    ]


def report_line(problem, plan, confuses):
    chart, pair = problem.chart, (problem.first, problem.second)
    is_fixed, labeled = solves(plan, problem, confuses), labeled_in(problem, plan)
    assert is_fixed or all(labeled), f"no help in {chart.title}"

    names = " and ".join(f"{chart.names[at]} ({chart.colors[at]})" for at in pair)
    trouble = {
        "cross": f"cross or meet in {counted(problem.contacts, 'place')}",
        "touch": f"touch in {counted(problem.contacts, 'place')}",
        "legend": "are named only in the legend",
    }[problem.cause]
    reasons = confuses(*(chart.colors[at] for at in pair), chart.background)
    if "near" not in reasons and "table" not in reasons:
        trouble += f" (predicted for {', '.join(reasons)})"
    outcome = "Fixed." if is_fixed else "Not fixed: only their labels differ."
    return f"{chart.title}: {names} {trouble}. {outcome}"


def section(heading, lines):
    return f"\n{heading}\n" + "".join(f"{line}\n" for line in lines) if lines else ""


def check_comparison(colors, table, tolerance, deficiencies):
    options = [f"--tolerance={tolerance}", *(f"--vision={each}" for each in deficiencies)]
    ended = run({}, table, options + [f"--compare={color}" for color in colors])
    assert ended.returncode == 0, ended.stderr

    confuses = model.vision(table, tolerance, deficiencies)
    pairs = itertools.combinations(colors, 2)
    for line, (first, second) in zip(ended.stdout.splitlines(), pairs, strict=True):
        reasons = confuses(first, second, "#ffffff")
        verdict = f"confused ({', '.join(reasons)})" if reasons else "distinct"
        assert line == f"{first} and {second}: {verdict}", f"{line!r} should be {verdict}"


def check(pages, table, tolerance=None, offered=None, deficiencies=(), keep=False):
    """Returns the plan and the problems. An option that's None is left to the program's default."""
    previous = read_saved() if keep else no_plan
    options = [f"--color={color}" for color in offered or []]
    options += [f"--vision={each}" for each in deficiencies]
    if tolerance is not None:
        options.append(f"--tolerance={tolerance}")
    ended = run(pages, table, options + ["--keep"] * keep)

    confuses = model.vision(table, 5 if tolerance is None else tolerance, deficiencies)
    charts, unchecked, locked = model.survey(pages)
    assert ended.returncode == (1 if unchecked else 0), ended.stderr
    plan = read_saved()
    assert [chart["title"] for chart in plan["applies_to"]] == [chart.title for chart in charts]
    assert sorted(chart["title"] for chart in plan["unchecked"]) == sorted(unchecked)
    drawn = {name for chart in charts for name in chart.names}
    wanted = only(previous, lambda _, name: unchecked or name in drawn)
    check_colors(plan, wanted, charts, locked, offered or okabe_ito, confuses)

    problems = [problem for chart in charts for problem in model.problems(chart, confuses)]
    check_changes(plan, wanted, charts, problems, confuses)
    check_changed_patterns(plan, wanted, problems, confuses)
    check_dropped_colors(plan, wanted, charts, problems, locked, offered or okabe_ito, confuses)

    # The sort is stable, so ties stay in the order of the charts.
    problems.sort(key=lambda p: (["cross", "touch", "legend"].index(p.cause), -p.contacts))
    ranked = [f"{n}. {report_line(p, plan, confuses)}" for n, p in enumerate(problems, 1)]
    report = (
        f"Checked {counted(len(charts), 'chart')}, and found {counted(len(problems), 'problem')}.\n"
        + section("Unchecked", [f"- {c['title']}: {c['reason']}" for c in plan["unchecked"]])
        + section("Problems, worst first", ranked)
        + section("Replacements", replacement_lines(plan, previous))
        + section("Dropped", replacement_lines(without(previous, plan), no_plan))
    )
    for line, expected in itertools.zip_longest(ended.stdout.split("\n"), report.split("\n")):
        assert line == expected, f"{line!r} should be {expected!r}"
    return plan, problems
