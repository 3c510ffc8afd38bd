#!/usr/bin/env python3
# Checks that the built program stops at its time limit, on real sockets and by the real clock.
import itertools
import json
import os
import pathlib
import subprocess
import time

import judge

limit = 2
leeway = 6  # for a busy machine, and less than a single call's timeout
names = itertools.count()
saved = pathlib.Path("mine.json")


class Stalling(judge.Handler):
    """Has an endless list and an endless chain of themes, and hangs on any other missing page."""

    def do_GET(self):
        if "?cursor=" in self.path:
            page = {"dashboards": [f"d{next(names)}"], "next": str(next(names))}
            judge.bodies[self.path] = json.dumps(page).encode()
        elif self.path.startswith("/themes/"):
            judge.bodies[self.path] = json.dumps({"extends": str(next(names))}).encode()
        elif self.path not in judge.bodies:
            time.sleep(limit + leeway)
            self.close_connection = True
            return
        super().do_GET()


def world(chart_count, style={}, **first_page):
    """Only the first chart's data ever comes."""
    charts = [
        {"id": str(n), "kind": "line", "query": str(n), "style": style} for n in range(chart_count)
    ]
    series = [{"category": "A", "values": [1, 3]}, {"category": "B", "values": [3, 1]}]
    return {
        "/dashboards": {"dashboards": ["d"], **first_page},
        "/dashboards/d": {"style": {"palette": ["#d62728", "#2ca02c"]}, "charts": charts},
        "/series?query=0": {"series": series},
    }


def run(pages):
    saved.write_text("old")
    started = time.monotonic()
    ended = judge.run(pages, [("#d62728", "#2ca02c")], [f"--time-limit={limit}s"])
    took = time.monotonic() - started
    assert limit - 0.1 <= took <= limit + leeway, f"it took {took:.1f}s"
    return ended


judge.server.RequestHandlerClass = Stalling
judge.server.handle_error = lambda *_: None  # The program hangs up on calls that it gives up.

for chart_count in [40, 12_000]:
    assert run(world(chart_count)).returncode == 1
    plan = json.loads(saved.read_text())
    assert plan["colors"] == {"A": "#0072b2"} and len(plan["applies_to"]) == 1
    assert sum("time limit" in chart["reason"] for chart in plan["unchecked"]) == chart_count - 1

for pages in [
    world(40, next="0"),
    world(20_000, style={"extends": "0"}),
    world(40, dashboards=[f"hung-{n}" for n in range(100_000)]),
]:
    ended = run(pages)
    assert ended.returncode == 3 and saved.read_text() == "old"
    assert "time limit" in ended.stdout + ended.stderr

# The limit counts from the start, so a table that's slow to come leaves no time for the servers.
judge.bodies["/dashboards"] = b'{"dashboards": []}'
os.mkfifo("slow.csv")
url = f"http://127.0.0.1:{judge.server.server_port}"
late = subprocess.Popen(
    [os.environ["PROGRAM"], "slow.csv", "--out", "mine.json", "--time-limit=500ms"],
    env={**os.environ, "CHARTS_URL": url, "DATA_URL": url},
    stderr=subprocess.PIPE,
)
with open("slow.csv", "w") as table:
    time.sleep(0.6)
    table.write("color,confused_with\nred,green\n")
assert b"time limit" in late.communicate(timeout=leeway)[1] and late.returncode == 3
