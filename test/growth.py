#!/usr/bin/env python3
# Checks that the built program's work grows about as fast as its input. It compares CPU time on a
# world and on one that's eight times as large, so the machine's speed doesn't matter.
import resource

import judge

table = [("#d62728", "#2ca02c")]
palette = ["#d62728", "#2ca02c", "#1f77b4", "#9467bd", "#7f7f7f"]


def hosts(size):
    """Each chart has a line for each of its own hosts."""
    pages = {"/dashboards": {"dashboards": [f"d{d}" for d in range(size * 8)]}}
    for d in range(size * 8):
        charts = [{"id": str(c), "kind": "line", "query": f"{d}-{c}"} for c in range(20)]
        pages[f"/dashboards/d{d}"] = {"style": {"palette": palette}, "charts": charts}
        for chart in charts:
            series = [{"category": f"host-{chart['query']}-{n}", "values": [1]} for n in range(20)]
            pages[f"/series?query={chart['query']}"] = {"series": series}
    return pages


def cpu_seconds(pages):
    before = resource.getrusage(resource.RUSAGE_CHILDREN)
    assert judge.run(pages, table, []).returncode == 0
    after = resource.getrusage(resource.RUSAGE_CHILDREN)
    return after.ru_utime + after.ru_stime - before.ru_utime - before.ru_stime


small, large = cpu_seconds(hosts(1)), cpu_seconds(hosts(8))
assert large < 24 * small, f"8 times the input took {large / small:.0f} times as long"
