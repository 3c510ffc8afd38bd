// Servers that are slow, or never finish.
import server/scenarios {
  Behavior, Peers, checkpoint, run_command, set_peer_behavior, write_file, read_file,
}
import ../main { command, with_servers }
import ./fake_servers { Sketch, good_day, set_charts }
import ./runs {
  Seconds, expect_every_chart_accounted_for, overhead, saved, saved_titles, timed_run,
}

with scenarios
with Peers = good_day()

test "at the time limit, the data that came is checked and the rest is unchecked" {
  (options, limit, count) = each(("--time-limit 2s", 2s, 40), ("--timeout 2m", 5m, 10))
  with_servers(() => {
    set_charts(List.filled_by(count, n => Sketch { id: "{n}" }))
    for n in 1..count { Peers.set_delay("data {n}", 1h) }

    (run, took) = timed_run(options)
    expect run.exit_code == 1 and limit <= took <= limit + overhead
    expect saved_titles("applies_to") == ["d > 0"]
      and saved().at("colors").at("A").text() == "#0072b2"
    expect run.stdout.count("its data is unavailable: the time limit was reached\n") == count - 1
  })
}

test "a list that always has a new page is given up at the time limit" {
  with_servers(() => {
    write_file("mine.json", "old")
    Peers.make_list_endless()
    (run, took) = timed_run("--time-limit 2s")
    expect run.exit_code == 3 and 2s <= took <= 2s + overhead and read_file("mine.json") == "old"
    expect run.stderr.contains("can't list the dashboards: the time limit was reached")
  })
}

test "however late each answer is, just the charts whose data came in time are checked" (
  delays: [Seconds; 8],
  spare: [Seconds; 3],
) {
  queries: [Str] = ["share&year=2027", "revenue", "requests"]  // Each begins with its chart's id.
  with_servers(() => {
    write_file("mine.json", "old")
    for at, page in Peers.pages.keys() { Peers.set_delay(page, 1s * delays[at]) }
    limit = 1s * spare.sum() + 500ms
    since = checkpoint()
    (run, took) = timed_run("--time-limit {limit}")
    deadline = since.since + limit.ms()
    expect took <= limit + overhead and since.outgoing_calls("GET").all(call => call.at < deadline)

    in_time = queries.filter(query => since.outgoing_calls("GET /series").any(call => {
      call.contains(query.percent_encode())
        and call.at + Peers.delays["data {query}"].ms() < deadline
    }))

    expect "{run.stdout}{run.stderr}".contains("time limit") == (in_time.size < 3)
    if in_time.is_empty() {
      expect run.exit_code == 3 and read_file("mine.json") == "old"
      return
    }

    expect run.exit_code == if in_time.size < 3 { 1 } else { 0 }
    checked = saved().at("applies_to").items().map(item => item.at("chart").text())
    expect checked.size == in_time.size and checked.all(id => in_time.any(q => q.starts_with(id)))
    expect_every_chart_accounted_for()
  })
}

test "no way of stalling outlasts the time limit" {
  with_servers(() => {
    write_file("mine.json", "old")
    stalling = each(
      Behavior { response: :stall },
      Behavior { send_duration: 1h },
      Behavior { response: :status(503), headers: [("retry-after", "20")] },
    )
    set_peer_behavior(each("charts", "data"), stalling)
    (run, took) = timed_run("--time-limit 2s --timeout {each("900ms", "980ms", "1h")}")
    expect run.exit_code == 3 and took <= 2s + overhead and read_file("mine.json") == "old"
    expect "{run.stdout}{run.stderr}".contains("time limit")
  })
}

test "the time limit is named if it was reached, though the chart was broken anyway" {
  with_servers(() => {
    set_charts([Sketch { style: `{"extends": "team", "palette": 7}`, data: none }])
    (delay, in_time) = each((0s, ""), (1h, " within the time limit"))
    Peers.set_delay("charts themes/team", delay)
    expect run_command("{command} --time-limit 2s").stderr
      .ends_with("no chart could be checked{in_time}, so no overrides were saved\n")
  })
}
