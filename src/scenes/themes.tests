// Themes are fetched side by side, and each only once.
import json
import server/scenarios { Peers, checkpoint, run_command }
import ../main { command, two_rows, with_servers }
import ./fake_servers { Sketch, good_day, publish, red_and_green, set_charts }
import ./runs { Seconds, overhead, saved_titles, timed_run }

with scenarios
with Peers = good_day()

fn extending(theme: Int) -> Text { "\{\"extends\": \"{theme}\"}" }

fn set_theme(id: Int, style: Str, delay: Duration) {
  Peers.set_page("charts themes/{id}", style)
  Peers.set_delay("charts themes/{id}", delay)
}

// Leaves a dashboard in each of these styles, with one chart in which A crosses B.
fn set_dashboards(styles: [Text]) {
  ids = List.filled_by(styles.size, n => "d{n}")
  Peers.set_page("charts dashboards", "\{\"dashboards\": {json.encode(ids)}}")
  for n, style in styles {
    dashboard = "\{\"style\": {style}, \"charts\": [{publish(Sketch {})}]}"
    Peers.set_page("charts dashboards/{ids[n]}", dashboard)
  }
}

test "slow themes don't add up" {
  with_servers(() => {
    set_dashboards(List.filled_by(40, n => extending(n)))
    for n in 0..40 { set_theme(n, red_and_green, 400ms) }
    run = run_command("{command} --time-limit 8s")
    expect run.exit_code == 0
      and run.stdout.starts_with("Checked 40 charts, and found 40 problems.")
  })
}

test "themes that hang leave time for the other dashboards" {
  with_servers(() => {
    set_dashboards(List.filled_by(10, n => extending(n)) + List.filled(30, Text(red_and_green)))
    for n in 0..10 { set_theme(n, red_and_green, 1h) }
    run = run_command("{command} --timeout 500ms --time-limit 8s")
    expect run.exit_code == 1
      and run.stdout.starts_with("Checked 30 charts, and found 30 problems.")
    expect saved_titles("unchecked") == List.filled_by(10, n => "d{n} > c")
  })
}

test "answers that don't depend on each other take as long, whichever kind they are" (
  delays: [Seconds; 20],
) {
  with_servers(() => {
    times = ["dashboards/d", "themes/"].map(slow => {
      set_dashboards(List.filled_by(delays.size, n => extending(n)))
      for n, delay in delays {
        set_theme(n, red_and_green, 0s)
        Peers.set_delay("charts dashboards/d{n}", 0s)
        Peers.set_delay("charts {slow}{n}", 1s * delay)
      }

      (run, took) = timed_run("")
      expect run.exit_code == 0
      took
    })

    expect times[1] <= times[0] + overhead
  })
}

const calls_at_once = 8

// The most calls that one server had in hand at any time.
fn most_at_once(
  calls: [scenarios.OutgoingCall],
  delay_of: fn(scenarios.OutgoingCall) -> Int,
) -> Int {
  calls.map(call => calls.count(other => other.at <= call.at < other.at + delay_of(other))).max()
    else 0
}

fn theme_asked(call: scenarios.OutgoingCall) -> Int {
  call.text.trim_prefix("GET /themes/").cut(' ').0.to_int() else panic("a theme's id is a number")
}

// A theme extends the one that's `step` places later, if there is one, or else has the palette.
type Step = Int where 0 <= it <= 3

data SlowTheme { delay: Seconds, step: Step, is_named: Bool }

test "a theme is fetched once, and waits only for its heirs or for a free turn" (
  themes: [SlowTheme; 32],
) {
  parents = List.filled_by(themes.size, n => {
    parent = n + themes[n].step
    if n < parent < themes.size { some(parent) } else { none }
  })

  named = List.filled_by(themes.size, n => n).filter(n => n == 0 or themes[n].is_named)
  var needed = Set<Int>(), longest_chain = 0s
  for first in named {
    var next: Int? = first, chain = 0s
    while next is some(n) {
      needed.add(n)
      chain += 1s * themes[n].delay
      next = parents[n]
    }

    longest_chain = max(longest_chain, chain)
  }

  with_servers(() => {
    set_dashboards((named + [0]).map(n => extending(n)))
    for n, theme in themes {
      set_theme(n, parents[n].map(extending) else red_and_green, 1s * theme.delay)
    }

    since = checkpoint()
    (run, took) = timed_run("")
    calls = since.outgoing_calls("GET /themes/")
    expect run.exit_code == 0 and calls.map(theme_asked).sorted() == needed.keys().sorted()
    expect most_at_once(calls, call => 1000 * themes[theme_asked(call)].delay) <= calls_at_once

    // Every turn is taken until the last chain begins.
    in_all = 1s * needed.keys().sum(n => themes[n].delay)
    expect took <= (in_all - longest_chain) / calls_at_once + longest_chain + 5 * overhead
  })
}

test "a broken theme that names two others has each asked for once, and their locks hold" {
  with_servers(table: two_rows, () => {
    set_charts([Sketch {}, Sketch { id: "e", style: `{"extends": "t"}` }])
    Peers.set_page("charts themes/t", `{"extends": ["u", "v"]}`)
    Peers.set_page("charts themes/u", `{}`)
    Peers.set_page("charts themes/v", `{"locked": ["A"]}`)
    since = checkpoint()
    run = run_command(command)
    expect run.exit_code == 1 and run.stdout.starts_with("Checked 1 chart, and found 1 problem.")
    expect run.stdout.ends_with("Replacements\n- B: the color #0072b2\n")
    expect saved_titles("unchecked") == ["d > e"]
    expect ["t", "u", "v"].all(id => since.outgoing_calls("GET /themes/{id}").size == 1)
  })
}
