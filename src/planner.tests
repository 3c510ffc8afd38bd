import ./color
import ./plans { Pattern }
import ./samples { analyst, analyst_with, chart_of, rows_of }

fn limits_of(palette: Str, locked: Str) -> Limits {
  Limits {
    vision: analyst(),
    palette: palette.words().map(name => color.of(name)),
    locked: Set.of(locked.words().map(name => Text(name))),
  }
}

// The problems of charts in which all the lines meet.
fn tangled(charts: [Chart]) -> List<Problem> {
  charts.flat_map(chart => problems.find(chart, chart.series.map(_ => [some(1.0)]), analyst()))
}

fn summary(plan: Plan) -> Text {
  changes = plan.colors.map((category, color) => "{category}={color}")
    + plan.patterns.map((category, pattern) => "{category}={pattern.name}")
    + plan.labels.map(category => "{category}=label")
  changes.join(" ")
}

// Reads what `summary` writes.
fn plan_of(text: Str) -> Plan {
  var plan = Plan {}
  for word in text.words() {
    (category, some(change)) = word.cut('=') else panic("a change in a test is valid")
    if change == "label" {
      plan.labels.add(category)
    } else if Pattern.from_name(change) is some(pattern) {
      plan.patterns[category] = pattern
    } else {
      plan.colors[category] = color.of(change)
    }
  }

  plan
}

// Charts are separated by "|".
fn planned(charts_text: Str, palette: Str, locked: Str = "", previous: Str = "") -> Text {
  charts = charts_text.split('|').map(text => chart_of(text))
  summary(propose(charts, tangled(charts), limits_of(palette, locked), plan_of(previous)))
}

test "one change serves every chart" {
  expect planned("A:red X:green | B:brown X:green | X:red C:green", "blue") == "X=#0000ff"
}

test "nothing is changed without a problem" {
  expect planned("A:red B:brown | C:green", "blue") == ""
}

test "a color has to fit even in the charts that had no problem" {
  expect planned("A:red B:green | A:red C:blue", "blue gold", locked: "B") == "A=#ffd700"
}

test "a color has to stand out from the background, and from other new colors" {
  expect planned("A:red B:red C:red", "white blue gold") == "A=#0000ff B=#ffd700"
}

test "a locked category's rival is changed in its place" {
  expect planned("A:red X:green B:brown", "blue gold", locked: "X") == "A=#0000ff B=#ffd700"
}

test "a color that one change frees can be used by another" {
  expect planned(
    "A:red B:green | A:red C:blue | C:gold D:gold F:blue | A:red E:pink",
    "blue pink",
    locked: "B D",
  ) == "C=#ffc0cb A=#0000ff"
}

test "a color that only just fits is used only if there's no other" {
  analyst_with_shades = analyst_with("#ff7f0e,#2ca02c\n", 5)
  chart = chart_of("A:#ff7f0e B:#2ca02c")
  found = problems.find(chart, rows_of("1 | 1"), analyst_with_shades)
  (palette, expected) = each(("#e69f00 #56b4e9", "A=#56b4e9"), ("#e69f00", "A=#e69f00"))
  limits = Limits { ..limits_of(palette, ""), vision: analyst_with_shades }
  expect summary(propose([chart], found, limits, Plan {})) == expected
}

test "when the palette runs out, a pattern is proposed" {
  expect planned("A:red B:red C:red", "blue") == "A=#0000ff B=stripes"
}

test "two locked colors are told apart by a pattern" {
  expect planned("A:red B:green", "blue", locked: "A B") == "A=stripes"
}

test "when the patterns run out too, both series get a label unless they have one" {
  patterns = "A=stripes B=dots C=crosshatch D=grid"
  expect planned("A:red B:red C:red D:red E:red", "") == patterns
  expect planned("A:red B:red C:red D:red E:red F:red", "") == "{patterns} E=label F=label"
  expect planned("A:red B:red C:red D:red E:red:labeled F:red", "") == "{patterns} F=label"
}

test "with no color left, one label does for the legend" {
  chart = chart_of("A:red X:green B:brown")
  found = problems.find(chart, rows_of("1 | 2 | 3"), analyst())
  expect summary(propose([chart], found, limits_of("red", ""), Plan {})) == "X=label"
}

// ## Starting from a previous plan

test "patterns and labels are carried over, even without a problem" {
  expect planned("A:red B:blue", "gold", previous: "B=dots A=label") == "B=dots A=label"
}

test "a problem that an old pattern fixes gets nothing more" {
  expect planned("A:red B:green", "blue", previous: "B=dots") == "B=dots"
}

test "an old label is enough for a legend, but not for a crossing" {
  chart = chart_of("A:red B:green")
  (rows, expected) = each(("1 | 2", "B=label"), ("1 | 1", "A=#0000ff B=label"))
  found = problems.find(chart, rows_of(rows), analyst())
  expect summary(propose([chart], found, limits_of("blue", ""), plan_of("B=label"))) == expected
}

test "of two series with the same old pattern, one gets a color, or else another pattern" {
  expect planned("A:red B:green", "blue", previous: "A=dots B=dots") == "A=#0000ff A=dots B=dots"
  expect planned("A:red B:green", "", previous: "A=dots B=dots") == "A=dots B=stripes"
}

test "the earliest keeps its pattern however many share it, and no more change than have to" {
  previous = "A=dots B=dots C=dots"
  expect planned("A:red B:green | A:red C:green", "", previous: previous)
    == "A=dots B=stripes C=stripes"
  expect planned("A:red B:green | B:red C:green", "", previous: previous)
    == "A=dots C=dots B=stripes"
  expect planned("A:red B:red C:red", "", previous: previous) == "A=dots B=stripes C=crosshatch"
}

// B shares its old pattern with A, and crosses X, Y and Z too.
const b_hemmed_in = "A:red B:green | B:green X:red | B:green Y:red | B:green Z:red"

test "the earlier changes if the later has no pattern free, and then its other rivals needn't" {
  others = "B=stripes C=stripes X=dots Y=crosshatch Z=grid"
  expect planned("{b_hemmed_in} | A:red C:green", "", previous: "A=stripes {others}")
    == "{others} A=dots"
}

test "the later can have a pattern that another change frees" {
  kept = "A=stripes W=dots Y=crosshatch Z=grid"
  previous = "A=stripes B=stripes W=dots X=dots Y=crosshatch Z=grid"
  expect planned("{b_hemmed_in} | W:red X:green | X:red V:green", "", previous: "{previous} V=grid")
    == "{kept} V=grid B=dots X=crosshatch"
}

test "where the later would change anyway, the new patterns are dealt as usual" {
  expect planned("B:red C:green | B:red A:green | A:red D:green", "", previous: "D=dots A=dots")
    == "D=dots A=crosshatch B=stripes"
}

test "a new pattern doesn't take the last that the later could have" {
  charts = "{b_hemmed_in} | X:red V:green | X:red W:green"
  expect planned(charts, "", previous: "A=stripes B=stripes Y=crosshatch Z=grid")
    == "A=stripes Y=crosshatch Z=grid B=dots X=stripes"
}

test "an old pattern stays if no other is free" {
  previous = "A=stripes B=dots C=crosshatch D=grid E=grid"
  expect planned("A:red B:red C:red D:red E:red", "", previous: previous)
    == "{previous} D=label E=label"
}

test "a new pattern doesn't undo what an old one fixes" {
  charts = [chart_of("A:red B:green"), chart_of("B:green C:brown")]
  found =
    problems.find(charts[0], rows_of(each("1 | 1", "1 | 2")), analyst()) + tangled(charts[1..])
  expect summary(propose(charts, found, limits_of("", ""), plan_of("A=stripes")))
    == "A=stripes B=dots"
}

test "a color is carried over, even without a problem and if it isn't offered" {
  expect planned("A:red B:blue", "pink", previous: "A=gold") == "A=#ffd700"
}

test "a problem that an old color fixes gets nothing more, and new colors avoid it" {
  expect planned("A:red B:green", "gold", previous: "B=blue") == "B=#0000ff"
  expect planned("A:red B:red C:red", "blue gold", previous: "C=blue") == "C=#0000ff A=#ffd700"
}

test "an old color is dropped if it's locked, or looks like a series or the background" {
  expect planned("A:red B:green", "blue", locked: "A", previous: "A=gold") == "B=#0000ff"
  expect planned("A:red B:blue", "pink", previous: "B={each("green", "red", "white")}") == ""
  expect planned("A:red B:green | A:red C:gold", "blue", previous: "A=gold") == "A=#0000ff"
}

test "old colors that fit only together are kept together, and dropped together" {
  previous = "C=pink B=gold A=blue"
  expect planned("A:pink B:blue C:gold", "", previous: previous) == "C=#ffc0cb B=#ffd700 A=#0000ff"
  expect planned("A:pink B:blue C:gold", "", locked: "A", previous: previous) == ""
}

test "old colors that fit only together come back, though a new color had taken one's place" {
  charts = "A:gold B:blue Z:black | A:gold C:red D:green"
  expect planned(charts, "blue pink", locked: "Z", previous: "Z=gold A=blue B=gold")
    == "A=#0000ff B=#ffd700 C=#ffc0cb"
}

test "of two old colors that clash, the earlier stays unless it has to go anyway" {
  previous = "B=blue C=pink A=blue D=black"
  expect planned("A:red B:gold", "", previous: previous) == "B=#0000ff C=#ffc0cb D=#000000"
  expect planned("A:red B:gold | B:gold E:blue", "", previous: previous)
    == "C=#ffc0cb A=#0000ff D=#000000"
}

test "an old color stays if today's help makes room for it" {
  expect planned("A:red B:green", "blue", previous: "A=green") == "A=#008000 B=#0000ff"
  expect planned("A:red B:green", "blue", locked: "B", previous: "A=green") == "A=#0000ff"
}

test "an old color outlasts the one that made room for it, if that's replaced" {
  charts = "X:gold Y:gold | X:gold Z:pink | X:gold B:green | A:red B:green"
  expect planned(charts, "blue", locked: "Y", previous: "X=pink B=gold") == "B=#ffd700 X=#0000ff"
}

// A's own color is in the way of B's old one, and A has a problem with C.
const a_in_the_way = "A:blue B:pink | A:red C:green"

test "the one series in an old color's way moves, though its problem had other help" {
  expect planned("A:blue B:pink | C:green A:red", "blue gold", previous: "B=blue")
    == "B=#0000ff A=#ffd700"
}

test "a series doesn't move if it has no problem left, is locked or has no color to go to" {
  expect planned("A:blue B:pink", "gold", previous: "B=blue") == ""
  expect planned(a_in_the_way, "gold", previous: "B=blue C=dots") == "C=dots"
  expect planned(a_in_the_way, "gold", locked: "A", previous: "B=blue") == "C=#ffd700"
  expect planned(a_in_the_way, "blue", previous: "B=blue") == "A=#0000ff"
}

test "a series moves from an old color only for one that's earlier in the file" {
  charts = "A:blue B:blue | A:red C:green"
  expect planned(charts, "gold", previous: "A=pink B=pink") == "A=#ffc0cb"
  expect planned("{charts} | A:pink B:black", "gold", previous: "B=pink A=pink")
    == "B=#ffc0cb A=#ffd700"
}

test "an old color isn't lost by being given to a second series" {
  expect planned("{a_in_the_way} | B:pink D:red E:green", "blue gold", previous: "B=blue")
    == "B=#0000ff A=#ffd700 D=#ffd700"
}

test "of two series in an old color's way, one moves if today's help has moved the other" {
  charts = "{a_in_the_way} | D:blue B:pink | D:red E:green | C:green F:red"
  expect planned(charts, "gold black", previous: "B=blue")
    == "B=#0000ff A=#000000 D=#ffd700 C=#ffd700"
}

test "an old color that's dropped and then chosen anew counts as kept, and comes first" {
  charts = "B:red D:green | A:gold C:gold B:red"
  expect planned(charts, "red gold pink", previous: "A=red C=green") == "A=#ff0000 B=#ffc0cb"
}

test "a color that's dropped is free for another category" {
  charts = "A:red B:green C:gold | C:gold D:blue"
  expect planned(charts, "blue pink", previous: "C=blue") == "A=#0000ff"
}

// ## Generated dashboards, judged without the planner's helpers

type Name = a | b | c | d | e | f | g
type Hue = red | green | brown | blue | gold | white
type Level = Int where 0 <= it <= 1
data Line { name: Name, hue: Hue, is_labeled: Bool, level: Level }

fn is_confusing(first: Color, second: Color) -> Bool {
  pair = [first.text(), second.text()].sorted().join(" ")
  first == second or pair == "#008000 #ff0000" or pair == "#008000 #a52a2a"
}

// Whether a category in this color would be confused with anything that's drawn beside it.
fn clashes(plan: Plan, charts: [Chart], category: Str, new: Color) -> Bool {
  charts.any(chart => {
    others = chart.series.filter(series => series.category != category)
    others.size < chart.series.size
      and (new == chart.background
        or others.any(other => is_confusing(new, plan.colors.get(other.category) else other.color)))
  })
}

fn world_of(drawn: [[Line; 6]]) -> (List<Chart>, List<Problem>) {
  var charts = List<Chart>(), found = List<Problem>()
  for lines in drawn {
    distinct = Map.of(lines, line => (line.name, line)).values()
    words = distinct.map(line => {
      "{line.name.name}:{line.hue.name}{if line.is_labeled { ":labeled" } else { "" }}"
    })

    chart = chart_of(words.join(" "))
    found += problems.find(chart, distinct.map(line => [some(F64(line.level))]), analyst())
    charts.push(chart)
  }

  (charts, found)
}

fn limits_for(hues: [Hue], locked: [Name]) -> Limits {
  limits_of(hues.map(hue => hue.name).join(" "), locked.map(name => name.name).join(" "))
}

test "a plan changes only what it must, and uses up the palette first" (
  drawn: [[Line; 6]; 3],
  hues: List<Hue>,
  locked: List<Name>,
) {
  (charts, found) = world_of(drawn)
  limits = limits_for(hues, locked)
  plan = propose(charts, found, limits, Plan {})

  for category, new in plan.colors {
    expect limits.palette.has(new) and not limits.locked.has(category)
    expect not clashes(plan, charts, category, new)
  }

  for category in plan.patterns.keys() + plan.labels.keys() {
    expect not plan.colors.has(category)
    expect limits.locked.has(category)
      or limits.palette.all(new => clashes(plan, charts, category, new))
  }

  for category in plan.colors.keys() + plan.patterns.keys() + plan.labels.keys() {
    expect found.any(p => p.first.category == category or p.second.category == category)
  }
}

type Change = color(Hue) | pattern(Pattern) | label

fn plan_with(changes: [(Name, Change)]) -> Plan {
  var plan = Plan {}
  for (name, change) in changes {
    match change {
      :color(hue) => plan.colors[name.name] = color.of(hue.name)
      :pattern(pattern) => plan.patterns[name.name] = pattern
      :label => plan.labels.add(name.name)
    }
  }

  plan
}

test "whatever the previous plan, a color is dropped just if it has to be, and then all is settled" (
  drawn: [[Line; 6]; 3],
  hues: List<Hue>,
  locked: List<Name>,
  changes: List<(Name, Change)>,
) {
  (charts, found) = world_of(drawn)
  limits = limits_for(hues, locked)
  previous = plan_with(changes)
  plan = propose(charts, found, limits, previous)

  for category, color in plan.colors {
    expect not limits.locked.has(category) and not clashes(plan, charts, category, color)
  }

  for category, color in previous.colors {
    expect plan.colors.get(category) == color
      or limits.locked.has(category)
      or clashes(plan, charts, category, color)
  }

  expect previous.patterns.all((category, _) => plan.patterns.has(category))
  expect plan.labels.has_all(previous.labels)
  expect summary(propose(charts, found, limits, plan)) == summary(plan)
}

// Charts of two series each, which leave more room for colors than a crowded world does.
data Pair { first: Line, second: Line }

fn sparse_world_of(pairs: [Pair]) -> (List<Chart>, List<Problem>) {
  world_of(pairs.map(pair => {
    var lines = [pair.second; 6]
    lines[0] = pair.first
    lines
  }))
}

// The day's new colors mustn't crowd out an old one, so this goes by the charts' own colors.
test "her one old color stays if one move would make room, whatever else needs a color" (
  pairs: [Pair; 6],
  hues: [Hue; 3],
) {
  (charts, found) = sparse_world_of(pairs)
  limits = limits_for(hues, [])
  for name in Name.all {
    for hue in Hue.all {
      previous = plan_with([(name, :color(hue))])
      old_color = previous.colors[name.name]
      has_room = found.flat_map(p => [p.first.category, p.second.category]).any(mover => {
        mover != name.name and limits.palette.any(new => {
          trial = Plan { colors: Map.of_pairs([(Text(name.name), old_color), (mover, new)]) }
          trial.colors.all((category, color) => not clashes(trial, charts, category, color))
        })
      })

      if has_room {
        expect propose(charts, found, limits, previous).colors.get(name.name) == old_color
      }
    }
  }
}

// Old colors depend on each other if they're the charts' own colors, in another order.
test "no set of dropped colors would fit if it were put back" (
  shuffled: [Name; 5],
  spoiler: (Name, Hue),
  locked: Name,
  hues: [Hue; 1],
) {
  charts = [chart_of("a:red b:blue c:gold d:pink"), chart_of("a:red e:brown f:black g:black")]
  own = Map.of(charts[0].series + charts[1].series, series => (series.category, series.color))
  var previous = plan_with([(spoiler.0, :color(spoiler.1))])
  for at, name in shuffled {
    previous.colors[name.name] = own[shuffled[(at + 1) % shuffled.size].name]
  }

  limits = limits_for(hues, [locked])
  plan = propose(charts, tangled(charts), limits, previous)
  dropped = previous.without(plan).colors.entry_list()
  for chosen in 1..1 << dropped.size {
    var trial = copy plan
    for at, entry in dropped {
      if (chosen >> at) % 2 == 1 { trial.colors[entry.key] = entry.value }
    }

    expect trial.colors.any((category, color) => {
      limits.locked.has(category) or clashes(trial, charts, category, color)
    })
  }
}

test "a pattern changes only for an earlier one or one that can't, and kept ones come first" (
  contacts: [(Name, Name); 16],
  old_patterns: [(Name, Pattern); 12],
) {
  pairs = contacts.filter(pair => pair.0 != pair.1).map(pair => (pair.0.name, pair.1.name))
  charts = pairs.map(pair => chart_of("{pair.0}:red {pair.1}:green"))
  previous = plan_with(old_patterns.map(((name, pattern)) => (name, Change.pattern(pattern))))
  plan = propose(charts, tangled(charts), limits_of("", ""), previous)

  var kept = List<Text>()
  for category, pattern in previous.patterns {
    if plan.patterns[category] == pattern {
      kept.push(category)
      continue
    }

    expect beside(category, pairs).any(holder => {
      in_use = (beside(holder, pairs) + [holder]).filter_map(name => plan.patterns.get(name))
      plan.patterns.get(holder) == pattern and (kept.has(holder) or Set.of(in_use).size == 4)
    })
  }

  expect plan.patterns.keys()[..kept.size] == kept
}

fn beside(category: Str, pairs: [(Str, Str)]) -> List<Text> {
  pairs.filter_map(((first, second)) => {
    if first == category { Text(second) } else if second == category { Text(first) } else { none }
  })
}
