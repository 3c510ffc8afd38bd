import ./samples { paints_named }

const one_dashboard = `{"dashboards": ["d"]}`

// Answers the calls in order. An empty body stands for a 404.
fn catalog_from(bodies: [Str]) -> Catalog {
  replies = bodies.map(body => if body == "" { web.reply(404) } else { web.reply(200, body) })
  with Http = web.FakeHttp { replies } {
    fetch_catalog(web.Client { site: web.site("https://charts.example") })
  }
}

fn reasons(catalog: Catalog) -> List<Text> {
  catalog.unchecked.map(unchecked => "{unchecked.title}: {unchecked.reason}")
}

test "a chart inherits from its own theme before its dashboard, and a theme is fetched once" {
  dashboard = `
    {"title": "Sales", "style": {"extends": "base", "colors": {"A": "red", "B": "red"}},
     "charts": [
      {"id": "1", "title": "Revenue", "kind": "line", "query": "q", "style": {"extends": "own"}},
      {"id": "2", "kind": "pie", "query": "q", "style": {"extends": "own"}}]}
    `
  base = `{"palette": ["navy"], "locked": ["A"]}`
  catalog = catalog_from([one_dashboard, dashboard, base, `{"colors": {"B": "gold"}}`])

  expect catalog.definitions.map(chart => chart.place.title) == ["Sales > Revenue", "Sales > 2"]
  expect catalog.definitions[0].style.colors_for(["A", "B", "C"]) == paints_named("red gold navy")
  expect catalog.unchecked.is_empty() and catalog.locked == Set.of(["A"])
}

fn background_of(chart_style: Str, dashboard_style: Str) -> Text {
  chart = `{"id": "1", "kind": "line", "query": "q", "style": ` + chart_style + "}"
  dashboard = `{"style": ` + dashboard_style + `, "charts": [` + chart + "]}"
  catalog_from([one_dashboard, dashboard]).definitions[0].background.text()
}

test background_of {
  `{}`, `{}`                                         => "#ffffff"
  `{"background": "black"}`, `{"background": "red"}` => "#000000"
  `{}`, `{"background": "#00000080"}`                => "#7f7f7f"  // It's painted only once.
  `{"background": "#00000080"}`, `{"background": "red"}` => "#7f0000"
}

test "every page of the list is read, and a dashboard that's on two counts once" {
  pages: [Str] = [`{"dashboards": ["a"], "next": "2"}`, `{"dashboards": ["a", "b"]}`]
  expect catalog_from(pages + ["", ""]).unchecked.map(unchecked => unchecked.dashboard)
    == ["a", "b"]
}

test "a list that never ends is refused" {
  page = `{"dashboards": [], "next": "2"}`
  expect catalog_from([page, page]) fails Unavailable {
    reason: "the list's pages go around in a circle",
  }
}

test "a broken chart is unchecked, its locks still count, and the others are kept" {
  dashboard = `
    {"charts": [
      {"id": "map", "kind": "heatmap", "query": "q", "style": {"locked": ["A"]}},
      {"id": "lost", "kind": "line", "query": "q", "style": {"extends": "gone", "locked": ["B"]}},
      {"id": "loop", "kind": "line", "query": "q", "style": {"extends": "self"}},
      {"id": "typo", "kind": "line", "query": "q", "style": {"palette": ["gren"]}},
      {"id": "fine", "kind": "line", "query": "q"}]}
    `
  catalog = catalog_from([one_dashboard, dashboard, "", `{"extends": "self"}`])

  expect reasons(catalog) == [
    "d > map: heatmap is an unknown kind of chart",
    "d > lost: theme gone is unavailable: the peer refused it: 404",
    "d > loop: theme self inherits from itself",
    `d > typo: its definition can't be read: "style.palette[0]": must be a CSS color`,
  ]
  expect catalog.definitions.map(chart => chart.place.chart) == ["fine"]
  expect catalog.locked == Set.of(["A", "B"])
}

test "no chart is checked without its dashboard's theme" {
  dashboard =
    `{"style": {"extends": "gone"}, "charts": [{"id": "1", "kind": "line", "query": "q"}]}`
  catalog = catalog_from([one_dashboard, dashboard, ""])
  expect catalog.definitions.is_empty() and catalog.unchecked[0].chart == "1"
}

test "a dashboard whose charts can't be told apart by id is unchecked as a whole" {
  catalog = catalog_from([
    one_dashboard,
    each(`{"charts": [{"id": "1"}, {"id": "1"}]}`, `{"charts": [{}]}`, "<html>"),
  ])
  expect catalog.unchecked.map(unchecked => (unchecked.dashboard, unchecked.chart)) == [("d", none)]
}

test "a chart is checked though its style, its dashboard's or labels_all is null" {
  chart = `{"id": "1", "kind": "line", "query": "q", "style": null, "labels_all": null}`
  catalog = catalog_from([one_dashboard, `{"style": null, "charts": [` + chart + "]}"])
  expect reasons(catalog).is_empty() and catalog.definitions.size == 1
}

// The catalog when each object also has null for those of its optional fields that are named.
fn catalog_with_nulls(names: [Str]) -> Catalog {
  list = object_with(`"dashboards": ["d"]`, "next", names)
  style = object_with(`"extends": "t"`, "colors palette locked background", names)
  theme = object_with(`"name": "Plain"`, "extends colors palette locked background", names)
  required = `"kind": "line", "query": "q", "id": `
  bare = object_with(required + `"1"`, "title style labeled labels_all", names)
  styled = object_with(required + `"2", "style": ` + style, "title labeled labels_all", names)
  dashboard = object_with(`"charts": [` + "{bare}, {styled}]", "title style", names)
  catalog_from([list, dashboard, theme])
}

fn object_with(members: Str, optional: Str, nulls: [Str]) -> Text {
  added = optional.words().filter(name => nulls.has(name)).map(name => ", \"{name}\": null")
  "\{{members}{added.join("")}}"
}

type Optional =
  | next
  | title
  | style
  | labeled
  | labels_all
  | extends
  | colors
  | palette
  | locked
  | background

test "a null in any optional field is the same as leaving it out" (fields: List<Optional>) {
  plain = catalog_with_nulls([])
  expect plain.definitions.size == 2
  expect catalog_with_nulls(fields.map(field => field.name)) == plain
}

test "a category may be locked or labeled twice" {
  chart = `{"id": "1", "kind": "line", "query": "q", "labeled": ["A", "A"]}`
  dashboard = `{"style": {"locked": ["A", "A"]}, "charts": [` + chart + "]}"
  catalog = catalog_from([one_dashboard, dashboard])
  expect catalog.definitions.size == 1 and catalog.locked == Set.of(["A"])
}

// Answers for one dashboard, and then for its themes in the order that they're named.
fn locks_in(dashboard: Str, themes: [Str] = []) -> Text {
  catalog_from([one_dashboard, dashboard] + themes).locked.keys().sorted().join(" ")
}

test "a lock counts however broken its chart or its dashboard is" {
  expect locks_in(
    each(
      `{"charts": [{"id": "1", "kind": "line", "style": {"locked": ["a"]}}]}`,
      `{"charts": [{"id": "1", "kind": "pie", "query": "q", "style": {"palette": ["gren"], "locked": ["a"]}}]}`,
      `{"charts": [{"id": "1"}, {"id": "1", "style": {"locked": ["a"]}}]}`,
      `{"charts": [7, {"style": {"locked": ["a"]}}]}`,
      `{"charts": [], "style": {"background": "gren", "locked": ["a"]}}`,
      `{"charts": [], "style": {"locked": [7, null, "a"]}}`,
      `{"charts": [], "style": {"locked": "a"}}`,
      `{"charts": [], "style": {"locked": ["a"], "locked": []}, "style": {}}`,
      `{"style": {"l\u006fcked": ["\u0061"]}}`,
    )
  ) == "a"
}

test "a lock counts if it's inherited by something broken, or through a broken theme" {
  dashboard = each(
    `{"charts": [{"id": "1", "style": {"extends": "team"}}]}`,
    `{"charts": [{"style": {"extends": "team"}}]}`,
    `{"style": {"extends": "team", "palette": 7}}`,
    `{"style": {"extends": "team"}, "charts": []}`,
  )
  team = each(
    `{"extends": "company", "locked": ["a"]}`,
    `{"extends": "company", "locked": ["a"], "palette": ["gren"]}`,
  )
  expect locks_in(dashboard, [team, `{"extends": "team", "locked": ["b"]}`]) == "a b"
}

test "locks add up, and a broken chain keeps the ones before the break" {
  dashboard = `{"style": {"extends": "team", "locked": ["a"]}, "charts": []}`
  themes: [Str] = [`{"extends": "company", "locked": []}`, `{"extends": "gone", "locked": ["b"]}`]
  expect locks_in(dashboard, themes + [""]) == "a b"
}

test "only a style can lock a category" {
  chart = `{"id": "1", "locked": ["b"], "style": {"colors": {"locked": "red"}}}`
  expect locks_in(`{"locked": ["a"], "charts": [` + chart + "]}") == ""
}

type Field = id | title | kind | query | charts | style | extends | palette | locked
type Junk = List<(Field, json.Sample)> where it.size <= 3

// An object with these members, and junk on either side of them.
fn damaged(members: Str, junk: Junk) -> Text {
  var parts = junk.map(((field, value)) => "\"{field.name}\": {value.tree().json()}")
  parts.insert(parts.size / 2, members)
  "\{" + parts.join(", ") + "}"
}

test "no junk hides a lock" (junk: [Junk; 5]) {
  chart_style = damaged(`"locked": ["a"], "extends": "team"`, junk[0])
  chart = damaged(`"id": "1", "kind": "pie", "query": "q", "style": ` + chart_style, junk[1])
  style = damaged(`"locked": ["b"]`, junk[2])
  dashboard = damaged(`"charts": [` + chart + `], "style": ` + style, junk[3])

  // The junk may name more themes, which all get the same answer.
  theme = damaged(`"locked": ["c"]`, junk[4])
  bodies: List<Str> = [one_dashboard, dashboard]
  expect catalog_from(bodies + List.filled(100, theme[..])).locked.has_all(Set.of(["a", "b", "c"]))
}

test "half a surrogate pair is read alike in a lock, a theme's id and a category" {
  chart = `{"id": "1", "kind": "pie", "query": "q", "labeled": ["\ud83d"]}`
  dashboard = `{"style": {"extends": "\ud83d"}, "charts": [` + chart + "]}"
  catalog = catalog_from([one_dashboard, dashboard, `{"locked": ["\ud83d"]}`])
  expect catalog.locked.keys() == catalog.definitions[0].labeled
}

test "a lock counts beside a value that's nested too deep to parse" {
  deep = "[".repeat(500) + "]".repeat(500)
  expect locks_in(`{"charts": ` + deep + `, "style": {"locked": ["a"]}}`) == "a"
}
