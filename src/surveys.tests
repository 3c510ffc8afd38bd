import ./charts { Place }
import ./color
import ./samples { analyst, paints_named }
import ./style { Style }

fn line_chart(palette: Str = "red green blue") -> Definition {
  Definition {
    place: Place { dashboard: "d", chart: "c", title: "Sample" },
    kind: :line,
    query: "revenue by region",
    style: Style { palette: paints_named(palette) },
    background: color.of("white"),
    labels_all: false,
    labeled: ["B"],
  }
}

fn survey_of(definition: Definition, body: Str, status: u16 = 200) -> Survey {
  with Http = web.FakeHttp { replies: [web.reply(status, body)] } {
    api = web.Client { site: web.site("https://data.example") }
    conduct(Catalog { definitions: [definition] }, api, analyst())
  }
}

fn table_of(rows: [Str]) -> Text { `{"series": [` + rows.join(",") + "]}" }

const rising = `{"category": "A", "values": [1, 3.5, null]}`
const flat = `{"category": "B", "values": [2, 2, 2]}`
const high = `{"category": "C", "values": [9, 9, 9]}`

fn pairs(rows: [Str]) -> List<Text> {
  survey_of(line_chart(), table_of(rows)).problems.map(problem => {
    "{problem.first.category}{problem.second.category} {problem.cause.name}"
  })
}

test "the same chart has different problems when its data comes in another order" {
  expect pairs([rising, flat, high]) == ["AB crossing"]
  expect pairs([rising, high, flat]) == ["AC legend"]
  expect pairs([flat, high, rising]).is_empty()
}

test "a chart with no series is checked, and has no problems" {
  expect survey_of(line_chart(), table_of([])).checked.size == 1
}

test "data that's missing or makes no sense leaves the chart unchecked" {
  (status, body) = each(
    (503, table_of([flat])),
    (200, "<html>"),
    (200, `{"error": "timeout"}`),
    (200, table_of([flat, flat])),
    (200, table_of([flat, `{"category": "A", "values": [1]}`])),
    (200, table_of([`{"category": "A", "values": [1e999]}`])),
    (200, table_of([flat, `{"category": "A", "values": [1, "NaN", 3]}`])),
    (200, table_of([`{"category": "A", "values": ["-Infinity"]}`])),
  )
  survey = survey_of(line_chart(), body, u16(status))
  expect survey.checked.is_empty()
  expect survey.unchecked[0].reason.starts_with("its data is unavailable: ")
}

test "a chart whose colors can't be worked out is unchecked" {
  expect survey_of(line_chart(palette: ""), table_of([flat])).unchecked[0].reason
    == "its style has no color for B"
}

test "a chart is drawn on its definition's background" {
  plain = line_chart()
  dark = Definition { ..plain, background: color.of("black") }
  expect survey_of(plain, table_of([flat])).checked[0].background == color.of("white")
  expect survey_of(dark, table_of([flat])).checked[0].background == color.of("black")
}
