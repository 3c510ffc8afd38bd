// The server that has each chart's current data.
import json { Json }
import web
import ./answers
import ./shapes { Values }

// The JSON reader takes "NaN" for a number, and a line of those would seem to cross nothing.
pub data Row { category: Text, values: Values }
  where values.all(value => (value else 0.0).is_finite()), "a value isn't a finite number"

// The series in drawing order, on one x axis.
pub data Table { series: List<Row> }
  where has_distinct_categories(series), "a category is listed twice",
    series.all(row => row.values.size == series[0].values.size), "the series differ in length"

pub Table is Json

fn has_distinct_categories(series: [Row]) -> Bool {
  Set.of(series.map(row => row.category)).size == series.size
}

pub fn fetch_table(api: web.Client, query: Str) -> Table {
  answers.fetch<Table>(api, "/series?query={query}")
}
