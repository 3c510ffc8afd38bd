// Short ways to write charts in tests.
import ./charts { Chart, Place, Series }
import ./color { Paint }
import ./deficiencies { Deficiency }
import ./shapes { Kind, Values }
import ./vision { Vision }

// She confuses red with green, and green with brown.
pub fn analyst() -> Vision { analyst_with("red,green\ngreen,brown\n", 0) }

pub fn analyst_with(rows: Str, tolerance: color.Tolerance, kinds: Str = "") -> Vision {
  confusions = vision.parse_table("color,confused_with\n{rows}")
  Vision { confusions, tolerance, deficiencies: kinds_named(kinds) }
}

pub fn kinds_named(names: Str) -> List<Deficiency> {
  names.words().map(name => Deficiency.read(name) else panic("a kind in a test is valid"))
}

pub fn paints_named(names: Str) -> List<Paint> {
  names.words().map(name => Paint.read(name) else panic("a color in a test is valid"))
}

// Reads series written as "A:red B:green:labeled".
pub fn chart_of(text: Str, kind: Kind = :line) -> Chart {
  series = text.words().map(word => {
    parts = word.split(':').list()
    Series { category: parts[0], color: color.of(parts[1]), is_labeled: parts.size == 3 }
  })

  if Set.of(series.map(each => each.category)).size < series.size {
    panic("a chart in a test has no category twice, since a run refuses such data")
  }

  place = Place { dashboard: "sample", chart: text, title: "Sample" }
  Chart { place, kind, background: color.of("white"), series }
}

// Reads values written as "1 2 _ | 3 4 5", where _ is a gap.
pub fn rows_of(text: Str) -> List<Values> {
  text.split('|').map(row => row.words().map(word => word.to_float()))
}
