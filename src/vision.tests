import ./color
import ./samples { analyst_with, paints_named }

const rows = "#d62728,#8c564b\n#8c564b, #2ca02c\n"

fn confuses(first: Str, second: Str, tolerance: Tolerance) -> Bool {
  analyst_with(rows, tolerance).confuses(color.of(first), color.of(second))
}

test "a row works in both directions, and rows don't chain" {
  expect confuses("#d62728", "#8c564b", 0) and confuses("#8c564b", "#d62728", 0)
  expect confuses("#2ca02c", "#8c564b", 0)
  expect not confuses("#d62728", "#2ca02c", 0)
}

test "a shade close to one in the table counts as that one" {
  expect confuses("#d02a2a", "#8a5548", 5)
  expect not confuses("#d02a2a", "#8a5548", 0)
  expect not confuses("#ff7f0e", "#8c564b", 5)
}

test "nearly equal colors are confused without a row" {
  expect confuses("#1f77b4", "#0072b2", 5)
  expect not confuses("#1f77b4", "#56b4e9", 5)
}

test "a table that can't be understood is refused" {
  expect parse_table("color,confused_with\nred,green\nred,gren\n") fails csv.RecordError {
    line: 3,
    ..,
  }

  expect parse_table(each("red,green\n", "red,green\nblue,purple\n", "")) fails _
}

fn confuses_red_and_green(kinds: Str, tolerance: Tolerance) -> Bool {
  analyst_with("", tolerance, kinds).confuses(color.of("#d62728"), color.of("#2ca02c"))
}

test confuses_red_and_green {
  "", 5                     => false
  "deutan", 5               => true
  "deutan", 3               => false
  "deutan:80", 5            => false
  "protan tritan", 5        => false
  "protan deutan tritan", 5 => true
}

test "a row isn't applied to the colors that a kind sees" {
  // Deutan sees #d62728 as #8b7c1f.
  analyst = analyst_with("#8b7c1f,white", 5, "deutan")
  expect analyst.confuses(color.of("#8b7c1f"), color.of("white"))
  expect not analyst.confuses(color.of("#d62728"), color.of("white"))
}

type Hue = red | green | brown | olive | orange | purple | blue | teal
data Sample { hue: Hue, is_translucent: Bool }

fn Sample.color(self) -> Color {
  paint = "{color.of(@hue.name)}{if @is_translucent { "80" } else { "" }}"
  paints_named(paint)[0].drawn_on(color.of("white"))
}

test "being prepared for some colors changes no answer" (
  expected: List<Sample>,
  first: Sample,
  second: Sample,
) {
  analyst = analyst_with("red,green", 10, "tritan protan:90 deutan")
  prepared = analyst.prepared_for(expected.map(sample => sample.color()))
  expect "{prepared.reasons(first.color(), second.color())}"
    == "{analyst.reasons(first.color(), second.color())}"
}
