import ./samples { kinds_named, paints_named }

fn named(text: Str) -> Deficiency { kinds_named(text)[0] }

fn seen(deficiency: Str, real: Str) -> Text { named(deficiency).view_of(color.of(real)).text() }

// The owner gave the first two, and the rest were worked out separately from Machado's matrices.
test seen {
  "deutan", "#d62728"    => "#8b7c1f"
  "deutan:60", "#d62728" => "#ae6523"
  "protan", "#d62728"    => "#615725"
  "protan", "#9467bd"    => "#5279c0"
  "deutan", "#9467bd"    => "#5d7bbb"
  "tritan", "#9467bd"    => "#8e7589"
  "tritan:1", "#00ff00"  => "#00ff14"
  "tritan", "#ff0000"    => "#ff000f"
  "protan", "#0000ff"    => "#0059ff"
  "protan:50", "#00ff00" => "#c0f300"
}

test "a gray looks the same to every kind" (kind: Kind, strength: Strength, level: u8) {
  gray = color.of("rgb({level} {level} {level})")
  expect named("{kind.name}:{strength}").view_of(gray) == gray
}

// Which of these colors deutan takes this paint for, on white.
fn taken_for(paint: Str, candidates: Str) -> Text {
  view = named("deutan").view_of(paints_named(paint)[0].drawn_on(color.of("white")))
  candidates.words().filter(candidate => view.is_near(color.of(candidate), 0)).join(" ")
}

test "a translucent color is blended first, and its solid color counts too unless it's invisible" {
  candidates = "#8b7c1f #b9b192 #c5bd8f #d62728 #ea9393 white"
  expect taken_for("#d62728", candidates) == "#8b7c1f"
  expect taken_for("#d6272880", candidates) == "#8b7c1f #b9b192"
  expect taken_for("#d6272800", candidates) == "white"
}

test "a kind is shown as it was written, and its strength is 100 by default" {
  (text, strength) = each(("tritan", 100), ("deutan:100", 100), ("protan:1", 1), ("deutan:080", 80))
  expect named(text).text() == text and named(text).strength == strength
}

test "an unknown kind or a bad strength is refused" {
  expect Deficiency.read(each("", "deuteranope", "Deutan", " deutan", ":80", "deutan,protan"))
    is none
  strength = each("", "0", "101", "-5", "+5", "80.0", "80%", " 80", "8:0", "18446744073709551696")
  expect Deficiency.read("deutan:{strength}") is none
}
