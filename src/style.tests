import json
import ./samples { paints_named }

data NoSuchTheme {}

fn style_of(text: Str) -> Style { json.decode<Style>(text) }

fn find_theme(id: Str) -> Style {
  style_of(match id {
    "company" =>
      `{"palette": ["red", "green"], "colors": {"A": "navy", "B": "teal"}, "locked": ["A"]}`
    "team" => `{"extends": "company", "colors": {"B": "gold"}, "background": "black"}`
    "orphan" => `{"extends": "deleted", "locked": ["C"]}`
    "hen" => `{"extends": "egg"}`
    "egg" => `{"extends": "hen"}`
    else => fail NoSuchTheme {}
  })
}

fn resolved(text: Str) -> Style {
  var style = style_of(text)
  style.inherit_themes(id => find_theme(id))
  style
}

test "the nearest style wins" {
  style = resolved(`{"extends": "team", "palette": ["pink"], "locked": ["C"]}`)
  expect style.colors_for(["A", "B", "C"]) == paints_named("navy gold pink")
  expect style.background == Paint.read("black")
}

test "the data's order decides who gets which color of the palette" {
  style = resolved(`{"extends": "company"}`)
  expect style.colors_for(["X", "A", "Y", "Z"]) == paints_named("red navy green red")
  expect style.colors_for(["A", "Y", "X"]) == paints_named("navy red green")
}

test "no color is made up for a style without a palette" {
  expect style_of(`{"colors": {"A": "red"}}`).colors_for(["A", "B"]) fails NoColor { category: "B" }
}

test "themes that extend each other are refused" {
  expect resolved(`{"extends": "hen"}`) fails ThemeCycle { theme: "hen" }
}

test "a broken chain fails" {
  var style = style_of(`{"extends": "orphan"}`)
  expect style.inherit_themes(id => find_theme(id)) fails NoSuchTheme {}
}
