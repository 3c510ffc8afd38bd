// How a chart gets its colors. A chart, a dashboard and a theme each have a Style.
import json { Json }
import ./color { Color }

pub data Style {
  extends: Text? = none,             // the theme that fills in what this style leaves out
  palette: List<Color> = [],         // dealt out to the other categories, in the data's order
  colors: Map<Text, Color> = Map(),  // the categories that have a color of their own
  locked: List<Text> = [],           // the categories whose color mustn't be replaced
  background: Color? = none,
}

pub Style is Json

pub data ThemeCycle { theme: Text }
pub data NoColor { category: Text }

// Fills in what this style leaves out. Locks add up, so a chart can't lift its theme's.
pub fn Style.inherit(edit self, parent: Style) {
  claim @locked == old @locked + parent.locked

  @extends = parent.extends
  if @palette.is_empty() { @palette = parent.palette }
  if @background is none { @background = parent.background }
  for category, color in parent.colors {
    if not @colors.has(category) { @colors[category] = color }
  }

  @locked.extend(parent.locked)
}

// Inherits from the whole chain of themes. If it fails, it keeps what it had inherited by then.
pub fn Style.inherit_themes<E>(edit self, find_theme: fn(Str) -> Style fails E) {
  var seen = Set<Text>()
  while @extends is some(theme) {
    if seen.has(theme) { fail ThemeCycle { theme } }
    seen.add(theme)
    @inherit(find_theme(theme))
  }
}

// Returns the color of each category, given in the data's order. One with a color of its own takes
// no turn at the palette, which starts again when it runs out.
pub fn Style.colors_for(self, categories: [Text]) -> List<Color> {
  var colors = List<Color>(), turn = 0
  for category in categories {
    if @colors.get(category) is some(own) {
      colors.push(own)
      continue
    }

    if @palette.is_empty() { fail NoColor { category } }
    colors.push(@palette[turn % @palette.size])
    turn += 1
  }

  colors
}
