// How a chart gets its colors. A chart, a dashboard and a theme each have a Style.
import json { Json }
import ./color { Color, Paint }

pub data Style {
  extends: Text? = none,             // the theme that fills in what this style leaves out
  palette: List<Paint> = [],         // dealt out to the other categories, in the data's order
  colors: Map<Text, Paint> = Map(),  // the categories that have a color of their own
  locked: List<Text> = [],           // only validated here, since mentions.stet finds the locks
  background: Paint? = none,
}

pub Style is Json

pub data ThemeCycle { theme: Text }
pub data NoColor { category: Text }

// Fills in what this style leaves out. Locks needn't be inherited, since each holds everywhere.
pub fn Style.inherit(edit self, parent: Style) {
  // **The nearer style wins.**
  claim @palette == if (old @palette).is_empty() { parent.palette } else { old @palette }
  claim @background == (old @background else parent.background)
  claim every category: Text {
    @colors.get(category) == ((old @colors).get(category) else parent.colors.get(category))
  }

  @extends = parent.extends
  if @palette.is_empty() { @palette = parent.palette }
  if @background is none { @background = parent.background }
  for category, color in parent.colors {
    if not @colors.has(category) { @colors[category] = color }
  }
}

// Inherits from the whole chain of themes.
pub fn Style.inherit_themes<E>(edit self, find_theme: fn(Str) -> Style fails E) {
  var seen = Set<Text>()
  while @extends is some(theme) {
    if seen.has(theme) { fail ThemeCycle { theme } }
    seen.add(theme)
    @inherit(find_theme(theme))
  }
}

pub fn Style.background_over(self, behind: Color) -> Color {
  @background?.blend_with(behind) else behind
}

// Returns the color of each category, given in the data's order. One with a color of its own takes
// no turn at the palette, which starts again when it runs out.
pub fn Style.colors_for(self, categories: [Text]) -> List<Paint> {
  claim fails == (@palette.is_empty() and categories.any(category => not @colors.has(category)))
  claim if succeeds { @are_colors_of(result, categories) }

  var colors = List<Paint>(), turn = 0
  for category in categories {
    if @colors.get(category) is some(own) {
      colors.push(own)
      continue
    }

    if @palette.is_empty() { fail NoColor { category } }
    colors.push(@palette[turn % @palette.size])
    turn += 1
  }

  colors
}

pub spec fn Style.are_colors_of(self, colors: [Paint], categories: [Text]) -> Bool {
  colors.size == categories.size and every at, category in categories {
    turn = categories[..at].count(earlier => not @colors.has(earlier))
    match @colors.get(category) {
      some(own) => colors[at] == own
      none => @palette.size > 0 and colors[at] == @palette[turn % @palette.size]
    }
  }
}
