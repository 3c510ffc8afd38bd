// Works out all that a style inherits from the themes that were fetched.
import ./answers { Outcome, Unavailable }
import ./style { Style, ThemeCycle }
import ./theme_fetching { Themes }

// Each theme that a chart or a dashboard names, with all that it inherits, or why it can't be used.
pub type WholeThemes = Map<Text, Outcome<Style>>

// Each theme as it came.
type ThemesById = Map<Str, read Outcome<Style>>

// A chain may be as long as the time limit allowed, so it's followed once and not for each chart.
pub fn complete_themes(named: [Text], themes: Themes) -> WholeThemes {
  var by_id: ThemesById = Map()
  for theme in themes { by_id[theme.id] = theme.answer.contents }

  var whole: WholeThemes = Map()
  for id in named {
    if whole.has(id) { continue }
    whole[id] = (:found(whole_theme(id, by_id))) catch e { :failed(e) }
  }

  whole
}

fn whole_theme(first: Str, themes: ThemesById) -> Style {
  var style = Style { extends: first }
  style.inherit_themes(id => theme_named(id, themes)) catch ThemeCycle(cycle) {
    fail Unavailable { reason: "theme {cycle.theme} inherits from itself" }
  }

  style
}

fn theme_named(id: Str, themes: ThemesById) -> Style {
  theme = themes.get(id) else panic("every theme that a style names was fetched")
  theme.get() catch e {
    fail Unavailable { reason: "theme {id} is unavailable: {e.reason}" }
  }
}

// A style with all that it inherits from its themes.
pub fn resolved(own: Style?, themes: WholeThemes) -> Style {
  var style = own else Style {}
  if style.extends is some(id) {
    theme = themes.get(id) else panic("every theme that a style names was completed")
    style.inherit(theme.get())
  }

  style
}
