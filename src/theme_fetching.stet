// Fetches the themes that dashboards and charts name, and all that those extend.
import tasks
import web
import ./answers { max_calls_at_once }
import ./chart_server { Answer, fetch_theme }
import ./style { Style }

pub data Theme { id: Text, answer: Answer<Style> }

// ## Fetching a theme once
// All the charts that share a theme have to see the same one. `fetch_once` sees to that, and the
// rule on Themes checks it on every run.

pub type Themes = List<Theme>
  where Set.of(it.map(theme => theme.id[..])).size == it.size, "a theme is fetched once"

// The tasks that fetch themes share this.
shared port ThemeTurns = AskedThemes { is_first_to_ask }

type AskedThemes { ids: Set<Text> = Set() }

fn AskedThemes.is_first_to_ask(edit self, id: Str) -> Bool { @ids.add(id) }

// Returns none if the theme has been asked for already, even if it hasn't come yet.
fn fetch_once(api: web.Client, id: Str) -> Theme? {
  if ThemeTurns.is_first_to_ask(id) { Theme { id, answer: fetch_theme(api, id) } } else { none }
}

// ## Missing none

// Fetches the named themes, and all that they extend.
pub fn fetch_themes(api: web.Client, named: [Text]) -> Themes {
  claim every id in named { has_theme(result, id) }
  claim every theme in result {
    every id in theme.answer.mentions.themes { has_theme(result, id) }
  }

  claim match_the_calls(result)

  var themes = List<Theme>(), arrived = Set<Text>(), waiting = copy named
  with ThemeTurns = AskedThemes {} {
    // Only a broken theme, which names several others, leaves any for a second round.
    while not waiting.is_empty() {
      invariant every id in arrived { has_theme(themes, id) }
      invariant every id in named { arrived.has(id) or waiting.has(id) }
      invariant every theme in themes {
        every id in theme.answer.mentions.themes { arrived.has(id) or waiting.has(id) }
      }

      invariant match_the_calls(themes)

      fetched = joined(fetch_chains(api, waiting))
      for theme in fetched {
        arrived.add(theme.id)
        waiting.extend(theme.answer.mentions.themes)
      }

      waiting.retain(id => not arrived.has(id))
      prove every theme in themes { fetch_theme(_, theme.id) called }
      prove every theme in fetched { fetch_theme(_, theme.id) called }
      prove every fetch_theme(_, id) returned answer {
        has_same(themes, id, answer) or has_same(fetched, id, answer)
      }

      spec earlier = themes
      themes += fetched
      prove every theme in earlier { has_same(themes, theme.id, theme.answer) }
      prove every theme in fetched { has_same(themes, theme.id, theme.answer) }
      prove every theme in themes { fetch_theme(_, theme.id) called }
    }
  }

  themes
}

// Each chain goes at its own pace, so a slow theme holds up only the ones that it leads to.
fn fetch_chains(api: web.Client, firsts: [Text]) -> List<List<Theme>> {
  claim every chain in result {
    every theme in chain { fetch_theme(_, theme.id) called }
  }

  claim every fetch_theme(_, id) returned answer {
    any chain in result { has_same(chain, id, answer) }
  }

  tasks.map(firsts, max_tasks: max_calls_at_once, first => fetch_chain(api, first))
}

fn joined(take chains: List<List<Theme>>) -> List<Theme> {
  claim every chain in old chains {
    every theme in chain { has_same(result, theme.id, theme.answer) }
  }

  claim every theme in result {
    any chain in old chains { has_same(chain, theme.id, theme.answer) }
  }

  var themes = List<Theme>()
  for chain in take chains { themes += chain }
  themes
}

// Fetches a theme, and then its parent, and so on.
fn fetch_chain(api: web.Client, first: Str) -> List<Theme> {
  claim match_the_calls(result)

  var chain = List<Theme>(), next: Text? = first
  while next is some(id) and fetch_once(api, id) is some(theme) {
    next = theme.answer.mentions.themes.first()
    chain.push(theme)
  }

  chain
}

// ## The terms that claims use

spec fn has_theme(themes: [Theme], id: Text) -> Bool {
  any theme in themes { theme.id == id }
}

spec fn has_same(themes: [Theme], id: Text, answer: Answer<Style>) -> Bool {
  any theme in themes { theme.id == id and identical(theme.answer, answer) }
}

// Whether each of these was asked for, and each answer that came is among them.
spec fn match_the_calls(themes: [Theme]) -> Bool {
  (every theme in themes { fetch_theme(_, theme.id) called })
    and every fetch_theme(_, id) returned answer { has_same(themes, id, answer) }
}
