// Fetches the themes that dashboards and charts name, and all that those extend.
import tasks
import web
import ./answers { max_calls_at_once }
import ./chart_server { Answer, fetch_theme }
import ./style { Style }

// Each theme is fetched once, so that all the charts that share it see the same one.
pub type Themes = Map<Text, Answer<Style>>

// The tasks that fetch themes share this, so that only one of them asks for each.
shared port ThemeTurns = AskedThemes { is_first_to_ask }

type AskedThemes { ids: Set<Text> = Set() }

fn AskedThemes.is_first_to_ask(edit self, id: Str) -> Bool { @ids.add(id) }

// Fetches the named themes, and all that they extend.
pub fn fetch_themes(api: web.Client, named: [Text]) -> Themes {
  claim every id in named { result.has(id) }
  claim every _, answer in result {
    every id in answer.mentions.themes { result.has(id) }
  }

  claim every id, _ in result { fetch_theme(_, id) called }
  claim every fetch_theme(_, id) returned answer { identical(result.get(id), some(answer)) }

  var themes: Themes = Map(), waiting = copy named
  with ThemeTurns = AskedThemes {} {
    // Only a broken theme, which names several others, leaves any for a second round.
    while not waiting.is_empty() {
      invariant every name in named { themes.has(name) or waiting.has(name) }
      invariant every _, known in themes {
        every name in known.mentions.themes { themes.has(name) or waiting.has(name) }
      }

      invariant every name, _ in themes { fetch_theme(_, name) called }
      invariant every fetch_theme(_, name) returned known {
        identical(themes.get(name), some(known))
      }

      chains = fetch_chains(api, waiting)
      add_chains(edit themes, chains)
      waiting.extend(mentioned_themes(chains))
      waiting.retain(id => not themes.has(id))
    }
  }

  themes
}

fn add_chains(edit themes: Themes, chains: [Themes]) {
  claim every id, answer in old themes { identical(themes.get(id), some(answer)) }
  claim every chain in chains {
    every id, answer in chain { identical(themes.get(id), some(answer)) }
  }

  claim every id, _ in themes {
    (old themes).has(id) or any chain in chains { chain.has(id) }
  }

  for chain in chains {
    for id, answer in chain {
      if themes.has(id) { panic("a theme is fetched once") }
      themes[id] = answer
    }
  }
}

fn mentioned_themes(chains: [Themes]) -> List<Text> {
  claim every chain in chains {
    every _, answer in chain {
      every id in answer.mentions.themes { result.has(id) }
    }
  }

  var ids = List<Text>()
  for chain in chains {
    for _, answer in chain { ids.extend(answer.mentions.themes) }
  }

  ids
}

fn fetch_chains(api: web.Client, firsts: [Text]) -> List<Themes> {
  claim every chain in result {
    every id, _ in chain { fetch_theme(_, id) called }
  }

  claim every fetch_theme(_, id) returned answer {
    any chain in result { identical(chain.get(id), some(answer)) }
  }

  tasks.map(firsts, max_tasks: max_calls_at_once, first => fetch_chain(api, first))
}

// Follows a theme's ancestors until one has been asked for already. Each chain goes at its own
// pace, so a slow theme holds up only the ones that it leads to.
fn fetch_chain(api: web.Client, first: Str) -> Themes {
  claim every id, _ in result { fetch_theme(_, id) called }
  claim every fetch_theme(_, id) returned answer { identical(result.get(id), some(answer)) }

  var chain: Themes = Map(), next: Text? = first
  while next is some(id) and not chain.has(id) and ThemeTurns.is_first_to_ask(id) {
    chain[id] = fetch_theme(api, id)
    next = chain[id].mentions.themes.first()
  }

  chain
}
