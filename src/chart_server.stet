// The calls to the server that has the dashboards and the themes.
import json { Json }
import tasks
import web
import ./answers { Outcome, Unavailable, max_calls_at_once }
import ./mentions { Mentions }
import ./style { Style }

data ListPage is Json { dashboards: List<Text>, next: Text? }

// Each chart is decoded by itself, so that a broken one doesn't hide the others.
pub data Dashboard is Json { title: Text?, style: Style?, charts: List<json.RawJson> }

// An answer that has an error, or can't be decoded, may still mention locks and themes.
pub data Answer<T> { contents: Outcome<T>, mentions: Mentions = Mentions {} }

pub fn list_dashboards(api: web.Client) -> List<Text> {
  // It has what's on each page, once, and stops only at the last page.
  claim if succeeds {
    every answers.fetch<ListPage>(_, _) returned page {
      every id in page.dashboards { result.has(id) }
    }
  }

  claim if succeeds { answers.came_without_error() }
  claim if succeeds { result.all_distinct(id => id) }
  claim if succeeds {
    last answers.fetch<ListPage> returned page and page.next is none
  }

  var ids = Set<Text>(), cursors = Set<Text>()
  var page = answers.fetch<ListPage>(api, "/dashboards")
  loop {
    invariant answers.came_without_error()
    invariant every answers.fetch<ListPage>(_, _) returned earlier {
      earlier == page or every id in earlier.dashboards { ids.has(id) }
    }

    ids.extend(page.dashboards)
    cursor = page.next else return ids.keys()
    if cursors.has(cursor) {
      fail Unavailable { reason: "the list's pages go around in a circle" }
    }

    cursors.add(cursor)
    page = answers.fetch<ListPage>(api, "/dashboards?cursor={cursor}")
  }
}

pub fn fetch_dashboards(api: web.Client, ids: [Text]) -> List<Answer<Dashboard>> {
  claim result.size == ids.size
  claim every fetch_dashboard(_, id) returned answer {
    any at in 0..ids.size { ids[at] == id and identical(result[at], answer) }
  }

  claim every id in ids { fetch_dashboard(_, id) called }

  tasks.map(ids, max_tasks: max_calls_at_once, id => fetch_dashboard(api, id))
}

pub fn fetch_dashboard(api: web.Client, id: Str) -> Answer<Dashboard> {
  claim every web.Client.get_json<json.RawJson>(_, _) returned source {
    result.mentions == mentions.in_dashboard(source)
  }

  claim if result.contents is :found(_) { answers.came_without_error() }

  fetch<Dashboard>(api, "/dashboards/{id}", mentions.in_dashboard)
}

pub fn fetch_theme(api: web.Client, id: Str) -> Answer<Style> {
  claim every web.Client.get_json<json.RawJson>(_, _) returned source {
    result.mentions == mentions.in_theme(source)
  }

  claim if result.contents is :found(_) { answers.came_without_error() }

  fetch<Style>(api, "/themes/{id}", mentions.in_theme)
}

fn fetch<T: Json + Owned>(
  api: web.Client,
  path: Url,
  find_mentions: fn(json.RawJson) -> Mentions,
) -> Answer<T> {
  source = answers.fetch_raw(api, path) catch e { return Answer { contents: :failed(e) } }

  mentions = find_mentions(source)
  answers.refuse_error(source) catch e { return Answer { contents: :failed(e), mentions } }

  contents: Outcome<T> = (:found(source.decode<T>())) catch e {
    :failed(Unavailable { reason: "{e}" })
  }

  Answer { contents, mentions }
}
