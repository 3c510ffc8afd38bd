// Calls either server, and says when its answer is unavailable.
import json { Json, RawJson }
import tasks
import web

// Why something that she needs from a server can't be had, or can't be used.
pub data Unavailable { reason: Text }

// A value, or else the failure that's kept for whatever needs that value later.
pub type Outcome<T> = found(T) | failed(Unavailable)

pub fn Outcome.get(self) -> read T {
  match self {
    :found(value) => value
    :failed(failure) => fail failure
  }
}

pub const max_calls_at_once = 8  // to one server

// Every call only reads, so it's safe to make again.
pub fn client(url: Url, timeout: Duration) -> web.Client {
  web.Client { site: web.site(url), timeout, retry: web.Retry { max_attempts: 3 } }
}

const longest_pause = 200ms  // That client pauses for up to this long before its third try.

// Whether there was a call, and each one got an answer that had no error.
pub spec fn came_without_error() -> Bool {
  web.Client.get_json returned _
    and web.Client.get_json never failed
    and every web.Client.get_json<RawJson>(_, _) returned source { refuse_error(source) returns _ }
}

// For an answer that's of no use unless it fits its type and has no error.
pub fn fetch<T: Json + Owned>(api: web.Client, path: Url) -> T {
  source = fetch_raw(api, path)
  refuse_error(source)

  // Unlike `source.decode`, this says that it's the response that doesn't fit.
  web.Response { status: 200, body: source.text().bytes }.parse_json<T>() catch e {
    fail Unavailable { reason: e.operator_message() }
  }
}

pub fn fetch_raw(api: web.Client, path: Url) -> RawJson {
  refuse_if_late()
  api.get_json<RawJson>(path) catch e {
    refuse_if_late()  // The client takes the run's deadline for a timeout like any other.
    var reason = e.operator_message()

    // It also gives up early, without saying so, if its next pause would pass the deadline.
    if e.retry_advice() is :retry and tasks.deadline_left() <= max(e.wait(), longest_pause) {
      reason += ", and the time limit didn't allow another try"
    }

    fail Unavailable { reason }
  }
}

// The run's time limit is the only thing that cancels a task here.
fn refuse_if_late() {
  if tasks.is_canceled() { fail Unavailable { reason: "the time limit was reached" } }
}

// A server may send an error with status 200, beside fields that make it look like a good answer.
pub fn refuse_error(source: RawJson) {
  document = parse(source, max_depth: 1)
  for member in document.root().as_object() else json.no_members {
    if member.name != "error" { continue }
    match member.value.value() {
      :null | :bool(false) | :text("") => {}
      :text(text) => fail Unavailable { reason: "the server reported the error \"{text}\"" }
      else => fail Unavailable { reason: "the server reported an error" }
    }
  }
}

// A name may be repeated, and what's below `max_depth` is left unparsed.
pub fn parse(source: RawJson, max_depth: Int = 100) -> json.Doc {
  json.parse_with(source.text(), json.Options {
    max_depth,
    allow_duplicates: true,
    keep_deeper_raw: true,
  }) catch _ {
    panic("a RawJson is valid JSON")
  }
}
