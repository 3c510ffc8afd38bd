// Finds the locks in one of the chart server's answers, and the themes that may have more. It
// doesn't decode the answer, since a lock has to count however broken the rest is.
import json { Node, RawJson }
import ./answers

pub data Mentions { locked: List<Text> = [], themes: List<Text> = [] }

pub fn in_theme(source: RawJson) -> Mentions { in_styles([answers.parse(source).root()]) }

pub fn in_dashboard(source: RawJson) -> Mentions {
  document = answers.parse(source)
  dashboard = [document.root()]
  in_styles(values_of(dashboard, "style") + values_of(values_of(dashboard, "charts"), "style"))
}

fn in_styles(styles: [Node]) -> Mentions {
  Mentions { locked: texts_of(styles, "locked"), themes: texts_of(styles, "extends") }
}

fn texts_of(objects: [Node], name: Str) -> List<Text> {
  values_of(objects, name).filter_map(value => value.as_text().map(text => Text(text)))
}

// Every value that these objects have under a name, even a repeated one. A list gives its items.
fn values_of(objects: [Node], name: Str) -> List<Node> {
  var values = List<Node>()
  for object in objects {
    for member in object.as_object() else json.no_members {
      if member.name != name { continue }
      if member.value.as_list() is some(items) {
        values.append(items.list())
      } else {
        values.push(member.value)
      }
    }
  }

  values
}
