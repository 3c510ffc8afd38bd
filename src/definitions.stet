// Reads a chart's definition, and gives it the style that it inherits.
import json { Json }
import ./answers { Outcome, Unavailable }
import ./charts { Place }
import ./color { Color, Paint }
import ./inheritance { WholeThemes }
import ./shapes { Kind }
import ./style { Style }

// A chart before it has data. Its style includes all that it inherits, and its background all that
// shows through.
pub data Definition {
  place: Place,
  kind: Kind,
  query: Text,
  style: Style,
  background: Color,
  labels_all: Bool,
  labeled: List<Text>,
}

data ChartBody is Json {
  kind: Text,
  query: Text,
  style: Style?,
  labels_all: Bool?,
  labeled: List<Text> = [],
}

pub fn define(
  place: Place,
  source: json.RawJson,
  inherited: Outcome<Style>,
  themes: WholeThemes,
) -> Definition {
  claim if succeeds { result.place == place }

  // **A definition says what its chart does.**
  claim if succeeds {
    source.decode<ChartBody>() returns body
      and result.query == body.query
      and Kind.from_name(body.kind) == result.kind
      and result.labels_all == (body.labels_all == true)
      and result.labeled == body.labeled
  }

  // **A chart is judged on its own background,** over its dashboard's, and that over white.
  claim if succeeds {
    source.decode<ChartBody>() returns body
      and inherited is :found(dashboard_style)
      and result.background == painted(
        given_background(body.style, themes),
        painted(dashboard_style.background, color.of("white")),
      )
  }

  ChartBody {
    kind: kind_name,
    query,
    style: own,
    labels_all,
    labeled,
  } = source.decode<ChartBody>() catch e {
    fail Unavailable { reason: "its definition can't be read: {e}" }
  }

  var style = inheritance.resolved(own, themes)
  parent = inherited.get()
  background = style.background_over(parent.background_over(color.of("white")))
  style.inherit(parent)

  kind = Kind.from_name(kind_name)
    else fail Unavailable { reason: "{kind_name} is an unknown kind of chart" }
  Definition { place, kind, query, style, background, labels_all: labels_all else false, labeled }
}

// The background that a style gives, or else the one that its theme does.
spec fn given_background(own: Style?, themes: WholeThemes) -> Paint? {
  style = own else return none
  if style.background is some(paint) { return paint }
  id = style.extends else return none
  if themes.get(id) is some(:found(theme)) { theme.background } else { none }
}

spec fn painted(paint: Paint?, behind: Color) -> Color {
  if paint is some(top) { top.blend_with(behind) } else { behind }
}
