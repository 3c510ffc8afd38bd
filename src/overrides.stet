// The analyst's personal override file.
import json { Json }
import ./charts { Place, Unchecked }
import ./color { Color }
import ./plans { Pattern, Plan }
import ./surveys { Survey }

// The replacements are keyed by category, and hold in every chart in `applies_to`. They don't apply
// to an unchecked chart, where they might make a new confusing pair or change a locked color.
data Overrides {
  colors: Map<Text, Color>,
  patterns: Map<Text, Pattern>,
  labels: Set<Text>,
  applies_to: List<Place>,
  unchecked: List<Unchecked>,
}

Overrides is Json { is_saved = true }

pub fn render(survey: Survey, plan: Plan) -> Text {
  overrides = Overrides {
    colors: plan.colors,
    patterns: plan.patterns,
    labels: plan.labels,
    applies_to: survey.checked.map(chart => chart.place),
    unchecked: survey.unchecked,
  }

  "{json.pretty(json.encode(overrides))}\n"
}

// What a later run needs of the file. Each field is required, so that some other JSON file can't
// pass for an empty plan and be overwritten.
data Replacements { colors: Map<Text, Color>, patterns: Map<Text, Pattern>, labels: Set<Text> }

Replacements is Json

// It's strict so that a category that's named twice is refused, and doesn't lose a replacement.
pub fn parse(contents: [u8]) -> Plan {
  saved = json.decode_strict<Replacements>(contents, ignores_unknown_names: true)
  Plan { colors: saved.colors, patterns: saved.patterns, labels: saved.labels }
}
