// Goes by the old file's order, for colors and patterns alike. She has had the earlier replacements
// for longer, so they stay first, and they win over later ones.

// The same replacements, with those that were kept first and in their old order.
pub fn kept_first<T: Key + Copy>(current: Map<Text, T>, previous: Map<Text, T>) -> Map<Text, T> {
  claim every category: Text { result.get(category) == current.get(category) }

  var ordered = previous.filter((category, replacement) => current.get(category) == replacement)
  for category, replacement in current { ordered[category] = replacement }
  ordered
}

// Whether the holder is keeping a replacement that's earlier in the old file than the category's.
pub fn keeps_earlier<T: Equal + Copy>(
  holder: Str,
  category: Str,
  current: Map<Text, T>,
  previous: Map<Text, T>,
) -> Bool {
  claim result == outranks(holder, category, current, previous)

  first = previous.position(holder) else return false
  second = previous.position(category) else return false
  first < second and current.get(holder) == previous.get(holder)
}

// What claims mean by `keeps_earlier`.
pub spec fn outranks<T: Equal + Copy>(
  holder: Text,
  category: Text,
  current: Map<Text, T>,
  previous: Map<Text, T>,
) -> Bool {
  current.get(holder) == previous.get(holder)
    and previous.position(holder) is some(first)
    and previous.position(category) is some(second)
    and first < second
}
