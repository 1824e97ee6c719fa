// Plain English, for the seller and the reports.

// Returns "a, b and c".
pub fn listed(names: [Text]) -> Text {
  last = names.last() else return "nothing"
  if names.size == 1 { last } else { "{names[..names.size - 1].join(", ")} and {last}" }
}
