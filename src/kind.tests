fn plan() -> Map<Text, Kind> {
  Map.of_pairs([
    ("bias", Kind { needs: [] }),
    ("dark", Kind { needs: ["bias"] }),
    ("flat", Kind { needs: ["dark", "bias"] }),
  ])
}

test "a kind may reach another by two routes" {
  expect refusal_of_needs(plan(), "science", ["flat", "dark", "bias"]) is none
}

test "a kind can't need itself, however indirectly" {
  expect refusal_of_needs(plan(), "bias", ["bias"]) == :circular
  expect refusal_of_needs(plan(), "bias", ["flat"]) == :circular
  expect refusal_of_needs(plan(), "arc", ["arc"]) == :circular
}

test "a kind can't need one that isn't defined" {
  expect refusal_of_needs(plan(), "science", ["flat", "drak"]) == :unknown_kind
}
