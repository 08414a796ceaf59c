fn sample() -> Archive {
  var archive = Archive {}
  archive.kinds.put(("ccd", "bias"), Kind { needs: [] })
  archive.kinds.put(("ccd", "dark"), Kind { needs: ["bias"] })
  archive.kinds.put(("ccd", "flat"), Kind { needs: ["dark", "bias"] })
  archive
}

test "a kind may reach another by two routes" {
  expect refusal_of_needs(sample(), "ccd", "science", ["flat", "dark", "bias"]) is none
}

test "a kind can't need itself, however indirectly" {
  expect refusal_of_needs(sample(), "ccd", "bias", ["bias"]) == :circular
  expect refusal_of_needs(sample(), "ccd", "bias", ["flat"]) == :circular
  expect refusal_of_needs(sample(), "ccd", "arc", ["arc"]) == :circular
}

test "a kind can't need one that isn't defined for its instrument" {
  expect refusal_of_needs(sample(), "ccd", "science", ["flat", "drak"]) == :unknown_kind
  expect refusal_of_needs(sample(), "ccd2", "dark", ["bias"]) == :unknown_kind
}
