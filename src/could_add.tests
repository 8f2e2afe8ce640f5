// Each run is written as its lines, with a word for each.
fn merged_words(runs: [Str]) -> Text {
  keys = runs.map(run => run.words().map(words => LineKey { sunday: 0, words }))
  merged(keys).map(key => key.words).join(" ")
}

test "runs that share no line are just joined" {
  expect merged_words([]) == ""
  expect merged_words(["b a", "d c"]) == "b a d c"
}

test "what leads up to a shared line is brought forward, run by run" {
  expect merged_words(["a shared b", "c d shared e", "f shared"]) == "a c d f shared b e"
}

test "runs that contradict one another still have each line once" {
  expect merged_words(["a b", "b a"]) == "b a"
  expect merged_words(["a b", "b c", "c a"]) == "b c a"
}

test "a very long run can be brought forward" {
  run = List.filled_by(100_000, at => "{at}").join(" ")
  expect merged_words(["shared", "{run} shared"]) == "{run} shared"
}
