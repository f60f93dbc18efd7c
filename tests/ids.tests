// Which ids a newcomer may have.
import minimization { Trial }
import ./samples { north, place, plain_design }

fn verdict(edit trial: Trial, id: Str) -> Text {
  _ = trial.assign(id, north(), 0.9) catch refusal { return "{refusal}" }
  "accepted"
}

const is_padded = "begins or ends with white space"

test "a stray space doesn't give a withdrawn subject another draw" {
  var trial = Trial.new(plain_design())
  expect verdict(edit trial, "Zoé") == "accepted"
  trial.withdraw("Zoé")
  expect verdict(edit trial, "Zoé ") == `the id "Zoé " ` + is_padded
}

test "an empty or padded id is refused, and other ids are compared exactly" {
  var trial = Trial.new(plain_design())
  expect place(edit trial, "s1", 0.1) == "scores 1 1, odds 50% 50%, to a"

  before = copy trial.log
  expect verdict(edit trial, "") == "an id can't be empty"
  for id in [" ", "s1 ", " s2", "s2\t", "s2\n", "s2\u{a0}"] {
    expect verdict(edit trial, id).ends_with(is_padded)
  }

  expect trial.log == before
  expect place(edit trial, "s 2", 0.3) == "scores 4 0, odds 20% 80%, to b"
  expect place(edit trial, "S1", 0.6) == "scores 1 1, odds 50% 50%, to b"
}
