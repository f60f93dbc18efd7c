// Which ids a newcomer may have.
import minimization { Trial }
import ./samples { person, place, site_design }

test "a stray space doesn't give a withdrawn subject another draw" {
  var trial = Trial.new(site_design())
  expect trial.assign("Zoé", person(), 0.9) succeeds
  trial.withdraw("Zoé")
  expect trial.assign("Zoé ", person(), 0.9) fails :padded_id("Zoé ")
}

test "an empty or padded id is refused, and other ids are compared exactly" {
  var trial = Trial.new(site_design())
  expect place(edit trial, "s1", 0.1) == "scores 1 1, odds 50% 50%, to a"

  before = copy trial.log
  expect trial.assign("", person(), 0.9) fails :empty_id
  for id in [" ", "s1 ", " s2", "s2\t", "s2\n", "s2\u{a0}"] {
    expect trial.assign(id, person(), 0.9) fails :padded_id(id)
  }

  expect trial.log == before
  expect place(edit trial, "s 2", 0.3) == "scores 4 0, odds 20% 80%, to b"
  expect place(edit trial, "S1", 0.6) == "scores 1 1, odds 50% 50%, to b"
}

test "a bad id is told before a newcomer's other faults" {
  var trial = Trial.new(site_design())
  for group in ["a", "b"] { trial.close(group) }
  expect trial.assign("", Map(), 0.1) fails :empty_id
  expect trial.assign("s1 ", Map(), 0.1) fails :padded_id("s1 ")
}

test "no call trims an id" {
  var trial = Trial.new(site_design())
  expect trial.assign("s1", person(), 0.1).group == "a"
  expect trial.withdraw("s1 ") fails :unknown_subject("s1 ")
  expect trial.correct(" s1", person()) fails :unknown_subject(" s1")

  trial.withdraw("s1")
  expect trial.reinstate("s1 ") fails :unknown_subject("s1 ")
  expect trial.reinstate("") fails :unknown_subject("")
  expect trial.tally("a", "site", "north") == 0
}

// These have the property White_Space in Unicode's PropList.txt.
fn is_white_space(char: Char) -> Bool {
  Int(char) is 0x9..=0xd | 0x20 | 0x85 | 0xa0 | 0x1680 | 0x2000..=0x200a | 0x2028 | 0x2029 | 0x202f
    | 0x205f | 0x3000
}

fn expect_kept_or_refused(id: Str) {
  var trial = Trial.new(site_design())
  chars = id.char_list()
  if chars.is_empty() {
    expect trial.assign(id, person(), 0.9) fails :empty_id
    expect trial.log.entries.is_empty()
  } else if is_white_space(chars[0]) or is_white_space(chars[chars.size - 1]) {
    expect trial.assign(id, person(), 0.9) fails :padded_id(id)
    expect trial.log.entries.is_empty()
  } else {
    expect trial.assign(id, person(), 0.9) succeeds
    expect trial.subjects().keys() == [Text(id)]
  }
}

test "any id is kept as it is, unless it's empty or padded" (id: Text) {
  expect_kept_or_refused(id)
}

test "of the characters up to U+FFFF, just white space is refused, and only at an end" {
  for code in 0..=0xffff {
    char = Char.of(u32(code)) else continue
    for id in ["{char}s", "s{char}", "s{char}1"] { expect_kept_or_refused(id) }
  }
}
