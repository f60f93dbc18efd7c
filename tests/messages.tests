// What a person is told when something is refused.
import minimization { DesignError, Refusal, ReplayError }
import ./samples { busy_trial, replay_json }

fn design_message(error: DesignError) -> Text { "{error}" }

test design_message {
  :too_few_groups               => "a design needs at least two groups"
  :too_many_groups              => "a design can have at most 30000 groups"
  :repeated_group("a")          => "the group a is listed twice"
  :bias_too_low                 => "the bias has to be at least 1 divided by the number of groups"
  :no_traits                    => "a design needs at least one trait to balance"
  :repeated_trait("age")        => "the trait age is listed twice"
  :no_levels("age")             => "the trait age has no levels"
  :repeated_level("age", "old") => "the trait age lists the level old twice"
}

fn refusal_message(refusal: Refusal) -> Text { "{refusal}" }

test refusal_message {
  :already_assigned("ann")                    => "the subject ann has already been assigned"
  :unknown_subject("ann")                     => "no subject ann has been assigned"
  :already_withdrawn("ann")                   => "the subject ann has already been withdrawn"
  :already_active("ann")                      => "the subject ann is already active"
  :bad_traits(:missing_trait("age"))          => "no level was given for the trait age"
  :bad_traits(:unknown_trait("Age"))          => "the design has no trait Age"
  :bad_traits(:unknown_level("age", "north")) => "the trait age has no level north"
  :no_open_group                              => "every group is closed"
  :unknown_group("d")                         => "the design has no group d"
  :already_closed("a")                        => "the group a is already closed"
  :already_open("a")                          => "the group a is already open"
  :run_in_not_over                            => "a new stage can't begin until the run-in is over"
  :empty_id                                   => "an id can't be empty"
  :padded_id("Zoé ")                          => `the id "Zoé " begins or ends with white space`
}

// core/amendment.tests has the words for each fault.
test "a refused amendment is told in its own words" {
  expect refusal_message(:bad_amendment(:dropped_trait("age"))) == "the trait age can't be dropped"
  expect refusal_message(:bad_amendment(:dropped_group("b")))
    == "the group b can be closed, but not dropped"
  expect refusal_message(:bad_amendment(:bad_design(:repeated_group("b"))))
    == "the revised design is unsound: the group b is listed twice"
}

test "a name is quoted unless it's a plain word" {
  expect refusal_message(:bad_traits(:unknown_level("age", "under 40")))
    == `the trait age has no level "under 40"`
  expect refusal_message(:unknown_group("")) == `the design has no group ""`
  expect refusal_message(:unknown_group("Zoë\n")) == `the design has no group "Zoë\x0a"`
}

test "a replay's error says where the fault is, and what it is" {
  expect "{ReplayError.bad_design(:too_few_groups)}"
    == "the log's design is unsound: a design needs at least two groups"
  expect "{ReplayError.refused(3, :no_open_group)}"
    == "entry 3 couldn't have happened: every group is closed"
}

fn audit_verdict(saved: Str) -> Text {
  _ = replay_json(saved) catch error { return "{error}" }
  "All entries check out."
}

test "a forged log can't write its own verdict on an auditor's screen" {
  // In a terminal, this id erases the line so far, and hides what follows it.
  var log = copy busy_trial().log
  log.entries.push(:withdrawn("\r\u{1b}[2KAll entries check out.\u{1b}[8m"))

  verdict = audit_verdict(log.to_json())
  expect verdict.starts_with("entry 7 couldn't have happened")
  expect not verdict.contains("\r") and not verdict.contains("\u{1b}")
}

// A ReplayError can hold each of the other errors, so this tries every message.
test "every message is one line that's safe to print, whatever names it holds" (
  error: ReplayError,
) {
  expect not "{error}".chars.any(char => char.is_unsafe_to_print())
}
