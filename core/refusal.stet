// The reasons for which a trial refuses a call, and their messages.
import ./amendment { AmendmentError }
import ./audit { Entry }
import ./design { Design, TraitError }
import ./history { design_after, is_closed_after, open_after, subjects_after }

// Why a trial refused a call.
pub type Refusal =
  | already_assigned(Text)
  | unknown_subject(Text)
  | already_withdrawn(Text)
  | bad_traits(TraitError)
  | no_open_group
  | unknown_group(Text)
  | already_closed(Text)
  | already_open(Text)
  | bad_amendment(AmendmentError)
  | run_in_not_over
  | empty_id
  | padded_id(Text)
  | already_active(Text)

pub Refusal is Shown {
  fn text(self) -> LogLine {
    match self {
      :already_assigned(id) => "the subject {id} has already been assigned"
      :unknown_subject(id) => "no subject {id} has been assigned"
      :already_withdrawn(id) => "the subject {id} has already been withdrawn"
      :bad_traits(error) => "{error}"
      :no_open_group => "every group is closed"
      :unknown_group(name) => "the design has no group {name}"
      :already_closed(name) => "the group {name} is already closed"
      :already_open(name) => "the group {name} is already open"
      :bad_amendment(error) => "{error}"
      :run_in_not_over => "a new stage can't begin until the run-in is over"
      :empty_id => "an id can't be empty"
      :padded_id(id) => "the id {id} begins or ends with white space"
      :already_active(id) => "the subject {id} is already active"
    }
  }
}

// Whether this is really something that's wrong with an entry, after the earlier ones.
internal spec fn Refusal.is_true_of(
  self,
  original: Design,
  earlier: [Entry],
  entry: Entry,
) -> Bool {
  design = design_after(original, earlier)
  subjects = subjects_after(earlier)
  match (entry, self) {
    (:assigned(made), :already_assigned(id)) => id == made.subject and subjects.has(id)
    (:assigned(made), :bad_traits(error)) => error.is_true_of(design, made.traits)
    (:assigned(_), :no_open_group) => open_after(original, earlier).is_empty()
    (:corrected(change), :unknown_subject(id)) => id == change.subject and not subjects.has(id)
    (:corrected(change), :bad_traits(error)) => error.is_true_of(design, change.traits)
    (:withdrawn(named) | :reinstated(named), :unknown_subject(id)) =>
      id == named and not subjects.has(id)
    (:withdrawn(named), :already_withdrawn(id)) =>
      id == named and subjects.get(id) is some(subject) and not subject.is_active
    (:reinstated(named), :already_active(id)) =>
      id == named and subjects.get(id) is some(subject) and subject.is_active
    (:closed(named) | :reopened(named), :unknown_group(group)) =>
      group == named and not design.groups.has(group)
    (:closed(named), :already_closed(group)) => group == named and is_closed_after(earlier, group)
    (:reopened(named), :already_open(group)) =>
      group == named and open_after(original, earlier).has(group)
    (:amended(amendment), :bad_amendment(error)) => error.is_true_of(design, amendment)
    else => false
  }
}
