// How a saved usage or synonym may change. `State.rules` holds every mutation to this.
import ../share/spelling { has_letter_or_digit }
import ./usage { Entry, Submission }

// The last part follows from the others, but is stated so that a slip in them can't undo it.
pub fn is_named(entry: Entry) -> Bool {
  has_letter_or_digit(entry.name)
    and has_letter_or_digit(entry.region)
    and not entry.term().is_blank()
}

// A row is none before it's added, and after it's removed.
pub fn is_allowed<E: Equal>(
  before: Submission<E>?,
  after: Submission<E>?,
  user_id: Str,
  is_specialist: Bool,
) -> Bool {
  if is_authors_change(before, after, user_id) { return true }
  is_specialist and before is some(was) and after is some(now) and is_decision(was, now, user_id)
}

// An author adds, rewords or withdraws what has never been approved. What she leaves is waiting.
fn is_authors_change<E>(before: Submission<E>?, after: Submission<E>?, user_id: Str) -> Bool {
  if before is some(was) and (was.author.user_id != user_id or was.approver_id() is not none) {
    return false
  }

  now = after else return true
  now.author.user_id == user_id and now.status is :waiting
}

// A decision changes only the status, and is signed by whoever made it.
fn is_decision<E: Equal>(before: Submission<E>, after: Submission<E>, user_id: Str) -> Bool {
  if after.entry != before.entry or after.author != before.author { return false }
  match (before.status, after.status) {
    (:waiting, :approved(stamp)) => stamp.user_id == user_id and before.author.user_id != user_id
    (:waiting, :returned(objection)) => objection.stamp.user_id == user_id
    (:approved(approval), :retired(kept, objection)) =>
      kept == approval and objection.stamp.user_id == user_id
    else => false
  }
}
