// How a saved usage or synonym may change. `State.rules` holds every mutation to this.
import ../share/spelling { has_letter_or_digit }
import ./usage { Entry, Objection, Reinstatement, Submission }

// The last part follows from the others, but is stated so that a slip in them can't undo it.
pub fn is_named(entry: Entry) -> Bool {
  has_letter_or_digit(entry.name)
    and has_letter_or_digit(entry.region)
    and not entry.term().is_blank()
}

// A row is none before it's added, and after it's removed.
pub fn is_allowed<E: Equal>(
  before: Submission<E>?,
  after: Submission<E>?,
  user_id: Str,
  is_specialist: Bool,
) -> Bool {
  if is_authors_change(before, after, user_id) { return true }
  is_specialist and before is some(was) and after is some(now) and is_decision(was, now, user_id)
}

// An author adds, rewords or withdraws what has never been approved. What she leaves is waiting.
fn is_authors_change<E>(before: Submission<E>?, after: Submission<E>?, user_id: Str) -> Bool {
  if before is some(was) and (was.author.user_id != user_id or was.approver_id() is not none) {
    return false
  }

  now = after else return true
  now.author.user_id == user_id and now.status is :waiting
}

// A decision changes only the status, and is signed by whoever made it. A reinstatement keeps the
// first approval, and is signed in its own record.
fn is_decision<E: Equal>(before: Submission<E>, after: Submission<E>, user_id: Str) -> Bool {
  if after.entry != before.entry or after.author != before.author { return false }
  match (before.status, after.status) {
    (:waiting, :approved(stamp)) => stamp.user_id == user_id and before.author.user_id != user_id
    (:waiting, :returned(objection)) => objection.stamp.user_id == user_id
    (:approved(approval), :retired(kept, objection)) =>
      kept == approval and objection.stamp.user_id == user_id
    (:retired(approval, _), :approved(kept)) =>
      kept == approval and before.author.user_id != user_id
    else => false
  }
}

// Returns the retirement that this change takes out of the row, if there is one.
pub fn lost_retirement<E>(before: Submission<E>?, after: Submission<E>?) -> Objection? {
  :retired(_, retirement) = try before?.status else return none
  if after?.status is some(:retired(_, kept)) and kept == retirement { return none }
  retirement
}

// `record` is what has been added to the row's reinstatements, if anything has.
pub fn keeps_retirement<E>(
  before: Submission<E>?,
  after: Submission<E>?,
  record: Reinstatement?,
  user_id: Str,
) -> Bool {
  lost = lost_retirement(before, after) else return true
  record is some(given) and given.retirement == lost and given.stamp.user_id == user_id
}

// Whether this user is making her own work count, by an approval or in any other way.
pub fn is_own_approval<E>(before: Submission<E>?, after: Submission<E>?, user_id: Str) -> Bool {
  before?.status is not some(:approved(_))
    and after?.status is some(:approved(_))
    and after?.author.user_id == user_id
}
