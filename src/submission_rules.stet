// The rules that guard the usages, the synonyms and their reinstatements. `State.rules` runs them.
import server/saved_state { Tx }
import server/store
import ../share/spelling { has_letter_or_digit }
import ./roles { Role }
import ./spelling_rules
import ./state { State }
import ./submission { Objection, Reinstatement, Submission }
import ./usage { Entry }

pub fn guard_usages(before: State, after: State, edit tx: Tx) {
  guard_review(
    before,
    after,
    before.usages,
    after.usages,
    edit tx,
    approval_rule: "nobody approves a usage that she entered",
    review_rule: "only its author words a usage, and only a specialist decides on it",
  )

  // An old usage may have just "™" for either, so this can't be a type's rule or an invariant.
  are_named = after.usages.all_new_values(before.usages, usage => usage.entry, is_named)
  kept_are_named = tx.keeps_rule("a new or reworded usage has a name and a region", are_named)
  proved require kept_are_named

  kept_spelling = tx.keeps_rule(spelling_rules.rule, spelling_rules.holds_of_usages(before, after))
  proved require kept_spelling
}

pub fn guard_synonyms(before: State, after: State, edit tx: Tx) {
  guard_review(
    before,
    after,
    before.synonyms,
    after.synonyms,
    edit tx,
    approval_rule: "nobody approves a synonym that she entered",
    review_rule: "only its author words a synonym, and only a specialist decides on it",
  )

  kept_spelling =
    tx.keeps_rule(spelling_rules.rule, spelling_rules.holds_of_synonyms(before, after))
  proved require kept_spelling
}

// The four rules that usages and synonyms share. The log names the first two for their table.
fn guard_review<E: Copy + Owned + Equal, By: store.Indexes<Text, Submission<E>>>(
  before: State,
  after: State,
  old_rows: store.Table<Text, Submission<E>, store.InMemory, By>,
  rows: store.Table<Text, Submission<E>, store.InMemory, By>,
  edit tx: Tx,
  approval_rule: Literal,
  review_rule: Literal,
) {
  // This follows from the next rule, but is stated by itself so that a slip there can't undo it.
  no_own_approval = rows.all_new_values(
    old_rows,
    row => (row.approver_id(), row.author.user_id),
    ((approver_id, author_id)) => approver_id != author_id,
  )
  kept_no_own_approval = tx.keeps_rule(approval_rule, no_own_approval)
  proved require kept_no_own_approval

  is_specialist = tx.role == Role.specialist.rank()
  follows_review =
    rows.all_changes(old_rows, (_, was, now) => is_allowed(was, now, tx.user_id, is_specialist))
  kept_follows_review = tx.keeps_rule(review_rule, follows_review)
  proved require kept_follows_review

  // The rule on own approvals above sees only the first, which is the one that a row keeps.
  no_own_reinstatement =
    rows.all_changes(old_rows, (_, was, now) => not is_own_approval(was, now, tx.user_id))
  kept_no_own_reinstatement =
    tx.keeps_rule("nobody reinstates what she entered", no_own_reinstatement)
  proved require kept_no_own_reinstatement

  keeps_retirements = rows.all_changes(old_rows, (id, was, now) => {
    record = after.reinstatements.get((id, before.reinstatements.count_under(id)))
    keeps_retirement(was, now, record, tx.user_id)
  })

  kept_keeps_retirements = tx.keeps_rule(
    "a retirement that's undone stays on record, with who undid it",
    keeps_retirements,
  )
  proved require kept_keeps_retirements
}

pub fn guard_reinstatements(before: State, after: State, edit tx: Tx) {
  record_is_fixed = after.reinstatements.all_old_rows(before.reinstatements, _ => false)
  kept_record_is_fixed = tx.keeps_rule("no reinstatement is changed or removed", record_is_fixed)
  proved require kept_record_is_fixed

  no_other_records = after.reinstatements.all_changes(before.reinstatements, (key, _, _) => {
    (id, number) = key
    number == before.reinstatements.count_under(id)
      and (lost_retirement(before.usages.get(id), after.usages.get(id)) is not none
        or lost_retirement(before.synonyms.get(id), after.synonyms.get(id)) is not none)
  })

  kept_no_other_records =
    tx.keeps_rule("a reinstatement is only recorded as it's made", no_other_records)
  proved require kept_no_other_records
}

// ## What they ask of one row

// The last part follows from the others, but is stated so that a slip in them can't undo it.
pub fn is_named(entry: Entry) -> Bool {
  has_letter_or_digit(entry.name)
    and has_letter_or_digit(entry.region)
    and not entry.term().is_blank()
}

// A row is none before it's added, and after it's removed.
fn is_allowed<E: Equal>(
  before: Submission<E>?,
  after: Submission<E>?,
  user_id: Str,
  is_specialist: Bool,
) -> Bool {
  if is_authors_change(before, after, user_id) { return true }
  is_specialist and before is some(was) and after is some(now) and is_decision(was, now, user_id)
}

// An author adds, rewords or withdraws what has never been approved. What she leaves is waiting.
fn is_authors_change<E>(before: Submission<E>?, after: Submission<E>?, user_id: Str) -> Bool {
  if before is some(was) and (was.author.user_id != user_id or was.approver_id() is not none) {
    return false
  }

  now = after else return true
  now.author.user_id == user_id and now.status is :waiting
}

// A decision changes only the status, and is signed by whoever made it. A reinstatement keeps the
// first approval, and is signed in its own record.
fn is_decision<E: Equal>(before: Submission<E>, after: Submission<E>, user_id: Str) -> Bool {
  if after.entry != before.entry or after.author != before.author { return false }
  match (before.status, after.status) {
    (:waiting, :approved(stamp)) => stamp.user_id == user_id and before.author.user_id != user_id
    (:waiting, :returned(objection)) => objection.stamp.user_id == user_id
    (:approved(approval), :retired(kept, objection)) =>
      kept == approval and objection.stamp.user_id == user_id
    (:retired(approval, _), :approved(kept)) =>
      kept == approval and before.author.user_id != user_id
    else => false
  }
}

// Returns the retirement that this change takes out of the row, if there is one.
fn lost_retirement<E>(before: Submission<E>?, after: Submission<E>?) -> Objection? {
  :retired(_, retirement) = try before?.status else return none
  if after?.status is some(:retired(_, kept)) and kept == retirement { return none }
  retirement
}

// `record` is what has been added to the row's reinstatements, if anything has.
fn keeps_retirement<E>(
  before: Submission<E>?,
  after: Submission<E>?,
  record: Reinstatement?,
  user_id: Str,
) -> Bool {
  lost = lost_retirement(before, after) else return true
  record is some(given) and given.retirement == lost and given.stamp.user_id == user_id
}

// Whether this user is making her own work count, by an approval or in any other way.
fn is_own_approval<E>(before: Submission<E>?, after: Submission<E>?, user_id: Str) -> Bool {
  before?.status is not some(:approved(_))
    and after?.status is some(:approved(_))
    and after?.author.user_id == user_id
}
