// A usage or a synonym as the page gets it, with people's names in place of their ids.
import calls { Seen }
import server/backend { Tx, User }
import ./access { SubmissionAction }
import ./account
import ./attribution { Stamp }
import ./state { State }
import ./submission { Reinstatement, Submission }
import ./synonym { Renaming, Synonym }
import ./usage { Entry, Usage }

pub data Signature { name: Text, at: Moment }

pub fn Signature.new(db: State, stamp: Stamp) -> Signature {
  Signature { name: account.name_of(db, stamp.user_id), at: stamp.at }
}

pub type ShownStatus =
  | waiting
  | approved(Signature)
  | returned(by: Signature, reason: Text)
  | retired(approval: Signature, by: Signature, reason: Text)

pub data ShownReinstatement {
  retired_by: Signature,
  retired_for: Text,
  by: Signature,
  reason: Text,
}

fn ShownReinstatement.new(db: State, saved: Reinstatement) -> ShownReinstatement {
  claim (result.retired_by.at, result.retired_for)
    == (saved.retirement.stamp.at, saved.retirement.reason)
  claim (result.by.at, result.reason) == (saved.stamp.at, saved.reason)

  ShownReinstatement {
    retired_by: Signature(db, saved.retirement.stamp),
    retired_for: saved.retirement.reason,
    by: Signature(db, saved.stamp),
    reason: saved.reason,
  }
}

fn reinstatements_of(db: State, id: Str) -> List<ShownReinstatement> {
  claim result.size == db.reinstatements.count_under(id)
  claim every number: Int {
    if db.reinstatements.row((id, number)) is some(saved) {
      result.has(ShownReinstatement(db, saved))
    }
  }

  db.reinstatements.all().under(id).values().map(saved => ShownReinstatement(db, saved))
}

// The words that someone was shown. A decision sends this back, and is refused if they've changed.
pub data WordsOf<E> { id: Text, entry: E }

pub type Wording = WordsOf<Entry>
pub type SynonymWording = WordsOf<Renaming>

pub data Shown<E> {
  key id: Text,
  entry: E,
  author: Signature,
  status: ShownStatus,
  reinstatements: List<ShownReinstatement>,  // oldest first
  actions: List<SubmissionAction>,           // what this user may do to it
}

pub type ShownUsage = Shown<Entry>
pub type ShownSynonym = Shown<Renaming>

pub fn Shown.new<E: Copy>(db: State, user: User, id: Str, saved: Submission<E>) -> Shown<E> {
  claim result.reinstatements == reinstatements_of(db, id)

  caller = access.reader(user)
  Shown {
    id,
    entry: saved.entry,
    author: Signature(db, saved.author),
    status: match saved.status {
      :waiting => :waiting
      :approved(stamp) => :approved(Signature(db, stamp))
      :returned(objection) => :returned(Signature(db, objection.stamp), objection.reason)
      :retired(approval, objection) =>
        :retired(Signature(db, approval), Signature(db, objection.stamp), objection.reason)
    },
    reinstatements: reinstatements_of(db, id),
    actions: SubmissionAction.all.filter(action => access.refusal(caller, saved, action) is none),
  }
}

// Returns the saved usage, if the caller may do `action` to it and it reads as it did on her
// screen.
pub fn as_seen(db: State, tx: Tx, action: SubmissionAction, seen: Seen<Wording>) -> Usage {
  id = seen.value.id
  saved = access.usage_to(db, access.writer(tx), action, id)
  seen.check_unchanged(Wording { id, entry: saved.entry })
  saved
}

pub fn synonym_as_seen(
  db: State,
  tx: Tx,
  action: SubmissionAction,
  seen: Seen<SynonymWording>,
) -> Synonym {
  id = seen.value.id
  saved = access.synonym_to(db, access.writer(tx), action, id)
  seen.check_unchanged(SynonymWording { id, entry: saved.entry })
  saved
}
