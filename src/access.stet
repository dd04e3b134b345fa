// Who may see and do what. Everyone who is signed in may read the dictionary. For anything else,
// queries and mutations get their rows from these functions, and don't test the user themselves.
import calls
import server/backend { Tx, User }
import server/private_rows { Private }
import ./mark { Mark }
import ./roles { Role }
import ./shipment { Shipment }
import ./state { State }
import ./submission { Status, Submission }
import ./synonym { Synonym }
import ./usage { Usage }

// Whoever is asking.
pub type Caller { id: Text, is_specialist: Bool }

pub fn reader(user: User) -> Caller {
  Caller { id: user.id, is_specialist: user.role == Role.specialist.rank() }
}

// A mutation goes by its Tx and not by its User, since that's what `State.rules` is proved from.
pub fn writer(tx: Tx) -> Caller {
  Caller { id: tx.user_id, is_specialist: tx.role == Role.specialist.rank() }
}

// ## Usages and synonyms

pub type SubmissionAction = reword | withdraw | approve | send_back | retire | reinstate

pub type Refusal =
  | not_author
  | not_specialist
  | own_work
  | own_retired_work
  | retired
  | not_retired
  | not_approved
  | approved
  | returned

// Returns why the caller may not do this, or none if she may. The page offers just what this
// allows.
pub fn refusal<E>(caller: Caller, saved: Submission<E>, action: SubmissionAction) -> Refusal? {
  is_author = saved.author.user_id == caller.id
  if refusal_by_role(action, caller.is_specialist, is_author) is some(reason) { return reason }
  refusal_by_status(action, saved.status)
}

table refusal_by_role(action: SubmissionAction, is_specialist: Bool, is_author: Bool) -> Refusal? {
  :reword or :withdraw   | _     | true  => none
  :reword or :withdraw   | _     | false => :not_author
  _                      | false | _     => :not_specialist
  :approve or :send_back | true  | true  => :own_work
  :reinstate             | true  | true  => :own_retired_work
  _                      | true  | _     => none
}

table refusal_by_status(action: SubmissionAction, status: Status) -> Refusal? {
  :reinstate             | :retired(_, _) => none
  :reinstate             | _              => :not_retired
  _                      | :retired(_, _) => :retired
  :retire                | :approved(_)   => none
  :retire                | _              => :not_approved
  _                      | :approved(_)   => :approved
  :approve or :send_back | :returned(_)   => :returned
  _                      | _              => none
}

fn Refusal.message(self, noun: Str) -> Text {
  match self {
    :not_author => "Only the person who entered a {noun} can change it."
    :not_specialist => "Only a wood specialist can do that."
    :own_work => "You entered this {noun}, so another specialist has to review it."
    :own_retired_work => "You entered this {noun}, so only another specialist can reinstate it."
    :retired => "That {noun} has been retired."
    :not_retired => "That {noun} isn't retired, so it can't be reinstated."
    :not_approved => "That {noun} isn't approved, so it can't be retired."
    :approved => "That {noun} has already been approved."
    :returned => "That {noun} has been returned to its author."
  }
}

// Returns the row if the caller may do `action` to it. Otherwise the page shows why she may not.
fn allowed<E>(
  take row: Submission<E>?,
  caller: Caller,
  action: SubmissionAction,
  noun: Str,
) -> Submission<E> {
  saved = take row else fail calls.not_found("That {noun} has been withdrawn.")
  if refusal(caller, saved, action) is some(reason) { fail calls.forbidden(reason.message(noun)) }
  saved
}

pub fn usage_to(db: State, caller: Caller, action: SubmissionAction, id: Str) -> Usage {
  allowed(db.usages.get(id), caller, action, "usage")
}

pub fn synonym_to(db: State, caller: Caller, action: SubmissionAction, id: Str) -> Synonym {
  allowed(db.synonyms.get(id), caller, action, "synonym")
}

// The newest comes first.
pub fn own_usages(db: State, user: User) -> List<(Text, Usage)> {
  db.usages.all_with_key(it => it.author, user.id).reversed().to_list()
}

pub fn own_synonyms(db: State, user: User) -> List<(Text, Synonym)> {
  db.synonyms.all_with_key(it => it.author, user.id).reversed().to_list()
}

// The oldest comes first.
pub fn reviewable_usages(db: State, user: User) -> List<(Text, Usage)> {
  caller = reader(user)
  waiting = db.usages.all_by(it => it.waiting_since).to_list()
  waiting.filter(((_, saved)) => refusal(caller, saved, :approve) is none)
}

pub fn reviewable_synonyms(db: State, user: User) -> List<(Text, Synonym)> {
  caller = reader(user)
  waiting = db.synonyms.all_by(it => it.waiting_since).to_list()
  waiting.filter(((_, saved)) => refusal(caller, saved, :approve) is none)
}

// ## Marks

pub fn may_mark(caller: Caller) -> Bool { caller.is_specialist }

// Returns none if the species isn't marked yet.
pub fn mark_to_change(db: State, tx: Tx, species: Str) -> Mark? {
  if not may_mark(writer(tx)) { fail calls.forbidden("Only a wood specialist can do that.") }
  db.marks.get(species)
}

// ## Shipments

// This is the only way to look inside a shipment, as main.stet claims.
pub fn open_shipment(user: User, stored: Private<Shipment>) -> Shipment? {
  claim (result is not none) == (stored.owner == user.id)

  copy try stored.read(private_rows.read_as(user.id))
}

// For claims, which never run.
pub spec fn shipment_at(db: State, owner_id: Text, id: Text) -> Shipment? {
  row = try db.shipments.row((owner_id, id))
  copy try row.read(private_rows.read_as(owner_id))
}

pub fn own_shipment(db: State, user: User, id: Str) -> Shipment {
  if db.shipments.get((user.id, id)) is some(stored)
      and open_shipment(user, stored) is some(saved) {
    return saved
  }

  fail calls.not_found("You have no such shipment. It may have been deleted.")
}

pub spec fn is_newer(one: (Text, Shipment), other: (Text, Shipment)) -> Bool { other.0 < one.0 }

pub fn own_shipments(db: State, user: User) -> List<(Text, Shipment)> {
  claim result.strictly_sorted(is_newer)
  claim every (id, saved) in result { shipment_at(db, user.id, id) == saved }
  claim every id: Text {
    if shipment_at(db, user.id, id) is some(saved) { result.has((id, saved)) }
  }

  rows = db.shipments.all().under(user.id).to_list()
  prove every (key, _) in rows { key.0 == user.id }
  prove every j in 0..rows.size {
    every i in 0..j { rows[i].0 < rows[j].0 }
  }

  prove every j in 0..rows.size {
    every i in 0..j { rows[i].0.1 < rows[j].0.1 }
  }

  prove every (key, stored) in rows { identical(db.shipments.row(key), some(stored)) }
  prove every (key, stored) in rows { identical(db.shipments.row((user.id, key.1)), some(stored)) }
  prove every (key, stored) in rows {
    open_shipment(user, stored) == shipment_at(db, user.id, key.1)
  }

  prove every id: Text {
    if db.shipments.row((user.id, id)) is not none {
      any row in rows { row.0.1 == id }
    }
  }

  rows
    .filter_map(((key, stored)) => open_shipment(user, stored).map(saved => (key.1, saved)))
    .reversed()
}
