// The checks that an auditor has saved. Each keeps its result, so that she can be told when the
// dictionary has come to give a different one.
import calls { Edit, Seen }
import server/backend { Tx, User }
import server/private_rows { Private }
import ../share/papers { Mention, Mentions }
import ./access { shipment_at }
import ./checks { Report }
import ./matching
import ./matching_spec { is_alphabetical, one_alphabetical_order }
import ./shipment { Conclusion, Details, Record, Shipment }
import ./state { Concern, State }

pub data Listed {
  key id: Text,
  reference: Text,
  mentions: List<Mention>,
  recorded_at: Moment,
  today: Conclusion,
  has_changed: Bool,
}

pub data ShipmentPage {
  details: Details,
  mentions: List<Mention>,
  latest: Record,
  earlier: List<Record>,
  report: Report,
  today: Conclusion,
  has_changed: Bool,
}

export query list(user: User, db: State) -> List<Listed> {
  claim succeeds and every listed in result {
    shipment_at(db, user.id, listed.id) is some(saved)
      and listed.reference == saved.details.reference
      and listed.mentions == saved.mentions
      and listed.recorded_at == saved.latest.at
      and listed.today == conclude(db, saved.mentions)
      and listed.has_changed == is_flagged(db, saved)
  }

  claim if succeeds {
    every id: Text {
      if shipment_at(db, user.id, id) is not none {
        any listed in result { listed.id == id }
      }
    }
  }

  access.own_shipments(db, user).map(((id, saved)) => {
    today = conclude(db, saved.mentions)
    Listed {
      id,
      reference: saved.details.reference,
      mentions: saved.mentions,
      recorded_at: saved.latest.at,
      has_changed: today != saved.latest.conclusion,
      today,
    }
  })
}

export query page(user: User, db: State, id: Text) -> ShipmentPage {
  claim succeeds == (shipment_at(db, user.id, id) is not none)
  claim if succeeds and shipment_at(db, user.id, id) is some(own) {
    result.has_changed == is_flagged(db, own)
      and result.today == conclude(db, own.mentions)
      and result.report == checks.report_on(db, user, own.mentions)
      and (result.details, result.mentions) == (own.details, own.mentions)
      and (result.latest, result.earlier) == (own.latest, own.earlier)
  }

  saved = access.own_shipment(db, user, id)
  today = conclude(db, saved.mentions)
  ShipmentPage {
    details: saved.details,
    mentions: saved.mentions,
    latest: saved.latest,
    earlier: saved.earlier,
    report: checks.report_on(db, user, saved.mentions),
    has_changed: today != saved.latest.conclusion,
    today,
  }
}

export mutation add(edit db: State, edit tx: Tx, mentions: Mentions, details: Details) -> Text {
  claim succeeds == not mentions.is_empty()
  claim if succeeds {
    shipment_at(db, tx.user_id, result) is some(saved)
      and (saved.details, saved.mentions) == (details, mentions)
      and saved.latest == Record { at: tx.now, conclusion: conclude(old db, mentions) }
      and saved.earlier.is_empty()
      and changes_only(old db, db, tx.user_id, result)
  }

  if mentions.is_empty() {
    fail calls.invalid("Enter at least one name from the papers.")
  }

  id = tx.new_id()
  latest = Record { at: tx.now, conclusion: conclude(db, mentions) }
  save(edit db, tx, id, Shipment { details, mentions, latest })
  id
}

export mutation describe(
  user: User,
  edit db: State,
  edit tx: Tx,
  id: Text,
  change: Edit<Details>,
) -> Details {
  // Editing a note neither clears a flag nor raises one.
  claim if succeeds and user.id == tx.user_id and shipment_at(old db, user.id, id) is some(was) {
    shipment_at(db, user.id, id) == Shipment { ..was, details: result }
  }

  claim if succeeds { changes_only(old db, db, tx.user_id, id) }

  saved = access.own_shipment(db, user, id)
  details = change.over(saved.details)
  save(edit db, tx, id, Shipment { ..saved, details })
  details
}

export mutation record_today(
  user: User,
  edit db: State,
  edit tx: Tx,
  id: Text,
  seen: Seen<Conclusion>,
) {
  // A flag is only cleared by recording the result that its owner saw, which is today's.
  claim if succeeds and user.id == tx.user_id and shipment_at(old db, user.id, id) is some(was) {
    shipment_at(db, user.id, id) is some(now)
      and (now.details, now.mentions) == (was.details, was.mentions)
      and now.latest.at == if is_flagged(old db, was) { tx.now } else { was.latest.at }
      and now.latest.conclusion == seen.value
      and not is_flagged(old db, now)
      and now.earlier
        == if is_flagged(old db, was) { was.earlier + [was.latest] } else { was.earlier }
  }

  claim if succeeds { changes_only(old db, db, tx.user_id, id) }

  var saved = access.own_shipment(db, user, id)
  today = conclude(db, saved.mentions)
  seen.check_unchanged(today)
  if today == saved.latest.conclusion { return }
  saved.earlier.push(saved.latest)
  saved.latest = Record { at: tx.now, conclusion: today }
  save(edit db, tx, id, saved)
}

export mutation delete(user: User, edit db: State, edit tx: Tx, id: Text, seen: Seen<Details>) {
  claim succeeds == (shipment_at(old db, user.id, id)?.details == seen.value)
  claim if succeeds {
    shipment_at(db, tx.user_id, id) is none and changes_only(old db, db, tx.user_id, id)
  }

  seen.check_unchanged(access.own_shipment(db, user, id).details)
  db.shipments.remove((tx.user_id, id))
}

fn conclude(db: State, mentions: [Mention]) -> Conclusion {
  claim result.finding == checks.finding_for(db, mentions)
  claim every species: Text {
    result.marked.has(species) == (result.finding.offered.has(species) and db.marks.has(species))
  }

  claim result.finding.is_in_order() and is_alphabetical(result.marked)

  finding = checks.finding_for(db, mentions)
  Conclusion { marked: finding.offered.filter(species => db.marks.has(species)), finding }
}

fn save(edit db: State, tx: Tx, id: Str, take saved: Shipment) {
  db.shipments.put((tx.user_id, id), Private(tx.user_id, saved))
}

// `State.rules` protects other people's shipments, but not the rest of her own.
spec fn changes_only(before: State, after: State, owner_id: Text, id: Text) -> Bool {
  after.shipments.differs_only_at(before.shipments, (owner_id, id))
}

spec fn is_flagged(db: State, saved: Shipment) -> Bool {
  saved.latest.conclusion != conclude(db, saved.mentions)
}

// It's none if the species isn't marked.
spec fn concern_of(db: State, species: Text) -> Concern? { db.marks.row(species)?.caution.concern }

// Whatever has happened to the dictionary since a result was recorded.
pub proof fn flagged_exactly_when_changed(then: State, now: State, saved: Shipment) {
  require saved.latest.conclusion == conclude(then, saved.mentions)

  spec recorded = checks.finding_for(then, saved.mentions)
  claim is_flagged(now, saved)
    == (not recorded.says_the_same_as(checks.finding_for(now, saved.mentions))
      or any species in recorded.offered { concern_of(then, species) != concern_of(now, species) })

  (was, today) = (conclude(then, saved.mentions), conclude(now, saved.mentions))
  matching.findings_have_one_form(was.finding, today.finding)
  if every species: Text { was.marked.has(species) == today.marked.has(species) } {
    one_alphabetical_order(was.marked, today.marked)
  }
}
