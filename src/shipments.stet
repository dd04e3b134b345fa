// The checks that an auditor has saved. Each keeps its result, so that she can be told when the
// dictionary has come to give a different one.
import calls { Edit, Seen }
import server/backend { Tx, User }
import server/private_rows { Private }
import ../share/papers { Mention, Mentions }
import ./access
import ./checks { Report }
import ./shipment { Conclusion, Details, Record, Shipment }
import ./state { State }

pub data Listed {
  key id: Text,
  reference: Text,
  mentions: List<Mention>,
  recorded_at: Moment,
  today: Conclusion,
  has_changed: Bool,
}

pub data ShipmentPage {
  details: Details,
  mentions: List<Mention>,
  latest: Record,
  earlier: List<Record>,
  report: Report,
  today: Conclusion,
}

export query list(user: User, db: State) -> List<Listed> {
  access.own_shipments(db, user).map(((id, saved)) => {
    today = conclude(db, saved.mentions)
    Listed {
      id,
      reference: saved.details.reference,
      mentions: saved.mentions,
      recorded_at: saved.latest.at,
      has_changed: today != saved.latest.conclusion,
      today,
    }
  })
}

export query page(user: User, db: State, id: Text) -> ShipmentPage {
  saved = access.own_shipment(db, user, id)
  ShipmentPage {
    details: saved.details,
    mentions: saved.mentions,
    latest: saved.latest,
    earlier: saved.earlier,
    report: checks.report_on(db, user, saved.mentions),
    today: conclude(db, saved.mentions),
  }
}

export mutation add(edit db: State, edit tx: Tx, mentions: Mentions, details: Details) -> Text {
  if mentions.is_empty() {
    fail calls.invalid("Enter at least one name from the papers.")
  }

  id = tx.new_id()
  latest = Record { at: tx.now, conclusion: conclude(db, mentions) }
  save(edit db, tx, id, Shipment { details, mentions, latest })
  id
}

export mutation describe(
  user: User,
  edit db: State,
  edit tx: Tx,
  id: Text,
  change: Edit<Details>,
) -> Details {
  saved = access.own_shipment(db, user, id)
  details = change.over(saved.details)
  save(edit db, tx, id, Shipment { ..saved, details })
  details
}

export mutation record_today(
  user: User,
  edit db: State,
  edit tx: Tx,
  id: Text,
  seen: Seen<Conclusion>,
) {
  var saved = access.own_shipment(db, user, id)
  today = conclude(db, saved.mentions)
  seen.check_unchanged(today)
  if today == saved.latest.conclusion { return }
  saved.earlier.push(saved.latest)
  saved.latest = Record { at: tx.now, conclusion: today }
  save(edit db, tx, id, saved)
}

export mutation delete(user: User, edit db: State, edit tx: Tx, id: Text, seen: Seen<Details>) {
  seen.check_unchanged(access.own_shipment(db, user, id).details)
  db.shipments.remove((tx.user_id, id))
}

fn conclude(db: State, mentions: [Mention]) -> Conclusion {
  finding = checks.finding_for(db, mentions)
  Conclusion { marked: finding.offered.filter(species => db.marks.has(species)), finding }
}

fn save(edit db: State, tx: Tx, id: Str, take saved: Shipment) {
  db.shipments.put((tx.user_id, id), Private(tx.user_id, saved))
}
