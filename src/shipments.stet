// The checks that an auditor has saved. Each keeps its result, so that she can be told when the
// dictionary has come to give a different one.
import calls { Edit, Seen }
import server/backend { Tx, User }
import server/private_rows { Private }
import ../share/papers { Mention, Mentions }
import ./access { shipment_at }
import ./botany { Botany }
import ./checks { Report, botany_for }
import ./checks_spec { suits }
import ./conclusions { conclude, conclude_with, has_changed }
import ./conclusions_spec { any_botany_will_do, todays_is_not_flagged }
import ./lineage { Lineage }
import ./named_marks
import ./shipment { Conclusion, Details, Record, Shipment }
import ./shipments_spec { any_names_marked, changes_only, is_listing_of }
import ./state { State }

pub data Listed {
  key id: Text,
  reference: Text,
  mentions: List<Mention>,
  recorded_at: Moment,
  today: Conclusion,
  has_changed: Bool,
  names_marked_species: Bool,  // even one that isn't offered, and so isn't in `today`
}

pub data ShipmentPage {
  details: Details,
  mentions: List<Mention>,
  latest: Record,
  earlier: List<Record>,
  report: Report,
  today: Conclusion,
  has_changed: Bool,
}

export query list(user: User, db: State) -> List<Listed> {
  claim succeeds and every listed in result {
    shipment_at(db, user.id, listed.id) is some(saved)
      and listed.reference == saved.details.reference
      and listed.mentions == saved.mentions
      and listed.recorded_at == saved.latest.at
      and listed.has_changed == has_changed(db, saved.latest, listed.today)
      and listed.names_marked_species == any_names_marked(db, saved.mentions)
      and if conclude(db, saved.mentions) returns today { listed.today == today }
  }

  claim if succeeds {
    every id: Text {
      if shipment_at(db, user.id, id) is not none {
        any listed in result { listed.id == id }
      }
    }
  }

  list_of(db, access.own_shipments(db, user))
}

fn list_of(db: State, own: [(Text, Shipment)]) -> List<Listed> {
  claim result.size == own.size
    and every at, (id, saved) in own { is_listing_of(result[at], db, id, saved) }

  mentions = own.flat_map(((_, saved)) => saved.mentions)
  botany = botany_for(db, mentions)
  prove every (_, saved) in own {
    every mention in saved.mentions { mentions.has(mention) }
  }

  own.map(((id, saved)) => Listed(db, botany, id, saved))
}

fn Listed.new(db: State, botany: Botany, id: Text, saved: Shipment) -> Listed {
  proved require botany.lineage.follows(db.all_renamings())
  proved require every mention in saved.mentions { suits(botany, db, mention) }
  claim is_listing_of(result, db, id, saved)

  today = conclude_with(db, botany, saved.mentions)
  proof any_botany_will_do(db, botany, saved.mentions)
  Listed {
    id,
    reference: saved.details.reference,
    mentions: saved.mentions,
    recorded_at: saved.latest.at,
    has_changed: has_changed(db, saved.latest, today),
    today,
    names_marked_species: names_any_marked(db, botany.lineage, saved.mentions),
  }
}

fn names_any_marked(db: State, lineage: Lineage, mentions: [Mention]) -> Bool {
  proved require lineage.follows(db.all_renamings())
  claim result == any_names_marked(db, mentions)

  mentions.any(mention => not named_marks.species_named(db, lineage, mention).is_empty())
}

export query page(user: User, db: State, id: Text) -> ShipmentPage {
  claim succeeds == (shipment_at(db, user.id, id) is not none)
  claim if succeeds and shipment_at(db, user.id, id) is some(own) {
    result.has_changed == has_changed(db, own.latest, result.today)
      and result.today == conclude(db, own.mentions)
      and result.report == checks.report_on(db, own.mentions)
      and (result.details, result.mentions) == (own.details, own.mentions)
      and (result.latest, result.earlier) == (own.latest, own.earlier)
  }

  saved = access.own_shipment(db, user, id)
  today = conclude(db, saved.mentions)
  ShipmentPage {
    details: saved.details,
    mentions: saved.mentions,
    latest: saved.latest,
    earlier: saved.earlier,
    report: checks.report_on(db, saved.mentions),
    has_changed: has_changed(db, saved.latest, today),
    today,
  }
}

export mutation add(edit db: State, edit tx: Tx, mentions: Mentions, details: Details) -> Text {
  claim succeeds == not mentions.is_empty()
  claim if succeeds {
    shipment_at(db, tx.user_id, result) is some(saved)
      and (saved.details, saved.mentions) == (details, mentions)
      and saved.latest == Record { at: tx.now, conclusion: conclude(old db, mentions) }
      and saved.earlier.is_empty()
      and changes_only(old db, db, tx.user_id, result)
  }

  if mentions.is_empty() {
    fail calls.invalid("Enter at least one name from the papers.")
  }

  id = tx.new_id()
  latest = Record { at: tx.now, conclusion: conclude(db, mentions) }
  save(edit db, tx, id, Shipment { details, mentions, latest })
  id
}

export mutation describe(
  user: User,
  edit db: State,
  edit tx: Tx,
  id: Text,
  change: Edit<Details>,
) -> Details {
  // Editing a note neither clears a flag nor raises one.
  claim if succeeds and user.id == tx.user_id and shipment_at(old db, user.id, id) is some(was) {
    shipment_at(db, user.id, id) == Shipment { ..was, details: result }
  }

  claim if succeeds { changes_only(old db, db, tx.user_id, id) }

  saved = access.own_shipment(db, user, id)
  details = change.over(saved.details)
  save(edit db, tx, id, Shipment { ..saved, details })
  details
}

export mutation record_today(
  user: User,
  edit db: State,
  edit tx: Tx,
  id: Text,
  seen: Seen<Conclusion>,
) {
  // A flag is only cleared by recording the result that its owner saw, which is today's.
  claim if succeeds and user.id == tx.user_id and shipment_at(old db, user.id, id) is some(was) {
    shipment_at(db, user.id, id) is some(now)
      and (now.details, now.mentions) == (was.details, was.mentions)
      and now.latest.conclusion == seen.value
      and seen.value == conclude(old db, was.mentions)
      and not has_changed(old db, now.latest, seen.value)
      and if was.latest.conclusion == seen.value {
        now == was
      } else {
        now.latest.at == tx.now and now.earlier == was.earlier + [was.latest]
      }
  }

  claim if succeeds { changes_only(old db, db, tx.user_id, id) }

  var saved = access.own_shipment(db, user, id)
  today = conclude(db, saved.mentions)
  seen.check_unchanged(today)
  proof todays_is_not_flagged(db, Record { at: tx.now, conclusion: today })
  proof if today == saved.latest.conclusion { todays_is_not_flagged(db, saved.latest) }
  if today == saved.latest.conclusion { return }
  saved.earlier.push(saved.latest)
  saved.latest = Record { at: tx.now, conclusion: today }
  save(edit db, tx, id, saved)
}

export mutation delete(user: User, edit db: State, edit tx: Tx, id: Text, seen: Seen<Details>) {
  claim succeeds == (shipment_at(old db, user.id, id)?.details == seen.value)
  claim if succeeds {
    shipment_at(db, tx.user_id, id) is none and changes_only(old db, db, tx.user_id, id)
  }

  seen.check_unchanged(access.own_shipment(db, user, id).details)
  db.shipments.remove((tx.user_id, id))
}

fn save(edit db: State, tx: Tx, id: Str, take saved: Shipment) {
  claim identical(shipment_at(db, tx.user_id, id), some(old saved))
    and changes_only(old db, db, tx.user_id, id)

  db.shipments.put((tx.user_id, id), Private(tx.user_id, saved))
}
