// The checks that an auditor has saved. Each keeps its result, so that she can be told when the
// dictionary has come to give a different one.
import calls { Edit, Seen }
import server/backend { Tx, User }
import server/private_rows { Private }
import ../share/papers { Mention, Mentions }
import ./access { shipment_at }
import ./botany { Botany }
import ./checks { Report, botany_for }
import ./lineage { Lineage }
import ./mark { Concern }
import ./matching { Finding }
import ./shipment { Conclusion, Details, Marked, Record, Shipment }
import ./state { State }

pub data Listed {
  key id: Text,
  reference: Text,
  mentions: List<Mention>,
  recorded_at: Moment,
  today: Conclusion,
  has_changed: Bool,
}

pub data ShipmentPage {
  details: Details,
  mentions: List<Mention>,
  latest: Record,
  earlier: List<Record>,
  report: Report,
  today: Conclusion,
  has_changed: Bool,
}

export query list(user: User, db: State) -> List<Listed> {
  claim succeeds and every listed in result {
    shipment_at(db, user.id, listed.id) is some(saved)
      and listed.reference == saved.details.reference
      and listed.mentions == saved.mentions
      and listed.recorded_at == saved.latest.at
      and listed.today == conclude(db, saved.mentions)
      and listed.has_changed == is_flagged(db, saved)
  }

  claim if succeeds {
    every id: Text {
      if shipment_at(db, user.id, id) is not none {
        any listed in result { listed.id == id }
      }
    }
  }

  own = access.own_shipments(db, user)
  botany = botany_for(db, own.flat_map(((_, saved)) => saved.mentions))
  own.map(((id, saved)) => {
    today = conclude_with(db, botany, saved.mentions)
    Listed {
      id,
      reference: saved.details.reference,
      mentions: saved.mentions,
      recorded_at: saved.latest.at,
      has_changed: has_changed(db, saved.latest, today),
      today,
    }
  })
}

export query page(user: User, db: State, id: Text) -> ShipmentPage {
  claim succeeds == (shipment_at(db, user.id, id) is not none)
  claim if succeeds and shipment_at(db, user.id, id) is some(own) {
    result.has_changed == is_flagged(db, own)
      and result.today == conclude(db, own.mentions)
      and result.report == checks.report_on(db, user, own.mentions)
      and (result.details, result.mentions) == (own.details, own.mentions)
      and (result.latest, result.earlier) == (own.latest, own.earlier)
  }

  saved = access.own_shipment(db, user, id)
  today = conclude(db, saved.mentions)
  ShipmentPage {
    details: saved.details,
    mentions: saved.mentions,
    latest: saved.latest,
    earlier: saved.earlier,
    report: checks.report_on(db, user, saved.mentions),
    has_changed: has_changed(db, saved.latest, today),
    today,
  }
}

export mutation add(edit db: State, edit tx: Tx, mentions: Mentions, details: Details) -> Text {
  claim succeeds == not mentions.is_empty()
  claim if succeeds {
    shipment_at(db, tx.user_id, result) is some(saved)
      and (saved.details, saved.mentions) == (details, mentions)
      and saved.latest == Record { at: tx.now, conclusion: conclude(old db, mentions) }
      and saved.earlier.is_empty()
      and changes_only(old db, db, tx.user_id, result)
  }

  if mentions.is_empty() {
    fail calls.invalid("Enter at least one name from the papers.")
  }

  id = tx.new_id()
  latest = Record { at: tx.now, conclusion: conclude(db, mentions) }
  save(edit db, tx, id, Shipment { details, mentions, latest })
  id
}

export mutation describe(
  user: User,
  edit db: State,
  edit tx: Tx,
  id: Text,
  change: Edit<Details>,
) -> Details {
  // Editing a note neither clears a flag nor raises one.
  claim if succeeds and user.id == tx.user_id and shipment_at(old db, user.id, id) is some(was) {
    shipment_at(db, user.id, id) == Shipment { ..was, details: result }
  }

  claim if succeeds { changes_only(old db, db, tx.user_id, id) }

  saved = access.own_shipment(db, user, id)
  details = change.over(saved.details)
  save(edit db, tx, id, Shipment { ..saved, details })
  details
}

export mutation record_today(
  user: User,
  edit db: State,
  edit tx: Tx,
  id: Text,
  seen: Seen<Conclusion>,
) {
  // A flag is only cleared by recording the result that its owner saw, which is today's.
  claim if succeeds and user.id == tx.user_id and shipment_at(old db, user.id, id) is some(was) {
    shipment_at(db, user.id, id) is some(now)
      and (now.details, now.mentions) == (was.details, was.mentions)
      and now.latest.conclusion == seen.value
      and seen.value == conclude(old db, was.mentions)
      and not is_flagged(old db, now)
      and if was.latest.conclusion == seen.value {
        now == was
      } else {
        now.latest.at == tx.now and now.earlier == was.earlier + [was.latest]
      }
  }

  claim if succeeds { changes_only(old db, db, tx.user_id, id) }

  var saved = access.own_shipment(db, user, id)
  today = conclude(db, saved.mentions)
  seen.check_unchanged(today)
  if today == saved.latest.conclusion { return }
  saved.earlier.push(saved.latest)
  saved.latest = Record { at: tx.now, conclusion: today }
  save(edit db, tx, id, saved)
}

export mutation delete(user: User, edit db: State, edit tx: Tx, id: Text, seen: Seen<Details>) {
  claim succeeds == (shipment_at(old db, user.id, id)?.details == seen.value)
  claim if succeeds {
    shipment_at(db, tx.user_id, id) is none and changes_only(old db, db, tx.user_id, id)
  }

  seen.check_unchanged(access.own_shipment(db, user, id).details)
  db.shipments.remove((tx.user_id, id))
}

fn conclude(db: State, mentions: [Mention]) -> Conclusion {
  conclude_with(db, botany_for(db, mentions), mentions)
}

fn conclude_with(db: State, botany: Botany, mentions: [Mention]) -> Conclusion {
  claim result.finding == checks.finding_for(db, botany, mentions)
  claim is_conclusion_of(result, db, botany.lineage)

  finding = checks.finding_for(db, botany, mentions)
  Conclusion { marked: marks_on(db, botany.lineage, finding.offered), finding }
}

fn marks_on(db: State, lineage: Lineage, offered: [Text]) -> List<Marked> {
  var marked = List<Marked>()
  for species in offered {
    for name in lineage.names_of(species) {
      mark = db.marks.get(name) else continue
      old_name: Text? = if name == species { none } else { name }
      marked.push(Marked { species, concern: mark.caution.concern, old_name })
    }
  }

  marked
}

fn has_changed(db: State, recorded: Record, today: Conclusion) -> Bool {
  // Whatever was recorded, she is never left to rely on a concern that's no longer the species'.
  claim result or every it in recorded.conclusion.marked {
    it.concern is none or it.concern == concern_of(db, it.name())
  }

  was = recorded.conclusion
  if was.finding != today.finding or was.marked_names() != today.marked_names() { return true }
  was.marked.any(it => {
    mark = db.marks.get(it.name()) else return true

    // An old result doesn't say which concern she saw, so any later edit may have changed it.
    if it.concern is some(seen) {
      mark.caution.concern != seen
    } else {
      mark.stamp.at > recorded.at
    }
  })
}

fn save(edit db: State, tx: Tx, id: Str, take saved: Shipment) {
  db.shipments.put((tx.user_id, id), Private(tx.user_id, saved))
}

// `State.rules` protects other people's shipments, but not the rest of her own.
spec fn changes_only(before: State, after: State, owner_id: Text, id: Text) -> Bool {
  after.shipments.differs_only_at(before.shipments, (owner_id, id))
}

spec fn finding_in(db: State, saved: Shipment) -> Finding {
  checks.finding_for(db, botany_for(db, saved.mentions), saved.mentions)
}

spec fn is_flagged(db: State, saved: Shipment) -> Bool {
  has_changed(db, saved.latest, conclude(db, saved.mentions))
}

// It's none if the name isn't marked.
spec fn concern_of(db: State, name: Text) -> Concern? { db.marks.row(name)?.caution.concern }

// The concern of the species' mark on that name. It's none too if the name isn't one of its own.
spec fn concern_on(db: State, species: Text, name: Text) -> Concern? {
  if db.lineage().accepted(name) == species { concern_of(db, name) } else { none }
}

// It has every mark on any name of an offered species, with its concern, and no others.
spec fn is_conclusion_of(conclusion: Conclusion, db: State, lineage: Lineage) -> Bool {
  conclusion.is_in_order()
    and (every species: Text {
      every name: Text {
        conclusion.marked_names().has((species, name))
          == (conclusion.finding.offered.has(species)
            and lineage.accepted(name) == species
            and db.marks.has(name))
      }
    })
    and every it in conclusion.marked {
      it.concern is not none
        and it.concern == concern_of(db, it.name())
        and it.old_name != it.species
    }
}

// Whatever has happened to the dictionary since a result was recorded.
pub proof fn flagged_exactly_when_changed(then: State, now: State, saved: Shipment) {
  require saved.latest.conclusion == conclude(then, saved.mentions)

  spec recorded = finding_in(then, saved)
  claim is_flagged(now, saved)
    == (not recorded.says_the_same_as(finding_in(now, saved)) or any species in recorded.offered {
      any name: Text {
        concern_on(then, species, name) != concern_on(now, species, name)
      }
    })

  (was, today) = (saved.latest.conclusion, conclude(now, saved.mentions))
  conclusions_have_one_form(was, today)
}

// The same, for a result that was recorded before concerns were kept.
pub proof fn old_result_is_flagged_by_date(then: State, now: State, saved: Shipment) {
  require saved.latest.conclusion.finding == finding_in(then, saved)
  require saved.latest.conclusion.marked_names() == conclude(then, saved.mentions).marked_names()
  require every it in saved.latest.conclusion.marked { it.concern is none }

  spec recorded = finding_in(then, saved)
  claim is_flagged(now, saved)
    == (not recorded.says_the_same_as(finding_in(now, saved)) or any species in recorded.offered {
      any name: Text {
        (concern_on(then, species, name) is none) != (concern_on(now, species, name) is none)
          or (concern_on(now, species, name) is not none
            and now.marks.row(name) is some(mark)
            and mark.stamp.at > saved.latest.at)
      }
    })

  (was, today) = (saved.latest.conclusion, conclude(now, saved.mentions))
  conclusions_have_one_form(was, today)
}

proof fn conclusions_have_one_form(one: Conclusion, other: Conclusion) {
  require one.is_in_order() and other.is_in_order()
  claim (one.finding == other.finding) == one.finding.says_the_same_as(other.finding)
  claim one.marked_names() == other.marked_names() or any mark: (Text, Text) {
    one.marked_names().has(mark) != other.marked_names().has(mark)
  }

  matching.findings_have_one_form(one.finding, other.finding)
  (ones, others) = (one.marked_names(), other.marked_names())
  if every mark: (Text, Text) { ones.has(mark) == others.has(mark) } {
    same_members_sorted(ones, others, shipment.comes_before)
  }
}
