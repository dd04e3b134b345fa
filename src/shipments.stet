// The checks that an auditor has saved. Each keeps its result, so that she can be told when the
// dictionary has come to give a different one.
import calls { Edit, Seen }
import server/backend { Tx, User }
import server/private_rows { Private }
import ../share/papers { Mention, Mentions }
import ./access { shipment_at }
import ./botany { Botany }
import ./checks { Report, botany_for }
import ./checks_spec { is_name_of, may_mean, names_marked, suits }
import ./lineage { Lineage }
import ./mark { Concern }
import ./matching
import ./matching_spec { is_alphabetical }
import ./named_marks
import ./shipment { Conclusion, Details, Marked, Record, Shipment }
import ./state { State }

pub data Listed {
  key id: Text,
  reference: Text,
  mentions: List<Mention>,
  recorded_at: Moment,
  today: Conclusion,
  has_changed: Bool,
  names_marked_species: Bool,  // even one that isn't offered, and so isn't in `today`
}

pub data ShipmentPage {
  details: Details,
  mentions: List<Mention>,
  latest: Record,
  earlier: List<Record>,
  report: Report,
  today: Conclusion,
  has_changed: Bool,
}

export query list(user: User, db: State) -> List<Listed> {
  claim succeeds and every listed in result {
    shipment_at(db, user.id, listed.id) is some(saved)
      and listed.reference == saved.details.reference
      and listed.mentions == saved.mentions
      and listed.recorded_at == saved.latest.at
      and listed.has_changed == has_changed(db, saved.latest, listed.today)
      and listed.names_marked_species == any_names_marked(db, saved.mentions)
      and if conclude(db, saved.mentions) returns today { listed.today == today }
  }

  claim if succeeds {
    every id: Text {
      if shipment_at(db, user.id, id) is not none {
        any listed in result { listed.id == id }
      }
    }
  }

  list_of(db, access.own_shipments(db, user))
}

fn list_of(db: State, own: [(Text, Shipment)]) -> List<Listed> {
  claim result.size == own.size
    and every at, (id, saved) in own { is_listing_of(result[at], db, id, saved) }

  mentions = own.flat_map(((_, saved)) => saved.mentions)
  botany = botany_for(db, mentions)
  prove every (_, saved) in own {
    every mention in saved.mentions { mentions.has(mention) }
  }

  own.map(((id, saved)) => Listed(db, botany, id, saved))
}

fn Listed.new(db: State, botany: Botany, id: Text, saved: Shipment) -> Listed {
  proved require botany.lineage.follows(db.all_renamings())
  proved require every mention in saved.mentions { suits(botany, db, mention) }
  claim is_listing_of(result, db, id, saved)

  today = conclude_with(db, botany, saved.mentions)
  proof any_botany_will_do(db, botany, saved.mentions)
  Listed {
    id,
    reference: saved.details.reference,
    mentions: saved.mentions,
    recorded_at: saved.latest.at,
    has_changed: has_changed(db, saved.latest, today),
    today,
    names_marked_species: names_any_marked(db, botany.lineage, saved.mentions),
  }
}

fn names_any_marked(db: State, lineage: Lineage, mentions: [Mention]) -> Bool {
  proved require lineage.follows(db.all_renamings())
  claim result == any_names_marked(db, mentions)

  mentions.any(mention => not named_marks.species_named(db, lineage, mention).is_empty())
}

spec fn any_names_marked(db: State, mentions: [Mention]) -> Bool {
  opaque

  any mention in mentions {
    any species: Text { names_marked(db, mention, species) }
  }
}

spec fn is_listing_of(listed: Listed, db: State, id: Text, saved: Shipment) -> Bool {
  listed.id == id
    and listed.reference == saved.details.reference
    and listed.mentions == saved.mentions
    and listed.recorded_at == saved.latest.at
    and listed.has_changed == has_changed(db, saved.latest, listed.today)
    and listed.names_marked_species == any_names_marked(db, saved.mentions)
    and if conclude(db, saved.mentions) returns today { listed.today == today }
}

export query page(user: User, db: State, id: Text) -> ShipmentPage {
  claim succeeds == (shipment_at(db, user.id, id) is not none)
  claim if succeeds and shipment_at(db, user.id, id) is some(own) {
    result.has_changed == has_changed(db, own.latest, result.today)
      and result.today == conclude(db, own.mentions)
      and result.report == checks.report_on(db, own.mentions)
      and (result.details, result.mentions) == (own.details, own.mentions)
      and (result.latest, result.earlier) == (own.latest, own.earlier)
  }

  saved = access.own_shipment(db, user, id)
  today = conclude(db, saved.mentions)
  ShipmentPage {
    details: saved.details,
    mentions: saved.mentions,
    latest: saved.latest,
    earlier: saved.earlier,
    report: checks.report_on(db, saved.mentions),
    has_changed: has_changed(db, saved.latest, today),
    today,
  }
}

export mutation add(edit db: State, edit tx: Tx, mentions: Mentions, details: Details) -> Text {
  claim succeeds == not mentions.is_empty()
  claim if succeeds {
    shipment_at(db, tx.user_id, result) is some(saved)
      and (saved.details, saved.mentions) == (details, mentions)
      and saved.latest == Record { at: tx.now, conclusion: conclude(old db, mentions) }
      and saved.earlier.is_empty()
      and changes_only(old db, db, tx.user_id, result)
  }

  if mentions.is_empty() {
    fail calls.invalid("Enter at least one name from the papers.")
  }

  id = tx.new_id()
  latest = Record { at: tx.now, conclusion: conclude(db, mentions) }
  save(edit db, tx, id, Shipment { details, mentions, latest })
  id
}

export mutation describe(
  user: User,
  edit db: State,
  edit tx: Tx,
  id: Text,
  change: Edit<Details>,
) -> Details {
  // Editing a note neither clears a flag nor raises one.
  claim if succeeds and user.id == tx.user_id and shipment_at(old db, user.id, id) is some(was) {
    shipment_at(db, user.id, id) == Shipment { ..was, details: result }
  }

  claim if succeeds { changes_only(old db, db, tx.user_id, id) }

  saved = access.own_shipment(db, user, id)
  details = change.over(saved.details)
  save(edit db, tx, id, Shipment { ..saved, details })
  details
}

export mutation record_today(
  user: User,
  edit db: State,
  edit tx: Tx,
  id: Text,
  seen: Seen<Conclusion>,
) {
  // A flag is only cleared by recording the result that its owner saw, which is today's.
  claim if succeeds and user.id == tx.user_id and shipment_at(old db, user.id, id) is some(was) {
    shipment_at(db, user.id, id) is some(now)
      and (now.details, now.mentions) == (was.details, was.mentions)
      and now.latest.conclusion == seen.value
      and seen.value == conclude(old db, was.mentions)
      and not has_changed(old db, now.latest, seen.value)
      and if was.latest.conclusion == seen.value {
        now == was
      } else {
        now.latest.at == tx.now and now.earlier == was.earlier + [was.latest]
      }
  }

  claim if succeeds { changes_only(old db, db, tx.user_id, id) }

  var saved = access.own_shipment(db, user, id)
  today = conclude(db, saved.mentions)
  seen.check_unchanged(today)
  proof todays_is_not_flagged(db, Record { at: tx.now, conclusion: today })
  proof if today == saved.latest.conclusion { todays_is_not_flagged(db, saved.latest) }
  if today == saved.latest.conclusion { return }
  saved.earlier.push(saved.latest)
  saved.latest = Record { at: tx.now, conclusion: today }
  save(edit db, tx, id, saved)
}

export mutation delete(user: User, edit db: State, edit tx: Tx, id: Text, seen: Seen<Details>) {
  claim succeeds == (shipment_at(old db, user.id, id)?.details == seen.value)
  claim if succeeds {
    shipment_at(db, tx.user_id, id) is none and changes_only(old db, db, tx.user_id, id)
  }

  seen.check_unchanged(access.own_shipment(db, user, id).details)
  db.shipments.remove((tx.user_id, id))
}

fn conclude(db: State, mentions: [Mention]) -> Conclusion {
  claim result.finding == checks.finding_for(db, botany_for(db, mentions), mentions)
  claim is_conclusion_of(result, db)

  conclude_with(db, botany_for(db, mentions), mentions)
}

fn conclude_with(db: State, botany: Botany, mentions: [Mention]) -> Conclusion {
  proved require botany.lineage.follows(db.all_renamings())
  proved require every mention in mentions { suits(botany, db, mention) }
  claim result.finding == checks.finding_for(db, botany, mentions)
  claim is_conclusion_of(result, db)

  finding = checks.finding_for(db, botany, mentions)
  prove every species in finding.offered {
    every at in 0..mentions.size {
      if may_mean(db, mentions[at], species) { botany.lineage.accepted(species) == species }
    }
  } by {
    checks.means_accepted_names(db, botany.lineage, mentions[at], species)
  }

  conclusion = Conclusion { marked: marks_on(db, botany.lineage, finding.offered), finding }
  proof has_each_mark(conclusion, db, botany.lineage)
  conclusion
}

fn marks_on(db: State, lineage: Lineage, offered: [Text]) -> List<Marked> {
  proved require is_alphabetical(offered)
  claim result.strictly_sorted(is_before)
  claim every it: Marked {
    result.has(it) == (offered.has(it.species) and is_mark_of(it, db, lineage))
  }

  var marked = List<Marked>()
  for done, species in offered {
    invariant every it: Marked {
      marked.has(it) == (offered[..done].has(it.species) and is_mark_of(it, db, lineage))
    }

    names = lineage.names_of(species)
    for at, name in names {
      invariant marked.strictly_sorted(is_before)
      invariant every it: Marked {
        marked.has(it)
          == (is_mark_of(it, db, lineage)
            and (offered[..done].has(it.species)
              or (it.species == species and names[..at].has(it.name()))))
      }

      mark = db.marks.get(name) else continue
      old_name: Text? = if name == species { none } else { name }
      marked.push(Marked { species, concern: mark.caution.concern, old_name })
    }
  }

  marked
}

proof fn has_each_mark(conclusion: Conclusion, db: State, lineage: Lineage) {
  spec offered = conclusion.finding.offered

  require lineage.follows(db.all_renamings()) and conclusion.finding.is_in_order()
  require every species in offered { lineage.accepted(species) == species }
  require conclusion.marked.strictly_sorted(is_before)
  require every it: Marked {
    conclusion.marked.has(it) == (offered.has(it.species) and is_mark_of(it, db, lineage))
  }

  claim is_conclusion_of(conclusion, db)

  prove conclusion.is_in_order()
  prove every species in offered {
    every name: Text {
      if is_name_of(db, name, species) and db.marks.has(name) {
        conclusion.marked_names().has((species, name))
      }
    }
  } by {
    spec old_name: Text? = if name == species { none } else { name }
    prove conclusion.marked.has(Marked { species, concern: concern_of(db, name), old_name })
  }
}

spec fn is_before(one: Marked, other: Marked) -> Bool {
  shipment.comes_before((one.species, one.name()), (other.species, other.name()))
}

spec fn is_mark_of(it: Marked, db: State, lineage: Lineage) -> Bool {
  lineage.accepted(it.name()) == lineage.accepted(it.species)
    and it.concern is not none
    and it.concern == concern_of(db, it.name())
    and it.old_name != it.species
}

fn has_changed(db: State, recorded: Record, today: Conclusion) -> Bool {
  // Whatever was recorded, she is never left to rely on a concern that's no longer the species'.
  claim result or every it in recorded.conclusion.marked {
    it.concern is none or it.concern == concern_of(db, it.name())
  }

  was = recorded.conclusion
  if was.finding != today.finding or was.marked_names() != today.marked_names() { return true }
  was.marked.any(it => {
    mark = db.marks.get(it.name()) else return true

    // An old result doesn't say which concern she saw, so any later edit may have changed it.
    if it.concern is some(seen) {
      mark.caution.concern != seen
    } else {
      mark.stamp.at > recorded.at
    }
  })
}

fn save(edit db: State, tx: Tx, id: Str, take saved: Shipment) {
  claim identical(shipment_at(db, tx.user_id, id), some(old saved))
    and changes_only(old db, db, tx.user_id, id)

  db.shipments.put((tx.user_id, id), Private(tx.user_id, saved))
}

// `State.rules` protects other people's shipments, but not the rest of her own.
spec fn changes_only(before: State, after: State, owner_id: Text, id: Text) -> Bool {
  after.shipments.differs_only_at(before.shipments, (owner_id, id))
}

// It's none if the name isn't marked.
spec fn concern_of(db: State, name: Text) -> Concern? { db.marks.row(name)?.caution.concern }

// The concern of the species' mark on that name. It's none too if the name isn't one of its own.
spec fn concern_on(db: State, species: Text, name: Text) -> Concern? {
  if is_name_of(db, name, species) { concern_of(db, name) } else { none }
}

// It has every mark on any name of an offered species, with its concern, and no others.
spec fn is_conclusion_of(conclusion: Conclusion, db: State) -> Bool {
  opaque

  conclusion.is_in_order()
    and (every species: Text {
      every name: Text {
        conclusion.marked_names().has((species, name))
          == (conclusion.finding.offered.has(species)
            and is_name_of(db, name, species)
            and db.marks.has(name))
      }
    })
    and every it in conclusion.marked {
      it.concern is not none
        and it.concern == concern_of(db, it.name())
        and it.old_name != it.species
    }
}

proof fn todays_is_not_flagged(db: State, recorded: Record) {
  require is_conclusion_of(recorded.conclusion, db)
  claim not has_changed(db, recorded, recorded.conclusion)
}

// The list works out one Botany for all its shipments, and gets what each would by itself.
proof fn any_botany_will_do(db: State, botany: Botany, mentions: [Mention]) {
  require botany.lineage.follows(db.all_renamings())
  require every mention in mentions { suits(botany, db, mention) }
  claim if conclude_with(db, botany, mentions) returns one {
    if conclude(db, mentions) returns other { one == other }
  }

  if conclude_with(db, botany, mentions) returns one {
    if conclude(db, mentions) returns other {
      checks.same_finding(db, botany, db, botany_for(db, mentions), mentions)
      one_conclusion_each(db, one, other)
    }
  }
}

proof fn one_conclusion_each(db: State, one: Conclusion, other: Conclusion) {
  require is_conclusion_of(one, db) and is_conclusion_of(other, db)
  claim if one.finding == other.finding { one == other }

  conclusions_have_one_form(one, other)
}

// Whatever has happened to the dictionary since a result was recorded.
pub proof fn flagged_exactly_when_changed(then: State, now: State, saved: Shipment) {
  spec recorded = saved.latest.conclusion.finding

  require conclude(then, saved.mentions) returns _ and conclude(now, saved.mentions) returns _
  require saved.latest.conclusion == conclude(then, saved.mentions)

  spec today = conclude(now, saved.mentions)
  claim has_changed(now, saved.latest, today)
    == (not recorded.says_the_same_as(today.finding) or any species in recorded.offered {
      any name: Text {
        concern_on(then, species, name) != concern_on(now, species, name)
      }
    })

  flagged_by_concerns(then, now, saved.latest, today)
}

// The species has gained or lost the mark on this name, or it has been edited since that time.
spec fn may_have_changed(
  then: State,
  now: State,
  species: Text,
  name: Text,
  since: Moment,
) -> Bool {
  is_marked = concern_on(now, species, name) is not none
  (concern_on(then, species, name) is not none) != is_marked
    or (is_marked and now.marks.row(name) is some(mark) and mark.stamp.at > since)
}

// The same, for a result that was recorded before concerns were kept.
pub proof fn old_result_is_flagged_by_date(then: State, now: State, saved: Shipment) {
  spec recorded = saved.latest.conclusion.finding

  require conclude(then, saved.mentions) returns _ and conclude(now, saved.mentions) returns _
  require recorded == conclude(then, saved.mentions).finding
  require saved.latest.conclusion.marked_names() == conclude(then, saved.mentions).marked_names()
  require every it in saved.latest.conclusion.marked { it.concern is none }

  spec today = conclude(now, saved.mentions)
  claim has_changed(now, saved.latest, today)
    == (not recorded.says_the_same_as(today.finding) or any species in recorded.offered {
      any name: Text { may_have_changed(then, now, species, name, saved.latest.at) }
    })

  flagged_by_date(then, now, saved.latest, conclude(then, saved.mentions), today)
}

proof fn flagged_by_concerns(then: State, now: State, recorded: Record, today: Conclusion) {
  spec was = recorded.conclusion

  require is_conclusion_of(was, then) and is_conclusion_of(today, now)

  claim has_changed(now, recorded, today)
    == (not was.finding.says_the_same_as(today.finding) or any species in was.finding.offered {
      any name: Text {
        concern_on(then, species, name) != concern_on(now, species, name)
      }
    })

  conclusions_have_one_form(was, today)
  lists_each_mark(was, then)
  lists_each_mark(today, now)
}

proof fn flagged_by_date(
  then: State,
  now: State,
  recorded: Record,
  full: Conclusion,
  today: Conclusion,
) {
  spec was = recorded.conclusion

  require is_conclusion_of(full, then) and is_conclusion_of(today, now)
  require was.finding == full.finding and was.marked_names() == full.marked_names()
  require every it in was.marked { it.concern is none }

  claim has_changed(now, recorded, today)
    == (not was.finding.says_the_same_as(today.finding) or any species in was.finding.offered {
      any name: Text { may_have_changed(then, now, species, name, recorded.at) }
    })

  conclusions_have_one_form(full, today)
  lists_each_mark(full, then)
  lists_each_mark(today, now)

  prove if was.marked_names() == today.marked_names() {
    every it in was.marked {
      now.marks.row(it.name()) is some(mark)
        and (mark.stamp.at > recorded.at)
          == may_have_changed(then, now, it.species, it.name(), recorded.at)
    }
  }
}

proof fn lists_each_mark(conclusion: Conclusion, db: State) {
  require is_conclusion_of(conclusion, db)
  claim every species: Text {
    every name: Text {
      conclusion.marked_names().has((species, name))
        == (conclusion.finding.offered.has(species) and concern_on(db, species, name) is not none)
    }
  }

  claim every it in conclusion.marked { conclusion.marked_names().has((it.species, it.name())) }
}

proof fn conclusions_have_one_form(one: Conclusion, other: Conclusion) {
  require one.is_in_order() and other.is_in_order()
  claim (one.finding == other.finding) == one.finding.says_the_same_as(other.finding)
  claim one.marked_names() == other.marked_names() or any mark: (Text, Text) {
    one.marked_names().has(mark) != other.marked_names().has(mark)
  }

  matching.findings_have_one_form(one.finding, other.finding)
  (ones, others) = (one.marked_names(), other.marked_names())
  if every mark: (Text, Text) { ones.has(mark) == others.has(mark) } {
    same_members_sorted(ones, others, shipment.comes_before)
  }
}
