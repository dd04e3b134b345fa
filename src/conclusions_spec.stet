// What a recorded result has to hold, and when it's flagged. conclusions.stet is proved against
// these, and none of them ever runs.
import ../share/papers { Mention }
import ./botany { Botany }
import ./checks { botany_for }
import ./checks_spec { is_name_of, suits }
import ./conclusions { conclude, conclude_with, has_changed }
import ./lineage { Lineage }
import ./mark { Concern }
import ./matching
import ./shipment { Conclusion, Marked, Record, Shipment, is_earlier_mark, is_earlier_pair }
import ./state { State }

// It's none if the name isn't marked.
pub spec fn concern_of(db: State, name: Text) -> Concern? { db.marks.row(name)?.caution.concern }

// The concern of the species' mark on that name. It's none too if the name isn't one of its own.
spec fn concern_on(db: State, species: Text, name: Text) -> Concern? {
  if is_name_of(db, name, species) { concern_of(db, name) } else { none }
}

pub spec fn is_mark_of(it: Marked, db: State, lineage: Lineage) -> Bool {
  lineage.accepted(it.name()) == lineage.accepted(it.species)
    and it.concern is not none
    and it.concern == concern_of(db, it.name())
    and it.old_name != it.species
}

// It has every mark on any name of an offered species, with its concern, and no others.
pub spec fn is_conclusion_of(conclusion: Conclusion, db: State) -> Bool {
  opaque

  conclusion.is_in_order()
    and (every species: Text {
      every name: Text {
        conclusion.marked_pairs().has((species, name))
          == (conclusion.finding.offered.has(species)
            and is_name_of(db, name, species)
            and db.marks.has(name))
      }
    })
    and every it in conclusion.marked {
      it.concern is not none
        and it.concern == concern_of(db, it.name())
        and it.old_name != it.species
    }
}

// ## When a shipment is flagged

// Whatever has happened to the dictionary since a result was recorded.
pub proof fn flagged_exactly_when_changed(then: State, now: State, saved: Shipment) {
  spec recorded = saved.latest.conclusion.finding

  require conclude(then, saved.mentions) returns _ and conclude(now, saved.mentions) returns _
  require saved.latest.conclusion == conclude(then, saved.mentions)

  spec today = conclude(now, saved.mentions)
  claim has_changed(now, saved.latest, today)
    == (not recorded.says_the_same_as(today.finding) or any species in recorded.offered {
      any name: Text {
        concern_on(then, species, name) != concern_on(now, species, name)
      }
    })

  flagged_by_concerns(then, now, saved.latest, today)
}

// The species has gained or lost the mark on this name, or it has been edited since that time.
spec fn may_have_changed(
  then: State,
  now: State,
  species: Text,
  name: Text,
  since: Moment,
) -> Bool {
  is_marked = concern_on(now, species, name) is not none
  (concern_on(then, species, name) is not none) != is_marked
    or (is_marked and now.marks.row(name) is some(mark) and mark.stamp.at > since)
}

// The same, for a result that was recorded before concerns were kept.
pub proof fn old_result_is_flagged_by_date(then: State, now: State, saved: Shipment) {
  spec recorded = saved.latest.conclusion.finding

  require conclude(then, saved.mentions) returns _ and conclude(now, saved.mentions) returns _
  require recorded == conclude(then, saved.mentions).finding
  require saved.latest.conclusion.marked_pairs() == conclude(then, saved.mentions).marked_pairs()
  require every it in saved.latest.conclusion.marked { it.concern is none }

  spec today = conclude(now, saved.mentions)
  claim has_changed(now, saved.latest, today)
    == (not recorded.says_the_same_as(today.finding) or any species in recorded.offered {
      any name: Text { may_have_changed(then, now, species, name, saved.latest.at) }
    })

  flagged_by_date(then, now, saved.latest, conclude(then, saved.mentions), today)
}

pub proof fn todays_is_not_flagged(db: State, recorded: Record) {
  require is_conclusion_of(recorded.conclusion, db)
  claim not has_changed(db, recorded, recorded.conclusion)
}

// ## Lemmas

pub proof fn has_each_mark(conclusion: Conclusion, db: State, lineage: Lineage) {
  spec offered = conclusion.finding.offered

  require lineage.follows(db.all_renamings()) and conclusion.finding.is_in_order()
  require every species in offered { lineage.accepted(species) == species }
  require conclusion.marked.strictly_sorted(is_earlier_mark)
  require every it: Marked {
    conclusion.marked.has(it) == (offered.has(it.species) and is_mark_of(it, db, lineage))
  }

  claim is_conclusion_of(conclusion, db)

  prove conclusion.is_in_order()
  prove every species in offered {
    every name: Text {
      if is_name_of(db, name, species) and db.marks.has(name) {
        conclusion.marked_pairs().has((species, name))
      }
    }
  } by {
    spec old_name: Text? = if name == species { none } else { name }
    prove conclusion.marked.has(Marked { species, concern: concern_of(db, name), old_name })
  }
}

// The list works out one Botany for all its shipments, and gets what each would by itself.
pub proof fn any_botany_will_do(db: State, botany: Botany, mentions: [Mention]) {
  require botany.lineage.follows(db.all_renamings())
  require every mention in mentions { suits(botany, db, mention) }
  claim if conclude_with(db, botany, mentions) returns one {
    if conclude(db, mentions) returns other { one == other }
  }

  if conclude_with(db, botany, mentions) returns one {
    if conclude(db, mentions) returns other {
      checks.same_finding(db, botany, db, botany_for(db, mentions), mentions)
      one_conclusion_each(db, one, other)
    }
  }
}

proof fn one_conclusion_each(db: State, one: Conclusion, other: Conclusion) {
  require is_conclusion_of(one, db) and is_conclusion_of(other, db)
  claim if one.finding == other.finding { one == other }

  conclusions_have_one_form(one, other)
}

proof fn flagged_by_concerns(then: State, now: State, recorded: Record, today: Conclusion) {
  spec was = recorded.conclusion

  require is_conclusion_of(was, then) and is_conclusion_of(today, now)

  claim has_changed(now, recorded, today)
    == (not was.finding.says_the_same_as(today.finding) or any species in was.finding.offered {
      any name: Text {
        concern_on(then, species, name) != concern_on(now, species, name)
      }
    })

  conclusions_have_one_form(was, today)
  lists_each_mark(was, then)
  lists_each_mark(today, now)
}

proof fn flagged_by_date(
  then: State,
  now: State,
  recorded: Record,
  full: Conclusion,
  today: Conclusion,
) {
  spec was = recorded.conclusion

  require is_conclusion_of(full, then) and is_conclusion_of(today, now)
  require was.finding == full.finding and was.marked_pairs() == full.marked_pairs()
  require every it in was.marked { it.concern is none }

  claim has_changed(now, recorded, today)
    == (not was.finding.says_the_same_as(today.finding) or any species in was.finding.offered {
      any name: Text { may_have_changed(then, now, species, name, recorded.at) }
    })

  conclusions_have_one_form(full, today)
  lists_each_mark(full, then)
  lists_each_mark(today, now)

  prove if was.marked_pairs() == today.marked_pairs() {
    every it in was.marked {
      now.marks.row(it.name()) is some(mark)
        and (mark.stamp.at > recorded.at)
          == may_have_changed(then, now, it.species, it.name(), recorded.at)
    }
  }
}

proof fn lists_each_mark(conclusion: Conclusion, db: State) {
  require is_conclusion_of(conclusion, db)
  claim every species: Text {
    every name: Text {
      conclusion.marked_pairs().has((species, name))
        == (conclusion.finding.offered.has(species) and concern_on(db, species, name) is not none)
    }
  }

  claim every it in conclusion.marked { conclusion.marked_pairs().has((it.species, it.name())) }
}

proof fn conclusions_have_one_form(one: Conclusion, other: Conclusion) {
  require one.is_in_order() and other.is_in_order()
  claim (one.finding == other.finding) == one.finding.says_the_same_as(other.finding)
  claim one.marked_pairs() == other.marked_pairs() or any mark: (Text, Text) {
    one.marked_pairs().has(mark) != other.marked_pairs().has(mark)
  }

  matching.findings_have_one_form(one.finding, other.finding)
  (ones, others) = (one.marked_pairs(), other.marked_pairs())
  if every mark: (Text, Text) { ones.has(mark) == others.has(mark) } {
    same_members_sorted(ones, others, is_earlier_pair)
  }
}
