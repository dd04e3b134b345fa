// Works out the result that a shipment records, and whether today's differs from it.
// conclusions_spec.stet has the claims' vocabulary, and proves when a shipment is flagged.
import ../share/papers { Mention }
import ./botany { Botany }
import ./checks { botany_for }
import ./checks_spec { may_mean, suits }
import ./conclusions_spec { concern_of, has_each_mark, is_conclusion_of, is_mark_of }
import ./lineage { Lineage }
import ./matching_spec { is_alphabetical }
import ./shipment { Conclusion, Marked, Record, is_earlier_mark }
import ./state { State }

pub fn conclude(db: State, mentions: [Mention]) -> Conclusion {
  claim result.finding == checks.finding_for(db, botany_for(db, mentions), mentions)
  claim is_conclusion_of(result, db)

  conclude_with(db, botany_for(db, mentions), mentions)
}

// For a request that has many shipments, and works out one Botany for them all.
pub fn conclude_with(db: State, botany: Botany, mentions: [Mention]) -> Conclusion {
  proved require botany.lineage.follows(db.all_renamings())
  proved require every mention in mentions { suits(botany, db, mention) }
  claim result.finding == checks.finding_for(db, botany, mentions)
  claim is_conclusion_of(result, db)

  finding = checks.finding_for(db, botany, mentions)
  prove every species in finding.offered {
    every at in 0..mentions.size {
      if may_mean(db, mentions[at], species) { botany.lineage.accepted(species) == species }
    }
  } by {
    checks.means_accepted_names(db, botany.lineage, mentions[at], species)
  }

  conclusion = Conclusion { marked: marks_on(db, botany.lineage, finding.offered), finding }
  proof has_each_mark(conclusion, db, botany.lineage)
  conclusion
}

fn marks_on(db: State, lineage: Lineage, offered: [Text]) -> List<Marked> {
  proved require is_alphabetical(offered)
  claim result.strictly_sorted(is_earlier_mark)
  claim every it: Marked {
    result.has(it) == (offered.has(it.species) and is_mark_of(it, db, lineage))
  }

  var marked = List<Marked>()
  for done, species in offered {
    invariant every it: Marked {
      marked.has(it) == (offered[..done].has(it.species) and is_mark_of(it, db, lineage))
    }

    names = lineage.names_of(species)
    for at, name in names {
      invariant marked.strictly_sorted(is_earlier_mark)
      invariant every it: Marked {
        marked.has(it)
          == (is_mark_of(it, db, lineage)
            and (offered[..done].has(it.species)
              or (it.species == species and names[..at].has(it.name()))))
      }

      mark = db.marks.get(name) else continue
      old_name: Text? = if name == species { none } else { name }
      marked.push(Marked { species, concern: mark.caution.concern, old_name })
    }
  }

  marked
}

pub fn has_changed(db: State, recorded: Record, today: Conclusion) -> Bool {
  // Whatever was recorded, she is never left to rely on a concern that's no longer the species'.
  claim result or every it in recorded.conclusion.marked {
    it.concern is none or it.concern == concern_of(db, it.name())
  }

  was = recorded.conclusion
  if was.finding != today.finding or was.marked_pairs() != today.marked_pairs() { return true }
  was.marked.any(it => {
    mark = db.marks.get(it.name()) else return true

    // An old result doesn't say which concern she saw, so any later edit may have changed it.
    if it.concern is some(seen) {
      mark.caution.concern != seen
    } else {
      mark.stamp.at > recorded.at
    }
  })
}
