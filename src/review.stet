// What a wood specialist decides about usages.
import calls { Seen }
import server/backend { Tx, User }
import ../share/spelling { key_of }
import ./access
import ./checks
import ./dictionary
import ./matching
import ./roles { Role }
import ./showing { Shown, ShownUsage, Wording }
import ./state { State }
import ./usage { Entry, Objection, Reason, Stamp, Usage }

const queue_length = 60

// What approving a usage would add to the dictionary. A region or a species that's new to it may be
// a misspelling.
pub data Effect {
  is_first_in_region: Bool,
  added_species: List<Text>,
  is_new_region: Bool,
  new_species: List<Text>,
}

pub data Queued { usage: ShownUsage, effect: Effect }

// The usages that have waited longest, of those that this user may approve.
export query queue(user: User, db: State) -> List<Queued> {
  var oldest = access.reviewable_usages(db, user)
  oldest.truncate(queue_length)
  known = Known(db)
  oldest.map(((id, saved)) => Queued {
    usage: Shown(db, user, id, saved),
    effect: effect_of(db, known, saved.entry),
  })
}

data Known { region_keys: Set<Text>, species: Set<Text> }

fn Known.new(db: State) -> Known {
  entries = dictionary.approved_entries(db)
  Known {
    region_keys: Set.of(entries.map(entry => key_of(entry.region))),
    species: Set.of(dictionary.known_names(db)),
  }
}

fn effect_of(db: State, known: Known, entry: Entry) -> Effect {
  term = entry.term()
  covered = matching.listed_names(checks.approved_usages(db, term), term)
  Effect {
    is_first_in_region: covered.is_empty(),
    added_species: entry.species.filter(name => not covered.has(name)),
    is_new_region: not known.region_keys.has(term.region),
    new_species: entry.species.filter(name => not known.species.has(name)),
  }
}

export query count(user: User, db: State) -> Int { access.reviewable_usages(db, user).size }

// These say who may decide without calling access.stet, so that a slip there isn't in both.
spec fn may_review(db: State, tx: Tx, shown: Wording) -> Bool {
  tx.role == Role.specialist.rank()
    and db.usages.row(shown.id) is some(saved)
    and saved.entry == shown.entry
    and saved.status is :waiting
    and saved.author.user_id != tx.user_id
}

spec fn may_retire(db: State, tx: Tx, shown: Wording) -> Bool {
  tx.role == Role.specialist.rank()
    and db.usages.row(shown.id) is some(saved)
    and saved.entry == shown.entry
    and saved.status is :approved(_)
}

export mutation approve(edit db: State, edit tx: Tx, seen: Seen<Wording>) {
  claim succeeds == may_review(old db, old tx, seen.value)

  // Her name goes under the words that she was shown, and under no others.
  claim if succeeds {
    db.usages.differs_only_at(old db.usages, seen.value.id)
      and db.usages.row(seen.value.id) is some(now)
      and now.entry == seen.value.entry
      and now.status == :approved(Stamp { user_id: tx.user_id, at: tx.now })
  }

  saved = showing.as_seen(db, tx, :approve, seen)
  approval = Stamp { user_id: tx.user_id, at: tx.now }
  db.usages.put(seen.value.id, Usage { ..saved, status: :approved(approval) })
}

export mutation send_back(edit db: State, edit tx: Tx, seen: Seen<Wording>, reason: Reason) {
  claim succeeds == may_review(old db, old tx, seen.value)
  claim if succeeds {
    db.usages.differs_only_at(old db.usages, seen.value.id)
      and db.usages.row(seen.value.id)?.status is some(:returned(given))
      and given.reason == reason
  }

  saved = showing.as_seen(db, tx, :send_back, seen)
  db.usages.put(seen.value.id, Usage { ..saved, status: :returned(objection(tx, reason)) })
}

export mutation retire(edit db: State, edit tx: Tx, seen: Seen<Wording>, reason: Reason) {
  claim succeeds == may_retire(old db, old tx, seen.value)
  claim if succeeds {
    db.usages.differs_only_at(old db.usages, seen.value.id)
      and db.usages.row(seen.value.id)?.status is some(:retired(_, given))
      and given.reason == reason
  }

  saved = showing.as_seen(db, tx, :retire, seen)
  :approved(approval) = saved.status else panic("only an approved usage may be retired")
  db.usages.put(seen.value.id, Usage { ..saved, status: :retired(approval, objection(tx, reason)) })
}

fn objection(tx: Tx, reason: Reason) -> Objection {
  Objection { stamp: Stamp { user_id: tx.user_id, at: tx.now }, reason }
}
