// What a wood specialist decides about usages.
import calls { Seen }
import server/backend { Tx, User }
import ./access
import ./showing { ShownUsage, Wording }
import ./state { State }
import ./usage { Objection, Reason, Stamp, Usage }

const queue_length = 60

// The usages that have waited longest, of those that this user may approve.
export query queue(user: User, db: State) -> List<ShownUsage> {
  var oldest = access.reviewable_usages(db, user)
  oldest.truncate(queue_length)
  oldest.map(((id, saved)) => ShownUsage(db, user, id, saved))
}

export query count(user: User, db: State) -> Int { access.reviewable_usages(db, user).size }

export mutation approve(edit db: State, edit tx: Tx, seen: Seen<Wording>) {
  saved = showing.as_seen(db, tx, :approve, seen)
  approval = Stamp { user_id: tx.user_id, at: tx.now }
  db.usages.put(seen.value.id, Usage { ..saved, status: :approved(approval) })
}

export mutation send_back(edit db: State, edit tx: Tx, seen: Seen<Wording>, reason: Reason) {
  saved = showing.as_seen(db, tx, :send_back, seen)
  db.usages.put(seen.value.id, Usage { ..saved, status: :returned(objection(tx, reason)) })
}

export mutation retire(edit db: State, edit tx: Tx, seen: Seen<Wording>, reason: Reason) {
  saved = showing.as_seen(db, tx, :retire, seen)
  :approved(approval) = saved.status else panic("only an approved usage may be retired")
  db.usages.put(seen.value.id, Usage { ..saved, status: :retired(approval, objection(tx, reason)) })
}

fn objection(tx: Tx, reason: Reason) -> Objection {
  Objection { stamp: Stamp { user_id: tx.user_id, at: tx.now }, reason }
}
