// What a wood specialist decides about usages and synonyms.
import calls { Seen }
import server/backend { Tx, User }
import ../share/spelling { key_of }
import ./access
import ./approved_rows
import ./attribution { Reason, Stamp }
import ./lineage { Lineage, Obstacle }
import ./lineage_spec { adding_stays_sound, ends_of_a_chain, is_sound, may_add, stays_sound }
import ./matching
import ./roles { Role }
import ./second_spellings { may_join, may_list }
import ./showing { Shown, ShownSynonym, ShownUsage, SynonymWording, Wording, WordsOf }
import ./species_names
import ./species_names_spec { is_known }
import ./state { State }
import ./submission { Objection, Reinstatement, Submission }
import ./synonym { Renaming, Synonym }
import ./usage { Entry, Usage }

const queue_length = 60

// What approving a usage would add to the dictionary. A region or a species that's new to it may be
// a misspelling.
pub data Effect {
  is_first_in_region: Bool,
  added_species: List<Text>,
  is_new_region: Bool,
  new_species: List<Text>,
}

// What approving a synonym would do, unless it would be refused as things stand.
pub data SynonymEffect { refusal: Text?, accepted_name: Text, new_species: List<Text> }

pub type Waiting = usage(ShownUsage, Effect) | synonym(ShownSynonym, SynonymEffect)

pub data Queued { key id: Text, since: Moment, item: Waiting }

// The usages and synonyms that have waited longest, of those that this user may approve.
export query queue(user: User, db: State) -> List<Queued> {
  var usages = access.reviewable_usages(db, user), synonyms = access.reviewable_synonyms(db, user)
  usages.truncate(queue_length)
  synonyms.truncate(queue_length)
  baseline = Baseline(db)
  var oldest = List<Queued>()
  for (id, saved) in usages {
    item = Waiting.usage(Shown(db, user, id, saved), effect_of(db, baseline, saved.entry))
    oldest.push(Queued { id, since: saved.author.at, item })
  }

  for (id, saved) in synonyms {
    item = Waiting.synonym(Shown(db, user, id, saved), synonym_effect_of(db, baseline, saved.entry))
    oldest.push(Queued { id, since: saved.author.at, item })
  }

  oldest.sort_by(queued => (queued.since, queued.id[..]))
  oldest.truncate(queue_length)
  oldest
}

// What each effect is measured against. It takes the whole dictionary, so a queue reads it once.
data Baseline { region_keys: Set<Text>, known_names: Set<Text>, lineage: Lineage }

fn Baseline.new(db: State) -> Baseline {
  Baseline {
    region_keys: Set.of(approved_rows.entries(db).map(entry => key_of(entry.region))),
    known_names: Set.of(species_names.all_known(db)),
    lineage: db.lineage(),
  }
}

fn Baseline.new_among(self, names: [Text]) -> List<Text> {
  names.filter(name => not @known_names.has(name))
}

fn effect_of(db: State, baseline: Baseline, entry: Entry) -> Effect {
  term = entry.term()
  covered = matching.listed_names(approved_rows.usages_of_term(db, term), term)
    .map(name => baseline.lineage.accepted(name))
  Effect {
    is_first_in_region: covered.is_empty(),
    added_species: matching.distinct(entry.species.map(name => baseline.lineage.accepted(name)))
      .filter(name => not covered.has(name)),
    is_new_region: not baseline.region_keys.has(term.region),
    new_species: baseline.new_among(entry.species),
  }
}

fn synonym_effect_of(db: State, baseline: Baseline, entry: Renaming) -> SynonymEffect {
  SynonymEffect {
    refusal: if baseline.lineage.obstacle_to(entry) is some(obstacle) {
      explain(obstacle, entry)
    } else {
      second_spellings.refusal_of_synonym(db, entry)?.0
    },
    accepted_name: baseline.lineage.accepted(entry.new_name),
    new_species: baseline.new_among([entry.old_name, entry.new_name]),
  }
}

fn explain(obstacle: Obstacle, entry: Renaming) -> Text {
  match obstacle {
    :already_replaced => "{entry.old_name} already has an approved replacement."
    :makes_loop => "It would make a loop, since {entry.new_name} already leads to {entry.old_name}."
  }
}

export query count(user: User, db: State) -> Int {
  access.reviewable_usages(db, user).size + access.reviewable_synonyms(db, user).size
}

// These say who may decide without calling access.stet, so that a slip there isn't in both.
spec fn may_review<E: Equal>(row: Submission<E>?, tx: Tx, shown: WordsOf<E>) -> Bool {
  tx.role == Role.specialist.rank()
    and row is some(saved)
    and saved.entry == shown.entry
    and saved.status is :waiting
    and saved.author.user_id != tx.user_id
}

spec fn may_retire<E: Equal>(row: Submission<E>?, tx: Tx, shown: WordsOf<E>) -> Bool {
  tx.role == Role.specialist.rank()
    and row is some(saved)
    and saved.entry == shown.entry
    and saved.status is :approved(_)
}

spec fn may_reinstate<E: Equal>(row: Submission<E>?, tx: Tx, shown: WordsOf<E>) -> Bool {
  tx.role == Role.specialist.rank()
    and row is some(saved)
    and saved.entry == shown.entry
    and saved.status is :retired(_, _)
    and saved.author.user_id != tx.user_id
}

// The row is as it was before it was retired, and the record has that retirement and her reason.
spec fn is_reinstated<E: Equal>(
  before: Submission<E>?,
  after: Submission<E>?,
  record: Reinstatement?,
  tx: Tx,
  reason: Reason,
) -> Bool {
  before is some(was)
    and was.status is :retired(approval, retirement)
    and after is some(now)
    and now.entry == was.entry
    and now.author == was.author
    and now.status == :approved(approval)
    and record
      == Reinstatement { retirement, stamp: Stamp { user_id: tx.user_id, at: tx.now }, reason }
}

spec fn makes_known(before: State, after: State, names: [Text]) -> Bool {
  every name: Text {
    is_known(after, name) == (is_known(before, name) or names.has(name))
  }
}

proof fn adding_makes_known(before: State, after: State, added: Renaming) {
  require identical(after.usages, before.usages) and identical(after.marks, before.marks)
  require every it: Renaming {
    after.all_renamings().has(it) == (before.all_renamings().has(it) or it == added)
  }

  claim makes_known(before, after, [added.old_name, added.new_name])
}

export mutation approve(edit db: State, edit tx: Tx, seen: Seen<Wording>) {
  claim succeeds
    == (may_review((old db.usages).row(seen.value.id), old tx, seen.value)
      and may_list(old db, seen.value.entry.species))

  // Her name goes under the words that she was shown, and under no others.
  claim if succeeds {
    db.usages.differs_only_at(old db.usages, seen.value.id)
      and db.usages.row(seen.value.id) is some(now)
      and now.entry == seen.value.entry
      and now.status == :approved(Stamp { user_id: tx.user_id, at: tx.now })
  }

  claim if succeeds { makes_known(old db, db, seen.value.entry.species) }

  saved = showing.as_seen(db, tx, :approve, seen)
  refuse_misspelled_usage(db, saved.entry)
  db.usages.put(seen.value.id, Usage { ..saved, status: :approved(Stamp(tx)) })
}

export mutation send_back(edit db: State, edit tx: Tx, seen: Seen<Wording>, reason: Reason) {
  claim succeeds == may_review((old db.usages).row(seen.value.id), old tx, seen.value)
  claim if succeeds {
    db.usages.differs_only_at(old db.usages, seen.value.id)
      and db.usages.row(seen.value.id)?.status is some(:returned(given))
      and given.reason == reason
  }

  saved = showing.as_seen(db, tx, :send_back, seen)
  db.usages.put(seen.value.id, Usage { ..saved, status: :returned(objection(tx, reason)) })
}

export mutation retire(edit db: State, edit tx: Tx, seen: Seen<Wording>, reason: Reason) {
  claim succeeds == may_retire((old db.usages).row(seen.value.id), old tx, seen.value)
  claim if succeeds {
    db.usages.differs_only_at(old db.usages, seen.value.id)
      and db.usages.row(seen.value.id)?.status is some(:retired(_, given))
      and given == Objection { stamp: Stamp { user_id: tx.user_id, at: tx.now }, reason }
  }

  saved = showing.as_seen(db, tx, :retire, seen)
  :approved(approval) = saved.status else panic("only an approved usage may be retired")
  db.usages.put(seen.value.id, Usage { ..saved, status: :retired(approval, objection(tx, reason)) })
}

export mutation reinstate(edit db: State, edit tx: Tx, seen: Seen<Wording>, reason: Reason) {
  spec id = seen.value.id
  claim succeeds
    == (may_reinstate((old db.usages).row(id), old tx, seen.value)
      and may_list(old db, seen.value.entry.species))
  claim if succeeds {
    db.usages.differs_only_at(old db.usages, id)
      and is_reinstated(
        (old db.usages).row(id),
        db.usages.row(id),
        db.reinstatements.row((id, old db.reinstatements.count_under(id))),
        tx,
        reason,
      )
  }

  claim if succeeds { makes_known(old db, db, seen.value.entry.species) }

  saved = showing.as_seen(db, tx, :reinstate, seen)
  :retired(approval, retirement) = saved.status else panic("only a retired usage may be reinstated")
  refuse_misspelled_usage(db, saved.entry)
  record_reinstatement(edit db, tx, seen.value.id, retirement, reason)
  db.usages.put(seen.value.id, Usage { ..saved, status: :approved(approval) })
}

export mutation approve_synonym(edit db: State, edit tx: Tx, seen: Seen<SynonymWording>) {
  claim succeeds
    == (may_review((old db.synonyms).row(seen.value.id), old tx, seen.value)
      and may_add((old db).all_renamings(), seen.value.entry)
      and may_join(old db, seen.value.entry))

  claim if succeeds and is_sound((old db).all_renamings()) { is_sound(db.all_renamings()) }
  claim if succeeds {
    db.synonyms.differs_only_at(old db.synonyms, seen.value.id)
      and db.synonyms.row(seen.value.id) is some(now)
      and now.entry == seen.value.entry
      and now.status == :approved(Stamp { user_id: tx.user_id, at: tx.now })
  }

  claim if succeeds {
    makes_known(old db, db, [seen.value.entry.old_name, seen.value.entry.new_name])
  }

  saved = showing.synonym_as_seen(db, tx, :approve, seen)
  refuse_fork_or_loop(db, saved.entry)
  refuse_misspelled_synonym(db, saved.entry)
  db.synonyms.put(seen.value.id, Synonym { ..saved, status: :approved(Stamp(tx)) })
  proof adding_makes_known(old db, db, seen.value.entry)
  proof if is_sound((old db).all_renamings()) {
    adding_stays_sound((old db).all_renamings(), db.all_renamings(), seen.value.entry)
  }
}

export mutation send_back_synonym(
  edit db: State,
  edit tx: Tx,
  seen: Seen<SynonymWording>,
  reason: Reason,
) {
  claim succeeds == may_review((old db.synonyms).row(seen.value.id), old tx, seen.value)
  claim if succeeds {
    db.synonyms.differs_only_at(old db.synonyms, seen.value.id)
      and db.synonyms.row(seen.value.id)?.status is some(:returned(given))
      and given.reason == reason
  }

  saved = showing.synonym_as_seen(db, tx, :send_back, seen)
  db.synonyms.put(seen.value.id, Synonym { ..saved, status: :returned(objection(tx, reason)) })
}

export mutation retire_synonym(
  edit db: State,
  edit tx: Tx,
  seen: Seen<SynonymWording>,
  reason: Reason,
) {
  claim succeeds == may_retire((old db.synonyms).row(seen.value.id), old tx, seen.value)
  claim if succeeds and is_sound((old db).all_renamings()) { is_sound(db.all_renamings()) }
  claim if succeeds {
    db.synonyms.differs_only_at(old db.synonyms, seen.value.id)
      and db.synonyms.row(seen.value.id)?.status is some(:retired(_, given))
      and given == Objection { stamp: Stamp { user_id: tx.user_id, at: tx.now }, reason }
  }

  saved = showing.synonym_as_seen(db, tx, :retire, seen)
  :approved(approval) = saved.status else panic("only an approved synonym may be retired")
  db.synonyms.put(seen.value.id, Synonym {
    ..saved,
    status: :retired(approval, objection(tx, reason)),
  })

  prove every it in db.all_renamings() { (old db).all_renamings().has(it) }
  proof if is_sound((old db).all_renamings()) {
    stays_sound((old db).all_renamings(), db.all_renamings())
  }
}

// Others may have been approved while it was retired, so it may no longer fit among them.
export mutation reinstate_synonym(
  edit db: State,
  edit tx: Tx,
  seen: Seen<SynonymWording>,
  reason: Reason,
) {
  spec id = seen.value.id
  claim succeeds
    == (may_reinstate((old db.synonyms).row(id), old tx, seen.value)
      and may_add((old db).all_renamings(), seen.value.entry)
      and may_join(old db, seen.value.entry))

  claim if succeeds and is_sound((old db).all_renamings()) { is_sound(db.all_renamings()) }
  claim if succeeds {
    db.synonyms.differs_only_at(old db.synonyms, id)
      and is_reinstated(
        (old db.synonyms).row(id),
        db.synonyms.row(id),
        db.reinstatements.row((id, old db.reinstatements.count_under(id))),
        tx,
        reason,
      )
  }

  claim if succeeds {
    makes_known(old db, db, [seen.value.entry.old_name, seen.value.entry.new_name])
  }

  saved = showing.synonym_as_seen(db, tx, :reinstate, seen)
  :retired(approval, retirement) =
    saved.status else panic("only a retired synonym may be reinstated")
  refuse_fork_or_loop(db, saved.entry)
  refuse_misspelled_synonym(db, saved.entry)
  record_reinstatement(edit db, tx, seen.value.id, retirement, reason)
  db.synonyms.put(seen.value.id, Synonym { ..saved, status: :approved(approval) })
  proof adding_makes_known(old db, db, seen.value.entry)
  proof if is_sound((old db).all_renamings()) {
    adding_stays_sound((old db).all_renamings(), db.all_renamings(), seen.value.entry)
  }
}

fn refuse_fork_or_loop(db: State, added: Renaming) {
  claim succeeds == may_add(db.all_renamings(), added)

  lineage = db.lineage()
  proof ends_of_a_chain(db.all_renamings(), added.old_name, lineage.accepted(added.old_name))
  if lineage.obstacle_to(added) is some(obstacle) { fail calls.invalid(explain(obstacle, added)) }
}

// A name that was new when it was sent may have become a second spelling since.
fn refuse_misspelled_usage(db: State, entry: Entry) {
  if second_spellings.refusal_of_usage(db, entry.species) is some(reason) {
    fail calls.invalid(reason)
  }
}

fn refuse_misspelled_synonym(db: State, entry: Renaming) {
  if second_spellings.refusal_of_synonym(db, entry) is some((reason, _)) {
    fail calls.invalid(reason)
  }
}

fn record_reinstatement(edit db: State, tx: Tx, id: Str, retirement: Objection, reason: Reason) {
  record = Reinstatement { retirement, stamp: Stamp(tx), reason }
  db.reinstatements.insert((id, db.reinstatements.count_under(id)), record)
}

fn objection(tx: Tx, reason: Reason) -> Objection { Objection { stamp: Stamp(tx), reason } }
