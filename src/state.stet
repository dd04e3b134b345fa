// What the server saves, and the rules that it follows. Rows are held in memory, and each change is
// synced to a log on disk before the reply is sent.
import server/members
import server/private_rows { Private }
import server/saved_state
import server/store
import ../share/spelling { bare_name }
import ./approved_rows
import ./botany { species_keys }
import ./lineage { Lineage }
import ./lineage_spec { order_is_ignored }
import ./mark { Mark, MarkEntry }
import ./roles { Role }
import ./second_spellings
import ./shipment { Shipment }
import ./species_names
import ./species_names_spec { is_known }
import ./synonym { Renaming, Synonym }
import ./usage { Reinstatement, Usage }
import ./usage_rules

// A form shows the message that follows each `where`.
pub type UserName = Text
  where not it.is_blank() and it.char_count() <= 100, "Enter a name of up to 100 characters."

pub data UsageIndexes {
  name: store.Index<Text>,                   // the trade name's key
  approved_term: store.Index<(Text, Text)>,  // the keys of the name and the region
  is_approved: store.Index<Bool>,
  approved_species: store.Index<Text>,
  approved_bare_name: store.Index<Text>,
  author: store.Index<Text>,
  waiting_since: store.Index<Moment>,
}

pub UsageIndexes is store.Indexes<Text, Usage> {
  fn add_keys(edit self, _id: Text, usage: Usage) {
    // A proof only knows this much of these keys, since some are added in a loop.
    spec counts = usage.status is :approved(_)
    claim usage.entry.term() returns _
    claim every key: Text {
      @name.has(key) == (old @name.has(key) or key == usage.entry.term().name)
    }

    claim every key: (Text, Text) {
      @approved_term.has(key)
        == (old @approved_term.has(key)
          or (counts and key == (usage.entry.term().name, usage.entry.term().region)))
    }

    claim every key: Bool {
      @is_approved.has(key) == (old @is_approved.has(key) or key == counts)
    }

    claim every key: Text {
      @approved_species.has(key)
        == (old @approved_species.has(key) or (counts and usage.entry.species.has(key)))
    }

    claim every key: Text {
      @approved_bare_name.has(key)
        == (old @approved_bare_name.has(key)
          or (counts and any name in usage.entry.species { bare_name(name) == key }))
    }

    term = usage.entry.term()
    @name.add(term.name)
    if usage.status is :approved(_) { @approved_term.add((term.name, term.region)) }
    @is_approved.add(usage.status is :approved(_))
    @author.add(usage.author.user_id)
    if usage.status is :waiting { @waiting_since.add(usage.author.at) }
    if usage.status is not :approved(_) { return }
    for name in usage.entry.species {
      @approved_species.add(name)
      @approved_bare_name.add(bare_name(name))
    }
  }
}

pub data SynonymIndexes {
  is_approved: store.Index<Bool>,
  species_name: store.Index<Text>,  // both of its names
  approved_bare_name: store.Index<Text>,
  approved_species_key: store.Index<Text>,  // as a paper may give either name
  author: store.Index<Text>,
  waiting_since: store.Index<Moment>,
}

pub SynonymIndexes is store.Indexes<Text, Synonym> {
  fn add_keys(edit self, _id: Text, synonym: Synonym) {
    @is_approved.add(synonym.status is :approved(_))
    @species_name.add(synonym.entry.old_name)
    @species_name.add(synonym.entry.new_name)
    @author.add(synonym.author.user_id)
    if synonym.status is :waiting { @waiting_since.add(synonym.author.at) }
    if synonym.status is not :approved(_) { return }
    @approved_bare_name.add(bare_name(synonym.entry.old_name))
    @approved_bare_name.add(bare_name(synonym.entry.new_name))
    add_species_keys(edit @approved_species_key, synonym.entry.old_name)
    add_species_keys(edit @approved_species_key, synonym.entry.new_name)
  }
}

pub data MarkIndexes { bare_name: store.Index<Text>, species_key: store.Index<Text> }

pub MarkIndexes is store.Indexes<Text, Mark> {
  fn add_keys(edit self, species: Text, _mark: Mark) {
    @bare_name.add(bare_name(species))
    add_species_keys(edit @species_key, species)
  }
}

fn add_species_keys(edit index: store.Index<Text>, name: Text) {
  claim species_keys(name) returns _
  claim every key: Text {
    index.has(key) == (old index.has(key) or species_keys(name).has(key))
  }

  for key in species_keys(name) { index.add(key) }
}

// Everyone who is signed in may see all but the shipments.
pub type State {
  // By user id. Show these to others, and not email addresses.
  pub names: store.Table<Text, UserName> = store.Table(),
  pub usages: store.Table<Text, Usage, store.InMemory, UsageIndexes> = store.Table(),  // by id
  pub marks: store.Table<Text, Mark, store.InMemory, MarkIndexes> = store.Table(),     // by species

  // By id.
  pub synonyms: store.Table<Text, Synonym, store.InMemory, SynonymIndexes> = store.Table(),

  // The keys are a usage's or a synonym's id, which no other has, and a number that counts up from
  // 0. They have no limit, so they're kept out of the rows that each check reads.
  pub reinstatements: store.Table<(Text, Int), Reinstatement> = store.Table(),

  // Each species' history of marks, apart from the one that stands. The keys are the species and a
  // number, which counts up from 0.
  pub past_marks: store.Table<(Text, Int), MarkEntry> = store.Table(),

  // By their owner and their id.
  pub shipments: store.Table<(Text, Text), Private<Shipment>> = store.Table(),
}

pub State is store.Tables

// These two are for claims, which don't go by an index.
pub spec fn all_usages(db: State) -> [Usage] { db.usages.entries().map(((_, usage)) => usage) }

pub spec fn State.all_renamings(self) -> [Renaming] {
  opaque

  claim every it: Renaming {
    result.has(it) == any id: Text {
      @synonyms.row(id) is some(saved) and saved.status is :approved(_) and saved.entry == it
    }
  }

  @synonyms.entries().filter(((_, it)) => it.status is :approved(_)).map(((_, it)) => it.entry)
}

pub fn State.lineage(self) -> Lineage {
  claim result.follows(@all_renamings())

  renamings = approved_rows.renamings(self)
  proof order_is_ignored(renamings, @all_renamings())
  Lineage.of(renamings) else panic("`State.invariants` rules out a fork or a loop")
}

pub const database = saved_state.Database<State>.new()

// Users sign in with an email address that they've shown is theirs. Their session is in a cookie.
pub const store_options: saved_state.Options = saved_state.Options {
  members: members.Options {
    token_transport: :cookie,
    names: :confirmed_emails,
    // So that an admin who leaves can be removed by another. Any admin can then demote or disable
    // the rest, so say that in your README.
    top_role: Role.admin.rank(),
  },
}

pub State is saved_state.Stored {
  keeps_members = true
  keeps_jobs = true
  staff_role = Role.admin.rank()  // The lowest rank for an export that takes `Staff`.

  // This runs after every change, whichever mutation, job or sign-up made it. If a rule is broken,
  // nothing is saved.
  fn rules(before: State, after: State, edit tx: saved_state.Tx) {
    State { names, usages, marks, synonyms, reinstatements, past_marks, shipments } = after

    only_own_name = names.all_changes(before.names, (member_id, _, _) => member_id == tx.user_id)
    tx.guard_rule(
      "only an admin can set someone else's name",
      only_own_name or tx.role >= Role.admin.rank(),
    )

    is_specialist = tx.role == Role.specialist.rank()

    // This follows from the next rule, but is stated by itself so that a slip there can't undo it.
    no_own_approval = usages.all_new_values(
      before.usages,
      usage => (usage.approver_id(), usage.author.user_id),
      ((approver_id, author_id)) => approver_id != author_id,
    )
    kept_no_own_approval =
      tx.keeps_rule("nobody approves a usage that she entered", no_own_approval)
    proved require kept_no_own_approval

    follows_review = usages.all_changes(before.usages, (_, old_usage, new_usage) => {
      usage_rules.is_allowed(old_usage, new_usage, tx.user_id, is_specialist)
    })

    kept_follows_review = tx.keeps_rule(
      "only its author words a usage, and only a specialist decides on it",
      follows_review,
    )
    proved require kept_follows_review

    // An old usage may have just "™" for either, so this can't be a type's rule or an invariant.
    is_named = usages.all_new_values(before.usages, usage => usage.entry, usage_rules.is_named)
    kept_is_named = tx.keeps_rule("a new or reworded usage has a name and a region", is_named)
    proved require kept_is_named

    no_own_synonym = synonyms.all_new_values(
      before.synonyms,
      synonym => (synonym.approver_id(), synonym.author.user_id),
      ((approver_id, author_id)) => approver_id != author_id,
    )
    kept_no_own_synonym =
      tx.keeps_rule("nobody approves a synonym that she entered", no_own_synonym)
    proved require kept_no_own_synonym

    synonyms_follow_review = synonyms.all_changes(
      before.synonyms,
      (_, old_synonym, new_synonym) => {
        usage_rules.is_allowed(old_synonym, new_synonym, tx.user_id, is_specialist)
      },
    )

    kept_synonyms_follow_review = tx.keeps_rule(
      "only its author words a synonym, and only a specialist decides on it",
      synonyms_follow_review,
    )
    proved require kept_synonyms_follow_review

    // The rules on own approvals above see only the first, which is the one that a row keeps.
    no_own_reinstatement = usages.all_changes(before.usages, (_, was, now) => {
      not usage_rules.is_own_approval(was, now, tx.user_id)
    })
      and synonyms.all_changes(before.synonyms, (_, was, now) => {
        not usage_rules.is_own_approval(was, now, tx.user_id)
      })

    kept_no_own_reinstatement =
      tx.keeps_rule("nobody reinstates what she entered", no_own_reinstatement)
    proved require kept_no_own_reinstatement

    keeps_retirements = usages.all_changes(before.usages, (id, was, now) => {
      record = reinstatements.get((id, before.reinstatements.count_under(id)))
      usage_rules.keeps_retirement(was, now, record, tx.user_id)
    })
      and synonyms.all_changes(before.synonyms, (id, was, now) => {
        record = reinstatements.get((id, before.reinstatements.count_under(id)))
        usage_rules.keeps_retirement(was, now, record, tx.user_id)
      })

    kept_keeps_retirements = tx.keeps_rule(
      "a retirement that's undone stays on record, with who undid it",
      keeps_retirements,
    )
    proved require kept_keeps_retirements

    record_is_fixed = reinstatements.all_old_rows(before.reinstatements, _ => false)
    kept_record_is_fixed = tx.keeps_rule("no reinstatement is changed or removed", record_is_fixed)
    proved require kept_record_is_fixed

    no_other_records = reinstatements.all_changes(before.reinstatements, (key, _, _) => {
      (id, number) = key
      number == before.reinstatements.count_under(id)
        and (usage_rules.lost_retirement(before.usages.get(id), usages.get(id)) is not none
          or usage_rules.lost_retirement(before.synonyms.get(id), synonyms.get(id)) is not none)
    })

    kept_no_other_records =
      tx.keeps_rule("a reinstatement is only recorded as it's made", no_other_records)
    proved require kept_no_other_records

    only_specialists_mark = marks.all_changes(before.marks, (_, _, new_mark) => {
      is_specialist and (new_mark is none or new_mark?.stamp.user_id == tx.user_id)
    })

    kept_only_specialists_mark =
      tx.keeps_rule("only a specialist marks a species, in her own name", only_specialists_mark)
    proved require kept_only_specialists_mark

    // A new mark is its own entry, so it's the one that goes that has to be kept.
    keeps_old_marks = marks.all_changes(before.marks, (species, old_mark, new_mark) => {
      was = old_mark else return true
      next = before.past_marks.count_under(species)
      past_marks.get((species, next)) == was.entry()
        and (new_mark is not none
          or is_removal(past_marks.get((species, next + 1)), was, tx.user_id))
    })

    kept_keeps_old_marks =
      tx.keeps_rule("a mark that's edited or removed stays in its history", keeps_old_marks)
    proved require kept_keeps_old_marks

    past_is_fixed = past_marks.all_old_rows(before.past_marks, _ => false)
    kept_past_is_fixed = tx.keeps_rule("no entry in a history is changed or removed", past_is_fixed)
    proved require kept_past_is_fixed

    no_other_entries = past_marks.all_changes(before.past_marks, (key, _, _) => {
      (species, number) = key
      next = before.past_marks.count_under(species)
      before.marks.has(species)
        and marks.get(species) != before.marks.get(species)
        and (number == next or (number == next + 1 and not marks.has(species)))
    })

    kept_no_other_entries =
      tx.keeps_rule("a history only grows by a change to its mark", no_other_entries)
    proved require kept_no_other_entries

    // Old rows may have two spellings of a name, so this can't be an invariant.
    no_second_spelling = usages.all_changes(before.usages, (_, _, new_usage) => {
      usage = new_usage else return true
      usage.status is not :approved(_)
        or usage.entry.species.all(name => is_known_or_alone(before, after, name))
    })
      and marks.all_changes(before.marks, (name, _, new_mark) => {
        new_mark is none or is_known_or_alone(before, after, name)
      })
      and synonyms.all_changes(before.synonyms, (_, _, new_synonym) => {
        synonym = new_synonym else return true
        Renaming { old_name, new_name, .. } = synonym.entry
        synonym.status is not :approved(_)
          or joins_spellings(before, old_name, new_name)
          or (is_known_or_alone(before, after, old_name)
            and is_known_or_alone(before, after, new_name))
      })

    kept_no_second_spelling = tx.keeps_rule(
      "a second spelling only becomes known by a synonym that joins it to the first",
      no_second_spelling,
    )
    proved require kept_no_second_spelling

    only_own_shipments = shipments.all_changes(before.shipments, (key, _, new_row) => {
      key.0 == tx.user_id and (new_row is none or new_row?.owner == tx.user_id)
    })

    kept_only_own_shipments = tx.keeps_rule("only its owner changes a shipment", only_own_shipments)
    proved require kept_only_own_shipments
  }

  // This runs after every change too, and on all the rows when a new release starts.
  fn invariants(before: State, after: State, edit checks: saved_state.Checks) {
    approves_none = after.synonyms.all_changes(before.synonyms, (_, _, new_synonym) => {
      new_synonym?.status is not some(:approved(_))
    })

    checks.guard_rule(
      "every species name leads to exactly one accepted name",
      approves_none or Lineage.of(approved_rows.renamings(after)) is not none,
    )
  }
}

// Whether the name was known already, or is now the only spelling of itself that is.
fn is_known_or_alone(before: State, after: State, name: Text) -> Bool {
  species_names.knows(before, name)
    or species_names.known_spellings(after, name).all(it => it == name)
}

// Whether these are two spellings of one name. If it had a known spelling, that must be one of
// them.
fn joins_spellings(before: State, one: Text, other: Text) -> Bool {
  claim result
    == (bare_name(one) == bare_name(other)
      and (is_known(before, one)
        or is_known(before, other)
        or not second_spellings.is_second_spelling(before, one)))

  known = species_names.known_spellings(before, one)
  prove if not known.is_empty() { known.has(known[0]) }
  bare_name(one) == bare_name(other) and (known.is_empty() or known.has(one) or known.has(other))
}

fn is_removal(entry: MarkEntry?, removed: Mark, user_id: Str) -> Bool {
  entry is some(given)
    and given.change is :removed(concern, _)
    and concern == removed.caution.concern
    and given.stamp.user_id == user_id
}
