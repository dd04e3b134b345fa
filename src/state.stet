// What the server saves, and the rules that it follows. Rows are held in memory, and each change is
// synced to a log on disk before the reply is sent.
import server/members
import server/private_rows { Private }
import server/saved_state
import server/store
import ../share/spelling { bare_name }
import ./approved_rows
import ./botany { species_keys }
import ./lineage { Lineage }
import ./lineage_spec { order_is_ignored }
import ./mark { Mark, MarkEntry }
import ./mark_rules
import ./roles { Role }
import ./shipment { Shipment }
import ./submission { Reinstatement }
import ./submission_rules
import ./synonym { Renaming, Synonym }
import ./usage { Usage }

// A form shows the message that follows each `where`.
pub type UserName = Text
  where not it.is_blank() and it.char_count() <= 100, "Enter a name of up to 100 characters."

pub data UsageIndexes {
  name: store.Index<Text>,                   // the trade name's key
  approved_term: store.Index<(Text, Text)>,  // the keys of the name and the region
  is_approved: store.Index<Bool>,
  approved_species: store.Index<Text>,
  approved_bare_name: store.Index<Text>,
  author: store.Index<Text>,
  waiting_since: store.Index<Moment>,
}

pub UsageIndexes is store.Indexes<Text, Usage> {
  fn add_keys(edit self, _id: Text, usage: Usage) {
    // A proof only knows this much of these keys, since some are added in a loop.
    spec counts = usage.status is :approved(_)
    claim usage.entry.term() returns _
    claim every key: Text {
      @name.has(key) == (old @name.has(key) or key == usage.entry.term().name)
    }

    claim every key: (Text, Text) {
      @approved_term.has(key)
        == (old @approved_term.has(key)
          or (counts and key == (usage.entry.term().name, usage.entry.term().region)))
    }

    claim every key: Bool {
      @is_approved.has(key) == (old @is_approved.has(key) or key == counts)
    }

    claim every key: Text {
      @approved_species.has(key)
        == (old @approved_species.has(key) or (counts and usage.entry.species.has(key)))
    }

    claim every key: Text {
      @approved_bare_name.has(key)
        == (old @approved_bare_name.has(key)
          or (counts and any name in usage.entry.species { bare_name(name) == key }))
    }

    term = usage.entry.term()
    @name.add(term.name)
    if usage.status is :approved(_) { @approved_term.add((term.name, term.region)) }
    @is_approved.add(usage.status is :approved(_))
    @author.add(usage.author.user_id)
    if usage.status is :waiting { @waiting_since.add(usage.author.at) }
    if usage.status is not :approved(_) { return }
    for name in usage.entry.species {
      @approved_species.add(name)
      @approved_bare_name.add(bare_name(name))
    }
  }
}

pub data SynonymIndexes {
  is_approved: store.Index<Bool>,
  species_name: store.Index<Text>,  // both of its names
  approved_bare_name: store.Index<Text>,
  approved_species_key: store.Index<Text>,  // as a paper may give either name
  author: store.Index<Text>,
  waiting_since: store.Index<Moment>,
}

pub SynonymIndexes is store.Indexes<Text, Synonym> {
  fn add_keys(edit self, _id: Text, synonym: Synonym) {
    @is_approved.add(synonym.status is :approved(_))
    @species_name.add(synonym.entry.old_name)
    @species_name.add(synonym.entry.new_name)
    @author.add(synonym.author.user_id)
    if synonym.status is :waiting { @waiting_since.add(synonym.author.at) }
    if synonym.status is not :approved(_) { return }
    @approved_bare_name.add(bare_name(synonym.entry.old_name))
    @approved_bare_name.add(bare_name(synonym.entry.new_name))
    add_species_keys(edit @approved_species_key, synonym.entry.old_name)
    add_species_keys(edit @approved_species_key, synonym.entry.new_name)
  }
}

pub data MarkIndexes { bare_name: store.Index<Text>, species_key: store.Index<Text> }

pub MarkIndexes is store.Indexes<Text, Mark> {
  fn add_keys(edit self, species: Text, _mark: Mark) {
    @bare_name.add(bare_name(species))
    add_species_keys(edit @species_key, species)
  }
}

fn add_species_keys(edit index: store.Index<Text>, name: Text) {
  claim species_keys(name) returns _
  claim every key: Text {
    index.has(key) == (old index.has(key) or species_keys(name).has(key))
  }

  for key in species_keys(name) { index.add(key) }
}

// Everyone who is signed in may see all but the shipments.
pub type State {
  // By user id. Show these to others, and not email addresses.
  pub names: store.Table<Text, UserName> = store.Table(),
  pub usages: store.Table<Text, Usage, store.InMemory, UsageIndexes> = store.Table(),  // by id
  pub marks: store.Table<Text, Mark, store.InMemory, MarkIndexes> = store.Table(),     // by species

  // By id.
  pub synonyms: store.Table<Text, Synonym, store.InMemory, SynonymIndexes> = store.Table(),

  // The keys are a usage's or a synonym's id, which no other has, and a number that counts up from
  // 0. They have no limit, so they're kept out of the rows that each check reads.
  pub reinstatements: store.Table<(Text, Int), Reinstatement> = store.Table(),

  // Each species' history of marks, apart from the one that stands. The keys are the species and a
  // number, which counts up from 0.
  pub past_marks: store.Table<(Text, Int), MarkEntry> = store.Table(),

  // By their owner and their id.
  pub shipments: store.Table<(Text, Text), Private<Shipment>> = store.Table(),
}

pub State is store.Tables

// These two are for claims, which don't go by an index.
pub spec fn all_usages(db: State) -> [Usage] { db.usages.entries().map(((_, usage)) => usage) }

pub spec fn State.all_renamings(self) -> [Renaming] {
  opaque

  claim every it: Renaming {
    result.has(it) == any id: Text {
      @synonyms.row(id) is some(saved) and saved.status is :approved(_) and saved.entry == it
    }
  }

  @synonyms.entries().filter(((_, it)) => it.status is :approved(_)).map(((_, it)) => it.entry)
}

pub fn State.lineage(self) -> Lineage {
  claim result.follows(@all_renamings())

  renamings = approved_rows.renamings(self)
  proof order_is_ignored(renamings, @all_renamings())
  Lineage.of(renamings) else panic("`State.invariants` rules out a fork or a loop")
}

pub const database = saved_state.Database<State>.new()

// Users sign in with an email address that they've shown is theirs. Their session is in a cookie.
pub const store_options: saved_state.Options = saved_state.Options {
  members: members.Options {
    token_transport: :cookie,
    names: :confirmed_emails,
    // So that an admin who leaves can be removed by another. Any admin can then demote or disable
    // the rest, so say that in your README.
    top_role: Role.admin.rank(),
  },
}

pub State is saved_state.Stored {
  keeps_members = true
  keeps_jobs = true
  staff_role = Role.admin.rank()  // The lowest rank for an export that takes `Staff`.

  // This runs after every change, whichever mutation, job or sign-up made it. If a rule is broken,
  // nothing is saved. A table's rules are in the `guard_` function that's named for it, unless it
  // has just one.
  fn rules(before: State, after: State, edit tx: saved_state.Tx) {
    // A new table won't compile until it's listed here.
    State { names, usages: _, marks: _, synonyms: _, reinstatements: _, past_marks: _, shipments } =
      after

    only_own_name = names.all_changes(before.names, (member_id, _, _) => member_id == tx.user_id)
    tx.guard_rule(
      "only an admin can set someone else's name",
      only_own_name or tx.role >= Role.admin.rank(),
    )

    submission_rules.guard_usages(before, after, edit tx)
    submission_rules.guard_synonyms(before, after, edit tx)
    submission_rules.guard_reinstatements(before, after, edit tx)
    mark_rules.guard_marks(before, after, edit tx)
    mark_rules.guard_past_marks(before, after, edit tx)

    only_own_shipments = shipments.all_changes(before.shipments, (key, _, new_row) => {
      key.0 == tx.user_id and (new_row is none or new_row?.owner == tx.user_id)
    })

    // A function only leaves the proofs of the rules that it calls to each mutation if it has a
    // `proved require` of its own, as this does.
    kept_only_own_shipments = tx.keeps_rule("only its owner changes a shipment", only_own_shipments)
    proved require kept_only_own_shipments
  }

  // This runs after every change too, and on all the rows when a new release starts.
  fn invariants(before: State, after: State, edit checks: saved_state.Checks) {
    approves_none = after.synonyms.all_changes(before.synonyms, (_, _, new_synonym) => {
      new_synonym?.status is not some(:approved(_))
    })

    checks.guard_rule(
      "every species name leads to exactly one accepted name",
      approves_none or Lineage.of(approved_rows.renamings(after)) is not none,
    )
  }
}
