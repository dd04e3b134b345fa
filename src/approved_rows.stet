// Fetches approved usages and synonyms by an index, and proves that none is missed. Anyone can pile
// up rows that aren't approved, and those mustn't add to the work of a request. In each list, the
// oldest comes first.
import server/store
import ../share/spelling { bare_name }
import ./botany { has_species_key }
import ./lineage_spec { are_the_same }
import ./matching_spec { is_about }
import ./state { State, SynonymIndexes, all_usages }
import ./synonym { Renaming }
import ./usage { Entry, Term, Usage }

inline fn rows_with_key<V: Copy + Owned + Equal, By: store.Indexes<Text, V>, I: store.SavedKey>(
  rows: store.Table<Text, V, store.InMemory, By>,
  index: pure fn(By) -> store.Index<I>,
  key: I,
) -> List<V> {
  spec indexed = rows.rows_with(index, key)
  claim every (id, row) in rows.entries() {
    if indexed.has(id) { result.has(row) }
  }

  claim every found in result {
    any (id, row) in rows.entries() { indexed.has(id) and row == found }
  }

  rows.all_with_key(index, key).values()
}

// ## Usages

pub fn usages(db: State) -> List<Usage> {
  claim every usage in all_usages(db) {
    if usage.status is :approved(_) { result.has(usage) }
  }

  claim every usage in result { all_usages(db).has(usage) and usage.status is :approved(_) }

  rows_with_key(db.usages, it => it.is_approved, true)
}

// For browsing and suggestions. It's quicker than `usages`, since it copies only their words.
pub fn entries(db: State) -> List<Entry> {
  db.usages.all_with_key(it => it.is_approved, true).map(row => row.read(usage => copy usage.entry))
}

pub fn usages_of_term(db: State, term: Term) -> List<Usage> {
  claim every usage in all_usages(db) {
    if counts_for(usage, term) { result.has(usage) }
  }

  claim every usage in result { all_usages(db).has(usage) and counts_for(usage, term) }

  rows_with_key(db.usages, it => it.approved_term, (term.name, term.region))
}

pub spec fn counts_for(usage: Usage, term: Term) -> Bool {
  usage.status is :approved(_) and is_about(usage, term)
}

pub fn usages_with_bare_name(db: State, bare: Text) -> List<Usage> {
  claim every usage in all_usages(db) {
    every name in usage.entry.species {
      if usage.status is :approved(_) and bare_name(name) == bare { result.has(usage) }
    }
  }

  claim every usage in result { all_usages(db).has(usage) and usage.status is :approved(_) }

  rows_with_key(db.usages, it => it.approved_bare_name, bare)
}

// ## Synonyms

inline fn renamings_with_key<I: store.SavedKey>(
  db: State,
  index: pure fn(SynonymIndexes) -> store.Index<I>,
  key: I,
) -> List<Renaming> {
  spec indexed = db.synonyms.rows_with(index, key)
  claim every it: Renaming {
    result.has(it) == any id: Text { indexed.has(id) and db.synonyms.row(id)?.entry == it }
  }

  rows_with_key(db.synonyms, index, key).map(it => it.entry)
}

pub fn renamings(db: State) -> List<Renaming> {
  claim are_the_same(result, db.all_renamings())

  found = renamings_with_key(db, it => it.is_approved, true)
  spec indexed = db.synonyms.rows_with(it => it.is_approved, true)
  prove every (id, it) in db.synonyms.entries() { indexed.has(id) == (it.status is :approved(_)) }

  found
}

pub fn renamings_with_bare_name(db: State, bare: Text) -> List<Renaming> {
  claim every it in db.all_renamings() {
    if bare_name(it.old_name) == bare or bare_name(it.new_name) == bare { result.has(it) }
  }

  claim every it in result { db.all_renamings().has(it) }

  renamings_with_key(db, it => it.approved_bare_name, bare)
}

pub fn renamings_with_species_key(db: State, key: Text) -> List<Renaming> {
  claim every it in db.all_renamings() {
    if has_species_key(it.old_name, key) or has_species_key(it.new_name, key) { result.has(it) }
  }

  found = renamings_with_key(db, it => it.approved_species_key, key)
  spec indexed = db.synonyms.rows_with(it => it.approved_species_key, key)
  prove every (id, it) in db.synonyms.entries() {
    if it.status is :approved(_)
        and (has_species_key(it.entry.old_name, key) or has_species_key(it.entry.new_name, key)) {
      indexed.has(id)
    }
  }

  found
}
