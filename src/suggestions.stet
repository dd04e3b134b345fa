// What the fields offer as someone types, so that everyone keeps to the dictionary's spellings.
import server/backend { User }
import ../share/spelling { has_every_word, is_near, key_of, search_words }
import ./approved_rows
import ./dictionary { one_spelling_each }
import ./species_names
import ./state { State }

const max_suggestions = 8

export query names(_user: User, db: State, typed: Text) -> List<Text> {
  best_names(approved_rows.entries(db).map(entry => entry.name), typed)
}

// A paper may give a trade name or a botanical one.
export query paper_names(_user: User, db: State, typed: Text) -> List<Text> {
  trade_names = best_names(approved_rows.entries(db).map(entry => entry.name), typed)
  keys = trade_names.map(key_of)
  best_of(trade_names + best_species(db, typed).filter(name => not keys.has(key_of(name))), typed)
}

// These aren't ranked by whether the name is known there. An auditor has to give the region that's
// on the paper, and not the one that makes it fit.
export query regions(_user: User, db: State, typed: Text) -> List<Text> {
  best_names(approved_rows.entries(db).map(entry => entry.region), typed)
}

export query species(_user: User, db: State, typed: Text) -> List<Text> { best_species(db, typed) }

fn best_species(db: State, typed: Str) -> List<Text> {
  words = search_words(typed)
  known = species_names.all_known(db).sorted()
  best_of(known.filter(name => has_every_word(words, species: [name])), typed)
}

fn best_names(known: [Text], typed: Str) -> List<Text> {
  words = search_words(typed)
  best_of(one_spelling_each(known).filter(name => has_every_word(words, names: [name])), typed)
}

// Those that begin with what was typed come first.
fn best_of(take found: List<Text>, typed: Str) -> List<Text> {
  search = key_of(typed)
  found.sort_by(name => not key_of(name).starts_with(search))
  found.truncate(max_suggestions)
  found
}

// The approved names that this one could be a misspelling of.
pub fn near_names(db: State, name: Str) -> List<Text> {
  key = key_of(name)
  var found = one_spelling_each(approved_rows.entries(db).map(entry => entry.name))
  found.retain(known => is_near(key_of(known), key))
  found.truncate(max_suggestions)
  found
}

// All the known species names that this one could be a misspelling of.
pub fn near_species(db: State, name: Str) -> List<Text> {
  key = key_of(name)
  species_names.all_known(db).filter(known => is_near(key_of(known), key)).sorted()
}
