// Browsing the dictionary by trade name.
import fields
import extra/data_table { Query, ServerPage }
import server/backend { User }
import ../share/spelling { has_every_word, key_of, search_words }
import ./approved_rows
import ./matching
import ./showing { Shown, ShownUsage }
import ./state { State }
import ./table_queries { checked_values, first_order }
import ./usage { Entry, Term }

// What one name means in one region, from all its approved usages.
pub data Sense { name: Text, region: Text, species: List<Text>, source_count: Int }

pub Sense is fields.Fields

// A sense is spelled as its first entry is.
pub fn senses_of(entries: [Entry]) -> List<Sense> {
  var senses = Map<Term, Sense>()
  for entry in entries {
    blank = Sense { name: entry.name, region: entry.region, species: [], source_count: 0 }
    edit sense = senses.get_or_insert(entry.term(), blank)
    sense.species = matching.distinct(sense.species + entry.species)
    sense.source_count += 1
  }

  senses.keys().sorted_by(term => (term.name[..], term.region[..])).map(term => senses[term])
}

// Keeps the first spelling of each name, and puts them in alphabetical order.
pub fn one_spelling_each(names: [Text]) -> List<Text> {
  claim every name in result { names.has(name) }

  var by_key = Map<Text, Text>()
  for name in Set.of(names) {
    invariant every _, kept in by_key { names.has(kept) }

    _ = by_key.get_or_insert(key_of(name), name)
  }

  by_key.keys().sorted().map(key => by_key[key])
}

export query regions(_user: User, db: State) -> List<Text> {
  one_spelling_each(approved_rows.entries(db).map(entry => entry.region))
}

export query list(_user: User, db: State, query: Query) -> ServerPage<Sense> {
  words = search_words(query.search)
  chosen = Set.of(checked_values(query, "region").map(key_of))
  var found = senses_of(approved_rows.entries(db))
  found.retain(sense => chosen.is_empty() or chosen.has(key_of(sense.region)))
  found.retain(
    sense => has_every_word(words, names: [sense.name, sense.region], species: sense.species)
  )

  order = first_order(query, "name")
  match order.field {
    "region" => found.sort_by(sense => key_of(sense.region))
    "sources" => found.sort_by(sense => sense.source_count)
    else => {}
  }

  if order.is_descending { found.reverse() }
  query.page_of(found)
}

pub data NamePage { senses: List<Sense>, usages: List<ShownUsage> }

export query name_page(user: User, db: State, name: Text) -> NamePage {
  named = db.usages.all_with_key(it => it.name, key_of(name)).to_list()
  usages = named.map(((id, usage)) => Shown(db, user, id, usage))
  approved = usages.filter(usage => usage.status is :approved(_))
  NamePage {
    senses: senses_of(approved.map(usage => usage.entry)),
    usages: usages.sorted_by(usage => key_of(usage.entry.region)),
  }
}
