// Browsing the dictionary by species.
import fields
import extra/data_table { Query, ServerPage }
import server/backend { User }
import ../share/spelling { has_every_word, search_words }
import ./dictionary { Sense }
import ./mark { Concern }
import ./marks { ShownEntry, ShownMark }
import ./state { State }
import ./table_queries { checked_values, first_order }
import ./usages { read_species }

pub data SpeciesRow { name: Text, trade_names: List<Text>, concern: Concern? }

pub SpeciesRow is fields.Fields

// Every species that's marked or is in an approved usage, in alphabetical order.
fn all_rows(db: State) -> List<SpeciesRow> {
  var sold_as = Map.of(db.marks.all().keys(), name => (name, List<Text>()))
  for entry in dictionary.approved_entries(db) {
    for name in entry.species { sold_as.get_or_insert(name, []).push(entry.name) }
  }

  sold_as.keys().sorted().map(name => SpeciesRow {
    name,
    trade_names: dictionary.one_spelling_each(sold_as[name]),
    concern: db.marks.get(name).map(mark => mark.caution.concern),
  })
}

export query list(_user: User, db: State, query: Query) -> ServerPage<SpeciesRow> {
  words = search_words(query.search)
  chosen = Set.of(checked_values(query, "concern"))
  var found = all_rows(db)
  found.retain(
    row => chosen.is_empty() or (row.concern is some(concern) and chosen.has(concern.name))
  )
  found.retain(row => has_every_word(words, names: row.trade_names, species: [row.name]))
  if first_order(query, "name").is_descending { found.reverse() }
  query.page_of(found)
}

pub data SpeciesPage {
  name: Text,
  mark: ShownMark?,
  history: List<ShownEntry>,
  senses: List<Sense>,
}

export query page(_user: User, db: State, species: Text) -> SpeciesPage {
  claim if succeeds { result.history == marks.history_of(db, result.name) }

  name = read_species(species)
  senses = dictionary.senses_of(dictionary.approved_entries(db))
  SpeciesPage {
    name,
    mark: marks.mark_of(db, db.lineage(), name),
    history: marks.history_of(db, name),
    senses: senses.filter(sense => sense.species.has(name)),
  }
}
