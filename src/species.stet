// Browsing the dictionary by species.
import fields
import extra/data_table { Query, ServerPage }
import server/backend { User }
import ../share/spelling { has_every_word, search_words }
import ./approved_rows
import ./dictionary { Sense }
import ./mark { Concern }
import ./marks { ShownEntry, ShownMark }
import ./showing { Shown, ShownSynonym }
import ./species_names { read_species }
import ./state { State }
import ./table_queries { checked_values, first_order }

// `name` is the one that the mark is on.
pub data ListedMark { key name: Text, concern: Concern }

pub data SpeciesRow {
  name: Text,
  old_names: List<Text>,
  trade_names: List<Text>,
  marks: List<ListedMark>,
}

pub SpeciesRow is fields.Fields

// Every species that has a known name, in the alphabetical order of their accepted names.
fn all_rows(db: State) -> List<SpeciesRow> {
  lineage = db.lineage()
  var sold_as = Map.of(species_names.all_known(db), name => (lineage.accepted(name), List<Text>()))
  for entry in approved_rows.entries(db) {
    for name in entry.species { sold_as[lineage.accepted(name)].push(entry.name) }
  }

  sold_as.keys().sorted().map(species => {
    names = lineage.names_of(species)
    SpeciesRow {
      name: species,
      old_names: names.filter(name => name != species),
      trade_names: dictionary.one_spelling_each(sold_as[species]),
      marks: names.filter_map(name => db.marks.get(name)
        .map(mark => ListedMark { name, concern: mark.caution.concern })),
    }
  })
}

export query list(_user: User, db: State, query: Query) -> ServerPage<SpeciesRow> {
  words = search_words(query.search)
  chosen = Set.of(checked_values(query, "concern"))
  var found = all_rows(db)
  found.retain(row => chosen.is_empty() or row.marks.any(mark => chosen.has(mark.concern.name)))
  found.retain(
    row => has_every_word(words, names: row.trade_names, species: row.old_names + [row.name])
  )
  if first_order(query, "name").is_descending { found.reverse() }
  query.page_of(found)
}

// Each of a species' names has a page.
pub data SpeciesPage {
  name: Text,
  accepted_name: Text,
  other_names: List<Text>,
  mark: ShownMark?,
  other_marks: List<ShownMark>,  // on the other names
  history: List<ShownEntry>,
  senses: List<Sense>,
  synonyms: List<ShownSynonym>,  // with this name on either side, and any status
}

export query page(user: User, db: State, species: Text) -> SpeciesPage {
  claim if succeeds { result.history == marks.history_of(db, result.name) }

  (name, lineage) = (read_species(species), db.lineage())
  accepted_name = lineage.accepted(name)
  other_names = lineage.names_of(name).filter(other => other != name)
  senses = dictionary.senses_of(approved_rows.entries(db))
  synonyms = db.synonyms.all_with_key(it => it.species_name, name).to_list()
  SpeciesPage {
    name,
    accepted_name,
    other_names,
    mark: marks.mark_of(db, lineage, name),
    other_marks: marks.marks_of(db, lineage, other_names),
    history: marks.history_of(db, name),
    senses: senses.filter(sense => sense.species.any(it => lineage.accepted(it) == accepted_name)),
    synonyms: synonyms.map(((id, saved)) => Shown(db, user, id, saved)),
  }
}
