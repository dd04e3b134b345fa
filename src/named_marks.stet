// Which marked species a paper names outright. A usage may read that name as other species, but it
// can't hide their marks.
import ../share/papers { Mention }
import ../share/spelling { key_of }
import ./approved_rows
import ./botany { has_species_key, species_keys }
import ./checks
import ./checks_spec { is_name_of, names_marked }
import ./lineage { Lineage }
import ./lineage_spec { ends_of_a_chain }
import ./matching
import ./state { State }

// By their accepted names.
pub fn species_named(db: State, lineage: Lineage, mention: Mention) -> List<Text> {
  proved require lineage.follows(db.all_renamings())
  claim every species: Text { result.has(species) == names_marked(db, mention, species) }
  claim every species in result { lineage.accepted(species) == species }

  key = key_of(mention.name)
  if key.is_empty() { return [] }

  // Any name of a marked species is marked itself, or else is in a synonym.
  given = marked_under(db, key) + renamed_under(db, key)
  prove every name: Text {
    every marked: Text {
      if has_species_key(name, key)
          and db.marks.has(marked)
          and lineage.accepted(name) == lineage.accepted(marked) {
        given.has(name)
      }
    }
  } by {
    ends_of_a_chain(db.all_renamings(), name, lineage.accepted(name))
    ends_of_a_chain(db.all_renamings(), marked, lineage.accepted(marked))
  }

  named = matching.distinct(given.map(name => lineage.accepted(name)))
  prove every species in named { lineage.accepted(species) == species }
  prove every species in named {
    any name: Text { has_species_key(name, key) and is_name_of(db, name, species) }
  }

  prove every species: Text {
    if names_marked(db, mention, species) { named.has(species) }
  }

  named.filter(species => is_marked(db, lineage, species))
}

fn is_marked(db: State, lineage: Lineage, species: Text) -> Bool {
  claim result == any name: Text {
    db.marks.has(name) and lineage.accepted(name) == lineage.accepted(species)
  }

  lineage.names_of(species).any(name => db.marks.has(name))
}

fn marked_under(db: State, key: Text) -> List<Text> {
  proved require not key.is_empty()
  claim every name: Text {
    result.has(name) == (db.marks.has(name) and has_species_key(name, key))
  }

  db.marks.all_with_key(it => it.species_key, key).keys()
}

fn renamed_under(db: State, key: Text) -> List<Text> {
  proved require not key.is_empty()
  claim every name in result { has_species_key(name, key) }
  claim every it in db.all_renamings() {
    (result.has(it.old_name) or not has_species_key(it.old_name, key))
      and (result.has(it.new_name) or not has_species_key(it.new_name, key))
  }

  renamings = approved_rows.renamings_with_species_key(db, key)
  names = renamings.map(it => it.old_name) + renamings.map(it => it.new_name)
  prove every it in renamings { names.has(it.old_name) and names.has(it.new_name) }
  names.filter(name => species_keys(name).has(key))
}

// A check shows those marks, whatever the usages say, and whatever else is on the papers.
pub proof fn named_marks_are_shown(
  db: State,
  mentions: [Mention],
  at: Int,
  given: Text,
  marked: Text,
  species: Text,
) {
  require 0 <= at < mentions.size and key_of(mentions[at].name) == key_of(given)
  require not key_of(given).is_empty() and species_keys(given) returns _
  require is_name_of(db, given, species)
    and is_name_of(db, marked, species)
    and db.marks.has(marked)
  require checks.report_on(db, mentions) returns _

  spec report = checks.report_on(db, mentions)
  claim any shown in report.marks { shown.species == marked }

  prove has_species_key(given, key_of(mentions[at].name))
  prove names_marked(db, mentions[at], species)
  prove report.readings[at].named_marked.has(species)
}
