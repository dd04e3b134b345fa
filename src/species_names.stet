// Reading a species name, and finding those that the dictionary knows. A name is known while it's
// in an approved usage or an approved synonym, or is marked.
import calls
import ../share/lists { once_each }
import ../share/spelling { bare_name }
import ./approved_rows
import ./matching
import ./species_names_spec { are_alike, is_known }
import ./state { State }
import ./synonym { Renaming }
import ./usage { Usage }

pub fn read_species(typed: Str, field: Str = "species") -> Text {
  advice = "Give a genus and an epithet, as in Khaya ivorensis."
  spelling.species_name(typed)
    else fail calls.invalid("“{typed.first_bytes(100)}” isn't one species. {advice}", field: field)
}

// This reads the whole dictionary. To ask about a few names, use the two below, which don't.
pub fn all_known(db: State) -> List<Text> {
  claim every name: Text { result.has(name) == is_known(db, name) }

  once_each(names_in(approved_rows.usages(db), approved_rows.renamings(db), db.marks.all().keys()))
}

pub fn knows(db: State, name: Text) -> Bool {
  claim result == is_known(db, name)

  // Many usages may list it, and the first test reads none of them.
  db.usages.count_by(it => it.approved_species, name) > 0 or known_spellings(db, name).has(name)
}

// The name itself is among them, if it's known.
pub fn known_spellings(db: State, name: Text) -> List<Text> {
  claim every other: Text {
    result.has(other) == (is_known(db, other) and are_alike(name, other))
  }

  bare = bare_name(name)
  names = names_in(
    approved_rows.usages_with_bare_name(db, bare),
    approved_rows.renamings_with_bare_name(db, bare),
    db.marks.all_with_key(it => it.bare_name, bare).keys(),
  )

  matching.distinct(names.filter(other => bare_name(other) == bare))
}

// The names that these rows make known.
fn names_in(usages: [Usage], renamings: [Renaming], marked: [Text]) -> List<Text> {
  claim every name: Text {
    result.has(name)
      == ((any usage in usages { usage.entry.species.has(name) })
        or (any it in renamings { it.old_name == name or it.new_name == name })
        or marked.has(name))
  }

  used = usages.flat_map(usage => usage.entry.species)
  used + renamings.map(it => it.old_name) + renamings.map(it => it.new_name) + marked
}
