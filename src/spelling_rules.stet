// The rule against second spellings, which guards each of the three tables that make a name known.
// Old rows may have two spellings of a name, so it can't be an invariant.
import ../share/spelling { bare_name }
import ./second_spellings
import ./species_names
import ./species_names_spec { are_alike, is_known }
import ./state { State }
import ./synonym { Renaming }

pub const rule: Literal =
  "a second spelling only becomes known by a synonym that joins it to the first"

pub fn holds_of_usages(before: State, after: State) -> Bool {
  after.usages.all_changes(before.usages, (_, _, new_usage) => {
    usage = new_usage else return true
    usage.status is not :approved(_)
      or usage.entry.species.all(name => is_known_or_alone(before, after, name))
  })
}

pub fn holds_of_synonyms(before: State, after: State) -> Bool {
  after.synonyms.all_changes(before.synonyms, (_, _, new_synonym) => {
    synonym = new_synonym else return true
    Renaming { old_name, new_name, .. } = synonym.entry
    synonym.status is not :approved(_)
      or joins_spellings(before, old_name, new_name)
      or (is_known_or_alone(before, after, old_name) and is_known_or_alone(before, after, new_name))
  })
}

pub fn holds_of_marks(before: State, after: State) -> Bool {
  after.marks.all_changes(before.marks, (name, _, new_mark) => {
    new_mark is none or is_known_or_alone(before, after, name)
  })
}

// Whether the name was known already, or is now the only spelling of itself that is.
fn is_known_or_alone(before: State, after: State, name: Text) -> Bool {
  claim result
    == (is_known(before, name) or every other: Text {
      if is_known(after, other) and are_alike(name, other) { other == name }
    })

  species_names.knows(before, name)
    or species_names.known_spellings(after, name).all(it => it == name)
}

// Whether these are two spellings of one name. If it had a known spelling, that must be one of
// them.
fn joins_spellings(before: State, one: Text, other: Text) -> Bool {
  claim result
    == (bare_name(one) == bare_name(other)
      and (is_known(before, one)
        or is_known(before, other)
        or not second_spellings.is_second_spelling(before, one)))

  known = species_names.known_spellings(before, one)
  prove if not known.is_empty() { known.has(known[0]) }
  bare_name(one) == bare_name(other) and (known.is_empty() or known.has(one) or known.has(other))
}
