// Keeps a hyphen or a cross from making one species into two.
import ../share/spelling { bare_name }
import ./species_names { known_spellings, knows }
import ./species_names_spec { are_alike, is_known }
import ./state { State }
import ./synonym { Renaming }

pub spec fn is_second_spelling(db: State, name: Text) -> Bool {
  not is_known(db, name) and any other: Text { is_known(db, other) and are_alike(name, other) }
}

// It has no second spelling, and doesn't bring in two spellings of a new name.
pub spec fn may_list(db: State, species: [Text]) -> Bool {
  every name in species {
    not is_second_spelling(db, name) and every other in species {
      name == other or not are_alike(name, other) or is_known(db, name)
    }
  }
}

// It has no second spelling, unless its other name is the known one.
pub spec fn may_join(db: State, it: Renaming) -> Bool {
  (are_alike(it.old_name, it.new_name) and (is_known(db, it.old_name) or is_known(db, it.new_name)))
    or (not is_second_spelling(db, it.old_name) and not is_second_spelling(db, it.new_name))
}

// Each of these three returns why it's refused, or none if it isn't.
pub fn refusal_of_name(db: State, name: Text) -> Text? {
  claim (result is not none) == is_second_spelling(db, name)

  if knows(db, name) { return none }
  known = known_spellings(db, name)
  prove if not known.is_empty() { known.has(known[0]) }
  if known.is_empty() { none } else { "The dictionary spells {name} as {known.join(" or ")}." }
}

pub fn refusal_of_usage(db: State, species: [Text]) -> Text? {
  claim (result is none) == may_list(db, species)

  var new_names = Map<Text, Text>()  // by bare name
  for at, name in species {
    invariant every it in species[..at] {
      is_known(db, it) or (not is_second_spelling(db, it) and new_names.get(bare_name(it)) == it)
    }

    invariant every bare, it in new_names { species.has(it) and bare_name(it) == bare }

    if knows(db, name) { continue }
    if refusal_of_name(db, name) is some(reason) { return reason }
    if new_names.get(bare_name(name)) is some(other) and other != name {
      return "{other} and {name} are two spellings of one name."
    }

    new_names[bare_name(name)] = name
  }

  none
}

// The refusal comes with the field that it's about.
pub fn refusal_of_synonym(db: State, it: Renaming) -> (Text, Text)? {
  claim (result is none) == may_join(db, it)

  is_correction = bare_name(it.old_name) == bare_name(it.new_name)
  if is_correction and (knows(db, it.old_name) or knows(db, it.new_name)) { return none }
  if refusal_of_name(db, it.old_name) is some(reason) { return (reason, "old_name") }
  (try refusal_of_name(db, it.new_name), "new_name")
}
