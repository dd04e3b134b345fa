// Which species names the approved synonyms join, and which of each species' names is accepted.
import ./groups { Groups }
import ./lineage_spec {
  has_no_fork, is_accepted, leads_to, leads_to_itself, one_accepted_name, one_step_back,
}
import ./matching
import ./matching_spec { is_alphabetical }
import ./synonym { Renaming }

pub type Lineage {
  accepted_names: Map<Text, Text>,  // by old name
  old_names: Groups,                // by accepted name
}
  claim every _, accepted in @accepted_names { not @accepted_names.has(accepted) }
  claim every accepted: Text {
    every name: Text {
      @old_names.under(accepted).has(name) == (@accepted_names.get(name) == accepted)
    }
  }

// Each name leads to the accepted name that this gives it, and to no other.
pub spec fn Lineage.follows(self, renamings: [Renaming]) -> Bool {
  every name: Text {
    every end: Text { (@accepted(name) == end) == leads_to(renamings, name, end) }
  }
}

// Returns none if a name has two replacements, or if they make a loop.
pub fn Lineage.of(renamings: [Renaming]) -> Lineage? {
  claim if result is some(lineage) { lineage.follows(renamings) }

  var replacements = Map<Text, Text>()
  for at, renaming in renamings {
    invariant are_replacements(replacements, renamings[..at])

    if replacements.has(renaming.old_name) { return none }
    replacements[renaming.old_name] = renaming.new_name
  }

  var accepted_names = Map<Text, Text>()
  for at, renaming in renamings {
    invariant every name: Text {
      accepted_names.has(name) == not is_accepted(renamings[..at], name)
    }

    invariant every name, end in accepted_names {
      leads_to(renamings, name, end) and is_accepted(renamings, end)
    }

    end = try end_of_chain(replacements, renaming.old_name, proof_only(renamings))
    accepted_names[renaming.old_name] = end
  }

  prove has_no_fork(renamings)
  prove every name: Text {
    leads_to(renamings, name, accepted_names.get(name) else name)
  } by {
    if is_accepted(renamings, name) { leads_to_itself(renamings, name) }
  }

  prove every name: Text {
    every end: Text {
      if leads_to(renamings, name, end) { end == (accepted_names.get(name) else name) }
    }
  } by {
    one_accepted_name(renamings, name, end, accepted_names.get(name) else name)
  }

  Lineage {
    old_names: Groups(accepted_names.map((name, accepted) => (accepted, name))),
    accepted_names,
  }
}

spec fn are_replacements(replacements: Map<Text, Text>, renamings: [Renaming]) -> Bool {
  (every it in renamings { replacements.get(it.old_name) == it.new_name })
    and every name, _ in replacements { not is_accepted(renamings, name) }
}

// A chain that's longer than all the replacements has a loop in it.
fn end_of_chain(
  replacements: Map<Text, Text>,
  name: Text,
  renamings: ProofOnly<List<Renaming>>,
) -> Text? {
  proved require are_replacements(replacements, renamings)
  claim if result is some(end) {
    leads_to(renamings, name, end) and is_accepted(renamings, end)
  }

  var current = copy name
  for _ in 0..=replacements.size {
    invariant every end: Text {
      if leads_to(renamings, current, end) { leads_to(renamings, name, end) }
    }

    prove every first in renamings {
      every end: Text {
        if leads_to(renamings, first.new_name, end) { leads_to(renamings, first.old_name, end) }
      }
    } by {
      one_step_back(renamings, first, end)
    }

    current = replacements.get(current) else return current
  }

  none
}

pub fn Lineage.accepted(self, name: Str) -> Text { @accepted_names.get(name) else name }

// All the names of this name's species, in alphabetical order.
pub fn Lineage.names_of(self, name: Str) -> List<Text> {
  claim is_alphabetical(result)
  claim every other: Text { result.has(other) == (@accepted(other) == @accepted(name)) }

  accepted = @accepted(name)
  old_names = @old_names.under(accepted)
  if old_names.is_empty() { [accepted] } else { matching.distinct(old_names + [accepted]) }
}

pub fn Lineage.names_of_each(self, species: [Text]) -> List<Text> {
  proved require every it in species { @accepted(it) == it }
  claim every name: Text { result.has(name) == species.has(@accepted(name)) }

  var names = List<Text>()
  for it in species { names.append(@names_of(it)) }

  names
}

// Why one more renaming can't be approved.
pub type Obstacle = already_replaced | makes_loop

pub fn Lineage.obstacle_to(self, renaming: Renaming) -> Obstacle? {
  if @accepted(renaming.old_name) != renaming.old_name { return :already_replaced }
  if @accepted(renaming.new_name) == renaming.old_name { :makes_loop } else { none }
}
