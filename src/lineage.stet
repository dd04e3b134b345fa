// Which species names the approved synonyms join, and which of each species' names is accepted.
import ./groups { Groups }
import ./matching
import ./synonym { Renaming }

pub type Lineage {
  accepted_names: Map<Text, Text>,  // by old name
  old_names: Groups,                // by accepted name
}

// Returns none if a name has two replacements, or if they make a loop.
pub fn Lineage.of(renamings: [Renaming]) -> Lineage? {
  var replacements = Map<Text, Text>()
  for renaming in renamings {
    if replacements.has(renaming.old_name) { return none }
    replacements[renaming.old_name] = renaming.new_name
  }

  var accepted_names = Map<Text, Text>()
  for renaming in renamings {
    accepted_names[renaming.old_name] = try end_of_chain(replacements, renaming.old_name)
  }

  Lineage {
    old_names: Groups(accepted_names.map((name, accepted) => (accepted, name))),
    accepted_names,
  }
}

// A chain that's longer than all the replacements has a loop in it.
fn end_of_chain(replacements: Map<Text, Text>, name: Str) -> Text? {
  var current: Text = name
  for _ in 0..=replacements.size { current = replacements.get(current) else return current }

  none
}

pub fn Lineage.accepted(self, name: Str) -> Text { @accepted_names.get(name) else name }

// All the names of this name's species, in alphabetical order.
pub fn Lineage.names_of(self, name: Str) -> List<Text> {
  accepted = @accepted(name)
  old_names = @old_names.under(accepted)
  if old_names.is_empty() { [accepted] } else { matching.distinct(old_names + [accepted]) }
}

// Why one more renaming can't be approved.
pub type Obstacle = already_replaced | makes_loop

pub fn Lineage.obstacle_to(self, renaming: Renaming) -> Obstacle? {
  if @accepted_names.has(renaming.old_name) { return :already_replaced }
  if @accepted(renaming.new_name) == renaming.old_name { :makes_loop } else { none }
}
