// Reading a name on a paper as a botanical one.
import ../share/spelling { key_of }

// It's worked out once for a request, however many checks that has.
pub data Botany { names_by_key: Map<Text, List<Text>> }

pub fn Botany.new(known_names: [Text]) -> Botany {
  var names_by_key = Map<Text, List<Text>>()
  for name in known_names {
    for key in species_keys(name) + genus_keys(name) {
      names_by_key.get_or_insert(key, []).push(name)
    }
  }

  Botany { names_by_key }
}

// The known species names that a paper's name may stand for, given its key.
pub fn Botany.matches(self, key: Str) -> List<Text> {
  if not key.is_empty() and @names_by_key.get(key) is some(names) { names } else { [] }
}

// A hybrid's cross doesn't count, but an x that's typed for it does.
fn species_keys(name: Str) -> List<Text> {
  if name.contains("×") { [key_of(name), key_of(name.replace("×", "x"))] } else { [key_of(name)] }
}

pub fn genus_keys(name: Str) -> List<Text> {
  genus = key_of(name.cut(' ').0)
  ["{genus}sp", "{genus}spp"]
}
