// What a check needs to know of species' names: which a paper may give, and which are one species.
import ../share/spelling { key_of }
import ./groups { Groups }
import ./lineage { Lineage }

// It's worked out once for a request, however many checks that has.
pub data Botany { known_names: Groups, lineage: Lineage }

pub fn Botany.new(known_names: [Text], take lineage: Lineage) -> Botany {
  keyed =
    known_names.flat_map(name => (species_keys(name) + genus_keys(name)).map(key => (key, name)))
  Botany { known_names: Groups(keyed), lineage }
}

// The known species names that a paper's name may stand for, given its key.
pub fn Botany.matches(self, key: Str) -> List<Text> {
  if key.is_empty() { [] } else { @known_names.under(key) }
}

// A hybrid's cross doesn't count, but an x that's typed for it does.
fn species_keys(name: Str) -> List<Text> {
  if name.contains("×") { [key_of(name), key_of(name.replace("×", "x"))] } else { [key_of(name)] }
}

pub fn genus_keys(name: Str) -> List<Text> {
  genus = key_of(name.cut(' ').0)
  ["{genus}sp", "{genus}spp"]
}
