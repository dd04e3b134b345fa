// What a check needs to know of species' names: which a paper may give, and which are one species.
import ../share/spelling { key_of }
import ./groups { Groups }
import ./lineage { Lineage }

// It's worked out once for a request, however many checks that has.
pub data Botany { known_names: Groups, lineage: Lineage }

pub fn Botany.new(known_names: [Text], take lineage: Lineage) -> Botany {
  claim identical(result.lineage, lineage)
  claim every key: Text {
    every name: Text {
      result.matches(key).has(name) == (known_names.has(name) and has_key(name, key))
    }
  }

  keyed = known_names.flat_map(name => keys_of(name).map(key => (key, name)))
  Botany { known_names: Groups(keyed), lineage }
}

// With `returns`, no claim has to suppose that keys can be worked out for every name.
pub spec fn has_key(name: Text, key: Text) -> Bool {
  not key.is_empty() and keys_of(name) returns _ and keys_of(name).has(key)
}

// The same, without its genus.
pub spec fn has_species_key(name: Text, key: Text) -> Bool {
  not key.is_empty() and species_keys(name) returns _ and species_keys(name).has(key)
}

// The known species names that a paper's name may stand for, given its key.
pub fn Botany.matches(self, key: Str) -> List<Text> {
  if key.is_empty() { [] } else { @known_names.under(key) }
}

fn keys_of(name: Str) -> List<Text> { genus_keys(name) + species_keys(name) }

// A hybrid's cross doesn't count, but an x that's typed for it does.
pub fn species_keys(name: Str) -> List<Text> {
  claim result.has(key_of(name))

  var keys: List<Text> = [key_of(name)]
  if name.contains("×") { keys.push(key_of(name.replace("×", "x"))) }
  keys
}

pub fn genus_keys(name: Str) -> List<Text> {
  genus = key_of(name.cut(' ').0)
  ["{genus}sp", "{genus}spp"]
}
