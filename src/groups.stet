// Names that are looked up by a key, which several of them may share.
pub type Groups { by_key: Map<Text, List<Text>> }

pub fn Groups.new(pairs: [(Text, Text)]) -> Groups {
  claim every key: Text {
    every name: Text { result.under(key).has(name) == pairs.has((key, name)) }
  }

  var by_key = Map<Text, List<Text>>()
  for (key, name) in pairs { by_key.get_or_insert(key, []).push(name) }
  Groups { by_key }
}

pub fn Groups.under(self, key: Str) -> List<Text> { @by_key.get(key) else [] }
