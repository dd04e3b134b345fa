// Keeps the first of each, in their order. If most come many times, that's quicker than a sort.
pub fn once_each(texts: [Text]) -> List<Text> {
  claim every text: Text { result.has(text) == texts.has(text) }

  var found = List<Text>()
  for text in Set.of(texts) { found.push(text) }
  found
}
