// A check that an auditor has saved.
import server/store
import ../share/papers { Mentions }
import ./mark { Concern }
import ./matching { Finding }

pub type Reference = Text
  where not it.is_blank() and it.char_count() <= 100, "Enter a reference of up to 100 characters."

pub type Note = Text where it.char_count() <= 2_000, "Keep the note to 2,000 characters."

pub data Details { reference: Reference, note: Note }

// One of an offered species' marks.
pub data Marked {
  species: Text,
  concern: Concern?,       // none in a result that was recorded before those were kept
  old_name: Text? = none,  // if the mark isn't on the accepted name
}

// The name that the mark is on.
pub fn Marked.name(self) -> Text { @old_name else @species }

pub data Conclusion { finding: Finding, marked: List<Marked> }

pub Conclusion is store.Row {
  version = 2

  fn upgrade(take old: ConclusionV1) -> Conclusion {
    marked = old.marked.map(species => Marked { species, concern: none })
    Conclusion { finding: old.finding, marked }
  }
}

data ConclusionV1 { finding: Finding, marked: List<Text> }

pub ConclusionV1 is store.Row

// Each mark's species, and the name that it's on.
pub fn Conclusion.marked_pairs(self) -> List<(Text, Text)> {
  claim result.size == @marked.size
  claim every at, it in @marked { result[at] == (it.species, it.old_name else it.species) }

  @marked.map(it => (it.species, it.name()))
}

// Results are compared by `==`, so one mustn't be able to say the same thing in two ways.
pub spec fn Conclusion.is_in_order(self) -> Bool {
  @finding.is_in_order() and @marked_pairs().strictly_sorted(is_earlier_pair)
}

// By the species, and then by the name that the mark is on.
pub spec fn is_earlier_pair(one: (Text, Text), other: (Text, Text)) -> Bool {
  one.0 < other.0 or (one.0 == other.0 and one.1 < other.1)
}

pub spec fn is_earlier_mark(one: Marked, other: Marked) -> Bool {
  is_earlier_pair((one.species, one.name()), (other.species, other.name()))
}

pub data Record { at: Moment, conclusion: Conclusion }

pub data Shipment {
  details: Details,
  mentions: Mentions,
  latest: Record,
  earlier: List<Record> = [],  // oldest first
}
