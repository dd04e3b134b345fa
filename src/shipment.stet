// A check that an auditor has saved.
import server/store
import ../share/papers { Mentions }
import ./mark { Concern }
import ./matching { Finding }

pub type Reference = Text
  where not it.is_blank() and it.char_count() <= 100, "Enter a reference of up to 100 characters."

pub type Note = Text where it.char_count() <= 2_000, "Keep the note to 2,000 characters."

pub data Details { reference: Reference, note: Note }

// An offered species that needs extra checks. It has no concern in a result that was recorded
// before those were kept.
pub data Marked { species: Text, concern: Concern? }

pub data Conclusion { finding: Finding, marked: List<Marked> }

pub Conclusion is store.Row {
  version = 2

  fn upgrade(take old: ConclusionV1) -> Conclusion {
    marked = old.marked.map(species => Marked { species, concern: none })
    Conclusion { finding: old.finding, marked }
  }
}

data ConclusionV1 { finding: Finding, marked: List<Text> }

pub ConclusionV1 is store.Row

pub fn Conclusion.marked_species(self) -> List<Text> { @marked.map(it => it.species) }

pub data Record { at: Moment, conclusion: Conclusion }

pub data Shipment {
  details: Details,
  mentions: Mentions,
  latest: Record,
  earlier: List<Record> = [],  // oldest first
}
