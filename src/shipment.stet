// A check that an auditor has saved.
import ../share/papers { Mentions }
import ./matching { Finding }

pub type Reference = Text
  where not it.is_blank() and it.char_count() <= 100, "Enter a reference of up to 100 characters."

pub type Note = Text where it.char_count() <= 2_000, "Keep the note to 2,000 characters."

pub data Details { reference: Reference, note: Note }

// `marked` has the offered species that need extra checks.
pub data Conclusion { finding: Finding, marked: List<Text> }

pub data Record { at: Moment, conclusion: Conclusion }

pub data Shipment {
  details: Details,
  mentions: Mentions,
  latest: Record,
  earlier: List<Record> = [],  // oldest first
}
