// What a check has to answer, given all that's saved. checks.stet and shipments.stet are proved
// against this, which never runs.
import ../share/papers { Mention }
import ../share/spelling { key_of }
import ./matching { Finding }
import ./state { State }
import ./usage { Term, Usage }

pub fn all_usages(db: State) -> List<Usage> { db.usages.all().values() }

pub fn term_of(mention: Mention) -> Term {
  Term { name: key_of(mention.name), region: key_of(mention.region) }
}

// The finding from the whole dictionary, with no index to leave a usage out.
pub fn full_finding(db: State, mentions: [Mention]) -> Finding {
  matching.find(all_usages(db), mentions.map(term_of))
}

pub fn full_meaning(db: State, mention: Mention) -> List<Text> {
  matching.meaning(all_usages(db), term_of(mention))
}
