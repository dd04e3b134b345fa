// What a check has to answer, given all that's saved. checks.stet is proved against these, and none
// of them ever runs.
import ../share/papers { Mention }
import ../share/spelling { key_of }
import ./botany { Botany }
import ./matching { Finding }
import ./matching_spec { covers }
import ./state { State }
import ./usage { Term, Usage }

pub spec fn all_usages(db: State) -> [Usage] { db.usages.entries().map(((_, usage)) => usage) }

pub spec fn term_of(mention: Mention) -> Term {
  Term { name: key_of(mention.name), region: key_of(mention.region) }
}

pub spec fn may_mean(db: State, botany: Botany, mention: Mention, species: Text) -> Bool {
  covers(all_usages(db), botany, term_of(mention), species)
}

// It's what `find` makes of the whole dictionary, unless that would overflow a list (2^48 items).
pub spec fn is_full_finding(
  finding: Finding,
  db: State,
  botany: Botany,
  mentions: [Mention],
) -> Bool {
  if all_usages(db).size > Size.max_items() { return true }
  if matching.find(all_usages(db), botany, mentions.map(term_of)) returns full { finding == full }
}
