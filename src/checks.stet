// Checking a shipment's papers against the dictionary.
import server/backend { User }
import ../share/papers { Mention, Mentions }
import ./dictionary
import ./marks { mark_of, ShownMark }
import ./matching { Finding }
import ./showing { ShownUsage }
import ./state { State }
import ./suggestions
import ./usage { Term, Usage }

// What the dictionary says about one of the names.
pub data Reading {
  mention: Mention,
  species: List<Text>,
  evidence: List<ShownUsage>,  // the approved usages
  waiting_count: Int,
  known_regions: List<Text>,
  near_names: List<Text>,  // if it's known nowhere
}

// `marks` covers every species behind any of the names, even one that the others rule out.
pub data Report { finding: Finding, readings: List<Reading>, marks: List<ShownMark> }

export query run(user: User, db: State, mentions: Mentions) -> Report {
  report_on(db, user, mentions)
}

pub fn report_on(db: State, user: User, mentions: [Mention]) -> Report {
  readings = mentions.map(mention => reading_of(db, user, mention))
  named_species = matching.distinct(readings.flat_map(reading => reading.species))
  Report {
    finding: finding_for(db, mentions),
    readings,
    marks: named_species.filter_map(species => mark_of(db, species)),
  }
}

pub fn finding_for(db: State, mentions: [Mention]) -> Finding {
  terms = mentions.map(mention => Term(mention.name, mention.region))
  usages = terms.flat_map(term => db.usages.all_with_key(it => it.name, term.name).values())
  matching.find(usages, terms)
}

fn reading_of(db: State, user: User, mention: Mention) -> Reading {
  term = Term(mention.name, mention.region)
  named = db.usages.all_with_key(it => it.name, term.name).to_list()
  usages = named.map(((_, usage)) => usage)
  in_region = named
    .filter(((_, usage)) => usage.entry.term() == term)
    .map(((id, usage)) => ShownUsage(db, user, id, usage))
  regions = usages.filter(usage => usage.status is :approved(_)).map(usage => usage.entry.region)
  Reading {
    mention,
    species: matching.meaning(usages, term),
    evidence: in_region.filter(usage => usage.status is :approved(_)),
    waiting_count: in_region.count(usage => usage.status is :waiting),
    known_regions: dictionary.one_spelling_each(regions),
    near_names: if regions.is_empty() { suggestions.near_names(db, mention.name) } else { [] },
  }
}
