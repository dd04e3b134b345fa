// Checking a shipment's papers against the dictionary.
import server/backend { User }
import ../share/papers { Mention, Mentions }
import ./checks_spec { all_usages, full_finding, full_meaning }
import ./dictionary
import ./marks { mark_of, ShownMark }
import ./matching { Finding }
import ./showing { ShownUsage }
import ./state { State }
import ./suggestions
import ./usage { Term, Usage }

// What the dictionary says about one of the names.
pub data Reading {
  mention: Mention,
  species: List<Text>,
  evidence: List<ShownUsage>,  // the approved usages
  waiting_count: Int,
  known_regions: List<Text>,
  near_names: List<Text>,  // if it's known nowhere
}

// `marks` covers every species behind any of the names, even one that the others rule out.
pub data Report { finding: Finding, readings: List<Reading>, marks: List<ShownMark> }

export query run(user: User, db: State, mentions: Mentions) -> Report {
  claim succeeds and result == report_on(db, user, mentions)

  report_on(db, user, mentions)
}

pub fn report_on(db: State, user: User, mentions: [Mention]) -> Report {
  claim result.finding == full_finding(db, mentions)

  // The page looks up each of the finding's positions in the readings.
  claim result.readings.size == mentions.size and every at, mention in mentions {
    result.readings[at].mention == mention
      and result.readings[at].species == full_meaning(db, mention)
  }

  readings = mentions.map(mention => reading_of(db, user, mention))
  named_species = matching.distinct(readings.flat_map(reading => reading.species))
  Report {
    finding: finding_for(db, mentions),
    readings,
    marks: named_species.filter_map(species => mark_of(db, species)),
  }
}

pub fn finding_for(db: State, mentions: [Mention]) -> Finding {
  claim result == full_finding(db, mentions)

  terms = mentions.map(mention => Term(mention.name, mention.region))
  usages = terms.flat_map(term => usages_named(db, term.name)).map(((_, usage)) => usage)
  prove every usage in usages { all_usages(db).has(usage) }
  prove every term in terms {
    every usage in all_usages(db) {
      if usage.entry.term() == term { usages.has(usage) }
    }
  }

  proof matching.only_meanings_matter(usages, all_usages(db), terms)
  matching.find(usages, terms)
}

// Each comes with its id. The index misses none of them.
fn usages_named(db: State, key: Text) -> List<(Text, Usage)> {
  claim every (_, usage) in result { all_usages(db).has(usage) }
  claim every usage in all_usages(db) {
    if usage.entry.term().name == key {
      any (_, found) in result { found == usage }
    }
  }

  named = db.usages.all_with_key(it => it.name, key).to_list()
  spec indexed = db.usages.rows_with(it => it.name, key)
  prove every (id, usage) in db.usages.entries() {
    if usage.entry.term().name == key { indexed.has(id) }
  }

  prove every (id, usage) in db.usages.entries() {
    if indexed.has(id) { named.has((id, usage)) }
  }

  named
}

fn reading_of(db: State, user: User, mention: Mention) -> Reading {
  claim result.mention == mention and result.species == full_meaning(db, mention)

  term = Term(mention.name, mention.region)
  named = usages_named(db, term.name)
  usages = named.map(((_, usage)) => usage)
  proof matching.same_meaning(usages, all_usages(db), term)
  in_region = named
    .filter(((_, usage)) => usage.entry.term() == term)
    .map(((id, usage)) => ShownUsage(db, user, id, usage))
  regions = usages.filter(usage => usage.status is :approved(_)).map(usage => usage.entry.region)
  Reading {
    mention,
    species: matching.meaning(usages, term),
    evidence: in_region.filter(usage => usage.status is :approved(_)),
    waiting_count: in_region.count(usage => usage.status is :waiting),
    known_regions: dictionary.one_spelling_each(regions),
    near_names: if regions.is_empty() { suggestions.near_names(db, mention.name) } else { [] },
  }
}
