// Checking a shipment's papers against the dictionary.
import server/backend { User }
import ../share/papers { Mention, Mentions }
import ../share/spelling { key_of }
import ./approved_rows { counts_for }
import ./botany { Botany, genus_keys }
import ./checks_spec {
  is_full_finding, is_name_of, is_understood, may_mean, names_marked, suits, term_of,
}
import ./dictionary
import ./lineage { Lineage }
import ./marks { ShownMark }
import ./matching { Finding, Pair }
import ./matching_spec { covers, has_usage, is_alphabetical, is_recognized, lists }
import ./named_marks
import ./showing { Signature }
import ./species_names
import ./state { State, all_usages }
import ./suggestions
import ./synonym { Renaming }
import ./usage { Entry, Term, Usage }

// What a name was read as.
pub type NameKind = trade_name | species | genus | unknown

// An approved usage, as a result cites it. The rest of its history is only on its card.
pub data Citation { key id: Text, entry: Entry, approval: Signature }

fn Citation.new(db: State, id: Str, usage: Usage) -> Citation {
  :approved(stamp) = usage.status else panic("only an approved usage is cited")
  Citation { id, entry: usage.entry, approval: Signature(db, stamp) }
}

// What the dictionary says about one of the names.
pub data Reading {
  mention: Mention,
  kind: NameKind,
  species: List<Text>,
  named_marked: List<Text>,  // the marked species that it names, even if it doesn't cover them
  evidence: List<Citation>,
  waiting_count: Int,
  known_regions: List<Text>,
  near_names: List<Text>,  // if it's known nowhere
}

// One of a species' old names, with the synonym that replaces it.
pub data OldName { accepted_name: Text, renaming: Renaming }

pub data Report {
  finding: Finding,
  readings: List<Reading>,
  marks: List<ShownMark>,    // of every species that a paper covers or names, offered or not
  old_names: List<OldName>,  // of the offered species
}

export query run(_user: User, db: State, mentions: Mentions) -> Report {
  claim succeeds and result == report_on(db, mentions)

  report_on(db, mentions)
}

pub fn report_on(db: State, mentions: [Mention]) -> Report {
  claim result.finding == finding_for(db, botany_for(db, mentions), mentions)

  // The page looks up each of the finding's positions in the readings.
  claim result.readings.size == mentions.size
    and every at, mention in mentions { is_reading_of(result.readings[at], db, mention) }

  claim every at, mention in mentions { has_no_false_lead(result.readings[at], db, mention) }

  // A species is never offered without every mark on any of its names.
  claim every species in result.finding.offered {
    every name: Text {
      if db.marks.has(name) and is_name_of(db, name, species) {
        any shown in result.marks { shown.species == name and shown.accepted_name == species }
      }
    }
  }

  // The marks are those of the species that some name covers or names, in the specialist's words.
  claim every name: Text {
    (any shown in result.marks { shown.species == name })
      == (db.marks.has(name) and any reading in result.readings {
        any species: Text {
          (reading.species.has(species) or reading.named_marked.has(species))
            and is_name_of(db, name, species)
        }
      })
  }

  // An offered species comes with each of its old names, and the source of that.
  claim every species in result.finding.offered {
    every renaming in db.all_renamings() {
      result.old_names.has(OldName { accepted_name: species, renaming })
        == is_name_of(db, renaming.old_name, species)
    }
  }

  claim every shown in result.marks { db.marks.row(shown.species)?.caution == shown.caution }

  botany = botany_for(db, mentions)
  readings = mentions.map(mention => reading_of(db, botany, mention))
  finding = finding_for(db, botany, mentions)
  prove every at in 0..mentions.size {
    every species in readings[at].species { may_mean(db, mentions[at], species) }
  }

  prove every at in 0..mentions.size {
    every species in readings[at].species { botany.lineage.accepted(species) == species }
  } by {
    means_accepted_names(db, botany.lineage, mentions[at], species)
  }

  Report {
    readings,
    marks: marks_behind(db, botany.lineage, readings),
    old_names: old_names_of(db, botany.lineage, finding.offered),
    finding,
  }
}

fn old_names_of(db: State, lineage: Lineage, species: [Text]) -> List<OldName> {
  claim every it in db.all_renamings() {
    if species.has(lineage.accepted(it.old_name)) {
      result.has(OldName { accepted_name: lineage.accepted(it.old_name), renaming: it })
    }
  }

  claim every it in result {
    db.all_renamings().has(it.renaming)
      and it.accepted_name == lineage.accepted(it.renaming.old_name)
  }

  wanted = Set.of(species)
  approved_rows.renamings(db)
    .map(renaming => OldName { accepted_name: lineage.accepted(renaming.old_name), renaming })
    .filter(it => wanted.has(it.accepted_name))
}

fn marks_behind(db: State, lineage: Lineage, readings: [Reading]) -> List<ShownMark> {
  proved require every reading in readings {
    (every species in reading.species { lineage.accepted(species) == species })
      and (every species in reading.named_marked { lineage.accepted(species) == species })
  }

  claim every name: Text {
    (any shown in result { shown.species == name })
      == (db.marks.has(name) and any reading in readings {
        reading.species.has(lineage.accepted(name))
          or reading.named_marked.has(lineage.accepted(name))
      })
  }

  claim every shown in result {
    db.marks.row(shown.species)?.caution == shown.caution
      and shown.accepted_name == lineage.accepted(shown.species)
  }

  species = readings.flat_map(it => it.species) + readings.flat_map(it => it.named_marked)
  marks.marks_of(db, lineage, lineage.names_of_each(matching.distinct(species)))
}

// It takes the whole dictionary to list the known names, so that's only done if they're needed.
pub fn botany_for(db: State, mentions: [Mention]) -> Botany {
  claim result.lineage.follows(db.all_renamings())
    and every mention in mentions { suits(result, db, mention) }

  is_needed = not mentions.all(mention => is_trade_name(db, Term(mention.name, mention.region)))
  Botany(if is_needed { species_names.all_known(db) } else { [] }, db.lineage())
}

fn is_trade_name(db: State, term: Term) -> Bool {
  claim result == has_usage(all_usages(db), term)

  not term.is_blank() and not approved_rows.usages_of_term(db, term).is_empty()
}

pub fn finding_for(db: State, botany: Botany, mentions: [Mention]) -> Finding {
  proved require every mention in mentions { suits(botany, db, mention) }
  claim is_full_finding(result, db, botany, mentions) and result.is_in_order()
  claim every species: Text {
    result.offered.has(species)
      == ((any mention in mentions { is_understood(db, mention) }) and every mention in mentions {
        if is_understood(db, mention) { may_mean(db, mention, species) }
      })
  }

  claim every at, mention in mentions { result.unknown.has(at) == not is_understood(db, mention) }
  claim every pair: Pair {
    result.clashes.has(pair)
      == (0 <= pair.first < pair.second < mentions.size
        and is_understood(db, mentions[pair.first])
        and is_understood(db, mentions[pair.second])
        and every species: Text {
          not (may_mean(db, mentions[pair.first], species)
            and may_mean(db, mentions[pair.second], species))
        })
  }

  claim every species in result.offered {
    any at in 0..mentions.size { may_mean(db, mentions[at], species) }
  }

  terms = mentions.map(mention => Term(mention.name, mention.region))
  usages = usages_for(db, terms)
  prove every at, mention in mentions { reads_right(db, botany, usages, mention, terms[at]) } by {
    reads_as_the_whole(db, botany, usages, mention)
  }

  finding = matching.find(usages, botany, terms)
  prove if all_usages(db).size <= Size.max_items() {
    if matching.find(all_usages(db), botany, terms) returns full { finding == full }
  } by {
    matching.only_meanings_matter(usages, botany, all_usages(db), botany, terms)
  }

  finding
}

spec fn reads_right(
  db: State,
  botany: Botany,
  usages: [Usage],
  mention: Mention,
  term: Term,
) -> Bool {
  is_recognized(usages, botany, term) == is_understood(db, mention) and every species: Text {
    covers(usages, botany, term, species) == may_mean(db, mention, species)
  }
}

// What's been looked up for a paper's name says all that the whole dictionary does.
proof fn reads_as_the_whole(db: State, botany: Botany, usages: [Usage], mention: Mention) {
  spec term = term_of(mention)

  require suits(botany, db, mention)
  require has_usage(usages, term) == has_usage(all_usages(db), term)
  require every name: Text {
    lists(usages, term, name) == lists(all_usages(db), term, name)
  }

  claim reads_right(db, botany, usages, mention, term)

  prove every species: Text {
    covers(usages, botany, term, species) == may_mean(db, mention, species)
  }

  matching_spec.recognized_names_cover(usages, botany, term)
}

pub proof fn means_accepted_names(db: State, lineage: Lineage, mention: Mention, species: Text) {
  require lineage.follows(db.all_renamings()) and may_mean(db, mention, species)
  claim lineage.accepted(species) == species
}

// Two dictionaries give the same finding if each of its names means the same in both.
pub proof fn same_finding(
  then: State,
  old_botany: Botany,
  now: State,
  botany: Botany,
  mentions: [Mention],
) {
  require every mention in mentions {
    suits(old_botany, then, mention) and suits(botany, now, mention)
  }

  require every mention in mentions {
    every species: Text {
      may_mean(then, mention, species) == may_mean(now, mention, species)
    }
  }

  claim finding_for(then, old_botany, mentions) == finding_for(now, botany, mentions)

  terms = mentions.map(mention => Term(mention.name, mention.region))
  (before, after) = (usages_for(then, terms), usages_for(now, terms))
  prove every at, mention in mentions {
    reads_right(then, old_botany, before, mention, terms[at])
      and reads_right(now, botany, after, mention, terms[at])
  } by {
    reads_as_the_whole(then, old_botany, before, mention)
    reads_as_the_whole(now, botany, after, mention)
  }

  matching.only_meanings_matter(before, old_botany, after, botany, terms)
}

fn usages_for(db: State, terms: [Term]) -> List<Usage> {
  claim every term in terms {
    every species: Text {
      lists(result, term, species) == lists(all_usages(db), term, species)
    }
  }

  claim every term in terms { has_usage(result, term) == has_usage(all_usages(db), term) }

  usages = terms.flat_map(term => approved_rows.usages_of_term(db, term))
  prove every usage in usages { all_usages(db).has(usage) }
  prove every term in terms {
    every usage in approved_rows.usages_of_term(db, term) { usages.has(usage) }
  }

  prove every term in terms {
    every usage in all_usages(db) {
      if counts_for(usage, term) { usages.has(usage) }
    }
  }

  usages
}

spec fn is_reading_of(reading: Reading, db: State, mention: Mention) -> Bool {
  reading.mention == mention
    and (reading.kind is :trade_name) == has_usage(all_usages(db), term_of(mention))
    and (reading.kind is :unknown) == reading.species.is_empty()
    and is_alphabetical(reading.species)
    and every species: Text {
      reading.species.has(species) == may_mean(db, mention, species)
        and reading.named_marked.has(species) == names_marked(db, mention, species)
    }
}

// Sources are only cited, and regions only pointed to, where the name has an approved usage.
spec fn has_no_false_lead(reading: Reading, db: State, mention: Mention) -> Bool {
  (reading.evidence.is_empty() or has_usage(all_usages(db), term_of(mention)))
    and every region in reading.known_regions {
      has_usage(all_usages(db), Term { name: key_of(mention.name), region: key_of(region) })
    }
}

fn reading_of(db: State, botany: Botany, mention: Mention) -> Reading {
  proved require suits(botany, db, mention)
  claim is_reading_of(result, db, mention) and has_no_false_lead(result, db, mention)

  term = Term(mention.name, mention.region)
  named = usages_named(db, term.name)
  approved = named.filter(((_, usage)) => usage.status is :approved(_))
  prove every (_, usage) in approved { has_usage(all_usages(db), usage.entry.term()) }
  cited = approved.filter(((_, usage)) => usage.entry.term() == term)
  prove if not cited.is_empty() { has_usage(all_usages(db), cited[0].1.entry.term()) }
  regions = approved.map(((_, usage)) => usage.entry.region)
  prove every region in regions { has_usage(all_usages(db), Term(mention.name, region)) }
  proof reads_as_the_whole(db, botany, usages_for(db, [term]), mention)
  kind = kind_of(db, botany, term)
  Reading {
    mention,
    kind,
    species: matching.meaning(usages_for(db, [term]), botany, term),
    named_marked: named_marks.species_named(db, botany.lineage, mention),
    evidence: cited.map(((id, usage)) => Citation(db, id, usage)),
    waiting_count: named.count(
      ((_, usage)) => usage.status is :waiting and usage.entry.term() == term
    ),
    known_regions: dictionary.one_spelling_each(regions),
    near_names: if kind is :unknown and regions.is_empty() {
      suggestions.near_names(db, mention.name)
    } else {
      []
    },
  }
}

fn kind_of(db: State, botany: Botany, term: Term) -> NameKind {
  if is_trade_name(db, term) { return :trade_name }
  matched = botany.matches(term.name)
  if matched.is_empty() { return :unknown }
  if matched.any(name => genus_keys(name).has(term.name)) { :genus } else { :species }
}

// In any region, and with any status. It leaves out the old ones that no paper can match.
fn usages_named(db: State, name_key: Text) -> List<(Text, Usage)> {
  claim every (_, usage) in result {
    all_usages(db).has(usage)
      and usage.entry.term().name == name_key
      and not usage.entry.term().is_blank()
  }

  indexed = db.usages.all_with_key(it => it.name, name_key).to_list()
  prove every (_, usage) in indexed { all_usages(db).has(usage) }
  prove every (_, usage) in indexed { usage.entry.term().name == name_key }
  indexed.filter(((_, usage)) => not usage.entry.term().is_blank())
}
