// What a check has to answer, given all that's saved. checks.stet is proved against these, and none
// of them ever runs.
import ../share/papers { Mention }
import ../share/spelling { key_of }
import ./botany { Botany, has_key, has_species_key }
import ./lineage_spec { leads_to }
import ./matching { Finding }
import ./matching_spec { has_usage, lists }
import ./species_names_spec { is_known }
import ./state { State, all_usages }
import ./usage { Term }

pub spec fn term_of(mention: Mention) -> Term {
  Term { name: key_of(mention.name), region: key_of(mention.region) }
}

// A species goes by its accepted name.
pub spec fn is_name_of(db: State, name: Text, species: Text) -> Bool {
  leads_to(db.all_renamings(), name, species)
}

// A paper's name is read by its usages, or else as a botanical name.
pub spec fn may_give(db: State, term: Term, name: Text) -> Bool {
  if has_usage(all_usages(db), term) {
    lists(all_usages(db), term, name)
  } else {
    is_known(db, name) and has_key(name, term.name)
  }
}

pub spec fn may_mean(db: State, mention: Mention, species: Text) -> Bool {
  opaque

  any name: Text {
    may_give(db, term_of(mention), name) and is_name_of(db, name, species)
  }
}

// The paper gives one of this species' names, whatever its usages say, and the species is marked.
pub spec fn names_marked(db: State, mention: Mention, species: Text) -> Bool {
  opaque

  (any name: Text {
    has_species_key(name, term_of(mention).name) and is_name_of(db, name, species)
  }) and (any name: Text { db.marks.has(name) and is_name_of(db, name, species) })
}

pub spec fn is_understood(db: State, mention: Mention) -> Bool {
  any species: Text { may_mean(db, mention, species) }
}

// It has all the approved synonyms, and whichever known names this paper needs.
pub spec fn suits(botany: Botany, db: State, mention: Mention) -> Bool {
  opaque

  botany.lineage.follows(db.all_renamings())
    and (has_usage(all_usages(db), term_of(mention)) or every name: Text {
      botany.matches(term_of(mention).name).has(name)
        == (is_known(db, name) and has_key(name, term_of(mention).name))
    })
}

// It's what `find` makes of the whole dictionary, unless that would overflow a list (2^48 items).
pub spec fn is_full_finding(
  finding: Finding,
  db: State,
  botany: Botany,
  mentions: [Mention],
) -> Bool {
  if all_usages(db).size > Size.max_items() { return true }
  if matching.find(all_usages(db), botany, mentions.map(term_of)) returns full { finding == full }
}
