// What the brief's words mean. matching.stet is proved against these, and none of them ever runs.
import ./botany { Botany }
import ./usage { Term, Usage }

spec fn is_stated(term: Term) -> Bool { not term.name.is_empty() and not term.region.is_empty() }

// With `returns`, no claim has to suppose that a key can be worked out for every saved usage.
pub spec fn is_about(usage: Usage, term: Term) -> Bool {
  usage.entry.term() returns _ and usage.entry.term() == term
}

pub spec fn has_usage(usages: [Usage], term: Term) -> Bool {
  opaque

  is_stated(term) and any usage in usages { usage.status is :approved(_) and is_about(usage, term) }
}

// Whether one of the term's approved usages gives this species name.
pub spec fn lists(usages: [Usage], term: Term, name: Text) -> Bool {
  opaque

  is_stated(term) and any usage in usages {
    usage.status is :approved(_) and is_about(usage, term) and usage.entry.species.has(name)
  }
}

pub spec fn is_recognized(usages: [Usage], botany: Botany, term: Term) -> Bool {
  opaque

  has_usage(usages, term) or not botany.matches(term.name).is_empty()
}

// A term with no usage is read as a botanical name.
pub spec fn gives(usages: [Usage], botany: Botany, term: Term, name: Text) -> Bool {
  if has_usage(usages, term) {
    lists(usages, term, name)
  } else {
    botany.matches(term.name).has(name)
  }
}

// A species goes by its accepted name.
pub spec fn covers(usages: [Usage], botany: Botany, term: Term, species: Text) -> Bool {
  opaque

  any name: Text {
    gives(usages, botany, term, name) and botany.lineage.accepted(name) == species
  }
}

pub proof fn recognized_names_cover(usages: [Usage], botany: Botany, term: Term) {
  claim is_recognized(usages, botany, term)
    == any species: Text { covers(usages, botany, term, species) }

  prove every name: Text {
    if gives(usages, botany, term, name) {
      covers(usages, botany, term, botany.lineage.accepted(name))
    }
  }

  prove every usage in usages {
    if is_stated(term) and usage.status is :approved(_) and is_about(usage, term) {
      gives(usages, botany, term, usage.entry.species[0])
    }
  }
}

pub spec fn fits(usages: [Usage], botany: Botany, terms: [Term], species: Text) -> Bool {
  (any term in terms { is_recognized(usages, botany, term) })
    and (every term in terms {
      if is_recognized(usages, botany, term) { covers(usages, botany, term, species) }
    })
}

pub spec fn clash(usages: [Usage], botany: Botany, one: Term, other: Term) -> Bool {
  is_recognized(usages, botany, one)
    and is_recognized(usages, botany, other)
    and (every species: Text {
      not (covers(usages, botany, one, species) and covers(usages, botany, other, species))
    })
}

// With no repeats, so two such lists are equal if they have the same names.
pub spec fn is_alphabetical(names: [Text]) -> Bool { names.strictly_sorted(is_earlier) }

spec fn is_earlier(one: Text, other: Text) -> Bool { one < other }

pub proof fn one_alphabetical_order(one: [Text], other: [Text]) {
  require is_alphabetical(one) and is_alphabetical(other)
  require every name: Text { one.has(name) == other.has(name) }
  claim one == other

  // std has this for any order.
  same_members_sorted(one, other, is_earlier)
}
