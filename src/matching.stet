// Works out which species could lie behind all the names on a shipment's papers. It takes plain
// values, and refers to each name by its position. matching_spec.stet has the claims' vocabulary.
import ./botany { Botany }
import ./matching_spec {
  clash, covers, fits, has_usage, is_alphabetical, is_recognized, lists, one_alphabetical_order,
}
import ./usage { Term, Usage }

pub data Pair { first: Int, second: Int }

pub data Finding {
  offered: List<Text>,  // the species that fit every recognized name
  unknown: List<Int>,
  clashes: List<Pair>,

  // Names that can't all be the same wood, although any two could. It's empty if two names clash.
  clashing_group: List<Int>,
}

// Findings are compared by `==`, so one mustn't be able to say the same thing in two ways.
pub spec fn Finding.is_in_order(self) -> Bool {
  is_alphabetical(@offered)
    and is_ascending(@unknown)
    and @clashes.strictly_sorted(comes_before)
    and is_ascending(@clashing_group)
}

spec fn is_ascending(numbers: [Int]) -> Bool { numbers.strictly_sorted((a, b) => a < b) }

spec fn comes_before(one: Pair, other: Pair) -> Bool {
  one.first < other.first or (one.first == other.first and one.second < other.second)
}

pub spec fn Finding.says_the_same_as(self, other: Finding) -> Bool {
  (every species: Text { @offered.has(species) == other.offered.has(species) })
    and (every at: Int { @unknown.has(at) == other.unknown.has(at) })
    and (every pair: Pair { @clashes.has(pair) == other.clashes.has(pair) })
    and (every at: Int { @clashing_group.has(at) == other.clashing_group.has(at) })
}

pub proof fn findings_have_one_form(one: Finding, other: Finding) {
  require one.is_in_order() and other.is_in_order()
  claim (one == other) == one.says_the_same_as(other)

  if one.says_the_same_as(other) {
    one_alphabetical_order(one.offered, other.offered)
    same_members_sorted(one.unknown, other.unknown, (a, b) => a < b)
    same_members_sorted(one.clashes, other.clashes, comes_before)
    same_members_sorted(one.clashing_group, other.clashing_group, (a, b) => a < b)
  }
}

// The species that a name covers. There are none if it's unknown.
type Meaning = List<Text>

spec fn are_meanings(meanings: [Meaning], usages: [Usage], botany: Botany, terms: [Term]) -> Bool {
  meanings.size == terms.size and every at in 0..terms.size {
    meanings[at].is_empty() != is_recognized(usages, botany, terms[at]) and every species: Text {
      meanings[at].has(species) == covers(usages, botany, terms[at], species)
    }
  }
}

pub fn find(usages: [Usage], botany: Botany, terms: [Term]) -> Finding {
  claim every species: Text {
    result.offered.has(species) == fits(usages, botany, terms, species)
  }

  claim every at: Int {
    result.unknown.has(at)
      == (0 <= at < terms.size and not is_recognized(usages, botany, terms[at]))
  }

  // A paper that gives no name never rules a species out. Nor does a trade name with no region.
  claim every at, term in terms {
    if term.name.is_empty() or (term.region.is_empty() and botany.matches(term.name).is_empty()) {
      result.unknown.has(at)
    }
  }

  claim every pair: Pair {
    result.clashes.has(pair)
      == (0 <= pair.first < pair.second < terms.size
        and clash(usages, botany, terms[pair.first], terms[pair.second]))
  }

  // Nobody is told that the papers disagree without being told which, or about names that agree.
  claim if result.offered.is_empty()
      and (any term in terms { is_recognized(usages, botany, term) }) {
    not result.clashes.is_empty() or not result.clashing_group.is_empty()
  }

  claim every at in result.clashing_group {
    0 <= at < terms.size and is_recognized(usages, botany, terms[at])
  }

  claim every species: Text {
    result.clashing_group.is_empty() or any at in result.clashing_group {
      0 <= at < terms.size and not covers(usages, botany, terms[at], species)
    }
  }

  // No innocent paper is blamed: without any one of the group's names, the rest share a species.
  claim every spared in result.clashing_group {
    any species: Text {
      every at in result.clashing_group {
        at == spared or (0 <= at < terms.size and covers(usages, botany, terms[at], species))
      }
    }
  }

  claim result.clashing_group.is_empty() or result.clashes.is_empty()
  claim result.is_in_order()

  meanings = terms.map(term => meaning(usages, botany, term))
  prove are_meanings(meanings, usages, botany, terms)
  recognized = positions(meanings, is_recognized: true)
  offered = shared_species(meanings, recognized)
  clashes = clashing_pairs(meanings)
  prove every pair: Pair {
    is_clash(meanings, pair)
      == (0 <= pair.first < pair.second < terms.size
        and clash(usages, botany, terms[pair.first], terms[pair.second]))
  }

  is_unexplained = offered.is_empty() and clashes.is_empty()
  Finding {
    offered,
    unknown: positions(meanings, is_recognized: false),
    clashes,
    clashing_group: if is_unexplained { pare_down(meanings, recognized) } else { [] },
  }
}

// This is the brief's rule that unapproved usages never narrow the result. Nor does anything else
// in a finding change as they come or go, down to which names are in the clashing group.
pub proof fn unapproved_usages_change_nothing(
  before: [Usage],
  after: [Usage],
  botany: Botany,
  terms: [Term],
) {
  require every usage in before { usage.status is not :approved(_) or after.has(usage) }
  require every usage in after { usage.status is not :approved(_) or before.has(usage) }
  claim find(before, botany, terms) == find(after, botany, terms)

  only_meanings_matter(before, botany, after, botany, terms)
}

// A finding depends on what each name covers, and not on what says so, or in what order.
pub proof fn only_meanings_matter(
  before: [Usage],
  old_botany: Botany,
  after: [Usage],
  botany: Botany,
  terms: [Term],
) {
  require every term in terms {
    every species: Text {
      covers(before, old_botany, term, species) == covers(after, botany, term, species)
    }
  }

  claim find(before, old_botany, terms) == find(after, botany, terms)

  prove every term in terms {
    meaning(before, old_botany, term) == meaning(after, botany, term)
  } by {
    one_alphabetical_order(meaning(before, old_botany, term), meaning(after, botany, term))
  }
}

pub fn meaning(usages: [Usage], botany: Botany, term: Term) -> List<Text> {
  claim is_alphabetical(result)
  claim every species: Text { result.has(species) == covers(usages, botany, term, species) }
  claim result.is_empty() == not is_recognized(usages, botany, term)

  listed = listed_names(usages, term)
  given = if listed.is_empty() { botany.matches(term.name) } else { listed }
  distinct(given.map(name => botany.lineage.accepted(name)))
}

// The species names in the term's approved usages, as they're written there.
pub fn listed_names(usages: [Usage], term: Term) -> List<Text> {
  claim every name: Text { result.has(name) == lists(usages, term, name) }
  claim result.is_empty() == not has_usage(usages, term)

  if term.is_blank() { return [] }
  approved = usages.filter(usage => usage.status is :approved(_) and usage.entry.term() == term)
  listed = approved.flat_map(usage => usage.entry.species)
  prove every name: Text {
    listed.has(name) == any usage in approved { usage.entry.species.has(name) }
  }

  listed
}

pub fn distinct(names: [Text]) -> List<Text> {
  claim is_alphabetical(result)
  claim every name: Text { result.has(name) == names.has(name) }

  var found = List<Text>()
  sorted = names.sorted()
  for at, name in sorted {
    // All that's been found comes before the rest, so only the last of it can come again.
    invariant is_alphabetical(found)
    invariant every kept in found {
      every later in at..sorted.size { kept <= sorted[later] }
    }

    if found.last() != name { found.push(name) }
  }

  found
}

fn positions(meanings: [Meaning], is_recognized: Bool) -> List<Int> {
  claim is_ascending(result)
  claim every at: Int {
    result.has(at) == (0 <= at < meanings.size and meanings[at].is_empty() != is_recognized)
  }

  var found = List<Int>()
  for at, species in meanings {
    if species.is_empty() != is_recognized { found.push(at) }
  }

  found
}

// A group of no names shares no species.
fn shared_species(meanings: [Meaning], group: [Int]) -> List<Text> {
  require group.all(at => 0 <= at < meanings.size)
  claim every species: Text {
    result.has(species)
      == (not group.is_empty() and every at in group { meanings[at].has(species) })
  }

  claim if every species in meanings { is_alphabetical(species) } { is_alphabetical(result) }

  first = group.first() else return []

  // A genus may cover a thousand species, so it isn't searched for each of another name's.
  var shared: List<Text> = meanings[first]
  for at in group[1..] {
    covered = Set.of(meanings[at])
    shared.retain(species => covered.has(species))
  }

  shared
}

fn are_disjoint(one: Meaning, other: Meaning) -> Bool {
  not one.is_empty() and not other.is_empty() and not one.any(species => other.has(species))
}

spec fn is_clash(meanings: [Meaning], pair: Pair) -> Bool {
  0 <= pair.first < pair.second < meanings.size
    and are_disjoint(meanings[pair.first], meanings[pair.second])
}

fn clashing_pairs(meanings: [Meaning]) -> List<Pair> {
  claim result.strictly_sorted(comes_before)
  claim every pair: Pair { result.has(pair) == is_clash(meanings, pair) }

  var pairs = List<Pair>()
  for first in 0..meanings.size {
    for second in first + 1..meanings.size {
      invariant every pair: Pair {
        pairs.has(pair)
          == (is_clash(meanings, pair)
            and (pair.first < first or (pair.first == first and pair.second < second)))
      }

      if are_disjoint(meanings[first], meanings[second]) { pairs.push(Pair { first, second }) }
    }
  }

  pairs
}

spec fn agree_without(meanings: [Meaning], group: [Int], spared: Int) -> Bool {
  any species: Text {
    every at in group {
      at == spared or (0 <= at < meanings.size and meanings[at].has(species))
    }
  }
}

// Leaves out each name that the rest would clash without, so that no innocent paper is blamed.
fn pare_down(meanings: [Meaning], names: [Int]) -> List<Int> {
  require names.all(at => 0 <= at < meanings.size)
  proved require shared_species(meanings, names).is_empty()
  claim result.all(at => names.has(at)) and result.is_empty() == names.is_empty()
  claim shared_species(meanings, result).is_empty()
  claim if is_ascending(names) { is_ascending(result) }
  claim every at in result { agree_without(meanings, result, at) }

  var group: List<Int> = names
  for done, candidate in names {
    invariant shared_species(meanings, group).is_empty()
    invariant every at in names[..done] {
      if group.has(at) { agree_without(meanings, group, at) }
    }

    rest = group.filter(at => at != candidate)
    spec shared = shared_species(meanings, rest)
    prove if not shared.is_empty() {
      every at in rest { meanings[at].has(shared[0]) }
    }

    prove if rest.is_empty() or not shared.is_empty() { agree_without(meanings, group, candidate) }

    // One pass is enough, since a name that was needed is still needed once another has gone.
    prove every at in names {
      if agree_without(meanings, group, at) { agree_without(meanings, rest, at) }
    }

    if not rest.is_empty() and shared_species(meanings, rest).is_empty() { group = rest }
  }

  group
}
