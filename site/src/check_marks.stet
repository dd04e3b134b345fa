// Sorts out a check's marks, and says why its result mustn't look like an all-clear.
//
// A paper *covers* the species that its name is read as, and *names* a species if it gives one of
// its botanical names. A usage may read that name otherwise, so it can do either without the other.
import ../../share/lists { once_each }
import ../../src/checks { Report }
import ../../src/marks { ShownMark }
import ../../src/shipments { Listed }

// Each mark is in just one of the first three lists, by how its species stands.
pub data CheckMarks {
  offered: List<ShownMark> = [],
  partly_covered: List<ShownMark> = [],
  uncovered: List<ShownMark> = [],  // Its species is only named.

  // The marked species that a paper names and that aren't offered, in the order of the papers.
  named_not_offered: List<Text>,
  names_by_species: Map<Text, List<Text>> = Map(),
}

pub fn CheckMarks.new(report: Report) -> CheckMarks {
  offered = Set.of(report.finding.offered)
  covered = Set.of(report.readings.flat_map(reading => reading.species))
  named = once_each(report.readings.flat_map(reading => reading.named_marked))
  var sorted = CheckMarks { named_not_offered: named.filter(species => not offered.has(species)) }
  for mark in report.marks {
    sorted.names_by_species.get_or_insert(mark.accepted_name, []).push(mark.species)
    if offered.has(mark.accepted_name) {
      sorted.offered.push(mark)
    } else if covered.has(mark.accepted_name) {
      sorted.partly_covered.push(mark)
    } else {
      sorted.uncovered.push(mark)
    }
  }

  sorted
}

pub fn CheckMarks.is_marked(self, species: Str) -> Bool { @names_by_species.has(species) }

// The names that this species' marks are on.
pub fn CheckMarks.marked_names(self, species: Str) -> List<Text> {
  @names_by_species.get(species) else []
}

// Why a result mustn't be green, even if every name fits.
pub table Caveat | badge: Str {
  offers_marked  | "Extra checks"
  names_marked   | "Names a marked species"
}

table caveat_for(offers_marked: Bool, names_marked: Bool) -> Caveat? {
  true  | _     => :offers_marked
  false | true  => :names_marked
  false | false => none
}

pub fn CheckMarks.caveat(self) -> Caveat? {
  caveat_for(not @offered.is_empty(), not @named_not_offered.is_empty())
}

// The list of shipments isn't sent their reports.
pub fn caveat_of(listed: Listed) -> Caveat? {
  caveat_for(not listed.today.marked.is_empty(), listed.names_marked_species)
}
