import ../share/spelling { Written }
import ./attribution { Stamp }
import ./helpers/requests { offering }
import ./lineage { Lineage }
import ./submission { Objection, Status }
import ./usage { Entry }

const stamp = Stamp { user_id: "sam", at: Moment.epoch() }
const objection = Objection { stamp, reason: "Unsourced" }

const statuses: List<Status> = [
  :approved(stamp),
  :waiting,
  :returned(objection),
  :retired(stamp, objection),
]

// Each letter of `species` stands for one.
fn used(
  name: Str,
  species: Str,
  region: Str = "Ghana",
  status: Status = :approved(stamp),
) -> Usage {
  entry = Entry { name, region, species: species.bytes.map(c => "{Char(c)}"), source: "A permit" }
  Usage { entry, author: Stamp { ..stamp, user_id: "ann" }, status }
}

const no_botany = Botany([], Lineage.of([]) else panic("no synonyms make no loop"))

fn in_ghana(usages: [Usage], names: [Str]) -> Finding {
  find(usages, no_botany, names.map(name => Term(name, "Ghana")))
}

test "a name covers all its usages' species, and only those that every name covers are offered" {
  usages = [used("X", "ba"), used("x", "cb"), used("Y", "bcd")]
  expect in_ghana(usages, ["X"]).offered == ["a", "b", "c"]
  expect in_ghana(usages, ["X", "Y", "X"]) == offering(["b", "c"])
}

test "a name that's only known in another region is unknown, and rules nothing out" {
  usages = [used("X", "ab"), used("X", "c", region: "Peru"), used("Y", "a", region: "Peru")]
  expect in_ghana(usages, ["Y", "X"]) == offering(["a", "b"], unknown: [0])
}

test "nothing is offered if no name is recognized" {
  expect in_ghana([used("X", "a")], ["Y", "Z"]) == offering([], unknown: [0, 1])
  expect in_ghana([used("X", "a")], []) == offering([])
}

test "only the two names that share nothing are said to clash" {
  usages = [used("X", "a"), used("Y", "ab"), used("Z", "b")]
  expect in_ghana(usages, ["X", "Y", "Q", "Z"])
    == Finding { ..offering([], unknown: [2]), clashes: [Pair { first: 0, second: 3 }] }
}

test "three names can clash when no two do, and a fourth isn't blamed" {
  usages = [used("W", "abc"), used("X", "ab"), used("Y", "bc"), used("Z", "ac")]
  expect in_ghana(usages, ["X", "W", "Y", "Z"])
    == Finding { ..offering([]), clashing_group: [0, 2, 3] }
}

test "grades 1 and 2 of a timber stay apart when they're in Ethiopic digits" {
  usages = [used("ዋንዛ ፩", "a"), used("ዋንዛ ፪", "b")]
  expect in_ghana(usages, ["ዋንዛ ፩", "ዋንዛ"]) == offering(["a"], unknown: [1])
}

type Few = Int where 0 <= it <= 3
data Drawn { name: Few, first: Few, second: Few, status: Few }

test "taking out the unapproved usages, or reordering them all, changes nothing" (
  drawn: List<Drawn>,
  names: List<Few>,
) {
  usages = drawn.map(it => used("{it.name}", "{it.first}{it.second}", status: statuses[it.status]))
  terms = names.map(name => Term("{name}", "Ghana"))
  expect find(usages, no_botany, terms)
    == find(usages.filter(it => it.status is :approved(_)), no_botany, terms)
  expect find(usages, no_botany, terms) == find(usages.reversed(), no_botany, terms)
}

test "taking the spaces and punctuation out of all usages and papers changes nothing" (
  drawn: List<(Written, Written, Few)>,
  others: List<(Written, Written)>,
) {
  written = drawn.map(((name, region, kind)) => used(name.text(), "{kind}", region: region.text()))
  bare =
    drawn.map(((name, region, kind)) => used(name.letters(), "{kind}", region: region.letters()))

  papers = drawn.map(((name, region, _)) => (name, region)) + others
  written_terms = papers.map(((name, region)) => Term(name.text(), region.text()))
  bare_terms = papers.map(((name, region)) => Term(name.letters(), region.letters()))
  expect find(written, no_botany, bare_terms) == find(bare, no_botany, bare_terms)
  expect find(bare, no_botany, written_terms) == find(bare, no_botany, bare_terms)
}
