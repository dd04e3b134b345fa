// What an author does with her usages.
import calls { Edit, Seen }
import unicode
import server/backend { Tx, User }
import ../share/limits { max_species }
import ../share/lists { once_each }
import ../share/spelling { has_letter_or_digit }
import ./access
import ./attribution { Stamp }
import ./second_spellings
import ./showing { Shown, ShownUsage, Wording }
import ./species_names { read_species }
import ./state { State }
import ./submission { Source }
import ./submission_rules
import ./usage { Entry, Region, SpeciesList, TradeName, Usage }

// An entry as it was typed, before its species have been checked.
pub data Proposal { name: TradeName, region: Region, species: List<Text>, source: Source }

fn Proposal.new(entry: Entry) -> Proposal {
  Proposal { name: entry.name, region: entry.region, species: entry.species, source: entry.source }
}

export query mine(user: User, db: State) -> List<ShownUsage> {
  access.own_usages(db, user).map(((id, saved)) => Shown(db, user, id, saved))
}

export mutation add(edit db: State, edit tx: Tx, proposal: Proposal) -> Text {
  claim if succeeds { is_well_spelled(old db, db.usages.row(result)) }

  entry = read_entry(db, proposal)
  id = tx.new_id()
  db.usages.insert(id, Usage { entry, author: Stamp(tx) })
  id
}

// What the author's form starts from.
export query wording(user: User, db: State, id: Text) -> Proposal {
  Proposal(access.usage_to(db, access.reader(user), :reword, id).entry)
}

// A usage that was returned goes back to the specialists, even if its words are the same.
export mutation reword(edit db: State, edit tx: Tx, id: Text, change: Edit<Proposal>) -> Proposal {
  claim if succeeds { is_well_spelled(old db, db.usages.row(id)) }

  saved = access.usage_to(db, access.writer(tx), :reword, id)
  entry = read_entry(db, change.over(Proposal(saved.entry)))
  db.usages.put(id, Usage { entry, author: Stamp(tx) })
  Proposal(entry)
}

export mutation withdraw(edit db: State, edit tx: Tx, seen: Seen<Wording>) {
  _ = showing.as_seen(db, tx, :withdraw, seen)
  db.usages.remove(seen.value.id)
}

spec fn is_well_spelled(db: State, row: Usage?) -> Bool {
  row is some(saved) and second_spellings.may_list(db, saved.entry.species)
}

fn read_entry(db: State, proposal: Proposal) -> Entry {
  claim if succeeds { submission_rules.is_named(result) }
  claim if succeeds { second_spellings.may_list(db, result.species) }

  (name, region) = (unicode.trim(proposal.name), unicode.trim(proposal.region))
  if not has_letter_or_digit(name) {
    fail calls.invalid("Use a letter or a digit.", field: "name")
  }

  if not has_letter_or_digit(region) {
    fail calls.invalid("Use a letter or a digit.", field: "region")
  }

  species = SpeciesList.of(once_each(proposal.species.map(typed => read_species(typed))).sorted())
    else fail calls.invalid("List from 1 to {max_species} species.", field: "species")

  if second_spellings.refusal_of_usage(db, species) is some(reason) {
    fail calls.invalid(reason, field: "species")
  }

  Entry { name, region, species, source: unicode.trim(proposal.source) }
}
