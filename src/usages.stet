// What an author does with her usages.
import calls
import unicode
import server/backend { Tx, User }
import ../share/limits { max_species }
import ../share/spelling
import ./access
import ./showing { ShownUsage }
import ./state { State }
import ./usage { Entry, Region, Source, SpeciesList, Stamp, TradeName, Usage }

// An entry as it was typed, before its species have been checked.
pub data Proposal { name: TradeName, region: Region, species: List<Text>, source: Source }

export query mine(user: User, db: State) -> List<ShownUsage> {
  access.own_usages(db, user).map(((id, saved)) => ShownUsage(db, user, id, saved))
}

export mutation add(edit db: State, edit tx: Tx, proposal: Proposal) -> Text {
  entry = read_entry(proposal)
  id = tx.new_id()
  db.usages.insert(id, Usage { entry, author: Stamp { user_id: tx.user_id, at: tx.now } })
  id
}

fn read_entry(proposal: Proposal) -> Entry {
  var distinct = List<Text>()
  for name in Set.of(proposal.species.map(read_species)) { distinct.push(name) }
  species = SpeciesList.of(distinct.sorted())
    else fail calls.invalid("List from 1 to {max_species} species.", field: "species")

  Entry {
    name: unicode.trim(proposal.name),
    region: unicode.trim(proposal.region),
    species,
    source: unicode.trim(proposal.source),
  }
}

pub fn read_species(typed: Str) -> Text {
  advice = "Give a genus and an epithet, as in Khaya ivorensis."
  spelling.species_name(typed) else fail calls.invalid(
    "“{typed.first_bytes(100)}” isn't one species. {advice}",
    field: "species",
  )
}
