// What an author does with her synonyms.
import calls { Edit, Seen }
import unicode
import server/backend { Tx, User }
import ./access
import ./attribution { Stamp }
import ./second_spellings
import ./showing { Shown, ShownSynonym, SynonymWording }
import ./species_names { read_species }
import ./state { State }
import ./submission { Source }
import ./synonym { Renaming, Synonym }

// A renaming as it was typed, before its names have been checked.
pub data SynonymProposal { old_name: Text, new_name: Text, source: Source }

fn SynonymProposal.new(entry: Renaming) -> SynonymProposal {
  SynonymProposal { old_name: entry.old_name, new_name: entry.new_name, source: entry.source }
}

export query mine(user: User, db: State) -> List<ShownSynonym> {
  access.own_synonyms(db, user).map(((id, saved)) => Shown(db, user, id, saved))
}

export mutation add(edit db: State, edit tx: Tx, proposal: SynonymProposal) -> Text {
  claim if succeeds { is_well_spelled(old db, db.synonyms.row(result)) }

  entry = read_renaming(db, proposal)
  id = tx.new_id()
  db.synonyms.insert(id, Synonym { entry, author: Stamp(tx) })
  id
}

// What the author's form starts from.
export query wording(user: User, db: State, id: Text) -> SynonymProposal {
  SynonymProposal(access.synonym_to(db, access.reader(user), :reword, id).entry)
}

// A synonym that was returned goes back to the specialists, even if its words are the same.
export mutation reword(
  edit db: State,
  edit tx: Tx,
  id: Text,
  change: Edit<SynonymProposal>,
) -> SynonymProposal {
  claim if succeeds { is_well_spelled(old db, db.synonyms.row(id)) }

  saved = access.synonym_to(db, access.writer(tx), :reword, id)
  entry = read_renaming(db, change.over(SynonymProposal(saved.entry)))
  db.synonyms.put(id, Synonym { entry, author: Stamp(tx) })
  SynonymProposal(entry)
}

export mutation withdraw(edit db: State, edit tx: Tx, seen: Seen<SynonymWording>) {
  _ = showing.synonym_as_seen(db, tx, :withdraw, seen)
  db.synonyms.remove(seen.value.id)
}

spec fn is_well_spelled(db: State, row: Synonym?) -> Bool {
  row is some(saved) and second_spellings.may_join(db, saved.entry)
}

fn read_renaming(db: State, proposal: SynonymProposal) -> Renaming {
  claim if succeeds { second_spellings.may_join(db, result) }

  old_name = read_species(proposal.old_name, field: "old_name")
  new_name = read_species(proposal.new_name, field: "new_name")
  if old_name == new_name {
    fail calls.invalid("The two names must differ.", field: "new_name")
  }

  entry = Renaming { old_name, new_name, source: unicode.trim(proposal.source) }
  if second_spellings.refusal_of_synonym(db, entry) is some((reason, field)) {
    fail calls.invalid(reason, field: field)
  }

  entry
}
