// Marking the species that need extra checks.
import calls { Edit, Seen }
import server/backend { Tx, User }
import ../share/spelling
import ./access
import ./attribution { Reason, Stamp }
import ./lineage { Lineage }
import ./mark { Caution, Mark, MarkChange, MarkEntry }
import ./matching
import ./second_spellings
import ./showing { Signature }
import ./species_names { read_species }
import ./species_names_spec { is_known }
import ./state { State }
import ./suggestions

// `species` is the name that the mark is on, which may be an old one.
pub data ShownMark { key species: Text, accepted_name: Text, caution: Caution, by: Signature }

pub fn mark_of(db: State, lineage: Lineage, species: Str) -> ShownMark? {
  claim (result is not none) == db.marks.has(species)
  claim if result is some(shown) {
    shown.species == species
      and shown.accepted_name == lineage.accepted(species)
      and db.marks.row(shown.species)?.caution == shown.caution
  }

  mark = try db.marks.get(species)
  ShownMark {
    species,
    accepted_name: lineage.accepted(species),
    caution: mark.caution,
    by: Signature(db, mark.stamp),
  }
}

pub fn marks_of(db: State, lineage: Lineage, names: [Text]) -> List<ShownMark> {
  claim every name: Text {
    (any shown in result { shown.species == name }) == (names.has(name) and db.marks.has(name))
  }

  claim every shown in result {
    db.marks.row(shown.species)?.caution == shown.caution
      and shown.accepted_name == lineage.accepted(shown.species)
  }

  names.filter_map(name => mark_of(db, lineage, name))
}

pub data ShownEntry { change: MarkChange, by: Signature }

fn ShownEntry.new(db: State, entry: MarkEntry) -> ShownEntry {
  claim result.change == entry.change and result.by.at == entry.stamp.at

  ShownEntry { change: entry.change, by: Signature(db, entry.stamp) }
}

// The newest comes first.
pub fn history_of(db: State, species: Str) -> List<ShownEntry> {
  claim if db.marks.row(species) is some(mark) { result.first() == ShownEntry(db, mark.entry()) }
  claim every number: Int {
    if db.past_marks.row((species, number)) is some(entry) { result.has(ShownEntry(db, entry)) }
  }

  claim result.size
    == db.past_marks.count_under(species) + if db.marks.has(species) { 1 } else { 0 }

  var entries = db.past_marks.all().under(species).values()
  if db.marks.get(species) is some(mark) { entries.push(mark.entry()) }
  entries.reversed().map(entry => ShownEntry(db, entry))
}

pub data MarkedSpecies { names: List<Text>, marked_names: List<Text> }

export query marked_species(_user: User, db: State) -> List<MarkedSpecies> {
  lineage = db.lineage()
  matching.distinct(db.marks.all().keys().map(name => lineage.accepted(name))).map(species => {
    names = lineage.names_of(species)
    MarkedSpecies { marked_names: names.filter(name => db.marks.has(name)), names }
  })
}

export query may_mark(user: User) -> Bool { access.may_mark(access.reader(user)) }

// A species can be marked before any usage names it, if she confirms that the name is new.
export mutation add(
  edit db: State,
  edit tx: Tx,
  species: Text,
  caution: Caution,
  is_confirmed: Bool = false,
) {
  // Nobody reviews a mark, so it never brings in a name without her knowing.
  claim if succeeds and not is_confirmed {
    spelling.species_name(species) is some(marked) and is_known(old db, marked)
  }

  claim if succeeds {
    spelling.species_name(species) is some(marked)
      and db.marks.row(marked) == Mark { caution, stamp: Stamp { user_id: tx.user_id, at: tx.now } }
      and not old db.marks.has(marked)
      and db.marks.differs_only_at(old db.marks, marked)
  }

  name = read_species(species)
  if access.mark_to_change(db, tx, name) is not none {
    fail calls.invalid("{name} is already marked. You can edit that mark on its page.")
  }

  if second_spellings.refusal_of_name(db, name) is some(reason) {
    fail calls.invalid(reason, field: "species")
  }

  if not is_confirmed and not species_names.knows(db, name) {
    similar = suggestions.near_species(db, name)
    found = if similar.is_empty() {
      "no similar name"
    } else {
      "a similar name: {similar.join(" or ")}"
    }

    fail calls.invalid("{name} is new to the dictionary, which has {found}.")
      .with_code("new_species")
  }

  save(edit db, tx, name, caution)
}

export mutation reword(
  edit db: State,
  edit tx: Tx,
  species: Text,
  change: Edit<Caution>,
) -> Caution {
  claim if succeeds {
    db.marks.row(species)?.caution == result and db.marks.differs_only_at(old db.marks, species)
  }

  // An edit that changes nothing makes no entry, and doesn't flag an old result.
  claim if succeeds and (old db.marks).row(species) is some(was) {
    db.marks.row(species)?.stamp
      == if result == was.caution { was.stamp } else { Stamp { user_id: tx.user_id, at: tx.now } }
  }

  saved =
    access.mark_to_change(db, tx, species) else fail calls.not_found("That mark has been removed.")
  caution = change.over(saved.caution)
  if caution == saved.caution { return caution }
  add_to_past(edit db, species, saved.entry())
  save(edit db, tx, species, caution)
  caution
}

export mutation remove(
  edit db: State,
  edit tx: Tx,
  species: Text,
  seen: Seen<Caution>,
  reason: Reason,
) {
  // No other species loses its mark, and this one only if it reads as it did on her screen.
  claim if succeeds {
    not db.marks.has(species)
      and db.marks.differs_only_at(old db.marks, species)
      and (not old db.marks.has(species) or (old db.marks).row(species)?.caution == seen.value)
  }

  claim if succeeds and old db.marks.has(species) {
    db.past_marks.row((species, old db.past_marks.count_under(species) + 1)) == MarkEntry {
      change: :removed(seen.value.concern, reason),
      stamp: Stamp { user_id: tx.user_id, at: tx.now },
    }
  }

  saved = access.mark_to_change(db, tx, species) else return
  seen.check_unchanged(saved.caution)
  add_to_past(edit db, species, saved.entry())
  add_to_past(edit db, species, MarkEntry {
    change: :removed(saved.caution.concern, reason),
    stamp: Stamp(tx),
  })

  db.marks.remove(species)
}

fn save(edit db: State, tx: Tx, species: Str, caution: Caution) {
  db.marks.put(species, Mark { caution, stamp: Stamp(tx) })
}

fn add_to_past(edit db: State, species: Str, entry: MarkEntry) {
  db.past_marks.insert((species, db.past_marks.count_under(species)), entry)
}
