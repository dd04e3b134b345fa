// What it means for a species name to be known. species_names.stet is proved against these, and
// neither of them ever runs.
import ../share/spelling { bare_name }
import ./state { State, all_usages }

pub spec fn is_known(db: State, name: Text) -> Bool {
  opaque

  db.marks.has(name)
    or (any usage in all_usages(db) {
      usage.status is :approved(_) and usage.entry.species.has(name)
    })
    or (any it in db.all_renamings() { it.old_name == name or it.new_name == name })
}

// They are two spellings of one name, or the same one.
pub spec fn are_alike(one: Text, other: Text) -> Bool { bare_name(one) == bare_name(other) }
