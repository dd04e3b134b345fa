// What it means for a species name to be known. species_names.stet is proved against this, and it
// never runs.
import ./state { State, all_usages }

pub spec fn is_known(db: State, name: Text) -> Bool {
  opaque

  db.marks.has(name)
    or (any usage in all_usages(db) {
      usage.status is :approved(_) and usage.entry.species.has(name)
    })
    or (any it in db.all_renamings() { it.old_name == name or it.new_name == name })
}
