// The rules that guard the marks and their histories. `State.rules` runs them.
import server/saved_state { Tx }
import ./mark { Mark, MarkEntry }
import ./roles { Role }
import ./spelling_rules
import ./state { State }

pub fn guard_marks(before: State, after: State, edit tx: Tx) {
  only_specialists_mark = after.marks.all_changes(before.marks, (_, _, new_mark) => {
    tx.role == Role.specialist.rank()
      and (new_mark is none or new_mark?.stamp.user_id == tx.user_id)
  })

  kept_only_specialists_mark =
    tx.keeps_rule("only a specialist marks a species, in her own name", only_specialists_mark)
  proved require kept_only_specialists_mark

  // A new mark is its own entry, so it's the one that goes that has to be kept.
  keeps_old_marks = after.marks.all_changes(before.marks, (species, old_mark, new_mark) => {
    was = old_mark else return true
    next = before.past_marks.count_under(species)
    after.past_marks.get((species, next)) == was.entry()
      and (new_mark is not none
        or is_removal(after.past_marks.get((species, next + 1)), was, tx.user_id))
  })

  kept_keeps_old_marks =
    tx.keeps_rule("a mark that's edited or removed stays in its history", keeps_old_marks)
  proved require kept_keeps_old_marks

  kept_spelling = tx.keeps_rule(spelling_rules.rule, spelling_rules.holds_of_marks(before, after))
  proved require kept_spelling
}

fn is_removal(entry: MarkEntry?, removed: Mark, user_id: Str) -> Bool {
  entry is some(given)
    and given.change is :removed(concern, _)
    and concern == removed.caution.concern
    and given.stamp.user_id == user_id
}

pub fn guard_past_marks(before: State, after: State, edit tx: Tx) {
  past_is_fixed = after.past_marks.all_old_rows(before.past_marks, _ => false)
  kept_past_is_fixed = tx.keeps_rule("no entry in a history is changed or removed", past_is_fixed)
  proved require kept_past_is_fixed

  no_other_entries = after.past_marks.all_changes(before.past_marks, (key, _, _) => {
    (species, number) = key
    next = before.past_marks.count_under(species)
    before.marks.has(species)
      and after.marks.get(species) != before.marks.get(species)
      and (number == next or (number == next + 1 and not after.marks.has(species)))
  })

  kept_no_other_entries =
    tx.keeps_rule("a history only grows by a change to its mark", no_other_entries)
  proved require kept_no_other_entries
}
