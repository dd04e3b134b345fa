// What a chain of approved synonyms means. lineage.stet is proved against these, and none of them
// ever runs.
import ./synonym { Renaming }

pub spec fn is_accepted(renamings: [Renaming], name: Text) -> Bool {
  every it in renamings { it.old_name != name }
}

pub spec fn has_no_fork(renamings: [Renaming]) -> Bool {
  every one in renamings {
    every other in renamings {
      one.old_name != other.old_name or one.new_name == other.new_name
    }
  }
}

// Its count has no limit, as an Int in `any` would.
spec data Steps { count: Int }

spec fn leads_in(renamings: [Renaming], name: Text, end: Text, steps: Int) -> Bool {
  decreases max(steps, 0)

  if steps <= 0 { return name == end and is_accepted(renamings, name) }
  any it in renamings {
    it.old_name == name and leads_in(renamings, it.new_name, end, steps - 1)
  }
}

// Whether `end` is an accepted name that a chain from `name` comes to. It may be `name` itself.
pub spec fn leads_to(renamings: [Renaming], name: Text, end: Text) -> Bool {
  opaque

  any steps: Steps { leads_in(renamings, name, end, steps.count) }
}

// Every name leads to an accepted one, and with no fork it can't lead to two.
pub spec fn is_sound(renamings: [Renaming]) -> Bool {
  has_no_fork(renamings) and every name: Text {
    any end: Text { leads_to(renamings, name, end) }
  }
}

// ## What follows from them
// Most are shown by induction on a chain's steps, in a lemma whose name ends with "in".

proof fn has_steps(renamings: [Renaming], name: Text, end: Text, steps: Steps) {
  require leads_in(renamings, name, end, steps.count)
  claim leads_to(renamings, name, end)
}

pub proof fn leads_to_itself(renamings: [Renaming], name: Text) {
  require is_accepted(renamings, name)
  claim leads_to(renamings, name, name)

  has_steps(renamings, name, name, Steps { count: 0 })
}

pub proof fn one_step_back(renamings: [Renaming], first: Renaming, end: Text) {
  require renamings.has(first) and leads_to(renamings, first.new_name, end)
  claim leads_to(renamings, first.old_name, end)

  prove every steps: Steps {
    if leads_in(renamings, first.new_name, end, steps.count) {
      leads_to(renamings, first.old_name, end)
    }
  } by {
    has_steps(renamings, first.old_name, end, Steps { count: max(steps.count, 0) + 1 })
  }
}

// Only a name that's in a synonym is joined to another.
pub proof fn ends_of_a_chain(renamings: [Renaming], name: Text, end: Text) {
  require leads_to(renamings, name, end)
  claim is_accepted(renamings, end) and (name == end) == is_accepted(renamings, name)
  claim name == end or any it in renamings { it.new_name == end }

  prove every steps: Steps {
    if leads_in(renamings, name, end, steps.count) { are_ends(renamings, name, end) }
  } by {
    ends_in(renamings, name, end, steps.count)
  }
}

spec fn are_ends(renamings: [Renaming], name: Text, end: Text) -> Bool {
  is_accepted(renamings, end)
    and (name == end) == is_accepted(renamings, name)
    and (name == end or any it in renamings { it.new_name == end })
}

proof fn ends_in(renamings: [Renaming], name: Text, end: Text, steps: Int) {
  require leads_in(renamings, name, end, steps)
  claim are_ends(renamings, name, end)

  if steps > 0
      and renamings.first_where(
        it => it.old_name == name and leads_in(renamings, it.new_name, end, steps - 1)
      ) is some(first) {
    ends_in(renamings, first.new_name, end, steps - 1)
  }
}

pub proof fn one_accepted_name(renamings: [Renaming], name: Text, one: Text, other: Text) {
  require has_no_fork(renamings)
  require leads_to(renamings, name, one) and leads_to(renamings, name, other)
  claim one == other

  prove every first: Steps {
    every second: Steps {
      if leads_in(renamings, name, one, first.count)
          and leads_in(renamings, name, other, second.count) {
        one == other
      }
    }
  } by {
    one_end_in(renamings, name, one, other, first.count, second.count)
  }
}

proof fn one_end_in(
  renamings: [Renaming],
  name: Text,
  one: Text,
  other: Text,
  steps: Int,
  other_steps: Int,
) {
  require has_no_fork(renamings)
  require leads_in(renamings, name, one, steps) and leads_in(renamings, name, other, other_steps)
  claim one == other

  if steps > 0 and renamings.first_where(it => it.old_name == name) is some(first) {
    one_end_in(renamings, first.new_name, one, other, steps - 1, other_steps - 1)
  }
}

// More synonyms leave a chain as it is, unless one replaces its end.
pub proof fn still_leads_to(before: [Renaming], after: [Renaming], name: Text, end: Text) {
  require before.all(it => after.has(it)) and is_accepted(after, end)
  require leads_to(before, name, end)
  claim leads_to(after, name, end)

  prove every steps: Steps {
    if leads_in(before, name, end, steps.count) { leads_to(after, name, end) }
  } by {
    still_leads_in(before, after, name, end, steps.count)
  }
}

proof fn still_leads_in(before: [Renaming], after: [Renaming], name: Text, end: Text, steps: Int) {
  require before.all(it => after.has(it)) and is_accepted(after, end)
  require leads_in(before, name, end, steps)
  claim leads_to(after, name, end)

  // The chain is rebuilt from its end, a step at a time.
  if steps <= 0 {
    leads_to_itself(after, name)
  } else if before.first_where(
    it => it.old_name == name and leads_in(before, it.new_name, end, steps - 1)
  ) is some(first) {
    still_leads_in(before, after, first.new_name, end, steps - 1)
    one_step_back(after, first, end)
  }
}

pub spec fn are_the_same(one: [Renaming], other: [Renaming]) -> Bool {
  one.all(it => other.has(it)) and other.all(it => one.has(it))
}

pub proof fn order_is_ignored(one: [Renaming], other: [Renaming]) {
  require are_the_same(one, other)
  claim every name: Text {
    every end: Text { leads_to(one, name, end) == leads_to(other, name, end) }
  } by {
    if leads_to(one, name, end) {
      ends_of_a_chain(one, name, end)
      still_leads_to(one, other, name, end)
    } else if leads_to(other, name, end) {
      ends_of_a_chain(other, name, end)
      still_leads_to(other, one, name, end)
    }
  }
}

spec fn has_end(renamings: [Renaming], name: Text) -> Bool {
  any end: Text { leads_to(renamings, name, end) }
}

// Whatever comes or goes, no chain is left without an end so long as each new synonym's has one.
pub proof fn stays_sound(before: [Renaming], after: [Renaming]) {
  require is_sound(before) and has_no_fork(after)
  require every it in after { before.has(it) or has_end(after, it.old_name) }
  claim is_sound(after)

  prove every name: Text {
    every end: Text {
      every steps: Steps {
        if leads_in(before, name, end, steps.count) { has_end(after, name) }
      }
    }
  } by {
    still_ends_in(before, after, name, end, steps.count)
  }
}

proof fn still_ends_in(before: [Renaming], after: [Renaming], name: Text, end: Text, steps: Int) {
  require name.size <= Size.max_items()
  require has_no_fork(before) and leads_in(before, name, end, steps)
  require every it in after { before.has(it) or has_end(after, it.old_name) }
  claim has_end(after, name)
  decreases max(steps, 0)

  if is_accepted(after, name) { leads_to_itself(after, name) }
  prove every first in after {
    if first.old_name == name and before.has(first) { has_end(after, name) }
  } by {
    prove steps > 0 and leads_in(before, first.new_name, end, steps - 1)
    still_ends_in(before, after, first.new_name, end, steps - 1)
    ends_one_step_back(after, first)
  }
}

proof fn ends_one_step_back(renamings: [Renaming], first: Renaming) {
  require renamings.has(first) and has_end(renamings, first.new_name)
  claim has_end(renamings, first.old_name)

  prove every end: Text {
    if leads_to(renamings, first.new_name, end) { leads_to(renamings, first.old_name, end) }
  } by {
    one_step_back(renamings, first, end)
  }
}

// The synonym that's added neither forks nor loops.
pub spec fn may_add(renamings: [Renaming], added: Renaming) -> Bool {
  is_accepted(renamings, added.old_name) and not leads_to(renamings, added.new_name, added.old_name)
}

pub proof fn adding_stays_sound(before: [Renaming], after: [Renaming], added: Renaming) {
  require is_sound(before) and may_add(before, added)
  require every it: Renaming { after.has(it) == (before.has(it) or it == added) }
  claim is_sound(after)

  prove every end: Text {
    if leads_to(before, added.new_name, end) { leads_to(after, added.old_name, end) }
  } by {
    ends_of_a_chain(before, added.new_name, end)
    still_leads_to(before, after, added.new_name, end)
    one_step_back(after, added, end)
  }

  stays_sound(before, after)
}
