// Proves that a check gives the same result whatever is unapproved, and whichever of a species'
// names a usage gives. Nothing calls this code.
import ../share/papers { Mention }
import ./botany { Botany }
import ./checks { finding_for }
import ./checks_spec { is_name_of, may_give, may_mean, suits }
import ./lineage { Lineage }
import ./lineage_spec { are_the_same, ends_of_a_chain, order_is_ignored }
import ./matching_spec { has_usage, is_about, lists }
import ./species_names_spec { is_known }
import ./state { State, all_usages }
import ./usage { Term, Usage }

spec fn have_the_same_marked_names(then: State, now: State) -> Bool {
  every name: Text { then.marks.has(name) == now.marks.has(name) }
}

// Usages and synonyms that aren't approved may come, go or change.
pub proof fn only_what_is_approved_counts(
  then: State,
  old_botany: Botany,
  now: State,
  botany: Botany,
  mentions: [Mention],
) {
  require every mention in mentions {
    suits(old_botany, then, mention) and suits(botany, now, mention)
  }

  require every usage in all_usages(then) {
    usage.status is not :approved(_) or all_usages(now).has(usage)
  }

  require every usage in all_usages(now) {
    usage.status is not :approved(_) or all_usages(then).has(usage)
  }

  require are_the_same(then.all_renamings(), now.all_renamings())
  require have_the_same_marked_names(then, now)
  claim finding_for(then, old_botany, mentions) == finding_for(now, botany, mentions)

  order_is_ignored(then.all_renamings(), now.all_renamings())
  prove every name: Text { is_known(then, name) == is_known(now, name) }
  prove every term: Term {
    has_usage(all_usages(then), term) == has_usage(all_usages(now), term)
  }

  prove every term: Term {
    every name: Text { may_give(then, term, name) == may_give(now, term, name) }
  }

  checks.same_finding(then, old_botany, now, botany, mentions)
}

spec fn are_one_species(db: State, one: Text, other: Text) -> Bool {
  opaque

  any species: Text {
    is_name_of(db, one, species) and is_name_of(db, other, species)
  }
}

// Each approved usage is still there, though it may give other names for its species.
spec fn keeps_usages(then: State, now: State) -> Bool {
  every usage in all_usages(then) {
    usage.status is not :approved(_)
      or any other in all_usages(now) { says_as_much(now, other, usage) }
  }
}

spec fn says_as_much(db: State, other: Usage, usage: Usage) -> Bool {
  other.status is :approved(_)
    and (every term: Term { is_about(other, term) == is_about(usage, term) })
    and every name in usage.entry.species {
      any swapped in other.entry.species { are_one_species(db, name, swapped) }
    }
}

// It never matters which of a species' names a usage gives.
pub proof fn any_of_its_names_will_do(
  then: State,
  old_botany: Botany,
  now: State,
  botany: Botany,
  mentions: [Mention],
) {
  require every mention in mentions {
    suits(old_botany, then, mention) and suits(botany, now, mention)
  }

  require keeps_usages(then, now) and keeps_usages(now, then)
  require then.all_renamings() == now.all_renamings() and have_the_same_marked_names(then, now)
  claim finding_for(then, old_botany, mentions) == finding_for(now, botany, mentions)

  prove every mention in mentions {
    every species: Text {
      may_mean(then, mention, species) == may_mean(now, mention, species)
    }
  } by {
    same_meaning(then, now, botany.lineage, mention, species)
  }

  checks.same_finding(then, old_botany, now, botany, mentions)
}

proof fn same_meaning(then: State, now: State, lineage: Lineage, mention: Mention, species: Text) {
  require keeps_usages(then, now) and keeps_usages(now, then)
  require then.all_renamings() == now.all_renamings() and have_the_same_marked_names(then, now)
  require lineage.follows(now.all_renamings())
  claim may_mean(then, mention, species) == may_mean(now, mention, species)

  loses_nothing(then, now)
  loses_nothing(now, then)
}

proof fn loses_nothing(then: State, now: State) {
  require keeps_usages(then, now)
  require then.all_renamings() == now.all_renamings() and have_the_same_marked_names(then, now)
  claim every name: Text {
    if is_known(then, name) { is_known(now, name) }
  }

  claim every term: Term {
    if has_usage(all_usages(then), term) { has_usage(all_usages(now), term) }
  }

  claim every term: Term {
    every name: Text {
      if lists(all_usages(then), term, name) {
        any swapped: Text {
          lists(all_usages(now), term, swapped) and are_one_species(now, name, swapped)
        }
      }
    }
  }

  prove every usage in all_usages(then) {
    every other in all_usages(now) {
      every term: Term {
        every name in usage.entry.species {
          if says_as_much(now, other, usage) and is_about(usage, term) and not term.is_blank() {
            any swapped in other.entry.species {
              lists(all_usages(now), term, swapped) and are_one_species(now, name, swapped)
            }
          }
        }
      }
    }
  }

  // A name that's swapped for another is still known, by its synonym.
  prove every name: Text {
    every swapped: Text {
      every species: Text {
        if is_name_of(now, name, species) and is_name_of(now, swapped, species) {
          name == swapped or is_known(now, name)
        }
      }
    }
  } by {
    ends_of_a_chain(now.all_renamings(), name, species)
    ends_of_a_chain(now.all_renamings(), swapped, species)
  }
}
