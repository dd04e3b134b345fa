// The names that approved synonyms join are one species.
import test_tabs { css }
import server/scenarios
import ./helpers/accounts { specialist }
import ./helpers/requests { enter_synonym, finding, offering, queued_usages, two_clash }
import ./helpers/samples {
  ask_for_permit, impetiginosus, serratifolius, tabebuia, tecoma, threatened,
}
import ./helpers/screens { offered, type_line }
import ./helpers/teams { permit_team, rename }
import ./main { play }
import ./marks
import ./review
import ./usages

with scenarios

const ipe_and_tahuari: [(Str, Str)] = [("Ipê", "Brazil"), ("Tahuarí", "Peru")]

test "a synonym joins two names only while it's approved, and usages keep their words" {
  play(() => {
    (people, tia) = (permit_team(), specialist("tia"))
    (ann, sam) = (people.ann, people.sam)
    seen = enter_synonym(sam, tabebuia, serratifolius)
    for refused in [copy sam, copy ann] {
      expect refused.send(Server.review.approve_synonym(seen)) fails e and e.kind is :forbidden
    }

    expect finding(ann, ipe_and_tahuari) == two_clash
    tia.send(Server.review.approve_synonym(seen))
    expect finding(ann, ipe_and_tahuari) == offering([serratifolius])
    for name in [tabebuia, "Tabebuia spp."] {
      expect finding(ann, [(name, "")]) == offering([serratifolius])
    }

    expect ann.send(Server.usages.mine())[0].entry.species == [tabebuia]
    sam.send(Server.review.retire_synonym(seen, "Disputed"))
    expect finding(ann, ipe_and_tahuari) == two_clash
  })
}

test "a chain leads to the name at its end, and retiring a link parts it there" {
  play(() => {
    people = permit_team()
    ipe = rename(people, tabebuia, serratifolius)
    older = enter_synonym(people.ann, tecoma, tabebuia)
    expect finding(people.ann, [(tecoma, "")]) == offering([], unknown: [0])
    people.sam.send(Server.review.approve_synonym(older))
    expect finding(people.ann, [(tecoma, "")]) == offering([serratifolius])
    people.sam.send(Server.review.retire_synonym(ipe, "Disputed"))
    expect finding(people.ann, [(tecoma, "")]) == offering([tabebuia])
    people.sam.send(Server.review.retire_synonym(older, "Disputed"))
    expect finding(people.ann, [(tecoma, "")]) == offering([], unknown: [0])
  })
}

test "an offered species is shown once, with its old names and the marks on all of its names"
    with test_tabs {
  play(() => {
    people = permit_team()
    people.approve("Ipê", "Brazil", tabebuia)
    _ = rename(people, tabebuia, serratifolius, source: "Grose 2007")
    _ = rename(people, tecoma, tabebuia, source: "Nicholson 1887")
    people.sam.send(Server.marks.add(tecoma, ask_for_permit))
    people.sam.send(Server.marks.add(serratifolius, threatened))
    tab = people.ann.open_tab("/")
    type_line(tab, 1, "Ipê", "Brazil")
    type_line(tab, 2, "Handroanthus spp.", "")
    tab.set_printing(each(false, true))
    expect offered(tab) == [impetiginosus, serratifolius]
    expect tab.texts(css(".is-marked .old-name"))
      == ["Formerly {tabebuia}. Source: Grose 2007", "Formerly {tecoma}. Source: Nicholson 1887"]
    expect tab.count(css(".old-name")) == 2 and tab.is_visible("1 species needs extra checks.")
    expect tab.texts(css(".extra-checks :is(.row > *, .marked-as)"))
      == [serratifolius, "Threatened", tecoma, "CITES-listed", "An old name of {serratifolius}"]
    for name in [serratifolius, tecoma] {
      expect tab.count(css(".mark-icon[aria-label='Needs extra checks, as {name}']")) == 2
    }
  })
}

test "a species that's marked only under an old name isn't an all-clear, or dropped in a clash"
    with test_tabs {
  play(() => {
    people = permit_team()
    people.sam.send(Server.marks.add(tabebuia, ask_for_permit))
    _ = rename(people, tabebuia, serratifolius)
    tab = people.ann.open_tab("/")
    type_line(tab, 1, serratifolius, "")
    expect tab.count(css(".verdict-warning")) == 1
    expect tab.texts(css(".extra-checks .mark > p")) == [ask_for_permit.advice]
    type_line(tab, 2, "Sapele", "Ghana")
    expect tab.texts(css(".other-marks .mark > p")) == [ask_for_permit.advice]
  })
}

test "a waiting usage that gives another name for the same species widens nothing" {
  play(() => {
    people = permit_team()
    _ = rename(people, tabebuia, serratifolius)
    people.enter("Ipê", "Brazil", tabebuia)
    people.enter("Tahuarí", "Peru", "{serratifolius}, {impetiginosus}")
    expect queued_usages(people.sam).map(it => it.1.added_species.join(", ")) == ["", impetiginosus]
  })
}

type Few = Int where 0 <= it <= 4

test "renamings that meet no obstacle lead each name to the end of its chain" (
  drawn: List<(Few, Few)>,
) {
  var approved = List<Renaming>()
  for (from, to) in drawn {
    if from == to { continue }
    renaming = Renaming { old_name: "{from}", new_name: "{to}", source: "A flora" }
    before = Lineage.of(approved) else panic("a fork or a loop got through")
    expect (before.obstacle_to(renaming) is none) == (Lineage.of(approved + [renaming]) is not none)
    if before.obstacle_to(renaming) is none { approved.push(renaming) }
  }

  lineage = Lineage.of(approved) else panic("a fork or a loop got through")
  for it in approved {
    expect lineage.accepted(it.old_name) == lineage.accepted(it.new_name)
    expect lineage.names_of(it.new_name).has(it.old_name)
    expect not approved.any(other => other.old_name == lineage.accepted(it.old_name))
  }
}
