// What was retired can be reinstated, and its card shows each time that either was done.
import tasks
import extra/data_table { Query }
import server/scenarios { TestClient }
import ./account { joined, signed_in }
import ./botany { anthotheca, finding, impetiginosus, ivorensis, offering, serratifolius, tabebuia }
import ./checks { Team }
import ./dictionary
import ./main { play }
import ./review { newest, seen_newest, specialist }
import ./species
import ./suggestions
import ./synonyms { enter_synonym, rename, tecoma }
import ./usages { enter_teak }

with scenarios

// Ann has entered these, and Sam has approved them.
fn four_usages() -> Team {
  made = Team { ann: joined("ann"), sam: specialist("sam") }
  made.approve("Sapele", "Ghana", "Entandrophragma cylindricum")
  made.approve("Mahogany", "Ghana", "{anthotheca}, {ivorensis}")
  made.approve("Ipê", "Brazil", "{impetiginosus}, {serratifolius}")
  made.approve("Tahuarí", "Peru", tabebuia)
  made
}

// The name's oldest usage.
fn card(client: TestClient, name: Str) -> ShownUsage {
  copy client.send(Server.dictionary.name_page(name)).usages[0]
}

fn seen_card(client: TestClient, name: Str) -> Seen<Wording> {
  shown = card(client, name)
  Seen.of(Wording { id: shown.id, entry: shown.entry })
}

test "a reinstated usage is back in checks, the list of species and the suggestions" {
  play(() => {
    sam = four_usages().sam
    mahogany = seen_card(sam, "Mahogany")
    sam.send(Server.review.retire(mahogany, "Doubtful source"))
    expect finding(sam, [("Khaya spp.", "")]) == offering([], unknown: [0])
    expect sam.send(Server.species.list(Query {})).rows.size == 4
    expect sam.send(Server.suggestions.paper_names("Maho")).is_empty()

    sam.send(Server.review.reinstate(mahogany, "Wrong card"))
    expect finding(sam, [("Khaya spp.", "")]) == offering([anthotheca, ivorensis])
    expect sam.send(Server.species.list(Query {})).rows.size == 6
    expect sam.send(Server.suggestions.paper_names("Maho")) == ["Mahogany"]
  })
}

test "a reinstated usage is still its name's oldest, so lists go back to its spelling" {
  play(() => {
    people = four_usages()
    (sam, sapele) = (people.sam, seen_card(people.sam, "Sapele"))
    people.approve("SAPELE", "GHANA", "Entandrophragma utile")
    before = sam.send(Server.dictionary.list(Query {}))
    sam.send(Server.review.retire(sapele, "Doubtful source"))
    expect sam.send(Server.suggestions.names("sap")) == ["SAPELE"]
    sam.send(Server.review.reinstate(sapele, "Wrong card"))
    expect sam.send(Server.suggestions.names("sap")) == ["Sapele"]
    expect sam.send(Server.dictionary.list(Query {})) == before
  })
}

test "neither an auditor nor an admin reinstates a usage or a synonym" {
  play(() => {
    people = four_usages()
    (sapele, ipe) = (seen_card(people.sam, "Sapele"), rename(people, tabebuia, serratifolius))
    people.sam.send(Server.review.retire(sapele, "Doubtful source"))
    people.sam.send(Server.review.retire_synonym(ipe, "Disputed"))
    (before, refusal) = (card(people.sam, "Sapele"), "Only a wood specialist can do that.")
    for other in [joined("bo"), signed_in("admin"), copy people.ann] {
      expect other.send(Server.review.reinstate(sapele, "Sound")) fails e and e.message == refusal
      expect other.send(Server.review.reinstate_synonym(ipe, "Sound")) fails e
        and e.message == refusal
    }

    expect card(people.sam, "Sapele") == before
  })
}

test "a usage that's waiting or returned can't be reinstated" {
  play(() => {
    (bo, sam) = (joined("bo"), specialist("sam"))
    _ = enter_teak(bo)
    if each(false, true) {
      sam.send(Server.review.send_back(seen_newest(bo), "Unsourced"))
    }

    before = newest(bo)
    expect sam.send(Server.review.reinstate(seen_newest(bo), "Sound")) fails e
      and e.message == "That usage isn't retired, so it can't be reinstated."
    expect newest(bo) == before
  })
}

test "a specialist's own usage or synonym is left for another to reinstate, whoever retired it" {
  play(() => {
    (sam, tia) = (specialist("sam"), specialist("tia"))
    sams = Team { ann: sam, sam: tia }
    sams.approve("Teak", "Java", "Tectona grandis")
    (teak, ipe) = (seen_newest(sam), rename(sams, tabebuia, serratifolius))
    retirer = if each(false, true) { sam } else { tia }
    retirer.send(Server.review.retire(teak, "Doubtful source"))
    retirer.send(Server.review.retire_synonym(ipe, "Disputed"))
    expect newest(sam).actions.is_empty()
    expect sam.send(Server.review.reinstate(teak, "Sound")) fails e
      and e.message == "You entered this usage, so only another specialist can reinstate it."
    expect sam.send(Server.review.reinstate_synonym(ipe, "Sound")) fails e
      and e.message == "You entered this synonym, so only another specialist can reinstate it."
    tia.send(Server.review.reinstate(teak, "Sound"))
    tia.send(Server.review.reinstate_synonym(ipe, "Sound"))
  })
}

test "a synonym that would now fork or loop stays retired, until the one in its way is retired" {
  play(() => {
    people = four_usages()
    (ann, sam, ipe) = (people.ann, people.sam, rename(people, tabebuia, serratifolius))
    sam.send(Server.review.retire_synonym(ipe, "Disputed"))
    _ = rename(people, tecoma, tabebuia)
    fork = "{tabebuia} already has an approved replacement."
    circle = "It would make a loop, since {serratifolius} already leads to {tabebuia}."
    (old_name, new_name, reason) = each(
      (tabebuia, impetiginosus, fork),
      (tabebuia, serratifolius, fork),
      (serratifolius, tabebuia, circle),
      (serratifolius, tecoma, circle),
    )
    rival = rename(people, old_name, new_name)
    before = ann.send(Server.synonyms.mine())
    expect sam.send(Server.review.reinstate_synonym(ipe, "Settled")) fails e and e.message == reason
    expect ann.send(Server.synonyms.mine()) == before
    sam.send(Server.review.retire_synonym(rival, "Misread"))
    sam.send(Server.review.reinstate_synonym(ipe, "Settled"))
    expect finding(ann, [(tecoma, "")]) == offering([serratifolius])
  })
}

test "of a reinstatement and an approval at once that would fork or loop, exactly one is accepted" {
  play(() => {
    (people, tia) = (four_usages(), specialist("tia"))
    ipe = rename(people, tabebuia, serratifolius)
    people.sam.send(Server.review.retire_synonym(ipe, "Disputed"))
    (old_name, new_name) = each((tabebuia, impetiginosus), (serratifolius, tabebuia))
    rival = enter_synonym(people.ann, old_name, new_name)
    statuses = tasks.map_index(2, i => {
      if i == 0 {
        people.sam.post_call(Server.review.reinstate_synonym(ipe, "Settled")).status()
      } else {
        tia.post_call(Server.review.approve_synonym(rival)).status()
      }
    })

    expect statuses.sorted() == [200, 400]
  })
}
