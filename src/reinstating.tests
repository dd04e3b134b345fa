// What was retired can be reinstated, and its card shows each time that either was done.
import calls { Edit, Seen }
import tasks
import test_tabs { BrowserTab, css }
import extra/data_table { Query }
import server/scenarios { TestClient, becomes_true, kill, start, wait }
import ./dictionary
import ./helpers/accounts { joined, old_account, signed_in, specialist }
import ./helpers/old_stores { old_retired_store }
import ./helpers/requests {
  enter_synonym, enter_teak, finding, newest, offering, on_permit, proposal, seen_newest, two_clash,
}
import ./helpers/samples {
  anthotheca, ask_for_permit, impetiginosus, ivorensis, serratifolius, tabebuia, tecoma,
}
import ./helpers/screens { is_flagged, offered, type_line }
import ./helpers/teams { Team, permit_team, rename }
import ./main { play }
import ./marks
import ./review
import ./shipment { Details }
import ./shipments
import ./showing { ShownUsage, Wording }
import ./species
import ./suggestions
import ./synonyms
import ./usages

with scenarios

// The name's oldest usage.
fn card(client: TestClient, name: Str) -> ShownUsage {
  copy client.send(Server.dictionary.name_page(name)).usages[0]
}

fn seen_card(client: TestClient, name: Str) -> Seen<Wording> {
  shown = card(client, name)
  Seen.of(Wording { id: shown.id, entry: shown.entry })
}

fn decide(tab: BrowserTab, verb: Str, title: Str, reason: Str) {
  tab.click("{verb} {title}")
  tab.type("Reason", reason)
  tab.click("{verb} it")
}

fn trail(tab: BrowserTab) -> List<Text> { tab.texts(css(".usage :is(.status, .trail > *)")) }

const sapele_and_mahogany: [(Str, Str)] = [("Sapele", "Ghana"), ("Mahogany", "Ghana")]

test "a reinstated usage counts at once, and its card says who did what, when and why"
    with test_tabs {
  play(() => {
    (people, tia) = (permit_team(), specialist("tia"))
    expect finding(tia, sapele_and_mahogany) == two_clash
    wait(24h)
    tab = people.sam.open_tab("/names/Sapele")
    expect not tab.is_visible("Reinstate Sapele in Ghana")
    tab.click("Retire Sapele in Ghana")
    expect not tab.screen().contains("for good")
    tab.type("Reason", "Doubtful source")
    tab.click("Retire it")
    tab.close()
    expect finding(tia, sapele_and_mahogany) == offering([anthotheca, ivorensis], unknown: [0])

    wait(24h)
    tias = tia.open_tab("/names/Sapele")
    decide(tias, "Reinstate", "Sapele in Ghana", "The source is sound")
    expect finding(tia, sapele_and_mahogany) == two_clash
    for expert in [copy people.sam, copy tia] {
      expect expert.send(Server.review.queue()).is_empty()
    }

    expect trail(tias) == [
      "Approved",
      "Entered by ann on Mar 1, 2027",
      "Approved by sam on Mar 1, 2027",
      "Retired by sam on Mar 2, 2027",
      "Doubtful source",
      "Reinstated by tia on Mar 3, 2027",
      "The source is sound",
    ]
    expect trail(people.ann.open_tab("/names/Sapele")) == trail(tias)
  })
}

test "a reinstated usage is back in checks, the list of species and the suggestions" {
  play(() => {
    sam = permit_team().sam
    sam.send(Server.review.retire(seen_card(sam, "Caïlcédrat"), "Leaves no other Khaya"))
    mahogany = seen_card(sam, "Mahogany")
    sam.send(Server.review.retire(mahogany, "Doubtful source"))
    expect finding(sam, [("Khaya spp.", "")]) == offering([], unknown: [0])
    expect sam.send(Server.species.list(Query {})).rows.size == 4
    expect sam.send(Server.suggestions.paper_names("Maho")).is_empty()

    sam.send(Server.review.reinstate(mahogany, "Wrong card"))
    expect finding(sam, [("Khaya spp.", "")]) == offering([anthotheca, ivorensis])
    expect sam.send(Server.species.list(Query {})).rows.size == 6
    expect sam.send(Server.suggestions.paper_names("Maho")) == ["Mahogany"]
  })
}

test "a reinstated usage is still its name's oldest, so lists go back to its spelling" {
  play(() => {
    people = permit_team()
    (sam, sapele) = (people.sam, seen_card(people.sam, "Sapele"))
    people.approve("SAPELE", "GHANA", "Entandrophragma utile")
    before = sam.send(Server.dictionary.list(Query {}))
    sam.send(Server.review.retire(sapele, "Doubtful source"))
    expect sam.send(Server.suggestions.names("sap")) == ["SAPELE"]
    sam.send(Server.review.reinstate(sapele, "Wrong card"))
    expect sam.send(Server.suggestions.names("sap")) == ["Sapele"]
    expect sam.send(Server.dictionary.list(Query {})) == before
  })
}

test "neither an auditor nor an admin reinstates a usage or a synonym" with test_tabs {
  play(() => {
    people = permit_team()
    (sapele, ipe) = (seen_card(people.sam, "Sapele"), rename(people, tabebuia, serratifolius))
    people.sam.send(Server.review.retire(sapele, "Doubtful source"))
    people.sam.send(Server.review.retire_synonym(ipe, "Disputed"))
    (before, refusal) = (card(people.sam, "Sapele"), "Only a wood specialist can do that.")
    for other in [joined("bo"), signed_in("admin"), copy people.ann] {
      for address in ["/names/Sapele", "/species/Tabebuia%20serratifolia"] {
        tab = other.open_tab(address)
        expect trail(tab)[0] == "Retired" and tab.count(css(".usage button")) == 0
      }

      expect other.send(Server.review.reinstate(sapele, "Sound")) fails e and e.message == refusal
      expect other.send(Server.review.reinstate_synonym(ipe, "Sound")) fails e
        and e.message == refusal
    }

    expect card(people.sam, "Sapele") == before
  })
}

test "a reinstatement needs a reason of up to 500 characters, and a page that's behind is refused"
    with test_tabs {
  play(() => {
    (sam, tia, longest) = (permit_team().sam, specialist("tia"), "é".repeat(500))
    sam.send(Server.review.retire(seen_card(sam, "Sapele"), "Doubtful source"))
    (sams, tias) = (sam.open_tab("/names/Sapele"), tia.open_tab("/names/Sapele"))
    for tab in [copy sams, copy tias] { tab.click("Reinstate Sapele in Ghana") }
    for reason in [" ", "{longest}é"] {
      sams.type("Reason", reason)
      sams.click("Reinstate it")
      expect sams.is_visible("Give a reason, in up to 500 characters.")
      expect card(sam, "Sapele").status is :retired(_, _, _)
    }

    tias.type("Reason", "The source is sound")
    sams.type("Reason", longest)
    sams.click("Reinstate it")
    if each(false, true) { expect becomes_true(15s, () => trail(tias)[0] == "Approved") }
    tias.click("Reinstate it")
    expect tias.is_visible("That usage isn't retired, so it can't be reinstated.")
    expect sams.texts(css(".usage blockquote")) == ["Doubtful source", longest]
    expect card(tia, "Sapele").reinstatements.map(it => it.by.name) == ["sam"]
  })
}

test "a usage that's waiting or returned can't be reinstated" {
  play(() => {
    (bo, sam) = (joined("bo"), specialist("sam"))
    _ = enter_teak(bo)
    if each(false, true) {
      sam.send(Server.review.send_back(seen_newest(bo), "Unsourced"))
    }

    before = newest(bo)
    expect sam.send(Server.review.reinstate(seen_newest(bo), "Sound")) fails e
      and e.message == "That usage isn't retired, so it can't be reinstated."
    expect newest(bo) == before
  })
}

test "a specialist's own usage or synonym is left for another to reinstate, whoever retired it" {
  play(() => {
    (sam, tia) = (specialist("sam"), specialist("tia"))
    sams = Team { ann: sam, sam: tia }
    sams.approve("Teak", "Java", "Tectona grandis")
    (teak, ipe) = (seen_newest(sam), rename(sams, tabebuia, serratifolius))
    retirer = if each(false, true) { sam } else { tia }
    retirer.send(Server.review.retire(teak, "Doubtful source"))
    retirer.send(Server.review.retire_synonym(ipe, "Disputed"))
    expect newest(sam).actions.is_empty()
    expect sam.send(Server.review.reinstate(teak, "Sound")) fails e
      and e.message == "You entered this usage, so only another specialist can reinstate it."
    expect sam.send(Server.review.reinstate_synonym(ipe, "Sound")) fails e
      and e.message == "You entered this synonym, so only another specialist can reinstate it."
    tia.send(Server.review.reinstate(teak, "Sound"))
    tia.send(Server.review.reinstate_synonym(ipe, "Sound"))
  })
}

test "a reinstated synonym joins its names again, with its source and the old name's mark"
    with test_tabs {
  play(() => {
    (people, title) = (permit_team(), "{tabebuia} → {serratifolius}")
    people.sam.send(Server.marks.add(tabebuia, ask_for_permit))
    _ = rename(people, tabebuia, serratifolius, source: "Grose 2007")
    tias = specialist("tia").open_tab("/species/Tabebuia%20serratifolia")
    decide(tias, "Retire", title, "Disputed")
    expect finding(people.ann, [("Ipê", "Brazil"), ("Tahuarí", "Peru")]) == two_clash
    decide(tias, "Reinstate", title, "Settled")
    decide(tias, "Retire", title, "Disputed again")
    expect trail(tias) == [
      "Retired",
      "Entered by ann on Mar 1, 2027",
      "Approved by sam on Mar 1, 2027",
      "Retired by tia on Mar 1, 2027",
      "Disputed",
      "Reinstated by tia on Mar 1, 2027",
      "Settled",
      "Retired by tia on Mar 1, 2027",
      "Disputed again",
    ]

    decide(tias, "Reinstate", title, "Settled again")
    tab = people.ann.open_tab("/")
    type_line(tab, 1, "Ipê", "Brazil")
    type_line(tab, 2, "Tahuarí", "Peru")
    expect offered(tab) == [serratifolius]
    expect tab.texts(css(".old-name")) == ["Formerly {tabebuia}. Source: Grose 2007"]
    expect tab.texts(css(".extra-checks .badge")) == ["CITES-listed"]
  })
}

test "a synonym that would now fork or loop stays retired, until the one in its way is retired" {
  play(() => {
    people = permit_team()
    (ann, sam, ipe) = (people.ann, people.sam, rename(people, tabebuia, serratifolius))
    sam.send(Server.review.retire_synonym(ipe, "Disputed"))
    _ = rename(people, tecoma, tabebuia)
    fork = "{tabebuia} already has an approved replacement."
    circle = "It would make a loop, since {serratifolius} already leads to {tabebuia}."
    (old_name, new_name, reason) = each(
      (tabebuia, impetiginosus, fork),
      (tabebuia, serratifolius, fork),
      (serratifolius, tabebuia, circle),
      (serratifolius, tecoma, circle),
    )
    rival = rename(people, old_name, new_name)
    before = ann.send(Server.synonyms.mine())
    expect sam.send(Server.review.reinstate_synonym(ipe, "Settled")) fails e and e.message == reason
    expect ann.send(Server.synonyms.mine()) == before
    sam.send(Server.review.retire_synonym(rival, "Misread"))
    sam.send(Server.review.reinstate_synonym(ipe, "Settled"))
    expect finding(ann, [(tecoma, "")]) == offering([serratifolius])
  })
}

test "of a reinstatement and an approval at once that would fork or loop, exactly one is accepted" {
  play(() => {
    (people, tia) = (permit_team(), specialist("tia"))
    ipe = rename(people, tabebuia, serratifolius)
    people.sam.send(Server.review.retire_synonym(ipe, "Disputed"))
    (old_name, new_name) = each((tabebuia, impetiginosus), (serratifolius, tabebuia))
    rival = enter_synonym(people.ann, old_name, new_name)
    statuses = tasks.map_index(2, i => {
      if i == 0 {
        people.sam.post_call(Server.review.reinstate_synonym(ipe, "Settled")).status()
      } else {
        tia.post_call(Server.review.approve_synonym(rival)).status()
      }
    })

    expect statuses.sorted() == [200, 400]
  })
}

test "reinstating clears a shipment's flag or raises it, and rewrites no recorded result"
    with test_tabs {
  play(() => {
    (sam, tia, bo) = (permit_team().sam, specialist("tia"), joined("bo"))
    (sapele, papers) = (seen_card(sam, "Sapele"), on_permit([("Sapele", "Ghana")]))
    _ = bo.send(Server.shipments.add(papers, Details { reference: "GH-1", note: "" }))
    second = bo.send(Server.shipments.add(papers, Details { reference: "GH-2", note: "" }))
    sam.send(Server.review.retire(sapele, "Doubtful source"))
    tab = bo.open_tab("/")
    expect is_flagged(tab, "GH-1") and is_flagged(tab, "GH-2")
    tab.click("Record today's result")
    before = bo.send(Server.shipments.page(second))

    tia.send(Server.review.reinstate(sapele, "The source is sound"))
    expect not is_flagged(tab, "GH-1") and is_flagged(tab, "GH-2")
    after = bo.send(Server.shipments.page(second))
    expect after.latest.conclusion.finding == offering([], unknown: [0])
    expect after.latest == before.latest and after.earlier == before.earlier
  })
}

test "a usage that was retired before the upgrade comes and goes, and its record outlasts a restart"
    with test_tabs {
  play(files: old_retired_store, () => {
    (ann, sam, tia) = (old_account("ann"), old_account("sam"), old_account("tia"))
    expect card(ann, "Sapele").status is :retired(_, _, "Doubtful source")
    expect finding(ann, sapele_and_mahogany) == offering([anthotheca, ivorensis], unknown: [0])
    sapele = seen_card(ann, "Sapele")
    tia.send(Server.review.reinstate(sapele, "The source is sound"))
    sam.send(Server.review.retire(sapele, "Still doubtful"))
    tia.send(Server.review.reinstate(sapele, "Checked again"))
    if each(false, true) {
      kill()
      start([])
    }

    expect trail(ann.open_tab("/names/Sapele")) == [
      "Approved",
      "Entered by ann on Jan 8, 2027",
      "Approved by sam on Jan 8, 2027",
      "Retired by sam on Jan 8, 2027",
      "Doubtful source",
      "Reinstated by tia on Mar 1, 2027",
      "The source is sound",
      "Retired by sam on Mar 1, 2027",
      "Still doubtful",
      "Reinstated by tia on Mar 1, 2027",
      "Checked again",
    ]
    expect finding(ann, sapele_and_mahogany) == two_clash

    words = proposal("Sapele", "Ghana", "Entandrophragma cylindricum")
    change = Edit.of(words, proposal("Sapele", "Ghana", "Entandrophragma utile"))
    refusal = "That usage has already been approved."
    expect ann.send(Server.usages.reword(sapele.value.id, change)) fails e and e.message == refusal
    expect ann.send(Server.usages.withdraw(sapele)) fails e and e.message == refusal
  })
}

test "a synonym that was retired before the upgrade can be reinstated" with test_tabs {
  play(files: old_retired_store, () => {
    sam = old_account("sam")
    expect finding(sam, [(tabebuia, "")]) == offering([tabebuia])
    tab = sam.open_tab("/species/Tabebuia%20serratifolia")
    decide(tab, "Reinstate", "{tabebuia} → {serratifolius}", "Settled")
    expect trail(tab)[3..] == [
      "Retired by tia on Jan 8, 2027",
      "Disputed",
      "Reinstated by sam on Mar 1, 2027",
      "Settled",
    ]
    expect finding(sam, [(tabebuia, "")]) == offering([serratifolius])
  })
}
