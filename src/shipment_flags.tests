// A recorded result keeps the concerns that its owner saw, and its shipment is flagged by them.
import calls { Edit, Seen }
import test_tabs { BrowserTab, css }
import server/scenarios { kill, start }
import ./helpers/accounts { old_account, specialist }
import ./helpers/old_stores { old_ban_store, old_mark_store, old_permit_store }
import ./helpers/requests { edit_mark, history, on_permit }
import ./helpers/samples {
  ask_for_permit, blackwood, easily_mistaken, impetiginosus, kosso, serratifolius, tabebuia, tecoma,
  threatened,
}
import ./helpers/screens { is_flagged, offered }
import ./helpers/teams { Team, kosso_papers, kosso_team, permit_team, rename }
import ./main { play }
import ./mark { Caution, Concern }
import ./marks
import ./review
import ./shipment { Details, Marked }
import ./shipments
import ./species

with scenarios, test_tabs

// The newest comes first.
fn recorded_checks(tab: BrowserTab) -> List<Text> {
  tab.texts(css(".records p")).filter(line => line.starts_with("Extra checks"))
}

test "a new export ban flags a shipment, and each recorded result says which concern was seen" {
  play(() => {
    (people, tia) = (kosso_team(), specialist("tia"))
    tab = people.ann.open_tab("/")
    expect not is_flagged(tab)
    edit_mark(tia, kosso, concern: :restricted)
    expect is_flagged(tab)
    expect recorded_checks(tab) == ["Extra checks: {kosso} (Easily mistaken)"]

    tab.click("Record today's result")
    expect not is_flagged(tab)
    tab.set_printing(each(false, true))
    expect recorded_checks(tab) == [
      "Extra checks: {kosso} (Logging or export ban)",
      "Extra checks: {kosso} (Easily mistaken)",
    ]
  })
}

test "a mark that's removed and added again with another concern flags a shipment" {
  play(() => {
    (people, tia) = (kosso_team(), specialist("tia"))
    tia.send(Server.marks.remove(kosso, Seen.of(easily_mistaken), "Outdated"))
    tia.send(Server.marks.add(kosso, Caution { ..easily_mistaken, concern: :restricted }))
    expect is_flagged(people.ann.open_tab("/"))
  })
}

test "any other concern flags a shipment, and changing it back clears the flag" {
  play(() => {
    (people, tia) = (kosso_team(), specialist("tia"))
    tab = people.ann.open_tab("/")
    for concern in Concern.all.filter(it => it is not :lookalike) {
      edit_mark(tia, kosso, concern: concern)
      expect is_flagged(tab)
    }

    edit_mark(tia, kosso, concern: :lookalike)
    expect not is_flagged(tab)
  })
}

test "each species keeps its own concern, so two that swap theirs flag a shipment" {
  play(() => {
    (people, tia) = (kosso_team(), specialist("tia"))
    people.sam.send(Server.marks.add(blackwood, Caution { ..easily_mistaken, concern: :cites }))
    details = Details { reference: "GH-2", note: "" }
    _ = people.ann.send(Server.shipments.add([kosso_papers[1]], details))
    edit_mark(tia, kosso, concern: :cites)
    edit_mark(tia, blackwood, concern: :lookalike)
    tab = people.ann.open_tab("/")
    expect is_flagged(tab, "GH-2")
    expect recorded_checks(tab)
      == ["Extra checks: {blackwood} (CITES-listed), {kosso} (Easily mistaken)"]
  })
}

test "new advice flags nothing, and nor does a mark on a species that isn't offered" {
  play(() => {
    (people, tia) = (kosso_team(), specialist("tia"))
    tab = people.ann.open_tab("/")
    edit_mark(tia, kosso, advice: "Take a sample")
    expect not is_flagged(tab)
    edit_mark(tia, kosso)
    expect not is_flagged(tab)
    tia.send(Server.marks.add(blackwood, Caution { concern: :threatened, advice: "Ask" }))
    expect not is_flagged(tab)
    edit_mark(tia, blackwood, concern: :cites)
    expect not is_flagged(tab)
    for name in [kosso, blackwood] { expect tia.send(Server.species.page(name)).history.size == 2 }
  })
}

test "a result isn't recorded if a concern has changed since she saw it" {
  play(() => {
    (people, tia) = (kosso_team(), specialist("tia"))
    (ann, id) = (people.ann, copy people.ann.send(Server.shipments.list())[0].id)
    edit_mark(tia, kosso, concern: :threatened)
    seen = Seen.of(ann.send(Server.shipments.page(id)).today)
    edit_mark(tia, kosso, concern: :restricted)
    expect ann.send(Server.shipments.record_today(id, seen)) fails e
      and e.code == "changed_elsewhere"

    tab = ann.open_tab("/")
    expect is_flagged(tab)
    expect recorded_checks(tab) == ["Extra checks: {kosso} (Easily mistaken)"]
  })
}

test "an old result has no concern, and any later edit flags it until today's is recorded" {
  play(files: old_mark_store, () => {
    (tab, tia) = (old_account("ann").open_tab("/"), old_account("tia"))
    expect not is_flagged(tab) and recorded_checks(tab) == ["Extra checks: {kosso}"]
    edit_mark(tia, kosso)
    tia.send(Server.marks.add(blackwood, easily_mistaken))
    expect not is_flagged(tab)
    edit_mark(tia, kosso, advice: "Take a sample")
    expect is_flagged(tab)

    tab.click("Record today's result")
    kill()
    start([])
    expect not is_flagged(tab)
    expect recorded_checks(tab)
      == ["Extra checks: {kosso} (Easily mistaken)", "Extra checks: {kosso}"]
    edit_mark(tia, kosso, advice: "Take two")
    expect not is_flagged(tab)
  })
}

test "the upgrade flags a result that's older than its mark, and not one that's newer" {
  play(files: old_ban_store, () => {
    tab = old_account("ann").open_tab("/")
    expect is_flagged(tab, "GH-1") and not is_flagged(tab, "GH-2")
  })
}

test "editing an old shipment's note neither gives it a concern nor changes its flag" {
  play(files: old_ban_store, () => {
    ann = old_account("ann")
    before = ann.send(Server.shipments.list())
    for lot in before {
      was = Details { reference: lot.reference, note: "" }
      _ = ann.send(Server.shipments.describe(lot.id, Edit.of(was, Details { ..was, note: "Wet" })))
    }

    kill()
    start([])
    expect ann.send(Server.shipments.list()) == before
    expect before.all(lot => {
      ann.send(Server.shipments.page(lot.id)).latest.conclusion.marked
        == [Marked { species: kosso, concern: none }]
    })
  })
}

// Ann saves BR-1, with Ipê (Brazil).
fn save_ipe(people: Team) -> BrowserTab {
  details = Details { reference: "BR-1", note: "" }
  people.ann.open_tab(
    "/shipments/{people.ann.send(Server.shipments.add(on_permit([("Ipê", "Brazil")]), details))}"
  )
}

test "a mark that comes with an old name flags a shipment, and each mark's concern is recorded" {
  play(() => {
    (people, tia) = (permit_team(), specialist("tia"))
    people.sam.send(Server.marks.add(tabebuia, ask_for_permit))
    people.sam.send(Server.marks.add(serratifolius, threatened))
    tab = save_ipe(people)
    expect offered(tab) == [impetiginosus, serratifolius]
    expect tab.texts(css(".mark .badge")) == ["Threatened"]
    _ = rename(people, tabebuia, serratifolius)
    expect is_flagged(tab, "BR-1") and offered(tab) == [impetiginosus, serratifolius]
    expect tab.texts(css(".extra-checks .badge")) == ["Threatened", "CITES-listed"]
    tab.click("Record today's result")
    expect not is_flagged(tab, "BR-1")

    edit_mark(tia, tabebuia, concern: :restricted)
    kill()
    start([])
    expect is_flagged(tab, "BR-1")
    expect history(tia, tabebuia).size == 2 and history(tia, serratifolius).size == 1
    expect recorded_checks(tab) == [
      "Extra checks: {serratifolius} (Threatened), {tabebuia} as an old name of {serratifolius} (CITES-listed)",
      "Extra checks: {serratifolius} (Threatened)",
    ]
  })
}

test "an old name that comes or goes flags a shipment only if it's marked" {
  play(() => {
    (people, is_marked) = (permit_team(), each(false, true))
    if is_marked { people.sam.send(Server.marks.add(tabebuia, ask_for_permit)) }
    tab = save_ipe(people)
    ipe = rename(people, tabebuia, serratifolius)
    expect is_flagged(tab, "BR-1") == is_marked
    if is_marked { tab.click("Record today's result") }
    people.sam.send(Server.review.retire_synonym(ipe, "Disputed"))
    expect is_flagged(tab, "BR-1") == is_marked
  })
}

test "a marked old name that moves from one offered species to another flags a shipment" {
  play(() => {
    people = permit_team()
    people.sam.send(Server.marks.add(tecoma, ask_for_permit, is_confirmed: true))
    mistake = rename(people, tecoma, impetiginosus)
    tab = save_ipe(people)
    people.sam.send(Server.review.retire_synonym(mistake, "Misread"))
    _ = rename(people, tecoma, serratifolius)
    expect is_flagged(tab, "BR-1")
  })
}

test "another accepted name flags an old shipment, whose recorded result keeps the old one" {
  play(files: old_permit_store, () => {
    people = Team { ann: old_account("ann"), sam: old_account("sam") }
    _ = rename(people, tabebuia, serratifolius)
    if each(false, true) {
      kill()
      start([])
    }

    tab = people.ann.open_tab("/")
    expect is_flagged(tab, "GH-1") and not is_flagged(tab, "BR-1") and is_flagged(tab, "PE-1")
    expect offered(tab) == [serratifolius] and tab.texts(css(".records p")) == [tabebuia]
  })
}
