import test_tabs { BrowserTab, css }
import extra/data_table { Query }
import server/scenarios { TestClient, wait }
import ./helpers/accounts { invited, specialist }
import ./helpers/requests { history }
import ./helpers/samples { ask_for_permit, ivorensis }
import ./helpers/screens { offered, type_line }
import ./helpers/teams { pine_team, team }
import ./main { play }
import ./species

with scenarios

const take_a_sample = Caution { concern: :lookalike, advice: "Take a sample." }

test "a specialist marks a species, edits the mark and removes it" with test_tabs {
  play(() => {
    tab = specialist("sam").open_tab("/species")
    tab.click("Mark for extra checks")
    tab.type("Scientific name", "dalbergia NIGRA")
    tab.type("Concern", "Threatened")
    tab.type("What should an auditor check?", "Ask for the permit.")
    tab.click("Save the mark")
    tab.click("Mark it as a new species")
    expect tab.texts(css("tbody .badge")) == ["Threatened"]

    tab.click("Dalbergia nigra")
    tab.click("Edit the mark")
    tab.type("What should an auditor check?", "Take a sample.")
    tab.click("Save the mark")
    expect tab.texts(css(".mark > p")) == ["Take a sample."]
    expect tab.is_visible("Marked by sam on Mar 1, 2027")
    tab.click("Remove the mark")
    tab.type("Reason", "Entered by mistake")
    tab.click("Remove it")
    expect tab.count(css(".mark")) == 0
  })
}

test "a check asks for extra checks on what it offers, and tells of other marked species apart"
    with test_tabs {
  play(() => {
    people = team()
    people.sam.send(Server.marks.add("Khaya ivorensis", ask_for_permit))
    people.sam.send(Server.marks.add("Khaya senegalensis", take_a_sample))
    people.sam.send(Server.marks.add("Swietenia macrophylla", ask_for_permit))
    tab = people.ann.open_tab("/")
    type_line(tab, 1, "Mahogany", "Ghana")
    type_line(tab, 2, "Acajou", "Côte d'Ivoire")
    expect offered(tab) == ["Khaya anthotheca", "Khaya ivorensis"]
    expect tab.texts(css(".offered .is-marked .latin")) == ["Khaya ivorensis"]
    expect tab.is_visible("1 species needs extra checks.")
    expect tab.texts(css(".extra-checks .mark > p")) == ["Ask for the export permit."]
    expect tab.texts(css(".other-marks .mark > p")) == ["Take a sample."]
    expect tab.count(css("tbody .mark-icon")) == 2 and tab.count(css(".verdict-success")) == 0

    tab.visit("/names/acajou")
    expect tab.count(css(".senses .mark-icon")) == 1
  })
}

fn expect_marks(tab: BrowserTab, marked: [Text]) {
  expect tab.texts(css(".offered .is-marked .latin")) == marked
  expect tab.count(css(".offered .is-marked .mark-icon")) == marked.size
  expect tab.count(css(".offered .mark-icon")) == marked.size
  expect tab.texts(css(".extra-checks .latin")) == marked
  expect tab.texts(css(".extra-checks .mark > p")) == marked.map(name => "Sample {name}.")
  expect tab.count(css(".verdict-success")) == if marked.is_empty() { 1 } else { 0 }
}

test "whichever offered species are marked, a check and its shipment show just those"
    with test_tabs {
  play(() => {
    people = team()
    khayas: List<Text> = ["Khaya anthotheca", "Khaya ivorensis", "Khaya senegalensis"]
    var marked = List<Text>()
    for name in khayas {
      if each(false, true) { continue }
      people.sam.send(Server.marks.add(name, Caution { concern: :cites, advice: "Sample {name}." }))
      marked.push(name)
    }

    tab = people.ann.open_tab("/")
    type_line(tab, 1, "Mahogany", "Ghana")
    expect offered(tab) == khayas
    expect_marks(tab, marked)

    tab.click("Save as a shipment")
    tab.type("Reference", "Lot 7")
    tab.click("Save")
    expect tab.texts(css("h1")) == ["Lot 7"]
    expect_marks(tab, marked)
    tab.click("Shipments")
    expect tab.is_visible("Extra checks") == not marked.is_empty()
  })
}

test "neither an auditor nor an admin can touch a mark" {
  play(() => {
    specialist("sam").send(Server.marks.add("Dalbergia nigra", ask_for_permit, is_confirmed: true))
    (bo, _) = invited("bo", each(:auditor, :admin))
    change = Edit.of(ask_for_permit, take_a_sample)
    expect bo.send(Server.marks.add("Toona ciliata", take_a_sample)) fails e
      and e.kind is :forbidden
    expect bo.send(Server.marks.reword("Dalbergia nigra", change)) fails e and e.kind is :forbidden
    expect bo.send(
      Server.marks.remove("Dalbergia nigra", Seen.of(ask_for_permit), "Lifted")
    ) fails e and e.kind is :forbidden
  })
}

test "a specialist whose screen is behind doesn't undo another's mark" {
  play(() => {
    (sam, sue, name) = (specialist("sam"), specialist("sue"), "Dalbergia nigra")
    sam.send(Server.marks.add(name, ask_for_permit, is_confirmed: true))
    expect sue.send(Server.marks.add(name, take_a_sample)) fails e
      and e.message.contains("already marked")
    _ = sam.send(Server.marks.reword(name, Edit.of(ask_for_permit, take_a_sample)))
    late_edit = Edit.of(ask_for_permit, Caution { ..ask_for_permit, advice: "Ask twice." })
    expect sue.send(Server.marks.reword(name, late_edit)) fails _
    expect sue.send(Server.marks.remove(name, Seen.of(ask_for_permit), "Lifted")) fails e
      and e.code == "changed_elsewhere"
    expect sue.send(Server.species.page(name)).mark?.caution == take_a_sample
    expect sue.send(Server.species.page(name)).history.size == 2
  })
}

fn fill_in_mark(sam: TestClient, name: Str) -> BrowserTab {
  tab = sam.open_tab("/species")
  tab.click("Mark for extra checks")
  tab.type("Scientific name", name)
  tab.type("Concern", "CITES-listed")
  tab.type("What should an auditor check?", ask_for_permit.advice)
  tab
}

fn warning(tab: BrowserTab) -> Text { tab.texts(css("dialog .alert p")).join(" ") }

fn listed_species(reader: TestClient) -> List<Text> {
  reader.send(Server.species.list(Query {})).rows.map(row => row.name)
}

test "a slip in a mark's species is pointed out, and is corrected with the rest kept"
    with test_tabs {
  play(() => {
    people = pine_team()
    before = listed_species(people.ann)
    tab = fill_in_mark(people.sam, "Khaya ivoriensis")
    tab.click("Save the mark")
    expect listed_species(people.ann) == before
    expect warning(tab)
      == "Khaya ivoriensis is new to the dictionary, which has a similar name: Khaya ivorensis."

    tab.type("Scientific name", ivorensis)
    expect warning(tab) == "" and not tab.is_visible("Mark it as a new species")
    tab.click("Save the mark")
    expect listed_species(people.ann) == before
    expect history(people.ann, ivorensis) == [("sam", :saved(ask_for_permit))]
    tab.click("Check")
    type_line(tab, 1, "Mahogany", "Ghana")
    expect tab.texts(css(".extra-checks .mark > p")) == [ask_for_permit.advice]
  })
}

test "a species that's new is marked once that's confirmed, and not by saving again"
    with test_tabs {
  play(() => {
    (people, name) = (pine_team(), "Guibourtia demeusei")
    tab = fill_in_mark(people.sam, name)
    tab.double_click("Save the mark")
    wait(2s)
    tab.press_in("Scientific name", "enter")
    wait(2s)
    tab.click("Save the mark")
    expect history(people.ann, name).is_empty()
    expect warning(tab) == "{name} is new to the dictionary, which has no similar name."

    tab.click("Mark it as a new species")
    expect history(people.ann, name) == [("sam", :saved(ask_for_permit))]
    expect tab.count(css("dialog[open]")) == 0 and tab.is_visible(name)
  })
}

test "a second spelling is refused in a mark's form, and can't be confirmed" with test_tabs {
  play(() => {
    tab = fill_in_mark(pine_team().sam, "Pinus pseudo-strobus")
    tab.click("Save the mark")
    expect tab.texts(css(".field-error"))
      == ["The dictionary spells Pinus pseudo-strobus as Pinus pseudostrobus."]
    expect not tab.is_visible("Mark it as a new species")
  })
}
