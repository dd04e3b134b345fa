import test_tabs { css }
import server/scenarios
import ./helpers/requests { enter_synonym }
import ./helpers/samples {
  ask_for_permit, impetiginosus, serratifolius, tabebuia, tecoma, threatened,
}
import ./helpers/teams { permit_team, rename, team }
import ./main { play }
import ./marks
import ./review
import ./suggestions

with scenarios

test "each species is listed with its approved names, and its page has what shares them"
    with test_tabs {
  play(() => {
    people = team()
    people.enter("Dubini", "Ghana", "Khaya ivorensis, Toona ciliata")
    tab = people.ann.open_tab("/species")
    expect tab.texts(css(".sold-as")) == [
      "Acajou, Mahogany",
      "Acajou, Caïlcédrat",
      "Acajou, Mahogany",
      "Caïlcédrat, mahogany",
      "Mahogany",
    ]
    tab.click("Khaya senegalensis")
    expect tab.texts(css(".senses dt")) == ["Caïlcédrat in Mali", "Mahogany in Ghana"]
    expect tab.texts(css(".senses .latin"))
      == ["Khaya grandifoliola", "Khaya anthotheca", "Khaya ivorensis"]
    expect not tab.is_visible("Mark for extra checks")
  })
}

test "species are found by a trade name, or by their concern" {
  play(() => {
    sam = team().sam
    sam.send(Server.marks.add("Dalbergia nigra", ask_for_permit, is_confirmed: true))
    by_name = sam.send(Server.species.list(Query { search: "cailcedrat" }))
    expect by_name.rows.map(row => row.name) == ["Khaya grandifoliola", "Khaya senegalensis"]
    by_concern = sam.send(Server.species.list(Query {}.with_filter_value("concern", "cites")))
    expect by_concern.rows.map(row => row.name) == ["Dalbergia nigra"]
  })
}

test "a hybrid is found with an x for its cross, as it was entered" {
  play(() => {
    (people, typed) = (team(), "Populus x canadensis")
    people.approve("Poplar", "France", typed)
    found = people.ann.send(Server.species.list(Query { search: typed }))
    expect found.rows.map(row => row.name) == ["Populus × canadensis"]
  })
}

test "a species that's too long once its ligatures are spelled out is refused" {
  expect read_species("Khaya {"ﬁ".repeat(38)}") fails _
}

test "a species has one row, which any of its names or concerns finds" with test_tabs {
  play(() => {
    people = permit_team()
    people.sam.send(Server.marks.add(tabebuia, ask_for_permit))
    people.sam.send(Server.marks.add(serratifolius, threatened))
    expect people.ann.send(Server.species.list(Query {})).total == 7
    _ = rename(people, tabebuia, serratifolius)
    expect people.ann.send(Server.species.list(Query {})).total == 6
    tab = people.ann.open_tab(
      "/species?{each("search=Tabebuia", "search=tahuari", "filter=concern:cites", "filter=concern:threatened")}"
    )
    expect tab.texts(css("tbody :is(.row-link, .old-name, .sold-as)"))
      == [serratifolius, "Formerly {tabebuia}", "Ipê, Tahuarí"]
    expect tab.texts(css(".listed-mark"))
      == ["Threatened as {serratifolius}", "CITES-listed as {tabebuia}"]
  })
}

test "a species that only a synonym names is listed and suggested, once that's approved" {
  play(() => {
    people = permit_team()
    seen = enter_synonym(people.ann, "Chlorophora excelsa", "Milicia excelsa")
    expect people.ann.send(Server.species.list(Query { search: "excelsa" })).total == 0
    people.sam.send(Server.review.approve_synonym(seen))
    found = people.ann.send(Server.species.list(Query { search: "excelsa" }))
    expect found.rows.map(row => row.name) == ["Milicia excelsa"]
    expect people.ann.send(Server.suggestions.paper_names("excelsa"))
      == ["Chlorophora excelsa", "Milicia excelsa"]
  })
}

test "each name's page has the species' other names and marks, and its own synonyms and history"
    with test_tabs {
  play(() => {
    people = permit_team()
    _ = rename(people, tabebuia, serratifolius)
    _ = rename(people, tecoma, tabebuia)
    _ = enter_synonym(people.ann, tabebuia, impetiginosus)
    people.sam.send(Server.marks.add(serratifolius, threatened))
    tab = people.sam.open_tab("/species/Tabebuia%20serratifolia")
    expect tab.texts(css("main > header p")) == ["An old name of {serratifolius}"]
    expect tab.texts(css(".other-names a")) == [serratifolius, tecoma]
    expect tab.texts(css(".usage .status")) == ["Approved", "Approved", "Waiting"]
    expect tab.texts(css(".senses :is(dt, dd)"))
      == ["Ipê in Brazil", impetiginosus, "Tahuarí in Peru", "Only this species"]
    expect tab.is_visible("No mark is on record for this name.")
      and not tab.is_visible("Edit the mark")

    tab.click("Mark for extra checks")
    tab.type("Concern", "CITES-listed")
    tab.type("What should an auditor check?", "Ask.")
    tab.click("Save the mark")
    expect tab.texts(css(".mark > .row > *"))
      == [tabebuia, "CITES-listed", "Edit the mark", "Remove the mark", serratifolius, "Threatened"]
    expect tab.count(css(".history li")) == 1

    tab.click("Retire {tabebuia} → {serratifolius}")
    tab.type("Reason", "Disputed")
    tab.click("Retire it")
    expect tab.texts(css(".usage .status")) == ["Retired", "Approved", "Waiting"]
    expect tab.texts(css(".other-names a")) == [tecoma] and tab.count(css(".mark")) == 1
  })
}

test "a usage keeps its old species name, which is shown with the accepted name's mark"
    with test_tabs {
  play(() => {
    people = permit_team()
    people.sam.send(Server.marks.add(serratifolius, threatened))
    _ = rename(people, tabebuia, serratifolius)
    tab = people.ann.open_tab("/names/Tahuari")
    expect tab.texts(css(".usage .latin")) == [tabebuia]
    expect tab.attribute(css(".usage .mark-icon"), "aria-label")
      == "Needs extra checks, as {serratifolius}"
  })
}
