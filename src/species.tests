import test_tabs { css }
import server/scenarios
import ./checks { team }
import ./main { play }
import ./marks { ask_for_permit }

with scenarios

test "each species is listed with its approved names, and its page has what shares them"
    with test_tabs {
  play(() => {
    people = team()
    people.enter("Dubini", "Ghana", "Khaya ivorensis, Toona ciliata")
    tab = people.ann.open_tab("/species")
    expect tab.texts(css(".sold-as")) == [
      "Acajou, Mahogany",
      "Acajou, Caïlcédrat",
      "Acajou, Mahogany",
      "Caïlcédrat, mahogany",
      "Mahogany",
    ]
    tab.click("Khaya senegalensis")
    expect tab.texts(css(".senses dt")) == ["Caïlcédrat in Mali", "Mahogany in Ghana"]
    expect tab.texts(css(".senses .latin"))
      == ["Khaya grandifoliola", "Khaya anthotheca", "Khaya ivorensis"]
    expect not tab.is_visible("Mark for extra checks")
  })
}

test "species are found by a trade name, or by their concern" {
  play(() => {
    sam = team().sam
    sam.send(Server.marks.add("Dalbergia nigra", ask_for_permit))
    by_name = sam.send(Server.species.list(Query { search: "cailcedrat" }))
    expect by_name.rows.map(row => row.name) == ["Khaya grandifoliola", "Khaya senegalensis"]
    by_concern = sam.send(Server.species.list(Query {}.with_filter_value("concern", "cites")))
    expect by_concern.rows.map(row => row.name) == ["Dalbergia nigra"]
  })
}

test "a hybrid is found with an x for its cross, as it was entered" {
  play(() => {
    (people, typed) = (team(), "Populus x canadensis")
    people.approve("Poplar", "France", typed)
    found = people.ann.send(Server.species.list(Query { search: typed }))
    expect found.rows.map(row => row.name) == ["Populus × canadensis"]
  })
}

test "a species that's too long once its ligatures are spelled out is refused" {
  expect read_species("Khaya {"ﬁ".repeat(38)}") fails _
}
