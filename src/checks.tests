import test_tabs { css }
import server/scenarios { anonymous, becomes_true }
import ./helpers/requests { seen_newest }
import ./helpers/screens { offered, type_line, verdict }
import ./helpers/teams { team }
import ./main { play }
import ./review

with scenarios

test "each name narrows the species, and the table and the sources show why" with test_tabs {
  play(() => {
    tab = team().ann.open_tab("/")
    expect verdict(tab) == ""
    type_line(tab, 1, "MAHOGANY", "Ghana")
    expect verdict(tab) == "3 species fit this name"
    type_line(tab, 3, "acajou", "Cote d’Ivoire")
    expect verdict(tab) == "2 species fit both names"
    expect offered(tab) == ["Khaya anthotheca", "Khaya ivorensis"]
    expect tab.texts(css("tbody .latin"))
      == ["Khaya anthotheca", "Khaya ivorensis", "Khaya grandifoliola", "Khaya senegalensis"]
    expect tab.texts(css("tbody .fit")) == ["Yes", "Yes", "Yes", "Yes", "No", "Yes", "Yes", "No"]
    expect tab.texts(css(".fits-all .latin")) == ["Khaya anthotheca", "Khaya ivorensis"]
    expect tab.texts(css(".evidence cite")) == ["Export list", "Mill register", "A permit"]
    expect tab.texts(css(".evidence small")) == List.filled(3, "Approved by sam on Mar 1, 2027")
    tab.click("Remove line 1")
    expect offered(tab) == ["Khaya anthotheca", "Khaya grandifoliola", "Khaya ivorensis"]
    tab.click("Clear")
    expect verdict(tab) == "" and tab.value("Name 2") == ""
  })
}

test "the two names that can't be the same wood are named, apart from an unknown one"
    with test_tabs {
  play(() => {
    tab = team().ann.open_tab("/")
    type_line(tab, 1, "Redwood", "Ghana")
    type_line(tab, 2, "Mahogany", "Ghana")
    expect verdict(tab) == "3 species fit the one recognized name"
    tab.click("Add a name")
    tab.type("Paper 4", "Packing list")
    type_line(tab, 4, "Mahogany", "Peru")
    expect verdict(tab) == "These papers can't describe the same wood" and offered(tab).is_empty()
    expect tab.texts(css(".clashes li")) == [
      "“Mahogany” (permit, Ghana) and “Mahogany” (packing list, Peru) have no species in common.",
    ]
    expect tab.texts(css(".unknown h3")) == ["“Redwood” (invoice, Ghana)"]
  })
}

test "three names that only clash together are named together" with test_tabs {
  play(() => {
    tab = team().ann.open_tab("/")
    type_line(tab, 1, "Mahogany", "Ghana")
    type_line(tab, 2, "Acajou", "Côte d'Ivoire")
    type_line(tab, 3, "Cailcedrat", "Mali")
    expect offered(tab).is_empty() and tab.has_text(css(".verdict"), "Any two of these names")
    expect tab.texts(css(".clashes li")) == [
      "“Mahogany” (invoice, Ghana)",
      "“Acajou” (permit, Côte d'Ivoire)",
      "“Cailcedrat” (label, Mali)",
    ]
  })
}

test "a name with no region, or the wrong one, is unknown and isn't dropped" with test_tabs {
  play(() => {
    tab = team().ann.open_tab("/")
    type_line(tab, 1, "Mahogany", "")
    type_line(tab, 2, "Acajou", "Ghana")
    type_line(tab, 3, "???", "Ghana")
    expect verdict(tab) == "No name is recognized" and offered(tab).is_empty()
    expect tab.texts(css(".unknown h3"))
      == ["“Mahogany” (invoice, no region)", "“Acajou” (permit, Ghana)", "“???” (label, Ghana)"]
  })
}

test "a usage narrows an open check only while it's approved" with test_tabs {
  play(() => {
    people = team()
    people.enter("Dubini", "Ghana", "Khaya ivorensis")
    tab = people.ann.open_tab("/")
    type_line(tab, 1, "Mahogany", "Ghana")
    type_line(tab, 2, "Dubini", "Ghana")
    expect offered(tab).size == 3 and tab.count(css(".unknown h3")) == 1
    expect tab.count(css(".evidence cite")) == 2
    people.sam.send(Server.review.approve(seen_newest(people.ann)))
    expect becomes_true(15s, () => offered(tab) == ["Khaya ivorensis"])
    expect verdict(tab) == "1 species fits both names" and tab.count(css(".unknown h3")) == 0
    people.sam.send(Server.review.retire(seen_newest(people.ann), "Misread"))
    expect becomes_true(15s, () => offered(tab).size == 3)
  })
}

test "a result that's behind the typing is shown as busy, and an overlong name stops the check"
    with test_tabs {
  play(() => {
    tab = team().ann.open_tab("/")
    type_line(tab, 1, "Mahogany", "Ghana")
    tab.set_network(:offline)
    tab.type("Region 1", "Peru")
    expect tab.attribute(css(".report"), "aria-busy") == "true"
    tab.set_network(:ok)
    expect becomes_true(1m, () => offered(tab) == ["Swietenia macrophylla"])
    tab.type("Name 2", "a".repeat(81))
    expect verdict(tab) == "" and tab.is_visible("A name or a region can have up to 80 characters.")
  })
}

test "a check's lines last through a reload" with test_tabs {
  play(() => {
    tab = team().ann.open_tab("/")
    type_line(tab, 1, "Mahogany", "Ghana")
    tab.click("Remove line 2")
    tab.click("Add a name")
    tab.type("Paper 3", "Certificate")
    type_line(tab, 3, "Mahogany", "Peru")
    tab.reload()
    expect tab.texts(css(".clashes b"))
      == ["“Mahogany” (invoice, Ghana)", "“Mahogany” (certificate, Peru)"]

    tab.click("Add a name")
    type_line(tab, 4, "Redwood", "Mali")
    expect tab.value("Name 3") == "Mahogany" and tab.count(css(".unknown h3")) == 1
  })
}

test "a check has room for 12 names, and the last of them counts" with test_tabs {
  play(() => {
    tab = team().ann.open_tab("/")
    for _ in 3..12 { tab.click("Add a name") }
    expect tab.is_disabled("Add a name")
    type_line(tab, 12, "Mahogany", "Peru")
    expect offered(tab) == ["Swietenia macrophylla"]
  })
}

test "the diagram counts each species once, in its own zone" with test_tabs {
  play(() => {
    tab = team().ann.open_tab("/")
    type_line(tab, 1, "Mahogany", "Ghana")
    type_line(tab, 2, "Acajou", "Nowhere")
    type_line(tab, 3, "Mahogany", "Peru")
    expect tab.texts(css(".overlap text")) == ["Invoice", "Label", "3", "1", "0"]
    tab.type("Region 2", "Côte d'Ivoire")
    expect tab.texts(css(".overlap .count")) == ["1", "1", "1", "2", "0", "0", "0"]
    tab.type("Region 3", "Ghana")
    expect tab.texts(css(".overlap .count")) == ["0", "1", "0", "0", "1", "0", "2"]
    expect verdict(tab) == "2 species fit all 3 names"
  })
}

test "a visitor can't run a check" {
  play(() => {
    expect anonymous().send(Server.checks.run([])) fails e and e.kind is :signed_out
  })
}
