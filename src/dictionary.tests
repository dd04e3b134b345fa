import test_tabs { css }
import server/scenarios { wait }
import ./helpers/accounts { joined }
import ./helpers/requests { seen_newest }
import ./helpers/teams { pine_team, team }
import ./main { play }
import ./review
import ./suggestions

with scenarios

test "the dictionary has a row for each approved name in each region, to search and sort"
    with test_tabs {
  play(() => {
    people = team()
    people.enter("Mahogany", "Ghana", "Toona ciliata")
    tab = people.ann.open_tab("/names")
    expect tab.texts(css("tbody .row-link")) == ["Acajou", "Caïlcédrat", "Mahogany", "Mahogany"]
    expect tab.texts(css("tbody .source-count")) == ["1", "1", "2", "1"]

    tab.type(css("input[type=search]"), "GHANA ivorensis")
    wait(1s)
    expect tab.texts(css("tbody .latin"))
      == ["Khaya anthotheca, Khaya ivorensis, Khaya senegalensis"]
    tab.visit("/names?sort=-region")
    expect tab.texts(css("tbody .region")) == ["Peru", "Mali", "Ghana", "Côte d'Ivoire"]

    in_mali = people.ann.send(Server.dictionary.list(Query {}.with_filter_value("region", "Mali")))
    expect in_mali.rows.map(sense => sense.name) == ["Caïlcédrat"]
    expect people.ann.send(Server.dictionary.regions())
      == ["Côte d'Ivoire", "Ghana", "Mali", "Peru"]
  })
}

test "a name's page has its meaning in each region, and retiring a usage there changes that"
    with test_tabs {
  play(() => {
    tab = team().sam.open_tab("/names/MAHOGANY")
    expect tab.texts(css(".senses dt")) == ["Ghana", "Peru"]
    expect tab.texts(css(".senses .latin"))
      == ["Khaya anthotheca", "Khaya ivorensis", "Khaya senegalensis", "Swietenia macrophylla"]

    tab.click("Retire Mahogany in Peru")
    tab.type("Reason", "It's caoba there.")
    tab.click("Retire it")
    expect tab.texts(css(".senses dt")) == ["Ghana"]
    expect tab.texts(css(".usage .status")) == ["Approved", "Approved", "Retired"]
    tab.click("Names")
    expect tab.texts(css("tbody .region")) == ["Côte d'Ivoire", "Mali", "Ghana"]
  })
}

test "a filter keeps each region that's checked, even one with a comma or a colon in it" {
  play(() => {
    (people, congo) = (team(), "Congo, Rep.: 100%")
    people.approve("Sapelli", congo, "Entandrophragma cylindricum")
    query = Query {}.with_filter("region", congo, true).with_filter("region", "Mali", true)
    expect people.ann.send(Server.dictionary.list(query)).rows.map(sense => sense.name)
      == ["Caïlcédrat", "Sapelli"]
  })
}

test "an empty dictionary says how to begin" with test_tabs {
  play(() => {
    tab = joined("ann").open_tab("/names")
    expect tab.has_text(css("main"), "No usage has been approved yet.")
    tab.visit("/names/teak")
    expect tab.has_text(css(".empty"), "no approved usage")
  })
}

test "a name with a slash or a question mark in it has a page too" with test_tabs {
  play(() => {
    people = team()
    people.approve("Sapele/Sapelli? #1 100%", "Congo", "Entandrophragma cylindricum")
    tab = people.ann.open_tab("/names")
    tab.click("Sapele/Sapelli? #1 100%")
    tab.reload()
    expect tab.texts(css(".senses dt")) == ["Congo"]
  })
}

test "a name is spelled as its oldest approved usage is, whichever was approved first" {
  play(() => {
    people = pine_team()
    (ann, sapele, sipo) = (people.ann, "Entandrophragma cylindricum", "Entandrophragma utile")
    people.enter("SAPELE", "GHANA", sapele)
    older = seen_newest(ann)
    people.approve("Sapele", "Ghana", sipo)
    expect ann.send(Server.dictionary.list(Query { search: "sapele" })).rows
      == [Sense { name: "Sapele", region: "Ghana", species: [sipo], source_count: 1 }]

    people.sam.send(Server.review.approve(older))
    expect ann.send(Server.dictionary.list(Query { search: "sapele" })).rows
      == [Sense { name: "SAPELE", region: "GHANA", species: [sapele, sipo], source_count: 2 }]
    expect ann.send(Server.suggestions.names("sap")) == ["SAPELE"]
    expect ann.send(Server.dictionary.regions()) == ["France", "Ghana", "Mexico"]
  })
}
