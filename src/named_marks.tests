// A check always shows the marks of a species that a paper names.
import calls { Edit, Seen }
import test_tabs { BrowserTab, css }
import server/scenarios
import ./helpers/accounts { joined }
import ./helpers/requests { on_permit }
import ./helpers/samples { ask_for_permit, hybrid_poplar, rosewood }
import ./helpers/screens { is_flagged, offered, type_line, verdict }
import ./helpers/teams { Team, pine_team, rename }
import ./main { play }
import ./mark { Caution }
import ./marks
import ./shipment { Details }
import ./shipments

with scenarios

const spruceana = "Dalbergia spruceana"
const old_rosewood = "Pterocarpus niger"

fn is_green(tab: BrowserTab) -> Bool { tab.count(css(".verdict-success, .status.success")) > 0 }
fn shown_marks(tab: BrowserTab) -> List<Text> { tab.texts(css(".mark > .row .latin")) }
fn notes(tab: BrowserTab) -> List<Text> { tab.texts(css(".mark .read-otherwise")) }

fn expect_rosewood_warning(tab: BrowserTab) {
  expect verdict(tab) == "1 species fits this name" and offered(tab) == [spruceana]
  expect not is_green(tab) and shown_marks(tab) == [rosewood]
  expect tab.has_text(css(".mark"), "CITES-listed") and tab.is_visible(ask_for_permit.advice)
  expect notes(tab) == [
    "“dalbergia NIGRA” (invoice, Brazil) names this species, though a usage reads it otherwise.",
  ]
}

test "a paper that names a marked species isn't green, though a usage reads it otherwise"
    with test_tabs {
  play(() => {
    people = pine_team()
    people.approve(rosewood, "Brazil", spruceana)
    tab = joined("bo").open_tab("/")
    type_line(tab, 1, "dalbergia NIGRA", "Brazil")
    expect_rosewood_warning(tab)

    tab.click("Save as a shipment")
    tab.type("Reference", "BR-1")
    tab.click("Save")
    expect tab.texts(css("h1")) == ["BR-1"]
    for is_printing in [true, false] {
      tab.set_printing(is_printing)
      expect_rosewood_warning(tab)
    }

    expect tab.texts(css(".records p")) == [spruceana]
    tab.click("Shipments")
    expect tab.texts(css("tbody .status")) == ["1 species fits"] and not is_green(tab)

    ban = Caution { ..ask_for_permit, concern: :restricted }
    _ = people.sam.send(Server.marks.reword(rosewood, Edit.of(ask_for_permit, ban)))
    expect not is_flagged(tab, "BR-1") and tab.has_text(css(".mark"), "Logging or export ban")
  })
}

test "a named species' mark is shown once, when the names clash and when it's offered"
    with test_tabs {
  play(() => {
    people = pine_team()
    people.approve(rosewood, "Brazil", spruceana)
    tab = people.ann.open_tab("/")
    type_line(tab, 1, rosewood, "Peru")
    expect offered(tab) == [rosewood] and shown_marks(tab) == [rosewood] and notes(tab).is_empty()

    type_line(tab, 1, rosewood, "Brazil")
    for (name, region) in [("Mahogany", "Ghana"), (rosewood, "Peru")] {
      type_line(tab, 2, name, region)
      expect verdict(tab) == "These papers can't describe the same wood"
      expect tab.count(css(".verdict-danger")) == 1
      expect shown_marks(tab) == [rosewood] and notes(tab).size == 1
    }

    tab.click("Save as a shipment")
    tab.type("Reference", "BR-2")
    tab.click("Save")
    tab.click("Shipments")
    expect tab.texts(css("tbody .status.danger")) == ["Names clash"]
  })
}

test "an old name names its species, and a genus names none" with test_tabs {
  play(() => {
    people = pine_team()
    _ = rename(people, old_rosewood, rosewood)
    for name in [old_rosewood, "Dalbergia spp."] { people.approve(name, "Brazil", spruceana) }
    tab = people.ann.open_tab("/")
    type_line(tab, 1, old_rosewood, "Brazil")
    expect offered(tab) == [spruceana] and shown_marks(tab) == [rosewood] and not is_green(tab)
    type_line(tab, 1, "Dalbergia spp.", "Brazil")
    expect offered(tab) == [spruceana] and shown_marks(tab).is_empty() and is_green(tab)
  })
}

test "whichever of its names is given or marked, and whatever usages say, its marks are shown once"
    with test_tabs {
  set_time_limit(2m)
  play(() => {
    people = Team()
    (old_name, new_name) = ("Populus euramericana", hybrid_poplar)
    _ = rename(people, old_name, new_name)
    marked: List<Text> = each([old_name], [new_name], [old_name, new_name])
    for name in marked { people.sam.send(Server.marks.add(name, ask_for_permit)) }
    given: Str = each(old_name, "Populus x canadensis")
    (read_as, note) = each(
      ("Populus nigra", "though a usage reads it otherwise."),
      ("Populus nigra, {old_name}", "though a usage reads it as other species too."),
    )
    people.approve(given, "Italy", read_as)
    people.approve("Pioppo", "Italy", "Populus nigra")
    lines =
      on_permit(each([(given, "Italy"), (given, "Italy")], [("Pioppo", "Italy"), (given, "Italy")]))
    id = people.ann.send(Server.shipments.add(lines, Details { reference: "IT-1", note: "" }))
    tab = people.ann.open_tab("/shipments/{id}")
    expect shown_marks(tab) == marked and not is_green(tab)
    expect notes(tab) == marked.map(_ => "“{given}” (permit, Italy) names this species, {note}")
    tab.click("Shipments")
    expect tab.count(css("tbody .status.warning")) == 1
  })
}

// The heading of each section of marks, and then its species.
fn sections(tab: BrowserTab) -> List<Text> {
  tab.texts(css(":is(.extra-checks, .named-marks, .other-marks) :is(h2, .mark > .row .latin)"))
}

test "the verdict lists named species once, in the papers' order, and their marks are in one section"
    with test_tabs {
  play(() => {
    tab = pine_team().ann.open_tab("/")
    for at, name in ["Populus x canadensis", rosewood, "DALBERGIA NIGRA"] {
      type_line(tab, at + 1, name, "")
    }

    poplar = "“Populus x canadensis” (invoice, no region)"
    expect tab.texts(css(".clashes li")) == [
      "{poplar} and “Dalbergia nigra” (permit, no region) have no species in common.",
      "{poplar} and “DALBERGIA NIGRA” (label, no region) have no species in common.",
    ]
    expect tab.texts(css(".verdict .warning"))
      == ["The papers name {hybrid_poplar}, {rosewood}, which are marked for extra checks."]
    expect sections(tab)
      == ["Marked species that only some of the names cover", rosewood, hybrid_poplar]
  })
}

test "a check has up to three sections of marks, and its row has one badge for them all"
    with test_tabs {
  play(() => {
    (people, cearensis) = (pine_team(), "Dalbergia cearensis")
    people.approve(rosewood, "Brazil", spruceana)
    people.approve("Rosewood", "Brazil", "{cearensis}, {spruceana}")
    for name in [cearensis, spruceana] { people.sam.send(Server.marks.add(name, ask_for_permit)) }
    tab = people.ann.open_tab("/")
    type_line(tab, 1, rosewood, "Brazil")
    type_line(tab, 2, "Rosewood", "Brazil")
    expect offered(tab) == [spruceana]
    expect sections(tab) == [
      "Extra checks needed",
      spruceana,
      "Marked species that a paper names",
      rosewood,
      "Marked species that only some of the names cover",
      cearensis,
    ]

    tab.click("Save as a shipment")
    tab.type("Reference", "BR-1")
    tab.click("Save")
    tab.click("Shipments")
    expect tab.texts(css("tbody .badge")) == ["Extra checks"]
    people.sam.send(Server.marks.remove(spruceana, Seen.of(ask_for_permit), "Lifted"))
    tab.reload()
    expect tab.texts(css("tbody .badge")) == ["Names a marked species", "Changed"]
  })
}
