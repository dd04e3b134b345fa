import test_tabs { BrowserTab, css }
import server/scenarios { TestClient, kill, start, wait }
import ./helpers/accounts { invited, joined, signed_in }
import ./helpers/samples { ask_for_permit, many_species }
import ./helpers/screens { is_flagged, offered, type_line }
import ./helpers/teams { team }
import ./main { play }
import ./mark { Caution }
import ./marks
import ./people

with scenarios

const lot_7 = Details { reference: "Lot 7", note: "" }

const two_names: Mentions = [
  Mention { paper: :invoice, name: "Mahogany", region: "Ghana" },
  Mention { paper: :permit, name: "Dubini", region: "Ghana" },
]

fn save_lot_7(auditor: TestClient) -> Text { auditor.send(Server.shipments.add(two_names, lot_7)) }

test "nobody else can see, change or delete a shipment, whatever her role" {
  play(() => {
    (ann, (bo, _)) = (joined("ann"), invited("bo", each(:auditor, :specialist, :admin)))
    id = save_lot_7(ann)
    today = Seen.of(ann.send(Server.shipments.page(id)).today)
    expect bo.send(Server.shipments.list()).is_empty()
    expect bo.send(Server.shipments.page(id)) fails e and e.kind is :not_found
    expect bo.send(Server.shipments.describe(id, Edit.of(lot_7, lot_7))) fails e
      and e.kind is :not_found
    expect bo.send(Server.shipments.record_today(id, today)) fails e and e.kind is :not_found
    expect bo.send(Server.shipments.delete(id, Seen.of(lot_7))) fails e and e.kind is :not_found
    expect ann.send(Server.shipments.list()).size == 1
  })
}

// This is the one query that privacy.stet doesn't cover.
test "the admins' list of people doesn't tell whether someone has shipments" {
  play(() => {
    (ann, admin) = (joined("ann"), signed_in("admin"))
    without = admin.post_call(Server.people.list()).body
    _ = save_lot_7(ann)
    expect admin.post_call(Server.people.list()).body == without
  })
}

test "a result is recorded only as it was seen, and only once, and lasts through a restart" {
  play(() => {
    people = team()
    (ann, id) = (people.ann, save_lot_7(people.ann))
    people.approve("Dubini", "Ghana", "Khaya ivorensis")
    behind = Seen.of(ann.send(Server.shipments.page(id)).today)
    people.approve("Dubini", "Ghana", "Khaya anthotheca")
    expect ann.send(Server.shipments.record_today(id, behind)) fails e
      and e.code == "changed_elsewhere"

    fresh = Seen.of(ann.send(Server.shipments.page(id)).today)
    for _ in 0..2 { ann.send(Server.shipments.record_today(id, fresh)) }
    kill()
    start([])
    saved = ann.send(Server.shipments.page(id))
    expect saved.latest.conclusion.finding.offered == ["Khaya anthotheca", "Khaya ivorensis"]
    expect saved.earlier.map(record => record.conclusion.finding.offered.size) == [3]
  })
}

test "a shipment needs a name from its papers" {
  play(() => {
    expect joined("ann").send(Server.shipments.add([], lot_7)) fails e and e.kind is :invalid
  })
}

test "a check is saved, renamed, copied to a new check and deleted" with test_tabs {
  play(() => {
    tab = team().ann.open_tab("/")
    expect tab.is_disabled("Save as a shipment")
    type_line(tab, 2, "Mahogany", "Peru")
    tab.click("Save as a shipment")
    tab.type("Reference", "Lot 7")
    tab.type("Note", "The seal was broken.")
    tab.click("Save")
    expect tab.texts(css("h1")) == ["Lot 7"] and offered(tab) == ["Swietenia macrophylla"]
    expect tab.count(css(".changed")) == 0

    tab.click("More")
    tab.click("Edit the reference or note")
    tab.type("Reference", "Lot 8")
    tab.click("Save")
    expect tab.texts(css(".note")) == ["The seal was broken."]
    tab.click("More")
    tab.click("Start a check from these names")
    expect tab.value("Paper 1") == "permit" and tab.value("Region 1") == "Peru"

    tab.click("Shipments")
    expect tab.texts(css("tbody .status")) == ["1 species fits"]
    tab.click("Lot 8")
    tab.click("More")
    tab.click("Delete")
    tab.click("Delete it")
    expect tab.has_text(css("main"), "You haven't saved a check yet.")
  })
}

test "a shipment is flagged when a mark or a usage changes its result" with test_tabs {
  play(() => {
    people = team()
    _ = save_lot_7(people.ann)
    people.sam.send(Server.marks.add("Swietenia macrophylla", ask_for_permit))
    people.enter("Dubini", "Ghana", "Khaya anthotheca")
    tab = people.ann.open_tab("/shipments")
    expect tab.texts(css("tbody .status")) == ["3 species fit, 1 name unknown"]
    expect tab.count(css("tbody .badge")) == 0

    people.sam.send(Server.marks.add("Khaya ivorensis", ask_for_permit))
    tab.reload()
    expect tab.texts(css("tbody .badge")) == ["Extra checks", "Changed"]

    people.approve("Dubini", "Ghana", "Khaya ivorensis")
    tab.click("Lot 7")
    tab.click("Record today's result")
    expect tab.count(css(".changed")) == 0
    expect tab.texts(css(".records h3"))
      == ["1 species fits both names", "3 species fit the one recognized name"]
    expect tab.texts(css(".records p")) == [
      "Khaya ivorensis",
      "Extra checks: Khaya ivorensis (CITES-listed)",
      "Khaya anthotheca, Khaya ivorensis, Khaya senegalensis",
      "Unknown: “Dubini” (permit, Ghana)",
    ]
  })
}

test "a printed shipment has all of its table" with test_tabs {
  play(() => {
    (people, species) = (team(), many_species(300))
    people.approve("Dubini", "Ghana", species.join(","))
    tab = people.ann.open_tab("/shipments/{save_lot_7(people.ann)}")
    tab.resize(760, 1000)
    tab.set_printing(true)
    expect tab.count(css("tbody .latin")) == 303

    // No box that scrolls cuts it short.
    last_row = tab.bounding_box(css("tbody .latin", text: species[299]))
    expect last_row.y < tab.bounding_box(css(".evidence")).y
  })
}

test "on a phone, a shipment that's gone says so without scrolling" with test_tabs {
  play(() => {
    tab = joined("ann").open_tab("/shipments/gone")
    tab.resize(360, 480)
    message = tab.bounding_box(css("h1"))
    expect message.y + message.height < 400.0 and not tab.is_visible(css(".doorway > aside"))
  })
}

test "both screens flag a mark that's lost, but not one that's reworded or put back"
    with test_tabs {
  play(() => {
    (people, name) = (team(), "Khaya ivorensis")
    people.sam.send(Server.marks.add(name, ask_for_permit))
    _ = save_lot_7(people.ann)
    tab = people.ann.open_tab("/")
    ask_twice = Caution { ..ask_for_permit, advice: "Ask twice." }
    _ = people.sam.send(Server.marks.reword(name, Edit.of(ask_for_permit, ask_twice)))
    expect not is_flagged(tab, "Lot 7")
    people.sam.send(Server.marks.remove(name, Seen.of(ask_twice), "Lifted"))
    expect is_flagged(tab, "Lot 7")
    people.sam.send(Server.marks.add(name, ask_for_permit))
    expect not is_flagged(tab, "Lot 7")
  })
}

test "the list tells a clash from names that aren't recognized, newest first" with test_tabs {
  play(() => {
    ann = team().ann
    for regions in [["Ghana", "Peru"], ["Togo", "Chad"]] {
      mentions = regions.map(region => Mention { paper: :label, name: "Mahogany", region })
      _ = ann.send(Server.shipments.add(mentions, lot_7))
    }

    expect ann.open_tab("/shipments").texts(css("tbody .status"))
      == ["No name recognized", "Names clash"]
  })
}

test "the list's search finds a name in any spelling, along with a reference" with test_tabs {
  play(() => {
    ann = joined("ann")
    for (reference, name) in [("North", "N'Gollon"), ("South", "NGOLLON"), ("West", "Teak")] {
      mentions: Mentions = [Mention { paper: :label, name, region: "Cameroon" }]
      _ = ann.send(Server.shipments.add(mentions, Details { reference, note: "" }))
    }

    tab = ann.open_tab("/shipments")
    expect found_by(tab, "ngollon") == ["South", "North"]
    expect found_by(tab, "N’Gollon™") == ["South", "North"]
    expect found_by(tab, "ngollon north") == ["North"]
    expect found_by(tab, "") == ["West", "South", "North"]
  })
}

fn found_by(tab: BrowserTab, search: Str) -> List<Text> {
  tab.type(css("input[type=search]"), search)
  wait(1s)
  tab.texts(css("tbody .row-link"))
}
