// Nothing that someone has typed is lost before it's saved.
import test_tabs { BrowserTab }
import server/scenarios { wait }
import ../share/papers { Mention }
import ./helpers/requests { enter_teak, renaming, seen_newest }
import ./helpers/samples { ask_for_permit }
import ./helpers/screens { offered, type_line }
import ./helpers/teams { Team, team }
import ./main { play }
import ./marks
import ./review
import ./shipment { Details }
import ./shipments
import ./synonyms

with scenarios

type Place =
  | papers
  | new_usage
  | old_usage
  | new_synonym
  | old_synonym
  | new_shipment
  | old_shipment
  | reason
  | reinstatement
  | new_mark
  | old_mark
  | removal

fn open_lot_7(people: Team) -> BrowserTab {
  mention = Mention { paper: :label, name: "Iroko", region: "Ghana" }
  id = people.sam.send(Server.shipments.add([mention], Details { reference: "Lot 7", note: "" }))
  people.sam.open_tab("/shipments/{id}")
}

// Returns the tab, and the fields that take free text.
fn Place.open(self, people: Team) -> (BrowserTab, List<Text>) {
  tab = open_lot_7(people)
  usage_fields: List<Text> = ["Trade name", "Region", "Species it covers", "Source"]
  synonym_fields: List<Text> = ["Old name", "Name that replaces it", "Source"]
  fields: List<Text> = match self {
    :papers => {
      tab.click("Check")
      ["Name 1", "Region 1", "Region 3"]
    }
    :new_usage => {
      tab.visit("/usages/new?name=Sipo")
      usage_fields
    }
    :old_usage => {
      tab.visit("/usages/{enter_teak(people.sam)}/edit")
      usage_fields
    }
    :new_synonym => {
      tab.visit("/usages/synonyms/new?old_name=Khaya%20nyasica")
      synonym_fields
    }
    :old_synonym => {
      id = people.sam.send(Server.synonyms.add(renaming("Khaya nyasica", "Khaya anthotheca")))
      tab.visit("/usages/synonyms/{id}/edit")
      synonym_fields
    }
    :new_shipment => {
      tab.click("Check")
      type_line(tab, 1, "Iroko", "Ghana")
      tab.click("Save as a shipment")
      ["Reference", "Note"]
    }
    :old_shipment => {
      tab.click("More")
      tab.click("Edit the reference or note")
      ["Reference", "Note"]
    }
    :reason => {
      tab.visit("/names/Mahogany")
      tab.click("Retire Mahogany in Peru")
      ["Reason"]
    }
    :reinstatement => {
      people.sam.send(Server.review.retire(seen_newest(people.ann), "Misread"))
      tab.visit("/names/Cailcedrat")
      tab.click("Reinstate Caïlcédrat in Mali")
      ["Reason"]
    }
    :new_mark => {
      tab.click("Species")
      tab.click("Mark for extra checks")
      ["Scientific name", "What should an auditor check?"]
    }
    :old_mark => {
      people.sam.send(Server.marks.add("Khaya ivorensis", ask_for_permit))
      tab.visit("/species/Khaya%20ivorensis")
      tab.click("Edit the mark")
      ["What should an auditor check?"]
    }
    :removal => {
      people.sam.send(Server.marks.add("Khaya ivorensis", ask_for_permit))
      tab.visit("/species/Khaya%20ivorensis")
      tab.click("Remove the mark")
      ["Reason"]
    }
  }

  (tab, fields)
}

test "whatever is typed is back after a reload, in its field or in a notice" with test_tabs {
  set_time_limit(2m)
  play(() => {
    (tab, fields) = each(Place.all).open(team())
    for number, field in fields { tab.type(field, "typed-{number}") }
    wait(2s)
    tab.reload()
    for number in 0..fields.size { expect tab.screen().contains("typed-{number}") }
  })
}

test "a check from a shipment's names doesn't replace other names without asking" with test_tabs {
  play(() => {
    tab = open_lot_7(team())
    tab.click("Check")
    type_line(tab, 1, "Teak", "Java")
    tab.back()
    tab.click("More")
    tab.click("Start a check from these names")
    is_willing = each(false, true)
    tab.click(if is_willing { "Replace them" } else { "Cancel" })
    tab.click("Check")
    expect tab.value("Name 1") == if is_willing { "Iroko" } else { "Teak" }
  })
}

test "a check works in a browser that can't store it" with test_tabs {
  play(() => {
    tab = team().ann.open_tab("/")
    tab.set_storage_full(true)
    type_line(tab, 1, "Mahogany", "Peru")
    expect offered(tab) == ["Swietenia macrophylla"]
  })
}

test "a usage that's cancelled or sent doesn't come back" with test_tabs {
  play(() => {
    tab = team().ann.open_tab("/usages/new?name=Sipo&region=Togo")
    tab.type("Species it covers", "Entandrophragma utile")
    tab.type("Source", "Permit 114")
    tab.click(each("Cancel", "Send for review"))
    tab.visit("/usages/new?name=Sipo&region=Togo")
    expect not tab.screen().contains("Permit 114")
  })
}

test "a usage that was left half entered doesn't take over a link for another name" with test_tabs {
  play(() => {
    tab = team().ann.open_tab("/")
    type_line(tab, 1, "Dubini", "Ghana")
    type_line(tab, 2, "Sipo", "Togo")
    tab.click("Add a usage of Dubini")
    tab.type("Source", "Permit 114")
    tab.click("Check")
    tab.click("Add a usage of Sipo")
    expect tab.value("Trade name") == "Sipo" and tab.value("Source") == ""
    tab.click("Continue here")
    expect tab.value("Trade name") == "Dubini" and tab.value("Source") == "Permit 114"
  })
}

test "a correction can still be read if its usage is approved first" with test_tabs {
  play(() => {
    people = team()
    tab = people.ann.open_tab("/usages/{enter_teak(people.ann)}/edit")
    tab.type("Source", "Permit 114")
    people.sam.send(Server.review.approve(seen_newest(people.ann)))
    wait(20s)
    tab.reload()
    expect tab.is_visible("That usage has already been approved.")
    expect tab.screen().contains("Permit 114")
  })
}

test "whoever signs in next doesn't see what was typed" with test_tabs {
  play(() => {
    (tab, fields) = each(Place.papers, :new_usage, :new_synonym).open(team())
    address = tab.address()
    for field in fields { tab.type(field, "secret") }
    tab.click("Account menu")
    tab.click("Sign out")
    tab.type("Email", "ann@example.com")
    tab.type("Password", "a-password")
    tab.click("Sign in")
    tab.visit(address)
    expect tab.value(fields[1]) == "" and not tab.screen().contains("secret")
  })
}
