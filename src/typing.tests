// Nothing that someone has typed is lost before it's saved.
import test_tabs { BrowserTab }
import server/scenarios { wait }
import ../share/papers { Mention }
import ./checks { Team, team, type_line }
import ./main { play }
import ./marks { ask_for_permit }
import ./shipment { Details }
import ./shipments
import ./usages { enter_teak }

with scenarios

type Place =
  | papers
  | new_usage
  | old_usage
  | new_shipment
  | old_shipment
  | reason
  | new_mark
  | old_mark

fn open_lot_7(people: Team) -> BrowserTab {
  mention = Mention { paper: :label, name: "Iroko", region: "Ghana" }
  id = people.sam.send(Server.shipments.add([mention], Details { reference: "Lot 7", note: "" }))
  people.sam.open_tab("/shipments/{id}")
}

// Returns the tab, and the fields that take free text.
fn Place.open(self, people: Team) -> (BrowserTab, List<Text>) {
  tab = open_lot_7(people)
  usage_fields: List<Text> = ["Trade name", "Region", "Species it covers", "Source"]
  fields: List<Text> = match self {
    :papers => {
      tab.click("Check")
      ["Name 1", "Region 1", "Region 3"]
    }
    :new_usage => {
      tab.visit("/usages/new?name=Sipo")
      usage_fields
    }
    :old_usage => {
      tab.visit("/usages/{enter_teak(people.sam)}/edit")
      usage_fields
    }
    :new_shipment => {
      tab.click("Check")
      type_line(tab, 1, "Iroko", "Ghana")
      tab.click("Save as a shipment")
      ["Reference", "Note"]
    }
    :old_shipment => {
      tab.click("More")
      tab.click("Edit the reference or note")
      ["Reference", "Note"]
    }
    :reason => {
      tab.visit("/names/Mahogany")
      tab.click("Retire Mahogany in Peru")
      ["Reason"]
    }
    :new_mark => {
      tab.click("Species")
      tab.click("Mark for extra checks")
      ["Scientific name", "What should an auditor check?"]
    }
    :old_mark => {
      people.sam.send(Server.marks.add("Khaya ivorensis", ask_for_permit))
      tab.visit("/species/Khaya%20ivorensis")
      tab.click("Edit the mark")
      ["What should an auditor check?"]
    }
  }

  (tab, fields)
}

test "whatever is typed is back after a reload, in its field or in a notice" with test_tabs {
  set_time_limit(2m)
  play(() => {
    (tab, fields) = each(Place.all).open(team())
    for number, field in fields { tab.type(field, "typed-{number}") }
    wait(2s)
    tab.reload()
    for number in 0..fields.size { expect tab.screen().contains("typed-{number}") }
  })
}

test "a check from a shipment's names doesn't replace other names without asking" with test_tabs {
  play(() => {
    tab = open_lot_7(team())
    tab.click("Check")
    type_line(tab, 1, "Teak", "Java")
    tab.back()
    tab.click("More")
    tab.click("Start a check from these names")
    is_willing = each(false, true)
    tab.click(if is_willing { "Replace them" } else { "Cancel" })
    tab.click("Check")
    expect tab.value("Name 1") == if is_willing { "Iroko" } else { "Teak" }
  })
}
