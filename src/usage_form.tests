// A usage is sent with exactly the species that its author typed or chose.
import test_tabs { BrowserTab, css, role }
import server/scenarios { becomes_true, wait }
import ./helpers/accounts { joined }
import ./helpers/requests { enter_teak, finding, newest, proposal, seen_newest, two_clash }
import ./helpers/samples { pseudostrobus }
import ./helpers/teams { Team, pine_team }
import ./main { play }
import ./review
import ./usage { Entry }
import ./usages

with scenarios

const species_field = "Species it covers"
const strobus = "Pinus strobus"

fn species_in_form(tab: BrowserTab) -> List<Text> { tab.texts(css("form .latin")) }

fn type_for_suggestion(tab: BrowserTab, typed: Str, suggestion: Str) {
  tab.type(species_field, typed)
  expect becomes_true(5s, () => tab.is_visible(role(:option, suggestion)))
}

test "Enter adds the species that was typed, once, and a suggestion only after an arrow key"
    with test_tabs {
  play(() => {
    (people, bo) = (pine_team(), joined("bo"))
    tab = bo.open_tab("/usages/new?name=White%20pine&region=Canada")
    tab.type("Source", "A permit")
    type_for_suggestion(tab, "Pinus strob", pseudostrobus)
    tab.press("down")
    tab.press("enter")
    expect species_in_form(tab) == [pseudostrobus]
    tab.click("Remove: {pseudostrobus}")
    for _ in 0..2 {
      type_for_suggestion(tab, strobus, pseudostrobus)
      tab.press("enter")
      expect species_in_form(tab) == [strobus]
    }

    tab.click("Send for review")
    expect newest(bo).entry.species == [strobus]
    people.sam.send(Server.review.approve(seen_newest(bo)))
    expect finding(bo, [("White pine", "Canada"), ("Pino", "Mexico")]) == two_clash
  })
}

// A search for the shorter name in each genus finds the longer one too.
table Tree | latin: Str              | sloppy: Str             | is_known: Bool {
  grandis  | "Eucalyptus grandis"    | "eucalyptus GRANDIS"    | false
  hybrid   | "Eucalyptus urograndis" | "Eucalyptus Urograndis" | true
  long     | "Pinus pseudostrobus"   | " pinus  pseudostrobus" | true
  short    | "Pinus strobus"         | "PINUS STROBUS "        | true
}

type Gesture =
  | type_and_enter(Tree)
  | type_sloppily(Tree)
  | paste_and_enter(Tree)
  | type_and_leave(Tree)
  | click_suggestion(Tree)
  | arrow_to_suggestion(Tree)
  | enter_again(Tree)  // after a click on its chip
  | enter_nothing
  | end_with_comma(Tree)
  | start_correcting(then_escapes: Bool)

type Gestures = List<Gesture> where it.size <= 6

fn highlighted(tab: BrowserTab) -> Text {
  id = tab.attribute(species_field, "aria-activedescendant") else return ""
  tab.texts(css("[id='{id}']")).join("")
}

// Returns the species that she means to add, if there is one.
fn Gesture.make(self, tab: BrowserTab) -> Tree? {
  match self {
    :type_and_enter(tree) | :type_sloppily(tree) => {
      tab.type(species_field, if self is :type_sloppily(_) { tree.sloppy } else { tree.latin })
      tab.press("enter")
      tree
    }
    :paste_and_enter(tree) => {
      tab.paste(species_field, tree.latin)
      tab.press("enter")
      tree
    }
    :type_and_leave(tree) => {
      tab.type(species_field, tree.latin)
      tab.press("tab")
      tree
    }
    :click_suggestion(tree) | :arrow_to_suggestion(tree) => {
      if not tree.is_known or species_in_form(tab).has(tree.latin) { return none }
      type_for_suggestion(tab, tree.latin.cut(' ').0, tree.latin)
      if self is :click_suggestion(_) {
        tab.click(role(:option, tree.latin))
      } else {
        for _ in 0..3 {
          if highlighted(tab) != tree.latin { tab.press("down") }
        }

        tab.press("enter")
      }

      tree
    }
    :enter_again(tree) => {
      if not species_in_form(tab).has(tree.latin) { return none }
      tab.click(css("form .latin", text: tree.latin))
      tab.press("enter")
      none
    }
    :end_with_comma(tree) => {
      tab.type(species_field, "{tree.latin},")
      tab.press("enter")
      tree
    }
    :start_correcting(then_escapes) => {
      tab.press_in(species_field, "backspace")
      if then_escapes { tab.press("escape") }
      tab.click(species_field)
      tab.press("enter")
      none
    }
    :enter_nothing => {
      tab.click(species_field)
      tab.press("enter")
      none
    }
  }
}

test "however a usage's species are entered, it has just those that were typed or chosen" (
  gestures: Gestures,
  is_edit: Bool,
) with test_tabs {
  set_time_limit(5m)
  play(() => {
    people = Team()
    people.approve("Pino", "Peru", Tree.all.filter(it => it.is_known).map(it => it.latin).join(","))
    var meant: List<Text> = ["Abies alba"]
    tab = people.ann.open_tab("/usages/new?name=Pine&region=Chile")
    if is_edit {
      id = people.ann.send(Server.usages.add(proposal("Pine", "Chile", meant[0])))
      tab.visit("/usages/{id}/edit")
      tab.type("Source", "")  // so that Enter can't send it yet
    } else {
      tab.paste(species_field, "{meant[0]},")
    }

    for gesture in gestures {
      if gesture.make(tab) is some(tree) and not meant.has(tree.latin) { meant.push(tree.latin) }
      expect species_in_form(tab).sorted() == meant.sorted()
    }

    tab.type("Source", "Permit 114")
    tab.click("Send for review")
    expect newest(people.ann).entry.species == meant.sorted()
  })
}

// The species is typed last, with no Enter.
fn send_with(tab: BrowserTab, species: Str) {
  tab.type(species_field, species)
  wait(5s)
  tab.click("Send for review")
}

test "the first click sends a usage with the species that's still in the field" with test_tabs {
  play(() => {
    bo = joined("bo")
    tab = bo.open_tab("/usages/new?name=Sapin&region=France")
    tab.type("Source", "Permit 114")
    send_with(tab, "Abies alba")
    expect bo.send(Server.usages.mine()).map(it => it.entry.species) == [["Abies alba"]]

    tab.click("Edit Sapin in France")
    send_with(tab, "Abies grandis")
    expect newest(bo).entry.species == ["Abies alba", "Abies grandis"]

    tab.click("Edit Sapin in France")
    send_with(tab, "Abies spp.")
    expect tab.has_text(css("form"), "“Abies spp.” isn't one species.")
    expect tab.is_visible("Abies spp. (not one species)") and tab.value("Source") == "Permit 114"
    expect species_in_form(tab) == ["Abies alba", "Abies grandis"]
    expect newest(bo).entry.species == ["Abies alba", "Abies grandis"]
  })
}

test "a complete form is sent at the first try, whichever field is last and however slow its suggestions"
    with test_tabs {
  set_time_limit(2m)
  play(() => {
    bo = joined("bo")
    tab = bo.open_tab("/usages/new")
    if each(false, true) { tab.visit("/usages/{enter_teak(bo)}/edit") }
    fields: [(Str, Str)] = [
      ("Trade name", "Teck"),
      ("Region", "Laos"),
      (species_field, "Tectona grandis"),
      ("Source", "Permit 114"),
    ]

    last = each(0..fields.size)
    for at, (field, text) in fields {
      if at != last { tab.type(field, text) }
    }

    (field, text) = fields[last]
    if each(false, true) { tab.set_network(:late_reply(3s), only: text, optional: true) }
    tab.type(field, text)
    tab.click("Send for review")
    wait(5s)
    expect bo.send(Server.usages.mine()).map(it => it.entry) == [
      Entry { name: "Teck", region: "Laos", species: ["Tectona grandis"], source: "Permit 114" },
    ]
  })
}
