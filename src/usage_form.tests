// A usage is sent with exactly the species that its author typed or chose.
import test_tabs { BrowserTab, css, role }
import server/scenarios { becomes_true }
import ./account { joined }
import ./botany { finding, pine_team, pseudostrobus, two_clash }
import ./main { play }
import ./review { newest, seen_newest }

with scenarios

const species_field = "Species it covers"
const strobus = "Pinus strobus"

fn listed(tab: BrowserTab) -> List<Text> { tab.texts(css("form .latin")) }

fn type_for_suggestion(tab: BrowserTab, typed: Str, suggestion: Str) {
  tab.type(species_field, typed)
  expect becomes_true(5s, () => tab.is_visible(role(:option, suggestion)))
}

test "Enter adds the species that was typed, once, and a suggestion only after an arrow key"
    with test_tabs {
  play(() => {
    (people, bo) = (pine_team(), joined("bo"))
    tab = bo.open_tab("/usages/new?name=White%20pine&region=Canada")
    tab.type("Source", "A permit")
    type_for_suggestion(tab, "Pinus strob", pseudostrobus)
    tab.press("down")
    tab.press("enter")
    expect listed(tab) == [pseudostrobus]
    tab.click("Remove: {pseudostrobus}")
    for _ in 0..2 {
      type_for_suggestion(tab, strobus, pseudostrobus)
      tab.press("enter")
      expect listed(tab) == [strobus]
    }

    tab.click("Send for review")
    expect newest(bo).entry.species == [strobus]
    people.sam.send(Server.review.approve(seen_newest(bo)))
    expect finding(bo, [("White pine", "Canada"), ("Pino", "Mexico")]) == two_clash
  })
}
