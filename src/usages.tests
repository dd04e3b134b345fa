import test_tabs { BrowserTab, css }
import server/scenarios { TestClient, anonymous, kill, start, wait }
import ./account { joined }
import ./main { play }

with scenarios

// The species are separated by commas.
pub fn proposal(name: Str, region: Str, species: Str, source: Str = "A permit") -> Proposal {
  Proposal { name, region, species: species.split(',').list().map(part => Text(part)), source }
}

pub fn enter_teak(author: TestClient) -> Text {
  author.send(Server.usages.add(proposal("Teak", "Myanmar", "Tectona grandis")))
}

fn fill_in(tab: BrowserTab, species: [Str]) {
  tab.type("Trade name", "Acajou")
  tab.type("Region", "Cameroon")
  for name in species {
    tab.type("Species it covers", name)
    tab.press("enter")
  }

  tab.type("Source", "Permit 114")
}

test "an auditor enters a usage, and its species are tidied" with test_tabs {
  play(() => {
    tab = joined("ann").open_tab("/usages")
    expect tab.has_text(css(".empty"), "You haven't entered any usages")
    tab.click("Add a usage")
    fill_in(tab, ["khaya IVORENSIS", "Khaya anthotheca", "Khaya  ivorensis"])
    tab.click("Send for review")
    expect tab.texts(css(".usage h3")) == ["Acajou in Cameroon"]
    expect tab.texts(css(".usage .latin")) == ["Khaya anthotheca", "Khaya ivorensis"]
    expect tab.texts(css(".usage cite")) == ["Permit 114"]
  })
}

test "a usage with no species, or a whole genus, is refused and stays in the form" with test_tabs {
  play(() => {
    tab = joined("ann").open_tab("/usages/new")
    fill_in(tab, [])
    tab.click("Send for review")
    expect tab.is_visible("List from 1 to 300 species.")
    fill_in(tab, ["Khaya spp."])
    tab.click("Send for review")
    expect tab.has_text(css("form"), "“Khaya spp.” isn't one species.")
    expect tab.value("Source") == "Permit 114"
  })
}

test "a usage needs a source that can be read" {
  expect Source.of(each("", "\u{a0}", "\u{200b}", "-")) is none
}

test "a usage is saved once if its reply is lost, and lasts through a restart" with test_tabs {
  play(() => {
    ann = joined("ann")
    tab = ann.open_tab("/usages/new")
    fill_in(tab, ["Khaya ivorensis"])
    tab.set_network(:lost_reply(1))
    tab.click("Send for review")
    wait(45s)
    kill()
    start([])
    expect ann.send(Server.usages.mine()).size == 1
  })
}

test "each auditor's list has only her own usages, and a visitor can't add one" {
  play(() => {
    _ = enter_teak(joined("ann"))
    expect joined("bo").send(Server.usages.mine()).is_empty()
    expect enter_teak(anonymous()) fails e and e.kind is :signed_out
  })
}
