import test_tabs { BrowserTab, css }
import server/scenarios { TestClient, anonymous, becomes_true, kill, start, wait }
import ./helpers/accounts { joined, specialist }
import ./helpers/requests { enter_teak, newest, proposal, queued_usages, seen_newest }
import ./helpers/samples { many_species }
import ./main { play }
import ./review

with scenarios

fn fill_in(tab: BrowserTab, species: [Str]) {
  tab.type("Trade name", "Acajou")
  tab.type("Region", "Cameroon")
  for name in species {
    tab.type("Species it covers", name)
    tab.press("enter")
  }

  tab.type("Source", "Permit 114")
}

test "an auditor enters a usage, and its species are tidied" with test_tabs {
  play(() => {
    tab = joined("ann").open_tab("/usages")
    expect tab.has_text(css(".empty"), "You haven't entered any usages")
    tab.click("Add a usage")
    fill_in(tab, ["khaya IVORENSIS", "Khaya anthotheca", "Khaya  ivorensis"])
    tab.click("Send for review")
    expect tab.texts(css(".usage h3")) == ["Acajou in Cameroon"]
    expect tab.texts(css(".usage .latin")) == ["Khaya anthotheca", "Khaya ivorensis"]
    expect tab.texts(css(".usage cite")) == ["Permit 114"]
  })
}

test "a usage that's half entered lasts through a reload, with its species" with test_tabs {
  play(() => {
    ann = joined("ann")
    tab = ann.open_tab("/usages/new")
    fill_in(tab, ["Khaya ivorensis", "Khaya anthotheca"])
    tab.reload()
    expect tab.texts(css("form .latin")) == ["Khaya ivorensis", "Khaya anthotheca"]
    tab.click("Send for review")
    expect newest(ann).entry == Entry {
      name: "Acajou",
      region: "Cameroon",
      species: ["Khaya anthotheca", "Khaya ivorensis"],
      source: "Permit 114",
    }
  })
}

test "a name or a region that's just ™ is refused" with test_tabs {
  play(() => {
    (ann, field) = (joined("ann"), each("Trade name", "Region"))
    tab = ann.open_tab("/usages/new")
    fill_in(tab, ["Khaya ivorensis"])
    tab.type(field, "™")
    tab.click("Send for review")
    expect tab.is_visible("Use a letter or a digit.")
    expect tab.attribute(field, "aria-invalid") == "true"
    expect ann.send(Server.usages.mine()).is_empty()
  })
}

test "no usage is added or reworded with no letter or digit in its name or its region" {
  play(() => {
    (ann, teak) = (joined("ann"), proposal("Teak", "Myanmar", "Tectona grandis"))
    id = enter_teak(ann)

    // The last two are a Thai vowel sign and a Japanese voicing mark, which need a letter to go on.
    for blank in ["™", " ℠ ", "ʾ", "\u{e31}", "゛"] {
      for bad in [Proposal { ..teak, name: blank }, Proposal { ..teak, region: blank }] {
        expect ann.send(Server.usages.add(bad)) fails e and e.message == "Use a letter or a digit."
        expect ann.send(Server.usages.reword(id, Edit.of(teak, bad))) fails e
          and e.message == "Use a letter or a digit."
      }
    }
  })
}

test "a usage with no species, or a whole genus, is refused and stays in the form" with test_tabs {
  play(() => {
    tab = joined("ann").open_tab("/usages/new")
    fill_in(tab, [])
    tab.click("Send for review")
    expect tab.is_visible("List from 1 to 300 species.")
    fill_in(tab, ["Khaya spp."])
    tab.click("Send for review")
    expect tab.has_text(css("form"), "“Khaya spp.” isn't one species.")
    expect tab.value("Source") == "Permit 114"
  })
}

test "a usage with 301 species is refused" {
  play(() => {
    too_many = proposal("Meranti", "Sabah", many_species(301).join(","))
    expect joined("ann").send(Server.usages.add(too_many)) fails e
      and e.message == "List from 1 to 300 species."
  })
}

test "a usage needs a source that can be read" {
  expect Source.of(each("", "\u{a0}", "\u{200b}", "-")) is none
}

test "a usage is saved once if its reply is lost, and lasts through a restart" with test_tabs {
  play(() => {
    ann = joined("ann")
    tab = ann.open_tab("/usages/new")
    fill_in(tab, ["Khaya ivorensis"])
    tab.set_network(:lost_reply(1))
    tab.click("Send for review")
    wait(45s)
    kill()
    start([])
    expect ann.send(Server.usages.mine()).size == 1
  })
}

test "each auditor's list has only her own usages, and a visitor can't add one" {
  play(() => {
    _ = enter_teak(joined("ann"))
    expect joined("bo").send(Server.usages.mine()).is_empty()
    expect enter_teak(anonymous()) fails e and e.kind is :signed_out
  })
}

fn move_teak_to_laos(author: TestClient, id: Str) {
  change = Edit.of(
    proposal("Teak", "Myanmar", "Tectona grandis"),
    proposal("Teak", "Laos", "Tectona grandis"),
  )
  _ = author.send(Server.usages.reword(id, change))
}

test "an author corrects a returned usage, which waits again, and then withdraws it"
    with test_tabs {
  play(() => {
    (ann, sam) = (joined("ann"), specialist("sam"))
    _ = enter_teak(ann)
    sam.send(Server.review.send_back(seen_newest(ann), "Which permit?"))
    expect sam.send(Server.review.approve(seen_newest(ann))) fails e
      and e.message.contains("returned")

    tab = ann.open_tab("/usages")
    tab.click("Edit Teak in Myanmar")
    tab.type("Source", "Permit 114")
    tab.click("Send for review")
    expect tab.texts(css(".usage .status")) == ["Waiting"]
    expect queued_usages(sam).map(it => it.0.entry.source) == ["Permit 114"]

    seen = seen_newest(ann)
    tab.click("Withdraw Teak in Myanmar")
    tab.click("Withdraw it")
    expect tab.count(css(".usage")) == 0
    expect sam.send(Server.review.approve(seen)) fails e
      and e.message == "That usage has been withdrawn."
  })
}

test "a reworded usage gets today's date, and goes to the back of the queue" {
  play(() => {
    (ann, sam) = (joined("ann"), specialist("sam"))
    (first, second) = (enter_teak(ann), enter_teak(ann))
    wait(1m)
    move_teak_to_laos(ann, first)
    queue = queued_usages(sam).map(it => it.0)
    expect queue.map(it => it.id) == [second, first]
    expect queue[1].author.at - queue[0].author.at >= 1m
  })
}

test "a usage that was reworded after the specialist read it isn't approved" {
  play(() => {
    (ann, sam) = (joined("ann"), specialist("sam"))
    id = enter_teak(ann)
    seen = seen_newest(ann)
    move_teak_to_laos(ann, id)
    expect sam.send(Server.review.approve(seen)) fails e and e.code == "changed_elsewhere"
    expect newest(ann).status is :waiting
  })
}

test "no decision is taken on words that have changed at all, even to another spelling" {
  play(() => {
    (ann, sam) = (joined("ann"), specialist("sam"))
    teak = proposal("Teak", "Myanmar", "Tectona grandis")
    rewordings = [
      Proposal { ..teak, name: "TEAK" },
      Proposal { ..teak, region: "Myan-mar" },
      Proposal { ..teak, species: ["Tectona grandis", "Tectona hamiltoniana"] },
      Proposal { ..teak, source: "A permit." },
    ]

    for reworded in rewordings {
      id = enter_teak(ann)
      seen = seen_newest(ann)
      _ = ann.send(Server.usages.reword(id, Edit.of(teak, reworded)))
      expect sam.send(Server.review.approve(seen)) fails e and e.code == "changed_elsewhere"
      expect sam.send(Server.review.send_back(seen, "No")) fails e and e.code == "changed_elsewhere"
      expect ann.send(Server.usages.withdraw(seen)) fails e and e.code == "changed_elsewhere"
      expect newest(ann).status is :waiting
    }
  })
}

test "Approve is refused once if the words changed under the specialist's eyes" with test_tabs {
  play(() => {
    ann = joined("ann")
    id = enter_teak(ann)
    tab = specialist("sam").open_tab("/review")
    move_teak_to_laos(ann, id)
    expect becomes_true(15s, () => tab.is_visible("Approve Teak in Laos"))
    tab.click("Approve Teak in Laos")
    expect tab.has_text(css("body"), "has changed since") and newest(ann).status is :waiting
    tab.click("Approve Teak in Laos")
    expect newest(ann).status is :approved(_)
  })
}

test "nobody else changes a usage, and nor does its author once it's approved" {
  play(() => {
    (ann, sam) = (joined("ann"), specialist("sam"))
    id = enter_teak(ann)
    seen = seen_newest(ann)
    expect move_teak_to_laos(sam, id) fails e and e.message.starts_with("Only the person")
    expect sam.send(Server.usages.withdraw(seen)) fails e
      and e.message.starts_with("Only the person")
    sam.send(Server.review.approve(seen))
    expect move_teak_to_laos(ann, id) fails e and e.message.contains("already been approved")
    expect ann.send(Server.usages.withdraw(seen)) fails e
      and e.message.contains("already been approved")
    expect newest(ann).actions.is_empty()
  })
}
