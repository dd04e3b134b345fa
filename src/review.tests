import tasks
import test_tabs { css }
import server/scenarios { becomes_true, wait }
import ./helpers/accounts { invited, joined, signed_in, specialist }
import ./helpers/requests { enter_teak, newest, proposal, seen_newest }
import ./helpers/samples { many_species }
import ./helpers/teams { team }
import ./main { play }
import ./people
import ./usages

with scenarios

test "a specialist works through the queue, oldest first, and the author sees what she decided"
    with test_tabs {
  play(() => {
    ann = joined("ann")
    _ = enter_teak(ann)
    _ = ann.send(Server.usages.add(proposal("Iroko", "Ghana", "Milicia excelsa")))
    tab = specialist("sam").open_tab("/review")
    expect tab.texts(css(".usage h3")) == ["Teak in Myanmar", "Iroko in Ghana"]
    expect tab.texts(css("nav .badge")) == ["2"]

    tab.click("Approve Teak in Myanmar")
    expect tab.texts(css("nav .badge")) == ["1"]
    tab.click("Return Iroko in Ghana")
    tab.type("Reason", "Which permit?")
    tab.click("Return it")
    expect tab.has_text(css(".empty"), "Nothing is waiting")

    mine = ann.open_tab("/usages")
    expect mine.texts(css(".usage .status")) == ["Returned", "Approved"]
    expect mine.texts(css(".usage blockquote")) == ["Which permit?"]
    expect mine.is_visible("Approved by sam on Mar 1, 2027")

    _ = enter_teak(ann)
    _ = enter_teak(ann)
    mine.reload()
    expect mine.texts(css(".usage .status")) == ["Returned", "Waiting", "Waiting", "Approved"]
    expect mine.texts(css("[role=tab]"))
      == ["All (4)", "Returned (1)", "Waiting (2)", "Approved (1)"]
    mine.click("Returned (1)")
    expect mine.texts(css(".usage h3")) == ["Iroko in Ghana"]
  })
}

test "a specialist is shown every word of the longest usage, and approves just those"
    with test_tabs {
  play(() => {
    (ann, name, region, source) = (joined("ann"), "n".repeat(80), "r".repeat(80), "s".repeat(500))
    species = many_species(300)
    _ = ann.send(Server.usages.add(proposal(name, region, species.join(","), source: source)))
    tab = specialist("sam").open_tab("/review")
    expect tab.texts(css(".usage h3")) == ["{name} in {region}"]
    expect tab.texts(css(".usage .latin")) == species
    expect tab.texts(css(".usage cite")) == [source]
    tab.click("Approve {name} in {region}")
    expect newest(ann).status is :approved(_)
    expect newest(ann).entry == Entry { name, region, species, source }
  })
}

test "a specialist's own usage is left for another specialist" {
  play(() => {
    (sam, sue) = (specialist("sam"), specialist("sue"))
    _ = enter_teak(sam)
    expect sam.send(Server.review.queue()).is_empty() and sam.send(Server.review.count()) == 0
    expect not newest(sam).actions.has(:approve)
    expect sam.send(Server.review.approve(seen_newest(sam))) fails e
      and e.message == "You entered this usage, so another specialist has to review it."
    sue.send(Server.review.approve(seen_newest(sam)))
    expect newest(sam).status is :approved(by) and by.name == "sue"
  })
}

test "an auditor who is promoted still can't approve what she entered before" {
  play(() => {
    (ann, ann_id) = invited("ann")
    _ = enter_teak(ann)
    signed_in("admin").send(Server.people.set_role(ann_id, :specialist))
    expect ann.send(Server.review.approve(seen_newest(ann))) fails e
      and e.message.starts_with("You entered this usage")
  })
}

test "neither an auditor nor an admin decides on a usage" {
  play(() => {
    (ann, (other, _)) = (joined("ann"), invited("bo", each(:auditor, :admin)))
    _ = enter_teak(ann)
    (seen, refusal) = (seen_newest(ann), "Only a wood specialist can do that.")
    expect other.send(Server.review.approve(seen)) fails e and e.message == refusal
    expect other.send(Server.review.send_back(seen, "No")) fails e and e.message == refusal
    specialist("sam").send(Server.review.approve(seen))
    expect other.send(Server.review.retire(seen, "No")) fails e and e.message == refusal
  })
}

test "only an approved usage is retired, and approving it again doesn't bring it back" {
  play(() => {
    (ann, sam) = (joined("ann"), specialist("sam"))
    _ = enter_teak(ann)
    seen = seen_newest(ann)
    expect sam.send(Server.review.retire(seen, "Outdated")) fails e
      and e.message.contains("isn't approved")
    sam.send(Server.review.approve(seen))
    sam.send(Server.review.retire(seen, "Outdated"))
    expect sam.send(Server.review.approve(seen)) fails e
      and e.message == "That usage has been retired."
    expect newest(ann).status is :retired(_, _, "Outdated")
  })
}

test "of two specialists who decide at once, exactly one has her way" {
  play(() => {
    (ann, sam, sue) = (joined("ann"), specialist("sam"), specialist("sue"))
    _ = enter_teak(ann)
    seen = seen_newest(ann)
    simulate(only: [], () => {
      statuses = tasks.map_index(2, i => {
        if i == 0 {
          sam.post_call(Server.review.approve(seen)).status()
        } else {
          sue.post_call(Server.review.send_back(seen, "No")).status()
        }
      })

      expect statuses == if newest(ann).status is :approved(_) { [200, 403] } else { [403, 200] }
    })
  })
}

test "a press that's aimed at one usage doesn't approve the next, which has just taken its place"
    with test_tabs {
  play(() => {
    people = team()
    people.enter("Teak", "Java", "Tectona grandis")
    first = seen_newest(people.ann)
    people.enter("Teak", "Laos", "Tectona grandis")
    tab = people.sam.open_tab("/review")
    wait(5s)
    tab.point_at("Approve Teak in Java", 10.0, 10.0)
    people.ann.send(Server.usages.withdraw(first))
    expect becomes_true(15s, () => tab.count(css(".usage")) == 1)
    tab.pointer_down()
    tab.pointer_up()
    expect tab.has_text(css("body"), "That changed just as you pressed it")
    expect newest(people.ann).status is :waiting
  })
}

test "the queue says what approving each usage would change" with test_tabs {
  play(() => {
    people = team()
    people.enter("Mahogany", "GHANA", "Khaya ivorensis")
    people.enter("Mahogany", "Ghana", "Khaya ivorensis, Khaya grandifoliola")
    people.enter("Mahogany", "Gana", "Khaya ivorensis, Khaya ivorenis")
    expect people.sam.open_tab("/review").texts(css(".effect p")) == [
      "It confirms what the name already covers here.",
      "It would widen the name here, to cover Khaya grandifoliola too.",
      "It would be the name's first usage here, so checks would rule out any species that it omits.",
      "New to the dictionary, so check the spelling: Gana, Khaya ivorenis.",
    ]
  })
}
