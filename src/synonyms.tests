import tasks
import test_tabs { css }
import server/scenarios { anonymous, kill, start, wait }
import ./helpers/accounts { joined, specialist }
import ./helpers/requests { enter_synonym, enter_teak, renaming }
import ./helpers/samples { impetiginosus, ivorensis, serratifolius, tabebuia, tecoma }
import ./helpers/teams { permit_team, rename }
import ./main { play }
import ./review

with scenarios

test "a synonym is entered, listed among its author's usages, corrected and withdrawn"
    with test_tabs {
  play(() => {
    ann = joined("ann")
    _ = enter_teak(ann)
    tab = ann.open_tab("/usages")
    tab.click("Add a synonym")
    tab.type("Old name", " tabebuia SERRATIFOLIA")
    tab.type("Name that replaces it", serratifolius)
    tab.type("Source", "Grose 2007")
    tab.click("Send for review")
    _ = enter_teak(ann)
    kill()
    start([])
    tab.reload()
    title = "{tabebuia} → {serratifolius}"
    expect tab.texts(css(".usage h3")) == ["Teak in Myanmar", title, "Teak in Myanmar"]
    expect tab.is_visible("Waiting (3)")

    tab.click("Edit {title}")
    tab.type("Source", "Grose and Olmstead 2007")
    tab.click("Send for review")
    expect tab.texts(css(".usage cite")) == ["A permit", "Grose and Olmstead 2007", "A permit"]
    tab.click("Withdraw {title}")
    tab.click("Withdraw it")
    expect tab.count(css(".usage")) == 2
  })
}

test "a synonym's names are two different species, and a mistake is shown at its field"
    with test_tabs {
  play(() => {
    ann = joined("ann")
    tab = ann.open_tab("/usages/synonyms/new")
    tab.type("Source", "A flora")
    (old_name, new_name, field) = each(
      ("Khaya spp.", ivorensis, "Old name"),
      (ivorensis, "Khaya spp.", "Name that replaces it"),
      (ivorensis, "KHAYA IVORENSIS", "Name that replaces it"),
    )
    tab.type("Old name", old_name)
    tab.type("Name that replaces it", new_name)
    tab.click("Send for review")
    expect tab.attribute(field, "aria-invalid") == "true"
    expect ann.send(Server.synonyms.mine()).is_empty()

    id = copy enter_synonym(ann, tabebuia, serratifolius).value.id
    change = Edit.of(renaming(tabebuia, serratifolius), renaming(old_name, new_name))
    expect ann.send(Server.synonyms.reword(id, change)) fails e and e.kind is :invalid
  })
}

test "nobody else lists or changes a synonym, and a visitor can't add one" {
  play(() => {
    (ann, sam, words) = (joined("ann"), specialist("sam"), renaming(tabebuia, serratifolius))
    seen = enter_synonym(ann, tabebuia, serratifolius)
    refusal = "Only the person who entered a synonym can change it."
    expect sam.send(Server.synonyms.mine()).is_empty()
    expect sam.send(Server.synonyms.withdraw(seen)) fails e and e.message == refusal
    expect sam.send(Server.synonyms.reword(seen.value.id, Edit.of(words, words))) fails e
      and e.message == refusal
    expect anonymous().send(Server.synonyms.add(words)) fails e and e.kind is :signed_out
  })
}

test "synonyms wait in the same queue as usages, and are approved, returned and retired alike"
    with test_tabs {
  play(() => {
    (people, ipe, older) = (permit_team(), "{tabebuia} → {serratifolius}", "{tecoma} → {tabebuia}")
    _ = enter_synonym(people.ann, tabebuia, serratifolius)
    wait(1s)
    _ = enter_teak(people.ann)
    wait(1s)
    _ = enter_synonym(people.ann, tecoma, tabebuia)
    tab = people.sam.open_tab("/review")
    expect tab.texts(css(".usage h3")) == [ipe, "Teak in Myanmar", older]
    expect tab.texts(css("nav .badge")) == ["3"]
    tab.click("Approve {ipe}")
    expect tab.texts(css(".effect p"))[2..] == [
      "Checks would count them as one species, {serratifolius}.",
      "New to the dictionary, so check the spelling: {tecoma}.",
    ]

    tab.click("Return {older}")
    tab.type("Reason", "Which flora?")
    tab.click("Return it")
    mine = people.ann.open_tab("/usages")
    expect mine.texts(css(".usage .status"))[..3] == ["Returned", "Waiting", "Approved"]
    expect mine.texts(css(".usage blockquote")) == ["Which flora?"]
    expect not mine.is_visible("Edit {ipe}")
    mine.click("Edit {older}")
    mine.click("Send for review")
    tab.reload()
    expect tab.texts(css(".usage h3")) == ["Teak in Myanmar", older]
  })
}

test "neither its author nor an auditor approves a synonym, and nobody does once it's reworded" {
  play(() => {
    (ann, sam, tia) = (joined("ann"), specialist("sam"), specialist("tia"))
    seen = enter_synonym(sam, tabebuia, serratifolius)
    expect sam.send(Server.review.queue()).is_empty() and sam.send(Server.review.count()) == 0
    expect sam.send(Server.review.approve_synonym(seen)) fails e
      and e.message == "You entered this synonym, so another specialist has to review it."
    expect ann.send(Server.review.approve_synonym(seen)) fails e and e.kind is :forbidden
    change = Edit.of(renaming(tabebuia, serratifolius), renaming(tabebuia, impetiginosus))
    _ = sam.send(Server.synonyms.reword(seen.value.id, change))
    expect tia.send(Server.review.approve_synonym(seen)) fails e and e.code == "changed_elsewhere"
  })
}

test "a second replacement or a loop is refused with the reason, and waits until it can be approved"
    with test_tabs {
  play(() => {
    people = permit_team()
    ipe = rename(people, tabebuia, serratifolius)
    _ = rename(people, tecoma, tabebuia)
    (old_name, new_name, reason) = each(
      (
        serratifolius,
        tabebuia,
        "It would make a loop, since {tabebuia} already leads to {serratifolius}.",
      ),
      (
        serratifolius,
        tecoma,
        "It would make a loop, since {tecoma} already leads to {serratifolius}.",
      ),
      (tabebuia, impetiginosus, "{tabebuia} already has an approved replacement."),
      (tabebuia, serratifolius, "{tabebuia} already has an approved replacement."),
    )
    seen = enter_synonym(people.ann, old_name, new_name)
    tab = people.sam.open_tab("/review")
    expect tab.texts(css(".effect p")) == ["It can't be approved as things stand. {reason}"]
    tab.click("Approve {old_name} → {new_name}")
    expect tab.is_visible(reason) and tab.texts(css(".usage .status")) == ["Waiting"]
    people.sam.send(Server.review.retire_synonym(ipe, "Misread"))
    people.sam.send(Server.review.approve_synonym(seen))
  })
}

test "of two approvals at once that would fork or loop, exactly one is accepted" {
  play(() => {
    ann = joined("ann")
    experts = [specialist("sam"), specialist("tia")]
    (old_name, new_name) = each((tabebuia, impetiginosus), (serratifolius, tabebuia))
    rivals = [enter_synonym(ann, tabebuia, serratifolius), enter_synonym(ann, old_name, new_name)]
    statuses = tasks.map_index(
      2,
      i => experts[i].post_call(Server.review.approve_synonym(rivals[i])).status(),
    )
    expect statuses.sorted() == [200, 400]
  })
}

test "the queue has the 60 oldest, of whichever kind" {
  play(() => {
    (ann, sam) = (joined("ann"), specialist("sam"))
    var ids = List<Text>()
    for _ in 0..35 {
      ids.push(enter_teak(ann))
      ids.push(enter_synonym(ann, tabebuia, serratifolius).value.id)
    }

    expect sam.send(Server.review.queue()).map(it => it.id) == ids[..60]
    expect sam.send(Server.review.count()) == 70
  })
}
