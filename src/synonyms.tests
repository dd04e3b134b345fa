import test_tabs { css }
import server/scenarios { TestClient, anonymous, kill, start }
import ./account { joined }
import ./botany { ivorensis, serratifolius, tabebuia }
import ./main { play }
import ./review { specialist }
import ./usages { enter_teak }

with scenarios

pub fn renaming(old_name: Str, new_name: Str, source: Str = "A flora") -> SynonymProposal {
  SynonymProposal { old_name, new_name, source }
}

// Returns it as a page would send it back.
pub fn enter_synonym(
  author: TestClient,
  old_name: Str,
  new_name: Str,
  source: Str = "A flora",
) -> Seen<SynonymWording> {
  id = author.send(Server.synonyms.add(renaming(old_name, new_name, source: source)))
  Seen.of(SynonymWording { id, entry: Renaming { old_name, new_name, source } })
}

test "a synonym is entered, listed among its author's usages, corrected and withdrawn"
    with test_tabs {
  play(() => {
    ann = joined("ann")
    _ = enter_teak(ann)
    tab = ann.open_tab("/usages")
    tab.click("Add a synonym")
    tab.type("Old name", " tabebuia SERRATIFOLIA")
    tab.type("Name that replaces it", serratifolius)
    tab.type("Source", "Grose 2007")
    tab.click("Send for review")
    _ = enter_teak(ann)
    kill()
    start([])
    tab.reload()
    title = "{tabebuia} → {serratifolius}"
    expect tab.texts(css(".usage h3")) == ["Teak in Myanmar", title, "Teak in Myanmar"]
    expect tab.is_visible("Waiting (3)")

    tab.click("Edit {title}")
    tab.type("Source", "Grose and Olmstead 2007")
    tab.click("Send for review")
    expect tab.texts(css(".usage cite")) == ["A permit", "Grose and Olmstead 2007", "A permit"]
    tab.click("Withdraw {title}")
    tab.click("Withdraw it")
    expect tab.count(css(".usage")) == 2
  })
}

test "a synonym's names are two different species, and a mistake is shown at its field"
    with test_tabs {
  play(() => {
    ann = joined("ann")
    tab = ann.open_tab("/usages/synonyms/new")
    tab.type("Source", "A flora")
    (old_name, new_name, field) = each(
      ("Khaya spp.", ivorensis, "Old name"),
      (ivorensis, "Khaya spp.", "Name that replaces it"),
      (ivorensis, "KHAYA IVORENSIS", "Name that replaces it"),
    )
    tab.type("Old name", old_name)
    tab.type("Name that replaces it", new_name)
    tab.click("Send for review")
    expect tab.attribute(field, "aria-invalid") == "true"
    expect ann.send(Server.synonyms.mine()).is_empty()

    id = copy enter_synonym(ann, tabebuia, serratifolius).value.id
    change = Edit.of(renaming(tabebuia, serratifolius), renaming(old_name, new_name))
    expect ann.send(Server.synonyms.reword(id, change)) fails e and e.kind is :invalid
  })
}

test "nobody else lists or changes a synonym, and a visitor can't add one" {
  play(() => {
    (ann, sam, words) = (joined("ann"), specialist("sam"), renaming(tabebuia, serratifolius))
    seen = enter_synonym(ann, tabebuia, serratifolius)
    refusal = "Only the person who entered a synonym can change it."
    expect sam.send(Server.synonyms.mine()).is_empty()
    expect sam.send(Server.synonyms.withdraw(seen)) fails e and e.message == refusal
    expect sam.send(Server.synonyms.reword(seen.value.id, Edit.of(words, words))) fails e
      and e.message == refusal
    expect anonymous().send(Server.synonyms.add(words)) fails e and e.kind is :signed_out
  })
}
