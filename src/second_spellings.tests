// A hyphen or a cross doesn't make one species into two.
import calls { Edit, Seen }
import test_tabs { css }
import server/scenarios { TestClient }
import ./helpers/accounts { joined, old_account, specialist }
import ./helpers/old_stores { old_poplar_store }
import ./helpers/requests {
  enter_synonym, finding, history, newest, offering, proposal, renaming, report, seen_newest,
  two_clash,
}
import ./helpers/samples { ask_for_permit, hybrid_poplar, pseudostrobus, rosewood }
import ./helpers/teams { Team, pine_team, rename }
import ./main { play }
import ./marks
import ./review
import ./showing { SynonymWording }
import ./synonyms
import ./usages

with scenarios

const plain_poplar = "Populus canadensis"
const hyphened_pine = "Pinus pseudo-strobus"
const hyphened_fir = "Abies borisii-regis"
const plain_fir = "Abies borisiiregis"

test "a usage with a second spelling is refused with the known one, and stays in its form"
    with test_tabs {
  play(() => {
    (_, bo) = (pine_team(), joined("bo"))
    tab = bo.open_tab("/usages/new?name=Pioppo&region=Italy")
    tab.type("Species it covers", plain_poplar)
    tab.type("Source", "Permit 114")
    tab.click("Send for review")
    expect bo.send(Server.usages.mine()).is_empty()
    expect tab.texts(css(".field-error"))
      == ["The dictionary spells Populus canadensis as Populus × canadensis."]
    expect tab.texts(css("form .latin")) == [plain_poplar]
    expect tab.value("Trade name") == "Pioppo" and tab.value("Source") == "Permit 114"

    tab.click("Remove: {plain_poplar}")
    tab.type("Species it covers", "Populus x canadensis")
    tab.click("Send for review")
    expect newest(bo).entry.species == [hybrid_poplar]
  })
}

test "a second spelling isn't sent, marked or given another name" {
  play(() => {
    Team { ann, sam } = pine_team()
    refusal = "The dictionary spells Pinus pseudo-strobus as Pinus pseudostrobus."
    (good, bad) =
      (proposal("Pino", "Belize", "Pinus oocarpa"), proposal("Pino", "Belize", hyphened_pine))
    expect ann.send(Server.usages.add(bad)) fails e and e.message == refusal
    id = ann.send(Server.usages.add(good))
    expect ann.send(Server.usages.reword(id, Edit.of(good, bad))) fails e and e.message == refusal
    expect sam.send(
      Server.marks.add(hyphened_pine, ask_for_permit, is_confirmed: each(false, true))
    ) fails e and e.message == refusal
    expect enter_synonym(ann, hyphened_pine, "Pinus oaxacana") fails e
      and (e.message, e.field) == (refusal, "old_name")
    expect enter_synonym(ann, "Pinus oaxacana", hyphened_pine) fails e
      and (e.message, e.field) == (refusal, "new_name")

    // Each of these is a second spelling, so neither is joined to the first.
    expect enter_synonym(ann, hyphened_pine, "Pinus × pseudostrobus") fails e
      and e.message == refusal
  })
}

test "a usage can't bring in two spellings of a new name" {
  play(() => {
    both = proposal("Fir", "Greece", "{hyphened_fir}, Abies cephalonica, {plain_fir}")
    expect joined("bo").send(Server.usages.add(both)) fails e
      and e.message == "{hyphened_fir} and {plain_fir} are two spellings of one name."
  })
}

test "a synonym may join a second spelling to the known one, either way round" {
  play(() => {
    people = pine_team()
    (old_name, new_name) = each((hyphened_pine, pseudostrobus), (pseudostrobus, hyphened_pine))
    _ = rename(people, old_name, new_name)
    people.approve("Pino", "Belize", hyphened_pine)
    expect finding(people.ann, [("Pino", "Mexico"), ("Pino", "Belize")]) == offering([new_name])
  })
}

test "a spelling that has become the second isn't approved or reinstated until a synonym joins them" {
  play(() => {
    (Team { ann, sam }, bo, tia) = (pine_team(), joined("bo"), specialist("tia"))
    _ = ann.send(Server.usages.add(proposal("Fir", "Greece", hyphened_fir)))
    _ = bo.send(Server.usages.add(proposal("Ela", "Bulgaria", plain_fir)))
    (fir, ela) = (seen_newest(ann), seen_newest(bo))
    sam.send(Server.review.approve(fir))
    expect sam.send(Server.review.approve(ela)) fails e
      and e.message.ends_with("as {hyphened_fir}.")
    expect newest(bo).status is :waiting

    sam.send(Server.review.retire(fir, "Misspelled"))
    sam.send(Server.review.approve(ela))
    expect tia.send(Server.review.reinstate(fir, "Sound")) fails e
      and e.message.ends_with("as {plain_fir}.")
    expect newest(ann).status is :retired(_, _, _) and newest(ann).reinstatements.is_empty()

    sam.send(Server.review.approve_synonym(enter_synonym(bo, plain_fir, hyphened_fir)))
    tia.send(Server.review.reinstate(fir, "Sound"))
    expect finding(ann, [("Fir", "Greece"), ("Ela", "Bulgaria")]) == offering([hyphened_fir])
  })
}

// The synonym is the only thing in the queue.
fn expect_refusal(expert: TestClient, waiting: Seen<SynonymWording>, refusal: Str) {
  expect expert.send(Server.review.approve_synonym(waiting)) fails e and e.message == refusal
  expect expert.open_tab("/review").texts(css(".effect .danger"))
    == ["It can't be approved as things stand. {refusal}"]
}

test "a synonym whose name has become a second spelling isn't approved or reinstated"
    with test_tabs {
  play(() => {
    people = pine_team()
    retired = rename(people, "Abies pardei", plain_fir)
    people.sam.send(Server.review.retire_synonym(retired, "Disputed"))
    waiting = enter_synonym(people.ann, plain_fir, "Abies alba")
    people.approve("Fir", "Greece", hyphened_fir)
    refusal = "The dictionary spells {plain_fir} as {hyphened_fir}."
    expect people.sam.send(Server.review.reinstate_synonym(retired, "Sound")) fails e
      and e.message == refusal
    expect_refusal(people.sam, waiting, refusal)
  })
}

test "the queue and an approval give the same refusal, and a fork comes before a second spelling"
    with test_tabs {
  play(() => {
    (people, old_name, iroko) = (pine_team(), "Chlorophora excelsa", "Milicia excelsa")
    first = enter_synonym(people.ann, old_name, "Milicia ex-celsa")
    second = enter_synonym(people.ann, old_name, iroko)
    people.approve("Iroko", "Ghana", iroko)
    people.sam.send(Server.review.approve_synonym(second))
    expect_refusal(people.sam, first, "Chlorophora excelsa already has an approved replacement.")
    people.sam.send(Server.review.retire_synonym(second, "Disputed"))
    expect_refusal(people.sam, first, "The dictionary spells Milicia ex-celsa as Milicia excelsa.")
  })
}

test "a returned synonym that's reworded with a second spelling stays as it was" {
  play(() => {
    Team { ann, sam } = pine_team()
    (old_name, new_name) = ("Pinus oaxacana", "Pinus apulcensis")
    seen = enter_synonym(ann, old_name, new_name)
    sam.send(Server.review.send_back_synonym(seen, "Which flora?"))
    change = Edit.of(renaming(old_name, new_name), renaming(old_name, hyphened_pine))
    expect ann.send(Server.synonyms.reword(seen.value.id, change)) fails e
      and e.message == "The dictionary spells {hyphened_pine} as {pseudostrobus}."
      and e.field == "new_name"
    card = copy ann.send(Server.synonyms.mine())[0]
    expect card.entry == seen.value.entry and card.status is :returned(_, "Which flora?")
  })
}

test "a name that only its mark made known can become the second spelling once that's removed" {
  play(() => {
    (people, crossed) = (pine_team(), "Dalbergia × nigra")
    expect people.enter("Jacaranda", "Brazil", "Dalbergia x nigra") fails e
      and e.message == "The dictionary spells {crossed} as {rosewood}."
    people.sam.send(Server.marks.remove(rosewood, Seen.of(ask_for_permit), "Lifted"))
    people.approve("Jacaranda", "Brazil", "Dalbergia x nigra")
    marking = Server.marks.add(rosewood, ask_for_permit, is_confirmed: each(false, true))
    expect people.sam.send(marking) fails e
      and e.message == "The dictionary spells {rosewood} as {crossed}."
    expect history(people.ann, rosewood).size == 2
  })
}

test "two spellings that were known before the upgrade are two species, until a synonym joins them" {
  play(files: old_poplar_store, () => {
    people = Team { ann: old_account("ann"), sam: old_account("sam") }
    lines: [(Str, Str)] = [("Poplar", "France"), ("Pioppo", "Italy")]
    expect finding(people.ann, lines) == two_clash
    for name in [plain_poplar, hybrid_poplar, "{plain_poplar}, {hybrid_poplar}"] {
      people.approve("Chopo", "Spain", name)
    }

    third = proposal("Chopo", "Spain", "Populus cana-densis")
    expect people.ann.send(Server.usages.add(third)) fails e
      and e.message.ends_with("as {plain_poplar} or {hybrid_poplar}.")

    _ = rename(people, plain_poplar, hybrid_poplar)
    checked = report(people.ann, lines)
    expect checked.finding == offering([hybrid_poplar])
    expect checked.marks.map(mark => mark.species) == [hybrid_poplar]
  })
}

test "a usage that was sent with two new spellings before the upgrade isn't approved" {
  play(files: old_poplar_store, () => {
    expect old_account("sam").send(Server.review.approve(seen_newest(old_account("bo")))) fails e
      and e.message.ends_with("are two spellings of one name.")
  })
}
