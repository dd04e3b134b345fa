// Each species has a history of its mark.
import calls { Seen }
import json
import test_tabs { BrowserTab, css }
import extra/data_table { Query }
import server/scenarios { TestClient, kill, move_clock, start, wait }
import ./helpers/accounts { old_account, specialist }
import ./helpers/old_stores { old_ban_store, old_mark_store }
import ./helpers/requests { edit_mark, history }
import ./helpers/samples { ask_for_permit, blackwood, easily_mistaken, kosso }
import ./helpers/screens { is_flagged, offered, type_line }
import ./helpers/teams { kosso_team }
import ./main { play }
import ./mark { Caution }
import ./marks
import ./species

with scenarios

test "each adding and edit is an entry, newest first, and a save that changes nothing isn't" {
  play(() => {
    (people, tia) = (kosso_team(), specialist("tia"))
    edit_mark(tia, kosso, concern: :threatened)
    edit_mark(people.sam, kosso)
    edit_mark(tia, kosso, concern: :lookalike)
    edit_mark(people.sam, kosso, advice: "Take a sample")
    expect history(people.ann, kosso) == [
      ("sam", :saved(Caution { ..easily_mistaken, advice: "Take a sample" })),
      ("tia", :saved(easily_mistaken)),
      ("tia", :saved(Caution { ..easily_mistaken, concern: :threatened })),
      ("sam", :saved(easily_mistaken)),
    ]

    expect history(people.ann, blackwood).is_empty()
  })
}

// The page's own call can't be given a reason that doesn't fit its type.
fn try_to_remove(client: TestClient, reason: Str) -> Int {
  body = json.fill(
    `{"species": ?, "seen": {"concern": "lookalike", "advice": ?}, "reason": ?}`,
    kosso,
    easily_mistaken.advice,
    reason,
  )

  client.post("/_calls/marks/remove", body).status()
}

test "only a specialist with a reason of up to 500 characters removes a mark, and just once" {
  play(() => {
    (people, tia, longest) = (kosso_team(), specialist("tia"), "é".repeat(500))
    for reason in ["", "  ", "é".repeat(501)] { expect try_to_remove(tia, reason) == 400 }
    expect try_to_remove(people.ann, "Told apart by the new key") == 403
    expect history(people.ann, kosso) == [("sam", :saved(easily_mistaken))]

    expect try_to_remove(tia, longest) == 200 and try_to_remove(people.sam, "Again") == 200
    expect history(people.ann, kosso)
      == [("tia", :removed(:lookalike, longest)), ("sam", :saved(easily_mistaken))]
  })
}

test "a history outlasts its mark and a restart, though no usage names the species" {
  play(() => {
    (people, tia, name) = (kosso_team(), specialist("tia"), "Dalbergia nigra")
    people.sam.send(Server.marks.add(name, ask_for_permit, is_confirmed: true))
    tia.send(Server.marks.remove(name, Seen.of(ask_for_permit), "Entered by mistake"))
    kill()
    start([])
    expect people.ann.send(Server.species.list(Query {})).rows.map(row => row.name)
      == [blackwood, kosso]
    expect people.ann.send(Server.species.page(name)).mark is none
    expect history(people.ann, "dalbergia NIGRA")
      == [("tia", :removed(:cites, "Entered by mistake")), ("sam", :saved(ask_for_permit))]
  })
}

test "a species whose name begins with another's has a history of its own" {
  play(() => {
    (people, tia, shorter) = (kosso_team(), specialist("tia"), "Pterocarpus erina")
    edit_mark(tia, kosso, concern: :threatened)
    tia.send(Server.marks.add(shorter, easily_mistaken, is_confirmed: true))
    edit_mark(tia, shorter, concern: :cites)
    expect history(people.ann, shorter).size == 2 and history(people.ann, kosso).size == 2
  })
}

// Each entry's heading, words and date.
fn shown_history(tab: BrowserTab) -> List<Text> {
  tab.visit("/species/Pterocarpus%20erinaceus")
  tab.texts(css(".history :is(h3, p, .muted)")).map(text => text.replace("\u{202f}", " "))
}

fn remove_by_form(tab: BrowserTab, reason: Str) {
  tab.click("Remove the mark")
  tab.type("Reason", reason)
  tab.click("Remove it")
}

test "an auditor whose shipment is flagged can read who lifted its mark, and why" with test_tabs {
  set_time_limit(2m)
  play(() => {
    (people, tia) = (kosso_team(), specialist("tia"))
    move_clock(1h)
    office = tia.open_tab("/species/Pterocarpus%20erinaceus")
    remove_by_form(office, "x".repeat(501))
    expect office.is_visible("Give a reason, in up to 500 characters.")
    office.type("Reason", "Told apart by the new key")
    office.click("Remove it")
    expect office.count(css(".mark, dialog[open]")) == 0

    tab = people.ann.open_tab("/")
    type_line(tab, 1, "Kosso", "Ghana")
    expect offered(tab) == [kosso] and tab.count(css(".mark, .mark-icon")) == 0
    expect is_flagged(tab)
    expect shown_history(tab) == [
      "Removed by tia: Easily mistaken",
      "Reason: Told apart by the new key",
      "Mar 1, 2027, 10:00 AM",
      "Marked by sam: Easily mistaken",
      "Check the end grain",
      "Mar 1, 2027, 9:00 AM",
    ]

    people.sam.send(Server.marks.add(kosso, Caution { concern: :restricted, advice: "Hold it" }))
    expect is_flagged(tab)
    expect shown_history(tab).size == 9
    expect tab.texts(css(".history h3"))[0] == "Marked by sam: Logging or export ban"
  })
}

test "a concern that's changed and changed back leaves two edits" with test_tabs {
  play(() => {
    (people, tia) = (kosso_team(), specialist("tia"))
    edit_mark(tia, kosso, concern: :threatened)
    edit_mark(tia, kosso, concern: :lookalike)
    tab = people.ann.open_tab("/species/Pterocarpus%20erinaceus")
    expect tab.texts(css(".history h3")) == [
      "Edited by tia: Easily mistaken",
      "Edited by tia: Threatened",
      "Marked by sam: Easily mistaken",
    ]

    tab.click(blackwood)
    expect tab.is_visible("No mark is on record for this species.")
  })
}

test "a removal's reason isn't offered again for the next one" with test_tabs {
  play(() => {
    (people, tia) = (kosso_team(), specialist("tia"))
    tab = tia.open_tab("/species/Pterocarpus%20erinaceus")
    remove_by_form(tab, "Entered by mistake")
    people.sam.send(Server.marks.add(kosso, easily_mistaken))
    wait(20s)
    if each(false, true) { tab.reload() }
    tab.click("Remove the mark")
    expect tab.value("Reason") == "" and tab.screen().split_text("Entered by mistake").size == 2
  })
}

test "a mark that becomes a ban while she types her reason isn't removed unread" with test_tabs {
  play(() => {
    (people, tia) = (kosso_team(), specialist("tia"))
    tab = tia.open_tab("/species/Pterocarpus%20erinaceus")
    tab.click("Remove the mark")
    tab.type("Reason", "Told apart by the new key")
    edit_mark(people.sam, kosso, concern: :restricted)
    wait(each(0s, 20s))
    tab.click("Remove it")
    expect history(people.ann, kosso).map(it => it.0) == ["sam", "sam"]
    expect tab.value("Reason") == "Told apart by the new key"
  })
}

test "an old mark starts its history, with its specialist, words and date" with test_tabs {
  play(files: old_mark_store, () => {
    expect shown_history(old_account("ann").open_tab("/"))
      == ["Marked by sam: Easily mistaken", "Check the end grain", "Jan 8, 2027, 12:33 PM"]
  })
}

test "an old mark's entry stays under its removal" with test_tabs {
  play(files: old_ban_store, () => {
    tab = old_account("tia").open_tab("/")
    first: List<Text> = [
      "Marked by tia: Logging or export ban",
      "Check the end grain",
      "Jan 8, 2027, 12:33 PM",
    ]
    expect shown_history(tab) == first
    remove_by_form(tab, "Lifted")
    expect shown_history(tab)
      == ["Removed by tia: Logging or export ban", "Reason: Lifted", "Mar 1, 2027, 9:00 AM"] + first
  })
}
