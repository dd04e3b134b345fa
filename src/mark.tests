// Each species has a history of its mark.
import calls { Seen }
import json
import extra/data_table { Query }
import server/scenarios { TestClient, kill, start }
import ./main { play }
import ./marks
import ./shipment { blackwood, easily_mistaken, edit_mark, kosso, kosso_team }
import ./species

with scenarios

fn history(reader: TestClient, name: Str) -> List<(Text, MarkChange)> {
  reader.send(Server.species.page(name)).history.map(entry => (entry.by.name, entry.change))
}

test "each adding and edit is an entry, newest first, and a save that changes nothing isn't" {
  play(() => {
    people = kosso_team()
    edit_mark(people.tia, kosso, concern: :threatened)
    edit_mark(people.sam, kosso)
    edit_mark(people.tia, kosso, concern: :lookalike)
    edit_mark(people.sam, kosso, advice: "Take a sample")
    expect history(people.ann, kosso) == [
      ("sam", :saved(Caution { ..easily_mistaken, advice: "Take a sample" })),
      ("tia", :saved(easily_mistaken)),
      ("tia", :saved(Caution { ..easily_mistaken, concern: :threatened })),
      ("sam", :saved(easily_mistaken)),
    ]

    expect history(people.ann, blackwood).is_empty()
  })
}

// The page's own call can't be given a reason that doesn't fit its type.
fn try_to_remove(client: TestClient, reason: Str) -> Int {
  body = json.fill(
    `{"species": ?, "seen": {"concern": "lookalike", "advice": ?}, "reason": ?}`,
    kosso,
    easily_mistaken.advice,
    reason,
  )

  client.post("/_calls/marks/remove", body).status()
}

test "only a specialist with a reason of up to 500 characters removes a mark, and just once" {
  play(() => {
    (people, longest) = (kosso_team(), "é".repeat(500))
    for reason in ["", "  ", "é".repeat(501)] { expect try_to_remove(people.tia, reason) == 400 }
    expect try_to_remove(people.ann, "Told apart by the new key") == 403
    expect history(people.ann, kosso) == [("sam", :saved(easily_mistaken))]

    expect try_to_remove(people.tia, longest) == 200 and try_to_remove(people.sam, "Again") == 200
    expect history(people.ann, kosso)
      == [("tia", :removed(:lookalike, longest)), ("sam", :saved(easily_mistaken))]
  })
}

test "a history outlasts its mark and a restart, though no usage names the species" {
  play(() => {
    (people, name) = (kosso_team(), "Dalbergia nigra")
    listed = Caution { concern: :cites, advice: "Ask for the permit" }
    people.sam.send(Server.marks.add(name, listed))
    people.tia.send(Server.marks.remove(name, Seen.of(listed), "Entered by mistake"))
    kill()
    start([])
    expect people.ann.send(Server.species.list(Query {})).rows.map(row => row.name)
      == [blackwood, kosso]
    expect people.ann.send(Server.species.page(name)).mark is none
    expect history(people.ann, "dalbergia NIGRA")
      == [("tia", :removed(:cites, "Entered by mistake")), ("sam", :saved(listed))]
  })
}

test "a species whose name begins with another's has a history of its own" {
  play(() => {
    (people, shorter) = (kosso_team(), "Pterocarpus erina")
    edit_mark(people.tia, kosso, concern: :threatened)
    people.tia.send(Server.marks.add(shorter, easily_mistaken))
    edit_mark(people.tia, shorter, concern: :cites)
    expect history(people.ann, shorter).size == 2 and history(people.ann, kosso).size == 2
  })
}
