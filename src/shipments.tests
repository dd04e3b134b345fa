import server/scenarios { TestClient, kill, start }
import ./account { joined }
import ./checks { team }
import ./main { play }
import ./people { invited }

with scenarios

const lot_7 = Details { reference: "Lot 7", note: "" }

const two_names: Mentions = [
  Mention { paper: :invoice, name: "Mahogany", region: "Ghana" },
  Mention { paper: :permit, name: "Dubini", region: "Ghana" },
]

fn save_lot_7(auditor: TestClient) -> Text { auditor.send(Server.shipments.add(two_names, lot_7)) }

test "nobody else can see, change or delete a shipment, whatever her role" {
  play(() => {
    (ann, (bo, _)) = (joined("ann"), invited("bo", each(:auditor, :specialist, :admin)))
    id = save_lot_7(ann)
    today = Seen.of(ann.send(Server.shipments.page(id)).today)
    expect bo.send(Server.shipments.list()).is_empty()
    expect bo.send(Server.shipments.page(id)) fails e and e.kind is :not_found
    expect bo.send(Server.shipments.describe(id, Edit.of(lot_7, lot_7))) fails e
      and e.kind is :not_found
    expect bo.send(Server.shipments.record_today(id, today)) fails e and e.kind is :not_found
    expect bo.send(Server.shipments.delete(id, Seen.of(lot_7))) fails e and e.kind is :not_found
    expect ann.send(Server.shipments.list()).size == 1
  })
}

test "a result is recorded only as it was seen, and only once, and lasts through a restart" {
  play(() => {
    people = team()
    (ann, id) = (people.ann, save_lot_7(people.ann))
    people.approve("Dubini", "Ghana", "Khaya ivorensis")
    behind = Seen.of(ann.send(Server.shipments.page(id)).today)
    people.approve("Dubini", "Ghana", "Khaya anthotheca")
    expect ann.send(Server.shipments.record_today(id, behind)) fails e
      and e.code == "changed_elsewhere"

    fresh = Seen.of(ann.send(Server.shipments.page(id)).today)
    for _ in 0..2 { ann.send(Server.shipments.record_today(id, fresh)) }
    kill()
    start([])
    saved = ann.send(Server.shipments.page(id))
    expect saved.latest.conclusion.finding.offered == ["Khaya anthotheca", "Khaya ivorensis"]
    expect saved.earlier.map(record => record.conclusion.finding.offered.size) == [3]
  })
}

test "a shipment needs a name from its papers" {
  play(() => {
    expect joined("ann").send(Server.shipments.add([], lot_7)) fails e and e.kind is :invalid
  })
}
