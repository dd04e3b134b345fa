// These tests break each rule in `State.rules` on purpose. The mutations never do, so nothing else
// would notice if a rule were weakened or removed.
import ./attribution { Stamp }
import ./helpers/requests { offering }
import ./mark { Caution, Concern }
import ./shipment { Conclusion, Details, Record }
import ./submission { Objection, Status }
import ./synonym { Renaming }
import ./usage { Entry }

fn stamp(user_id: Str) -> Stamp { Stamp { user_id, at: Moment.epoch() } }

fn objection(user_id: Str) -> Objection { Objection { stamp: stamp(user_id), reason: "Unsourced" } }

fn teak(author_id: Str, status: Status = :waiting, region: Str = "Myanmar") -> Usage {
  entry = Entry { name: "Teak", region, species: ["Tectona grandis"], source: "A permit" }
  Usage { entry, author: stamp(author_id), status }
}

// Sam and Sue are specialists, and everyone else but the admin is an auditor.
table role_of(user_id: Str) -> Role {
  "sam" or "sue" => :specialist
  "admin"        => :admin
  else           => :auditor
}

fn is_allowed(user_id: Str, before: State, make_edit: fn(edit State)) -> Bool {
  var after = copy before
  var tx = saved_state.fake_tx(user_id, Moment.epoch(), role_of(user_id).rank())
  make_edit(edit after)
  saved_state.run_rules(before, after, edit tx)
  tx.broken_rule is none
}

// A usage is none before it's added, and after it's removed.
fn may_change(user_id: Str, from: Usage?, to: Usage?) -> Bool {
  var before = State {}
  if from is some(usage) { before.usages.put("1", usage) }
  is_allowed(user_id, before, after => {
    if to is some(usage) { after.usages.put("1", usage) } else { after.usages.remove("1") }
  })
}

test "only an admin can set someone else's name" {
  expect is_allowed(each("ann", "admin"), State {}, after => after.names.put("ann", "Ann"))
  expect not is_allowed(each("bo", "sam"), State {}, after => after.names.put("ann", "Ann"))
}

test "a new usage waits, in the name of whoever entered it" {
  expect may_change("ann", none, teak("ann"))
  expect not may_change(each("bo", "sam"), none, teak("ann"))
  expect not may_change("ann", none, teak("ann", :approved(stamp("sam"))))
}

fn blank_usage(field: Str) -> Usage {
  var usage = teak("ann")
  if field == "name" { usage.entry.name = "™" } else { usage.entry.region = "™" }
  usage
}

test "a usage can't be given a blank name or region, or be reworded around one" {
  blank = blank_usage(each("name", "region"))
  expect not may_change("ann", none, blank) and not may_change("ann", teak("ann"), blank)
  with_new_source = Usage { ..blank, entry: Entry { ..blank.entry, source: "A label" } }
  expect not may_change("ann", blank, with_new_source)
  expect not may_change("ann", none, teak("ann", region: "\u{e31}"))
}

test "an old usage with a blank name or region can still be mended, withdrawn or decided on" {
  blank = blank_usage(each("name", "region"))
  approved = Usage { ..blank, status: :approved(stamp("sam")) }
  retired = Usage { ..blank, status: :retired(stamp("sam"), objection("sam")) }
  expect may_change("ann", blank, teak("ann")) and may_change("ann", blank, none)
  expect may_change("sam", blank, approved) and may_change("sam", approved, retired)
}

test "only a specialist approves a usage, in her own name, and never one that she entered" {
  expect may_change("sam", teak("sue"), teak("sue", :approved(stamp("sam"))))
  expect not may_change("sam", teak("sam"), teak("sam", :approved(stamp(each("sam", "sue")))))
  expect not may_change("sam", teak("sam"), teak("ann", :approved(stamp("sam"))))

  other = each("bo", "admin", "")
  expect not may_change(other, teak("ann"), teak("ann", :approved(stamp(other))))
}

test "a specialist can't reword a usage, before she approves it or as she does" {
  status: Status = each(:waiting, :approved(stamp("sam")))
  expect not may_change("sam", teak("ann"), teak("ann", status, region: "Laos"))
}

test "only a specialist returns or retires a usage, and retiring keeps its approval" {
  approved = teak("ann", :approved(stamp("sue")))
  user_id = each("sam", "ann", "admin")
  returned = teak("ann", :returned(objection(user_id)))
  retired = teak("ann", :retired(stamp("sue"), objection(user_id)))
  expect may_change(user_id, teak("ann"), returned) == (user_id == "sam")
  expect may_change(user_id, approved, retired) == (user_id == "sam")
  expect not may_change("sam", approved, teak("ann", :retired(stamp("sam"), objection("sam"))))
}

test "only its author rewords or removes a usage, and only before it's approved" {
  reworded_or_removed: Usage? = each(teak("ann", region: "Laos"), none)
  open = teak("ann", each(:waiting, :returned(objection("sam"))))
  closed = teak("ann", each(:approved(stamp("sam")), :retired(stamp("sam"), objection("sam"))))
  expect may_change("ann", open, reworded_or_removed)
  expect not may_change(each("bo", "sam", "admin"), open, reworded_or_removed)
  expect not may_change(each("ann", "sam"), closed, reworded_or_removed)
}

fn renamed(
  author_id: Str,
  status: Status = :waiting,
  new_name: Str = "Khaya anthotheca",
) -> Synonym {
  entry = Renaming { old_name: "Khaya nyasica", new_name, source: "A flora" }
  Synonym { entry, author: stamp(author_id), status }
}

fn may_change_synonym(user_id: Str, from: Synonym?, to: Synonym?) -> Bool {
  var before = State {}
  if from is some(synonym) { before.synonyms.put("1", synonym) }
  is_allowed(user_id, before, after => {
    if to is some(synonym) { after.synonyms.put("1", synonym) } else { after.synonyms.remove("1") }
  })
}

test "only another specialist approves a synonym, and only its author changes it until then" {
  (user_id, other_name) = (each("ann", "sam", "sue", "admin"), "Khaya ivorensis")
  (waiting, approved) = (renamed("sue"), renamed("sue", :approved(stamp(user_id))))
  expect may_change_synonym(user_id, none, waiting) == (user_id == "sue")
  expect may_change_synonym(user_id, waiting, approved) == (user_id == "sam")
  expect not may_change_synonym(user_id, none, approved)
  expect not may_change_synonym(
    user_id,
    waiting,
    renamed("sue", approved.status, new_name: other_name),
  )

  reworded_or_removed: Synonym? = each(renamed("sue", new_name: other_name), none)
  expect may_change_synonym(user_id, waiting, reworded_or_removed) == (user_id == "sue")
  expect not may_change_synonym(
    user_id,
    renamed("sue", :approved(stamp("sam"))),
    reworded_or_removed,
  )
}

test "no name is given a second replacement, or led round in a loop" {
  var before = State {}
  before.synonyms.put("1", renamed("ann", :approved(stamp("sam"))))
  (old_name, new_name, is_sound) = each(
    ("Khaya nyasica", "Khaya ivorensis", false),
    ("Khaya anthotheca", "Khaya nyasica", false),
    ("Khaya anthotheca", "Khaya ivorensis", true),
  )
  waiting = Synonym { ..renamed("ann"), entry: Renaming { old_name, new_name, source: "A flora" } }
  before.synonyms.put("2", waiting)
  approved = Synonym { ..waiting, status: :approved(stamp("sam")) }
  expect is_allowed("sam", before, after => after.synonyms.put("2", approved)) == is_sound
}

fn reinstatement(user_id: Str, retired_by: Str = "sam") -> Reinstatement {
  Reinstatement { retirement: objection(retired_by), stamp: stamp(user_id), reason: "Wrong card" }
}

const first_approval = Status.approved(stamp("sam"))

// Sue entered usage 1 and synonym 2. Sam has reinstated each of them, and retired it again.
fn retired_twice() -> State {
  var state = State {}
  retired = Status.retired(stamp("sam"), objection("sam"))
  state.usages.put("1", teak("sue", retired))
  state.synonyms.put("2", renamed("sue", retired))
  for id in ["1", "2"] { state.reinstatements.put((id, 0), reinstatement("sam")) }
  state
}

// Gives the usage or the synonym this status, and adds these records.
fn may_reinstate(user_id: Str, id: Str, status: Status, records: [Reinstatement]) -> Bool {
  is_allowed(user_id, retired_twice(), after => {
    if id == "1" {
      after.usages.put(id, teak("sue", status))
    } else {
      after.synonyms.put(id, renamed("sue", status))
    }

    for at, record in records { after.reinstatements.put((id, 1 + at), record) }
  })
}

test "only a specialist reinstates, and never what she entered" {
  user_id = each("sam", "sue", "ann", "admin")
  expect may_reinstate(user_id, each("1", "2"), first_approval, [reinstatement(user_id)])
    == (user_id == "sam")
}

test "a reinstatement keeps the first approval, the words and the author" {
  record = reinstatement("sam")
  status: Status = each(:approved(stamp("tia")), :waiting, :retired(stamp("sam"), objection("sue")))
  expect not may_reinstate("sam", each("1", "2"), status, [record])
  expect not is_allowed("sam", retired_twice(), after => {
    changed = each(teak("sue", first_approval, region: "Laos"), teak("ann", first_approval))
    after.usages.put("1", changed)
    after.reinstatements.put(("1", 1), record)
  })
}

test "a reinstatement is recorded once, in its maker's name, with the retirement that it undid" {
  records: List<Reinstatement> = each(
    [],
    [reinstatement("sue")],
    [reinstatement("sam", retired_by: "sue")],
    [reinstatement("sam"), reinstatement("sam")],
  )
  expect not may_reinstate("sam", each("1", "2"), first_approval, records)
}

test "no reinstatement is made up, changed or removed" {
  key: (Text, Int) = each(("1", 0), ("1", 1), ("2", 1), ("3", 0))
  record = Reinstatement { ..reinstatement("sam"), reason: "Made up" }
  expect not is_allowed("sam", retired_twice(), after => after.reinstatements.put(key, record))
  expect not is_allowed("sam", retired_twice(), after => after.reinstatements.remove(("1", 0)))
}

test "a retired synonym isn't reinstated beside another replacement of its old name" {
  var before = retired_twice()
  before.synonyms.put("3", renamed("ann", first_approval, new_name: "Khaya ivorensis"))
  expect not is_allowed("sam", before, after => {
    after.synonyms.put("2", renamed("sue", first_approval))
    after.reinstatements.put(("2", 1), reinstatement("sam"))
  })
}

fn mark_by(user_id: Str) -> Mark {
  Mark { caution: Caution { concern: :cites, advice: "Ask" }, stamp: stamp(user_id) }
}

fn removal_by(user_id: Str, concern: Concern = :cites) -> MarkEntry {
  MarkEntry { change: :removed(concern, "Lifted"), stamp: stamp(user_id) }
}

const nigra = "Dalbergia nigra"

// Sam's mark has been replaced by Sue's.
fn marked_twice() -> State {
  var state = State {}
  state.past_marks.put((nigra, 0), mark_by("sam").entry())
  state.marks.put(nigra, mark_by("sue"))
  state
}

// Replaces Sue's mark, or removes it, and adds these entries to the past.
fn may_change_mark(user_id: Str, to: Mark?, entries: [MarkEntry]) -> Bool {
  is_allowed(user_id, marked_twice(), after => {
    if to is some(mark) { after.marks.put(nigra, mark) } else { after.marks.remove(nigra) }
    for at, entry in entries { after.past_marks.put((nigra, 1 + at), entry) }
  })
}

test "only a specialist marks a species, or removes its mark" {
  user_id = each("sam", "ann", "admin")
  expect is_allowed(
    user_id,
    marked_twice(),
    after => after.marks.put("Toona ciliata", mark_by(user_id)),
  ) == (user_id == "sam")
  expect may_change_mark(user_id, none, [mark_by("sue").entry(), removal_by(user_id)])
    == (user_id == "sam")
}

test "an edit leaves the old mark in the history, and nothing else" {
  (was, now) = (mark_by("sue").entry(), mark_by("sam"))
  expect may_change_mark("sam", now, [was])
  expect not may_change_mark("sam", now, []) and not may_change_mark("sam", now, [now.entry()])
  expect not may_change_mark("sam", now, [was, removal_by("sam")])
}

test "a removal leaves the old mark in the history, and then who removed which concern" {
  (was, removal) = (mark_by("sue").entry(), removal_by("sam"))
  expect not may_change_mark("sam", none, [])
    and not may_change_mark("sam", none, [each(was, removal)])
  wrong = each(removal_by("sue"), removal_by("sam", :other), mark_by("sam").entry())
  expect not may_change_mark("sam", none, [was, wrong])
  expect not may_change_mark("sam", none, [was, removal, removal])
}

test "no entry is made up, changed or removed" {
  key: (Text, Int) = each((nigra, 0), (nigra, 1), ("Toona ciliata", 0))
  expect not is_allowed(
    "sam",
    marked_twice(),
    after => after.past_marks.put(key, removal_by("sam")),
  )
  expect not is_allowed("sam", marked_twice(), after => after.past_marks.remove((nigra, 0)))
}

test "a specialist can't put another's name under a mark" {
  mark = Mark { caution: Caution { concern: :cites, advice: "Ask" }, stamp: stamp("sue") }
  expect not is_allowed("sam", State {}, after => after.marks.put("Toona ciliata", mark))
}

const poplars: List<Text> = ["Populus canadensis", "Populus × canadensis", "Populus cana-densis"]

// The ways in which a name becomes known.
type Way = usage | old_name | new_name | mark

fn covering(species: List<Text>, status: Status) -> Usage {
  Usage { ..teak("ann", status), entry: Entry { ..teak("ann").entry, species } }
}

fn replacing(old_name: Str, new_name: Str, status: Status) -> Synonym {
  Synonym { ..renamed("ann", status), entry: Renaming { old_name, new_name, source: "A flora" } }
}

// A mark can't wait, so it's only made if `status` is an approval.
fn Way.put(self, edit state: State, id: Str, name: Str, status: Status) {
  match self {
    :usage => state.usages.put(id, covering([name], status))
    :old_name => state.synonyms.put(id, replacing(name, "Populus {id}", status))
    :new_name => state.synonyms.put(id, replacing("Populus {id}", name, status))
    :mark => if status is :approved(_) { state.marks.put(name, mark_by("sam")) }
  }
}

test "a second spelling doesn't become known, in any way, while the first is" {
  (first, second) = (each(Way.all), each(Way.all))
  (name, other_name) = (each(poplars), each(poplars))
  first_status: Status = each(first_approval, :waiting)
  var before = State {}
  first.put(edit before, "alba", name, first_status)
  second.put(edit before, "nigra", other_name, :waiting)
  is_fork = first is :old_name and second is :old_name
  expect is_allowed(
    "sam",
    before,
    after => second.put(edit after, "nigra", other_name, first_approval),
  ) == (first_status is :waiting or (name == other_name and not is_fork))
}

test "no one change brings in two spellings of a new name" {
  var before = State {}
  before.usages.put("1", covering(poplars[..2], :waiting))
  expect not is_allowed("sam", before, after => {
    after.usages.put("1", covering(poplars[..2], first_approval))
  })

  expect not is_allowed("sam", before, after => {
    for name in poplars { after.marks.put(name, mark_by("sam")) }
  })
}

test "a synonym of two spellings is approved unless just a third is known" {
  (known, old_name, new_name) = (each(poplars + [nigra]), poplars[0], poplars[1])
  var before = State {}
  before.marks.put(known, mark_by("sam"))
  before.synonyms.put("1", replacing(old_name, new_name, :waiting))
  expect is_allowed("sam", before, after => {
    after.synonyms.put("1", replacing(old_name, new_name, first_approval))
  }) == (known != poplars[2])
}

fn shipment_of(owner_id: Str) -> Private<Shipment> {
  conclusion = Conclusion { finding: offering([]), marked: [] }

  details = Details { reference: "Lot 7", note: "" }
  Private(owner_id, Shipment {
    details,
    mentions: [],
    latest: Record { at: Moment.epoch(), conclusion },
  })
}

test "only its owner adds or removes a shipment, and she can't give it away" {
  var before = State {}
  before.shipments.put(("ann", "1"), shipment_of("ann"))
  user_id = each("ann", "sam", "admin")
  is_owner = user_id == "ann"
  expect is_allowed(user_id, before, it => it.shipments.put(("ann", "2"), shipment_of("ann")))
    == is_owner
  expect is_allowed(user_id, before, it => it.shipments.remove(("ann", "1"))) == is_owner
  expect not is_allowed(user_id, before, it => it.shipments.put(("ann", "1"), shipment_of("sam")))
}
