// These tests break each rule in `State.rules` on purpose. The mutations never do, so nothing else
// would notice if a rule were weakened or removed.
import ./usage { Entry, Stamp, Status }

fn stamp(user_id: Str) -> Stamp { Stamp { user_id, at: Moment.epoch() } }

fn teak(author_id: Str, status: Status = :waiting, region: Str = "Myanmar") -> Usage {
  entry = Entry { name: "Teak", region, species: ["Tectona grandis"], source: "A permit" }
  Usage { entry, author: stamp(author_id), status }
}

// Sam and Sue are specialists, and everyone else but the admin is an auditor.
table role_of(user_id: Str) -> Role {
  "sam" or "sue" => :specialist
  "admin"        => :admin
  else           => :auditor
}

fn is_allowed(user_id: Str, before: State, make_edit: fn(edit State)) -> Bool {
  var after = copy before
  var tx = saved_state.fake_tx(user_id, Moment.epoch(), role_of(user_id).rank())
  make_edit(edit after)
  saved_state.run_rules(before, after, edit tx)
  tx.broken_rule is none
}

// A usage is none before it's added, and after it's removed.
fn may_change(user_id: Str, from: Usage?, to: Usage?) -> Bool {
  var before = State {}
  if from is some(usage) { before.usages.put("1", usage) }
  is_allowed(user_id, before, after => {
    if to is some(usage) { after.usages.put("1", usage) } else { after.usages.remove("1") }
  })
}

test "only an admin can set someone else's name" {
  expect is_allowed(each("ann", "admin"), State {}, after => after.names.put("ann", "Ann"))
  expect not is_allowed(each("bo", "sam"), State {}, after => after.names.put("ann", "Ann"))
}

test "a new usage waits, in the name of whoever entered it" {
  expect may_change("ann", none, teak("ann"))
  expect not may_change(each("bo", "sam"), none, teak("ann"))
  expect not may_change("ann", none, teak("ann", :approved(stamp("sam"))))
}
