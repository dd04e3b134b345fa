import calls { ExportCall }
import server/access_test { Customer }
import server/scenarios { TestClient, anonymous }
import server/two_worlds
import ../share/papers { Mention }
import ./checks
import ./helpers/accounts { invited, joined, signed_in, specialist }
import ./helpers/requests { enter_synonym, enter_teak, seen_newest }
import ./helpers/samples { ask_for_permit }
import ./helpers/teams { Team }
import ./main { play }
import ./marks
import ./people
import ./review
import ./shipment { Details }
import ./shipments
import ./species
import ./synonyms
import ./usages

// This fails if a user can see or change what's another's, or use what's only for admins. It finds
// each export by itself, so only those that are meant to be shared are listed.
test "each route keeps users apart" with scenarios {
  set_time_limit(5m)
  access_test.run(play, set_up_users, [
    :shared("/_calls/account/join"),
    :shared("/_calls/reset/*"),
    :shared("/_calls/checks/* /_calls/dictionary/* /_calls/species/* /_calls/suggestions/*"),
    :shared("/_calls/marks/* /_calls/review/*"),
  ])
}

// The test above lets a `:shared` route send anything. This one plays a scene twice, changing only
// a secret, and fails if any route then sends an outsider something different.
test "only an admin can tell what someone's email address is" with scenarios {
  set_time_limit(5m)
  two_worlds.run(play, worlds => {
    (admin, (bo, _)) = (signed_in("admin"), invited("bo"))
    _ = worlds.secretly_either(
      owner: admin,
      outsiders: [copy bo, anonymous()],
      () => admin.post_call(Server.people.invite("Ann", "ann@example.com", :auditor)),
      () => admin.post_call(Server.people.invite("Ann", "amy@example.com", :auditor)),
    )
    use_dictionary(bo)
  })
}

fn shipment_of(words: Str) -> ExportCall<Text> {
  mention = Mention { paper: :invoice, name: words, region: words }
  Server.shipments.add([mention], Details { reference: words, note: words })
}

test "not even a specialist or an admin can tell what's in someone's shipment" with scenarios {
  set_time_limit(5m)
  two_worlds.run(play, worlds => {
    (ann, sam, admin) = (joined("ann"), specialist("sam"), signed_in("admin"))
    _ = worlds.secretly_either(
      owner: ann,
      outsiders: [copy sam, copy admin],
      () => ann.post_call(shipment_of("teak")),
      () => ann.post_call(shipment_of("sipo")),
    )
    use_dictionary(sam)
    use_dictionary(admin)
  })
}

// These are the calls that two_worlds can't make up for itself.
fn use_dictionary(outsider: TestClient) {
  _ = enter_teak(outsider)
  _ = enter_synonym(outsider, "Tectona theka", "Tectona grandis")
  _ = outsider.post_call(Server.marks.add("Tectona grandis", ask_for_permit, is_confirmed: true))
  _ = outsider.post_call(Server.species.page("Tectona grandis"))
  _ = outsider.post_call(Server.checks.run([
    Mention { paper: :invoice, name: "teak", region: "teak" },
  ]))
}

// What an auditor may use comes after `except`, so that a route that's added later is refused too.
const only_for_specialists = """
  /_calls/review/* /_calls/marks/* except /_calls/review/queue /_calls/review/count
  /_calls/marks/marked_species /_calls/marks/may_mark
  """

const not_for_visitors = """
  /_calls/* except /_calls/account/join /_calls/account/sign_in /_calls/reset/* /_calls/sign_out
  """

// Leaves usages and synonyms in each status, a mark and a shipment.
fn do_some_work(team: Team, name: Str) {
  species_name = "Khaya {name}"
  team.approve("{name} wood", "Ghana", species_name)
  team.approve("old {name} wood", "Ghana", species_name)
  team.sam.send(Server.review.retire(seen_newest(team.ann), "Misread"))
  team.sam.send(Server.review.reinstate(seen_newest(team.ann), "Wrong card"))
  team.sam.send(Server.review.retire(seen_newest(team.ann), "Outdated"))
  team.enter("odd {name} wood", "Ghana", species_name)
  team.sam.send(Server.review.send_back(seen_newest(team.ann), "Unsourced"))
  team.enter("wrong {name} wood", "Ghana", species_name)
  team.ann.send(Server.usages.withdraw(seen_newest(team.ann)))
  team.enter("new {name} wood", "Ghana", species_name)
  team.ann.send(Server.synonyms.withdraw(enter_synonym(team.ann, "Wrong {name}", species_name)))
  old_name = enter_synonym(team.ann, "Old {name}", species_name)
  team.sam.send(Server.review.approve_synonym(old_name))
  team.sam.send(Server.review.retire_synonym(old_name, "Misread"))
  team.sam.send(Server.review.reinstate_synonym(old_name, "Wrong card"))
  team.sam.send(Server.review.retire_synonym(old_name, "Outdated"))
  odd_name = enter_synonym(team.ann, "Odd {name}", "Even {name}", source: "{name} hearsay")
  team.sam.send(Server.review.send_back_synonym(odd_name, "Unsourced"))
  _ = enter_synonym(team.ann, "New {name}", species_name, source: "{name} flora")
  _ = enter_synonym(team.sam, "Rare {name}", "Common {name}", source: "{name} herbarium")
  team.sam.send(Server.marks.add(species_name, ask_for_permit))
  _ = team.ann.send(Server.species.page(species_name))
  _ = team.ann.send(shipment_of("{name} cargo"))
  _ = team.sam.send(shipment_of("{name} sample"))
}

// This is called for each of two users, on one server. If the test can't make an export work, it
// prints a line to add here, and a release waits for that.
fn set_up_users(name: Str) -> Customer {
  (user, signed_out, admin) = (joined(name), joined("old-{name}"), signed_in("admin"))
  expect signed_out.post("/_calls/sign_out", "").status() == 204
  (leaver, leaver_id) = invited("left-{name}", :admin)
  expert = specialist("expert-{name}")
  do_some_work(Team { ann: user, sam: expert }, name)
  Customer {
    people: [expert, copy user],
    staff: [copy admin],
    staff_only: ["/_calls/people/*"],
    refused: [
      (signed_out, "/_calls/account/me"),
      (anonymous(), not_for_visitors),
      (user, only_for_specialists),
    ],
    leavers: [(leaver, admin.new_call(Server.people.set_disabled(leaver_id, true)))],
  }
}
