// What the shipments' routes have to answer and save. shipments.stet is proved against these, and
// none of them ever runs.
import ../share/papers { Mention }
import ./checks_spec { names_marked }
import ./conclusions { conclude, has_changed }
import ./shipment { Shipment }
import ./shipments { Listed }
import ./state { State }

pub spec fn is_listing_of(listed: Listed, db: State, id: Text, saved: Shipment) -> Bool {
  listed.id == id
    and listed.reference == saved.details.reference
    and listed.mentions == saved.mentions
    and listed.recorded_at == saved.latest.at
    and listed.has_changed == has_changed(db, saved.latest, listed.today)
    and listed.names_marked_species == any_names_marked(db, saved.mentions)
    and if conclude(db, saved.mentions) returns today { listed.today == today }
}

pub spec fn any_names_marked(db: State, mentions: [Mention]) -> Bool {
  opaque

  any mention in mentions {
    any species: Text { names_marked(db, mention, species) }
  }
}

// `State.rules` protects other people's shipments, but not the rest of her own.
pub spec fn changes_only(before: State, after: State, owner_id: Text, id: Text) -> Bool {
  after.shipments.differs_only_at(before.shipments, (owner_id, id))
}
