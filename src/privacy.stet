// Proves that nobody's queries depend on someone else's shipments. Nothing calls this code.
import extra/data_table { Query }
import server/backend { User }
import server/private_rows { Private }
import ../share/papers { Mentions }
import ./access
import ./account
import ./checks
import ./dictionary
import ./marks
import ./review
import ./shipment { Shipment }
import ./shipments
import ./species
import ./state { State }
import ./suggestions
import ./synonyms
import ./usages

// A shipment is added or replaced, or removed if `saved` is none.
pub data Secret { owner_id: Text, id: Text, saved: Shipment? }

// Every query that takes the State, apart from the shipments' list. Add a case for each new one.
pub type Question =
  | me
  | check(Mentions)
  | regions
  | names(Query)
  | name_page(Text)
  | marked_species
  | queue
  | queue_count
  | shipment_page(Text)
  | species_list(Query)
  | species_page(Text)
  | suggested_names(Text)
  | suggested_paper_names(Text)
  | suggested_regions(Text)
  | suggested_species(Text)
  | own_usages
  | wording(Text)
  | own_synonyms
  | synonym_wording(Text)

pub fn no_reply_tells(
  edit db: State,
  user: User,
  question: Question,
  secret: Secret,
) -> ProofOnly<Bool> fails nothing {
  claim result

  if secret.owner_id == user.id { return proof_only(true) }
  match question {
    :me => hides(edit db, secret, it => account.me(user, it))
    :check(mentions) => hides(edit db, secret, it => checks.run(user, it, mentions))
    :regions => hides(edit db, secret, it => dictionary.regions(user, it))
    :names(query) => hides(edit db, secret, it => dictionary.list(user, it, query))
    :name_page(name) => hides(edit db, secret, it => dictionary.name_page(user, it, name))
    :marked_species => hides(edit db, secret, it => marks.marked_species(user, it))
    :queue => hides(edit db, secret, it => review.queue(user, it))
    :queue_count => hides(edit db, secret, it => review.count(user, it))
    :shipment_page(id) => hides(edit db, secret, it => shipments.page(user, it, id))
    :species_list(query) => hides(edit db, secret, it => species.list(user, it, query))
    :species_page(name) => hides(edit db, secret, it => species.page(user, it, name))
    :suggested_names(typed) => hides(edit db, secret, it => suggestions.names(user, it, typed))
    :suggested_paper_names(typed) =>
      hides(edit db, secret, it => suggestions.paper_names(user, it, typed))
    :suggested_regions(typed) => hides(edit db, secret, it => suggestions.regions(user, it, typed))
    :suggested_species(typed) => hides(edit db, secret, it => suggestions.species(user, it, typed))
    :own_usages => hides(edit db, secret, it => usages.mine(user, it))
    :wording(id) => hides(edit db, secret, it => usages.wording(user, it, id))
    :own_synonyms => hides(edit db, secret, it => synonyms.mine(user, it))
    :synonym_wording(id) => hides(edit db, secret, it => synonyms.wording(user, it, id))
  }
}

// The list walks the table that the secret is in, so it needs a proof of its own.
pub fn no_list_tells(edit db: State, user: User, secret: Secret) -> ProofOnly<Bool> fails nothing {
  claim result

  if secret.owner_id == user.id { return proof_only(true) }
  own_before = access.own_shipments(db, user)
  before = outcome(() => shipments.list(user, db))
  apply(edit db, secret)
  own_after = access.own_shipments(db, user)
  after = outcome(() => shipments.list(user, db))
  prove every id: Text {
    identical(access.shipment_at(db, user.id, id), access.shipment_at(old db, user.id, id))
  }

  proof same_members_sorted(own_before, own_after, access.is_newer)
  proof_only(identical(before, after))
}

// A refusal could give the secret away too, so it's compared as a reply is.
inline fn hides<T: Owned, E>(
  edit db: State,
  secret: Secret,
  ask: fn(State) -> T fails E,
) -> ProofOnly<Bool> {
  before = outcome(() => ask(db))
  apply(edit db, secret)
  after = outcome(() => ask(db))
  proof_only(identical(before, after))
}

type Outcome<T, E> = replied(T) | refused(E)

fn outcome<T, E>(call: fn() -> T fails E) -> Outcome<T, E> {
  :replied(call() catch refusal { return :refused(refusal) })
}

fn apply(edit db: State, secret: Secret) {
  key = (secret.owner_id, secret.id)
  match secret.saved {
    some(saved) => db.shipments.put(key, Private(secret.owner_id, saved))
    none => db.shipments.remove(key)
  }
}
