// The usages and synonyms that this person has entered.
import icons { Icon }
import widgets/tabs
import ../../src/showing { ShownStatus, ShownSynonym, ShownUsage }
import ../../src/synonyms
import ../../src/usages
import ./layout { Shell }
import ./submission_cards { SynonymCard, UsageCard }

table Shelf   | title: Str {
  every_usage | "All"
  returned    | "Returned"
  waiting     | "Waiting"
  approved    | "Approved"
}

table Shelf.holds(self, status: ShownStatus) -> Bool {
  :every_usage | _               => true
  :returned    | :returned(_, _) => true
  :waiting     | :waiting        => true
  :approved    | :approved(_)    => true
  _            | _               => false
}

type Card = usage(ShownUsage) | synonym(ShownSynonym)

data Own { key id: Text, status: ShownStatus, card: Card }

// The newest comes first, since an id sorts after earlier ones.
fn merge(own_usages: [ShownUsage], own_synonyms: [ShownSynonym]) -> List<Own> {
  all = own_usages.map(it => Own { id: it.id, status: it.status, card: :usage(it) })
    + own_synonyms.map(it => Own { id: it.id, status: it.status, card: :synonym(it) })
  all.sorted_by(own => own.id[..]).reversed()
}

view MyUsagesScreen(edit shelf: Shelf = :every_usage) at "/usages" in Shell {
  live own_usages = await Server.usages.mine()
  live own_synonyms = await Server.synonyms.mine()
  live mine = merge(@own_usages, @own_synonyms)

  // Those that were returned come first, since only she can move them on.
  live shown = @mine
    .filter(own => @shelf.holds(own.status))
    .sorted_by(own => own.status is not :returned(_, _))

  <title>"My usages"</title>
  <header>
    <hgroup>
      <h1>"My usages"</h1>
      <p>"A usage or a synonym counts in checks once a wood specialist has approved it."</p>
    </hgroup>
    <div class="row">
      <a class="button" href="/usages/synonyms/new"><Icon name={icons.plus}/>"Add a synonym"</a>
      <a class="button primary" href="/usages/new"><Icon name={icons.plus}/>"Add a usage"</a>
    </div>
  </header>
  if @mine.is_empty() {
    <p class="empty">
      "You haven't entered any usages. When you meet a trade name, add it here with its source."
    </p>
  } else {
    <tabs.Tabs
      id="shelves"
      aria-label="Status"
      items={Shelf.all}
      selected={@shelf}
      on.select={@shelf = value}
    >
      view label(choice) {
        "{choice.title} ({@mine.count(own => choice.holds(own.status))})"
      }
    </tabs.Tabs>
    <tabs.Panel id="shelves">
      if @shown.is_empty() { <p class="empty">"None of your usages is {@shelf.name}."</p> }
      <div class="cards">
        for own in @shown {
          match own.card {
            :usage(usage) => <UsageCard usage={usage}/>
            :synonym(synonym) => <SynonymCard synonym={synonym}/>
          }
        }
      </div>
    </tabs.Panel>
  }
}
