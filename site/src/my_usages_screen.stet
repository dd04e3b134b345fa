// The usages that this person has entered.
import icons { Icon }
import widgets/tabs
import ../../src/showing { ShownStatus }
import ../../src/usages
import ./layout { Shell }
import ./usage_card { UsageCard }

table Shelf   | title: Str {
  every_usage | "All"
  returned    | "Returned"
  waiting     | "Waiting"
  approved    | "Approved"
}

table Shelf.holds(self, status: ShownStatus) -> Bool {
  :every_usage | _               => true
  :returned    | :returned(_, _) => true
  :waiting     | :waiting        => true
  :approved    | :approved(_)    => true
  _            | _               => false
}

view MyUsagesScreen(edit shelf: Shelf = :every_usage) at "/usages" in Shell {
  live mine = await Server.usages.mine()

  // Those that were returned come first, since only she can move them on.
  live shown = @mine
    .filter(usage => @shelf.holds(usage.status))
    .sorted_by(usage => usage.status is not :returned(_, _))

  <title>"My usages"</title>
  <header>
    <hgroup>
      <h1>"My usages"</h1>
      <p>"A usage counts in checks once a wood specialist has approved it."</p>
    </hgroup>
    <a class="button primary" href="/usages/new"><Icon name={icons.plus}/>"Add a usage"</a>
  </header>
  if @mine.is_empty() {
    <p class="empty">
      "You haven't entered any usages. When you meet a trade name, add it here with its source."
    </p>
  } else {
    <tabs.Tabs
      id="shelves"
      aria-label="Status"
      items={Shelf.all}
      selected={@shelf}
      on.select={@shelf = value}
    >
      view label(choice) {
        "{choice.title} ({@mine.count(usage => choice.holds(usage.status))})"
      }
    </tabs.Tabs>
    <tabs.Panel id="shelves">
      if @shown.is_empty() { <p class="empty">"None of your usages is {@shelf.name}."</p> }
      <div class="cards">
        for usage in @shown { <UsageCard usage={usage}/> }
      </div>
    </tabs.Panel>
  }
}
