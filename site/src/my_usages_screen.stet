// The usages that this person has entered.
import icons { Icon }
import ../../src/usages
import ./layout { Shell }
import ./usage_card { UsageCard }

view MyUsagesScreen() at "/usages" in Shell {
  live mine = await Server.usages.mine()

  <title>"My usages"</title>
  <header>
    <hgroup>
      <h1>"My usages"</h1>
      <p>"A usage counts in checks once a wood specialist has approved it."</p>
    </hgroup>
    <a class="button primary" href="/usages/new"><Icon name={icons.plus}/>"Add a usage"</a>
  </header>
  if @mine.is_empty() {
    <p class="empty">
      "You haven't entered any usages. When you meet a trade name, add it here with its source."
    </p>
  }
  <div class="cards">
    for usage in @mine { <UsageCard usage={usage}/> }
  </div>
}
