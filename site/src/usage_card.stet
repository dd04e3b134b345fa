// One usage, with its source and who has had a hand in it.
import locale
import ../../src/showing { ShownStatus, ShownUsage, Signature }
import ./species_parts { SpeciesList }
import ./usage_buttons { UsageButtons }

pub view UsageCard(usage: ShownUsage, children: view()) {
  live entry = usage.entry

  <article class="card usage" tabindex="-1">
    <header>
      <h3>
        <a href="/names/{@entry.name}">{@entry.name}</a> <span class="muted">
          " in {@entry.region}"
        </span>
      </h3>
      <StatusLabel status={usage.status}/>
    </header>
    <SpeciesList names={@entry.species}/>
    <p class="source">"Source: " <cite>{@entry.source}</cite></p>
    <Trail usage={usage}/>
    children()
    if not usage.actions.is_empty() { <UsageButtons usage={usage}/> }
  </article>
}

view StatusLabel(status: ShownStatus) {
  match status {
    :waiting => <span class="status warning">"Waiting"</span>
    :approved(_) => <span class="status success">"Approved"</span>
    :returned(_, _) => <span class="status danger">"Returned"</span>
    :retired(_, _, _) => <span class="status">"Retired"</span>
  }
}

view Trail(usage: ShownUsage) {
  <div class="trail">
    <p>{signed("Entered", usage.author)}</p>
    match usage.status {
      :waiting => {}
      :approved(by) => <p>{signed("Approved", by)}</p>
      :returned(by, reason) => {
        <p>{signed("Returned", by)}</p>
        <blockquote>{reason}</blockquote>
      }
      :retired(approval, by, reason) => {
        <p>{signed("Approved", approval)}</p>
        <p>{signed("Retired", by)}</p>
        <blockquote>{reason}</blockquote>
      }
    }
  </div>
}

pub fn signed(verb: Str, signature: Signature) -> Text {
  "{verb} by {signature.name} on {locale.moment_date(signature.at)}"
}
