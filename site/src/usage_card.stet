// One usage or synonym, with its source and who has had a hand in it.
import locale
import ../../src/showing { ShownStatus, ShownSynonym, ShownUsage, Signature }
import ./species_parts { SpeciesLink, SpeciesList }
import ./usage_buttons { SynonymButtons, UsageButtons }

pub view UsageCard(usage: ShownUsage, children: view()) {
  live entry = usage.entry

  <article class="card usage" tabindex="-1">
    <header>
      <h3>
        <a href="/names/{@entry.name}">{@entry.name}</a> <span class="muted">
          " in {@entry.region}"
        </span>
      </h3>
      <StatusLabel status={usage.status}/>
    </header>
    <SpeciesList names={@entry.species}/>
    <p class="source">"Source: " <cite>{@entry.source}</cite></p>
    <Trail author={usage.author} status={usage.status}/>
    children()
    if not usage.actions.is_empty() { <UsageButtons usage={usage}/> }
  </article>
}

pub view SynonymCard(synonym: ShownSynonym, children: view()) {
  live entry = synonym.entry

  <article class="card usage" tabindex="-1">
    <header>
      <h3><SpeciesLink name={@entry.old_name}/>" → "<SpeciesLink name={@entry.new_name}/></h3>
      <StatusLabel status={synonym.status}/>
    </header>
    <p>"A synonym, in which the second name replaces the first."</p>
    <p class="source">"Source: " <cite>{@entry.source}</cite></p>
    <Trail author={synonym.author} status={synonym.status}/>
    children()
    if not synonym.actions.is_empty() { <SynonymButtons synonym={synonym}/> }
  </article>
}

view StatusLabel(status: ShownStatus) {
  match status {
    :waiting => <span class="status warning">"Waiting"</span>
    :approved(_) => <span class="status success">"Approved"</span>
    :returned(_, _) => <span class="status danger">"Returned"</span>
    :retired(_, _, _) => <span class="status">"Retired"</span>
  }
}

view Trail(author: Signature, status: ShownStatus) {
  <div class="trail">
    <p>{signed("Entered", author)}</p>
    match status {
      :waiting => {}
      :approved(by) => <p>{signed("Approved", by)}</p>
      :returned(by, reason) => {
        <p>{signed("Returned", by)}</p>
        <blockquote>{reason}</blockquote>
      }
      :retired(approval, by, reason) => {
        <p>{signed("Approved", approval)}</p>
        <p>{signed("Retired", by)}</p>
        <blockquote>{reason}</blockquote>
      }
    }
  </div>
}

pub fn signed(verb: Str, signature: Signature) -> Text {
  "{verb} by {signature.name} on {locale.moment_date(signature.at)}"
}
