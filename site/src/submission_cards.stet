// One usage or synonym, with its source and who has had a hand in it.
import locale
import ../../src/showing { ShownReinstatement, ShownStatus, ShownSynonym, ShownUsage, Signature }
import ./species_parts { SpeciesLink, SpeciesList }
import ./submission_buttons { SynonymButtons, UsageButtons }

pub view UsageCard(usage: ShownUsage, children: view()) {
  live entry = usage.entry

  <article class="card usage" tabindex="-1">
    <header>
      <h3>
        <a href="/names/{@entry.name}">{@entry.name}</a> <span class="muted">
          " in {@entry.region}"
        </span>
      </h3>
      <StatusLabel status={usage.status}/>
    </header>
    <SpeciesList names={@entry.species}/>
    <p class="source">"Source: " <cite>{@entry.source}</cite></p>
    <Trail author={usage.author} status={usage.status} reinstatements={usage.reinstatements}/>
    children()
    if not usage.actions.is_empty() { <UsageButtons usage={usage}/> }
  </article>
}

pub view SynonymCard(synonym: ShownSynonym, children: view()) {
  live entry = synonym.entry

  <article class="card usage" tabindex="-1">
    <header>
      <h3><SpeciesLink name={@entry.old_name}/>" → "<SpeciesLink name={@entry.new_name}/></h3>
      <StatusLabel status={synonym.status}/>
    </header>
    <p>"A synonym, in which the second name replaces the first."</p>
    <p class="source">"Source: " <cite>{@entry.source}</cite></p>
    <Trail author={synonym.author} status={synonym.status} reinstatements={synonym.reinstatements}/>
    children()
    if not synonym.actions.is_empty() { <SynonymButtons synonym={synonym}/> }
  </article>
}

view StatusLabel(status: ShownStatus) {
  match status {
    :waiting => <span class="status warning">"Waiting"</span>
    :approved(_) => <span class="status success">"Approved"</span>
    :returned(_, _) => <span class="status danger">"Returned"</span>
    :retired(_, _, _) => <span class="status">"Retired"</span>
  }
}

// The oldest comes first.
view Trail(author: Signature, status: ShownStatus, reinstatements: [ShownReinstatement]) {
  <div class="trail">
    <p>{signed("Entered", author)}</p>
    if status is :approved(approval) | :retired(approval, _, _) {
      <p>{signed("Approved", approval)}</p>
    }
    for i, reinstatement in reinstatements key i {
      <Decision verb="Retired" by={reinstatement.retired_by} reason={reinstatement.retired_for}/>
      <Decision verb="Reinstated" by={reinstatement.by} reason={reinstatement.reason}/>
    }
    match status {
      :waiting | :approved(_) => {}
      :returned(by, reason) => <Decision verb="Returned" by={by} reason={reason}/>
      :retired(_, by, reason) => <Decision verb="Retired" by={by} reason={reason}/>
    }
  </div>
}

view Decision(verb: Str, by: Signature, reason: Str) {
  <p>{signed(verb, by)}</p>
  <blockquote>{reason}</blockquote>
}

pub fn signed(verb: Str, signature: Signature) -> Text {
  "{verb} by {signature.name} on {locale.moment_date(signature.at)}"
}
