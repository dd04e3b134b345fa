// One usage, with its source and who has had a hand in it.
import locale
import ../../src/usages { ShownUsage, Signature }

pub view UsageCard(usage: ShownUsage) {
  live entry = usage.entry

  <article class="card usage">
    <header>
      <h3>{@entry.name} <span class="muted">" in {@entry.region}"</span></h3>
    </header>
    <ul class="species-list">
      for name in @entry.species { <li><i class="latin">{name}</i></li> }
    </ul>
    <p class="source">"Source: " <cite>{@entry.source}</cite></p>
    <ul class="trail">
      <li>{signed("Entered", usage.author)}</li>
    </ul>
  </article>
}

pub fn signed(verb: Str, signature: Signature) -> Text {
  "{verb} by {signature.name} on {locale.moment_date(signature.at)}"
}
