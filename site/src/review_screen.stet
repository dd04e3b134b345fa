// The usages and synonyms that are waiting for this specialist.
import ../../src/review { Effect, SynonymEffect }
import ./layout { Shell }
import ./submission_cards { SynonymCard, UsageCard }

view ReviewScreen() at "/review" in Shell {
  live queue = await Server.review.queue()
  live total = await Server.review.count()

  <title>"Review"</title>
  <header>
    <hgroup>
      <h1>"Review"</h1>
      <p>
        "What others have entered, oldest first. Your own usages and synonyms go to another specialist."
      </p>
    </hgroup>
  </header>
  if @queue.is_empty() { <p class="empty">"Nothing is waiting for you."</p> }
  <div class="cards">
    for queued in @queue {
      match queued.item {
        :usage(usage, effect) => <UsageCard usage={usage}>
          <EffectNote effect={effect} region={usage.entry.region}/>
        </UsageCard>
        :synonym(synonym, effect) => <SynonymCard synonym={synonym}>
          <SynonymEffectNote effect={effect}/>
        </SynonymCard>
      }
    }
  </div>
  if @total > @queue.size {
    <p class="muted">"{@total - @queue.size} more will follow these."</p>
  }
}

view EffectNote(effect: Effect, region: Text) {
  live new_region: List<Text> = if effect.is_new_region { [region] } else { [] }
  live unfamiliar = @new_region + effect.new_species

  <div class="effect">
    if effect.is_first_in_region {
      <p>
        "It would be the name's first usage here, so checks would rule out any species that it omits."
      </p>
    } else if effect.added_species.is_empty() {
      <p>"It confirms what the name already covers here."</p>
    } else {
      <p>
        "It would widen the name here, to cover " <i>{effect.added_species.join(", ")}</i> " too."
      </p>
    }
    <SpellingWarning unfamiliar={@unfamiliar}/>
  </div>
}

view SynonymEffectNote(effect: SynonymEffect) {
  <div class="effect">
    if effect.refusal is some(reason) {
      <p class="danger">"It can't be approved as things stand. {reason}"</p>
    } else {
      <p>"Checks would count them as one species, " <i>{effect.accepted_name}</i> "."</p>
    }
    <SpellingWarning unfamiliar={effect.new_species}/>
  </div>
}

view SpellingWarning(unfamiliar: [Text]) {
  if not unfamiliar.is_empty() {
    <p class="warning">"New to the dictionary, so check the spelling: {unfamiliar.join(", ")}."</p>
  }
}
