// The names that played no part in a result.
import locale
import ../../src/checks { Reading }

pub view UnknownNames(readings: [Reading]) {
  <section class="unknown">
    <hgroup>
      <h2>{readings.size.with_noun("unknown name", "unknown names")}</h2>
      <p>"An unknown name neither supports nor rules out any species."</p>
    </hgroup>
    <ul class="list">
      for i, reading in readings key i { <UnknownName reading={reading}/> }
    </ul>
  </section>
}

view UnknownName(reading: Reading) {
  live mention = reading.mention

  <li>
    <div>
      <h3>{@mention.caption()}</h3>
      if @mention.region.is_blank() { <p>"A trade name can only be looked up in a region."</p> }
      if not reading.known_regions.is_empty() {
        <p>
          "It's only known in "
          <a href="/names/{@mention.name}">{locale.list(reading.known_regions)}</a> "."
        </p>
      }
      if not reading.near_names.is_empty() {
        <p>"The dictionary has a similar name: {locale.list(reading.near_names, :disjunction)}."</p>
      }
      <WaitingNote count={reading.waiting_count}/>
    </div>
    <a
      class="button small screen-only"
      href="/usages/new?name={@mention.name}&region={@mention.region}"
      aria-label="Add a usage of {@mention.name}"
    >
      "Add a usage"
    </a>
  </li>
}

pub view WaitingNote(count: Int) {
  match count {
    0 => {}
    1 => <p class="muted">"1 usage is waiting for review, and isn't counted."</p>
    else => <p class="muted">"{count} usages are waiting for review, and aren't counted."</p>
  }
}
