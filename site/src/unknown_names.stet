// The names that played no part in a result.
import ../../src/checks { Reading }

pub view UnknownNames(readings: [Reading]) {
  <section class="unknown">
    <hgroup>
      <h2>{readings.size.with_noun("unknown name", "unknown names")}</h2>
      <p>"An unknown name neither supports nor rules out any species."</p>
    </hgroup>
    <ul class="list">
      for i, reading in readings key i { <UnknownName reading={reading}/> }
    </ul>
  </section>
}

view UnknownName(reading: Reading) {
  live mention = reading.mention

  <li>
    <div>
      <h3>{@mention.caption()}</h3>
      if @mention.region.is_blank() { <p>"A name can only be looked up in a region."</p> }
    </div>
  </li>
}
