// How a species and its mark are shown on any screen.
import icons { Icon }
import ../../src/mark { Concern }
import ../../src/marks { ShownMark }
import ./usage_card { signed }

pub table concern_title(concern: Concern) -> Str {
  :cites      => "CITES-listed"
  :threatened => "Threatened"
  :restricted => "Logging or export ban"
  :lookalike  => "Easily mistaken"
  :other      => "Other concern"
}

pub view SpeciesLink(name: Str) { <a class="latin" href="/species/{name}">{name}</a> }

pub view MarkIcon() {
  <span class="mark-icon" role="img" aria-label="Needs extra checks" data-tip="Needs extra checks">
    <Icon name={icons.flag}/>
  </span>
}

pub view ConcernBadge(concern: Concern) {
  <span class="badge warning"><Icon name={icons.flag}/>{concern_title(concern)}</span>
}

pub view SpeciesList(names: [Text]) {
  live marked = Server.marks.marked_species()

  <ul class="species-list">
    for name in names {
      <li>
        <SpeciesLink name={name}/>
        if @marked is some(marked) and marked.has(name) { <MarkIcon/> }
      </li>
    }
  </ul>
}

pub view MarkNotice(mark: ShownMark, children: view()) {
  <div class="mark">
    <div class="row">
      <SpeciesLink name={mark.species}/><ConcernBadge concern={mark.caution.concern}/>
    </div>
    <p>{mark.caution.advice}</p>
    <small class="muted">{signed("Marked", mark.by)}</small>
    children()
  </div>
}
