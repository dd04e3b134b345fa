// How a species and its mark are shown on any screen.
import icons { Icon }
import ../../src/mark { Concern }
import ../../src/marks { ShownMark }
import ./submission_cards { signed }

pub table concern_title(concern: Concern) -> Str {
  :cites      => "CITES-listed"
  :threatened => "Threatened"
  :restricted => "Logging or export ban"
  :lookalike  => "Easily mistaken"
  :other      => "Other concern"
}

pub view SpeciesLink(name: Str) { <a class="latin" href="/species/{name}">{name}</a> }

// One for each of a species' names that's marked.
pub view MarkIcons(marked_names: [Text]) {
  for name in marked_names {
    label = "Needs extra checks, as {name}"
    <span class="mark-icon" role="img" aria-label={label} data-tip={label}>
      <Icon name={icons.flag}/>
    </span>
  }
}

pub view ConcernBadge(concern: Concern) {
  <span class="badge warning"><Icon name={icons.flag}/>{concern_title(concern)}</span>
}

pub view SpeciesList(names: [Text]) {
  live marked = Server.marks.marked_species()

  <ul class="species-list">
    for name in names {
      <li>
        <SpeciesLink name={name}/>
        if @marked is some(marked) and marked.first_where(it => it.names.has(name)) is some(found) {
          <MarkIcons marked_names={found.marked_names}/>
        }
      </li>
    }
  </ul>
}

pub view MarkNotice(mark: ShownMark, children: view()) {
  <div class="mark">
    <div class="row">
      <SpeciesLink name={mark.species}/><ConcernBadge concern={mark.caution.concern}/>
    </div>
    if mark.species != mark.accepted_name {
      <small class="marked-as">"An old name of " <SpeciesLink name={mark.accepted_name}/></small>
    }
    <p>{mark.caution.advice}</p>
    <small class="muted">{signed("Marked", mark.by)}</small>
    children()
  </div>
}
