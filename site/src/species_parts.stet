// How a species is shown on any screen.

pub view SpeciesList(names: [Text]) {
  <ul class="species-list">
    for name in names { <li><i class="latin">{name}</i></li> }
  </ul>
}
