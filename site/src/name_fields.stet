// Fields that suggest the dictionary's names and regions, but take any others too.
import calls
import widgets/combobox { Combobox }
import ../../src/suggestions

pub view NameField(text: Str, on.enter: Text, ...SuggestingField) {
  live found = Server.suggestions.names(text)

  <SuggestingField text={text} found={@found} on.enter={on.enter(value)} .../>
}

pub view PaperNameField(text: Str, on.enter: Text, ...SuggestingField) {
  live found = Server.suggestions.paper_names(text)

  <SuggestingField text={text} found={@found} on.enter={on.enter(value)} .../>
}

pub view SpeciesNameField(text: Str, on.enter: Text, ...SuggestingField) {
  live found = Server.suggestions.species(text)

  <SuggestingField text={text} found={@found} on.enter={on.enter(value)} .../>
}

pub view RegionField(text: Str, on.enter: Text, ...SuggestingField) {
  live found = Server.suggestions.regions(text)

  <SuggestingField text={text} found={@found} on.enter={on.enter(value)} .../>
}

// `found` is none while it's being fetched, and the last suggestions stay meanwhile.
view SuggestingField(text: Str, found: List<Text>?, on.enter: Text, ...input) {
  live kept = calls.keep_previous(found)

  // A Combobox is several elements, which have to share one cell of a grid.
  <div>
    <Combobox
      text={text}
      options={@kept.value else []}
      no_options=""
      on.input={on.enter(value)}
      on.pick={on.enter(value)}
      ...
    >
      view row(option) { {option} }
    </Combobox>
  </div>
}
