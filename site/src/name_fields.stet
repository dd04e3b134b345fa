// Fields that suggest the dictionary's names and regions, but take any others too.
import widgets/combobox { Combobox }
import ../../src/suggestions

pub type Vocabulary = trade_names | paper_names | species | regions

// These aren't live queries, since a form that has a list can't be sent while one is loading.
pub helper suggested(vocabulary: Vocabulary, typed: Str) {
  var latest: List<Text> = []
  pub live names = @latest

  task fetch {
    restart on typed

    // The field works without them, so the last ones stay if these can't be had.
    @latest = match vocabulary {
      :trade_names => await Server.suggestions.names(typed)
      :paper_names => await Server.suggestions.paper_names(typed)
      :species => await Server.suggestions.species(typed)
      :regions => await Server.suggestions.regions(typed)
    } catch _ {
      return
    }
  }
}

pub view NameField(text: Str, on.enter: Text, ...SuggestingField) {
  <SuggestingField text={text} vocabulary={:trade_names} on.enter={on.enter(value)} .../>
}

pub view PaperNameField(text: Str, on.enter: Text, ...SuggestingField) {
  <SuggestingField text={text} vocabulary={:paper_names} on.enter={on.enter(value)} .../>
}

pub view SpeciesNameField(text: Str, on.enter: Text, ...SuggestingField) {
  <SuggestingField text={text} vocabulary={:species} on.enter={on.enter(value)} .../>
}

pub view RegionField(text: Str, on.enter: Text, ...SuggestingField) {
  <SuggestingField text={text} vocabulary={:regions} on.enter={on.enter(value)} .../>
}

view SuggestingField(text: Str, vocabulary: Vocabulary, on.enter: Text, ...input) {
  live found = suggested(vocabulary, text)

  // A Combobox is several elements, which have to share one cell of a grid.
  <div>
    <Combobox
      text={text}
      options={@found.names}
      no_options=""
      on.input={on.enter(value)}
      on.pick={on.enter(value)}
      ...
    >
      view row(option) { {option} }
    </Combobox>
  </div>
}
