// Entering a usage, and correcting one.
import drafts
import editing { Draft }
import router
import widgets/combobox { MultiSelect, Option }
import widgets/toasts
import ../../share/spelling
import ../../src/submission { Source }
import ../../src/usages { Proposal }
import ./layout { Shell }
import ./name_fields { NameField, RegionField, suggested }

// A link can fill in the name and the region.
view NewUsageScreen(name: Text = "", region: Text = "") at "/usages/new" in Shell {
  var draft = Draft<Proposal>.blank().preset((edit new) => {
    editing.enter(edit new.name, name)
    editing.enter(edit new.region, region)
  })

  <title>"Add a usage"</title>
  <header>
    <hgroup>
      <h1>"Add a usage"</h1>
      <p>"Record what one source says that a trade name means in one region."</p>
    </hgroup>
  </header>
  <form
    class="card measure"
    edits={edit @draft}
    key={1}
    on.submit={
      _ = await Server.usages.add(form)
      form.reset()
      toasts.show("Sent for review.", kind: :success)
      router.push("/usages")
    }
  >
    <drafts.Autosave name="usage"/>
    <UsageFields draft={edit @draft}/>
  </form>
}

view EditUsageScreen(id: Text) at "/usages/{id}/edit" in Shell {
  live wording = await Server.usages.wording(id)
  var draft = Draft.of(@wording)

  <title>"Edit a usage"</title>
  <header><h1>"Edit a usage"</h1></header>
  <form
    class="card measure"
    edits={edit @draft}
    key={id}
    on.submit={
      await Server.usages.reword(id, form)
      toasts.show("Sent for review.", kind: :success)
      router.push("/usages")
    }
  >
    <drafts.Autosave name="usage"/>
    <UsageFields draft={edit @draft}/>
  </form>
}

view UsageFields(edit draft: Draft<Proposal>) {
  <div class="pair">
    <div class="field">
      <label for="name">"Trade name"</label>
      <NameField
        id="name"
        form-part={edit @draft.name}
        text={@draft.name.text()}
        on.enter={editing.enter(edit @draft.name, value)}
        required
      />
    </div>
    <div class="field">
      <label for="region">"Region"</label>
      <RegionField
        id="region"
        form-part={edit @draft.region}
        text={@draft.region.text()}
        on.enter={editing.enter(edit @draft.region, value)}
        required
      />
    </div>
  </div>
  <SpeciesField species={edit @draft.species}/>
  <SourceAndButtons source={edit @draft.source}/>
}

// A synonym's form ends with these too.
pub view SourceAndButtons(edit source: Draft<Source>) {
  <div class="field">
    <label>"Source" <textarea value={edit @source} required></textarea></label>
    <small>
      "A document, a book, a web address or a person, precise enough for a specialist to check."
    </small>
  </div>
  <footer>
    <button class="primary">"Send for review"</button>
    <button
      type="button"
      class="ghost"
      on.click={
        form.reset()
        router.push("/usages")
      }
    >
      "Cancel"
    </button>
  </footer>
}

view SpeciesField(edit species: Draft<List<Text>>) {
  var typed = ""
  live found = suggested(:species, @typed)

  <div class="field">
    <label for="species">"Species it covers"</label>
    <MultiSelect
      id="species"
      form-part={edit @species}
      allows_custom={true}
      no_options=""
      options={options_for(@typed, @found.names)}
      on.search={@typed = value}
      chosen={(@species.value() else []).map(option_for)}
      on.change={@species.set(names_in(value))}
    >
      view row(option) {
        if option.value != as_typed {
          {option.label}
        } else if option.label.is_blank() {
          <span class="muted">"Type a species, or choose one"</span>
        } else {
          "Add “{option.label}”"
        }
      }
      view chip(option) {
        if spelling.species_name(option.value) is some(name) {
          <i class="latin">{name}</i>
        } else {
          <span class="danger">"{option.value} (not one species)"</span>
        }
      }
    </MultiSelect>
    <small>
      "List every species that the source gives, such as Khaya ivorensis. Press Enter after each, or paste a list."
    </small>
  </div>
}

fn option_for(name: Text) -> Option { Option { value: name, label: name } }

// The value of the option for what's typed. The text itself won't do, since a MultiSelect leaves
// out an option whose value is already chosen.
const as_typed = ""

// Enter takes a MultiSelect's first option until an arrow is pressed, so that has to be what's
// typed.
fn options_for(typed: Str, found: [Text]) -> List<Option> {
  if found.is_empty() { return [] }
  [Option { value: as_typed, label: typed.trim() }] + found.map(option_for)
}

// Each species is kept once, however it was typed.
fn names_in(chosen: [Option]) -> List<Text> {
  var seen = Set<Text>(), names = List<Text>()
  for option in chosen {
    name = option.label
    if not name.is_blank() and seen.add(spelling.species_name(name) else name) { names.push(name) }
  }

  names
}
