// Entering a synonym, and correcting one.
import drafts
import editing { Draft }
import router
import widgets/toasts
import ../../src/synonyms { SynonymProposal }
import ./layout { Shell }
import ./name_fields { SpeciesNameField }
import ./usage_form { SourceAndButtons }

// A link can fill in the old name.
view NewSynonymScreen(old_name: Text = "") at "/usages/synonyms/new" in Shell {
  var draft =
    Draft<SynonymProposal>.blank().preset((edit new) => editing.enter(edit new.old_name, old_name))

  <title>"Add a synonym"</title>
  <header>
    <hgroup>
      <h1>"Add a synonym"</h1>
      <p>
        "Record that one source replaces a species' name by another. Once that's approved, checks count them as one species."
      </p>
    </hgroup>
  </header>
  <form
    class="card measure"
    edits={edit @draft}
    key={1}
    on.submit={
      _ = await Server.synonyms.add(form)
      form.reset()
      toasts.show("Sent for review.", kind: :success)
      router.push("/usages")
    }
  >
    <drafts.Autosave name="synonym"/>
    <SynonymFields draft={edit @draft}/>
  </form>
}

view EditSynonymScreen(id: Text) at "/usages/synonyms/{id}/edit" in Shell {
  live wording = await Server.synonyms.wording(id)
  var draft = Draft.of(@wording)

  <title>"Edit a synonym"</title>
  <header><h1>"Edit a synonym"</h1></header>
  <form
    class="card measure"
    edits={edit @draft}
    key={id}
    on.submit={
      await Server.synonyms.reword(id, form)
      toasts.show("Sent for review.", kind: :success)
      router.push("/usages")
    }
  >
    <drafts.Autosave name="synonym"/>
    <SynonymFields draft={edit @draft}/>
  </form>
}

view SynonymFields(edit draft: Draft<SynonymProposal>) {
  <div class="pair">
    <div class="field">
      <label for="old_name">"Old name"</label>
      <SpeciesNameField
        id="old_name"
        form-part={edit @draft.old_name}
        text={@draft.old_name.text()}
        on.enter={editing.enter(edit @draft.old_name, value)}
        required
      />
    </div>
    <div class="field">
      <label for="new_name">"Name that replaces it"</label>
      <SpeciesNameField
        id="new_name"
        form-part={edit @draft.new_name}
        text={@draft.new_name.text()}
        on.enter={editing.enter(edit @draft.new_name, value)}
        required
      />
    </div>
  </div>
  <SourceAndButtons source={edit @draft.source}/>
}
