// What a specialist uses to mark a species, or to change its mark.
import calls
import editing { Draft }
import icons { Icon }
import widgets/dialog
import ../../src/mark { Caution, Concern }
import ../../src/marks { ShownMark }
import ./layout { Field }
import ./reason_dialog { ReasonDialog }
import ./species_parts { concern_title }

pub view AddMarkButton(species: Str = "") {
  var is_open = false

  <button on.click={@is_open = true}><Icon name={icons.flag}/>"Mark for extra checks"</button>
  if @is_open {
    <AddMarkDialog species={species} on.close={@is_open = false}/>
  }
}

view AddMarkDialog(species: Str, on.close) {
  var draft = Draft<Caution>.blank()
  var new_name_warning: Text? = none

  <dialog.Dialog aria-label="New mark" on.close={on.close()}>
    <form
      edits={edit @draft}
      key={species}
      on.submit={
        await Server.marks.add(form) catch e {
          if e.code != "new_species" { fail e }
          @new_name_warning = e.message
          return
        }

        form.reset()
        await on.close()
      }
    >
      <h2>"Mark a species for extra checks"</h2>
      <Field
        label="Scientific name"
        name="species"
        value={species}
        required
        on.input={@new_name_warning = none}
      />
      <CautionFields draft={edit @draft}/>
      if @new_name_warning is some(warning) {
        <div class="alert warning" role="alert"><p>{warning}</p></div>
      }
      <footer>
        // This stays first, so that neither Enter nor a second click confirms a new name.
        <button class="primary" name="is_confirmed" value="false">"Save the mark"</button>
        if @new_name_warning is not none {
          <button name="is_confirmed" value="true">"Mark it as a new species"</button>
        }
        <button type="button" on.click={on.close()}>"Cancel"</button>
      </footer>
    </form>
  </dialog.Dialog>
}

pub view MarkButtons(mark: ShownMark) {
  live decision = calls.deciding_on(mark.caution)
  var is_editing = false
  var is_removing = false

  <div class="row">
    <button class="small" on.click={@is_editing = true}>"Edit the mark"</button>
    <button class="small ghost" on.click={@is_removing = true}>"Remove the mark"</button>
  </div>
  if @is_editing {
    <EditMarkDialog mark={mark} on.close={@is_editing = false}/>
  }
  if @is_removing {
    <ReasonDialog
      label="Remove this mark?"
      verb="Remove"
      title="the mark on {mark.species}"
      effect="Checks will stop showing it, but it will stay in this species' history."
      on.close={@is_removing = false}
      on.give={
        await Server.marks.remove(mark.species, @decision.seen, value)
        @is_removing = false
      }
    />
  }
}

view EditMarkDialog(mark: ShownMark, on.close) {
  var draft = Draft.of(mark.caution)

  <dialog.Dialog aria-label="This mark" on.close={on.close()}>
    <form
      edits={edit @draft}
      key={mark.species}
      on.submit={
        await Server.marks.reword(mark.species, form)
        await on.close()
      }
    >
      <h2>"Extra checks on {mark.species}"</h2>
      <CautionFields draft={edit @draft}/>
      <footer>
        <button class="primary">"Save the mark"</button>
        <button type="button" on.click={on.close()}>"Cancel"</button>
      </footer>
    </form>
  </dialog.Dialog>
}

view CautionFields(edit draft: Draft<Caution>) {
  <div>
    <label>
      "Concern"
      <select value={edit @draft.concern} required>
        <option value="">"Choose one"</option>
        for concern in Concern.all {
          <option value={concern.name}>{concern_title(concern)}</option>
        }
      </select>
    </label>
  </div>
  <div>
    <label>
      "What should an auditor check?" <textarea value={edit @draft.advice} required></textarea>
    </label>
  </div>
}
