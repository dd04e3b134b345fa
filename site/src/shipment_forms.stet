// Saving a check as a shipment, and changing its reference or its note.
import editing { Draft }
import router
import widgets/dialog
import ../../share/papers { Mentions }
import ../../src/shipment { Details }
import ../../src/shipments
import ./layout { Field }
import ./paper_lines

pub view SaveDialog(mentions: Mentions, on.close) {
  var draft = Draft<Details>.blank()

  <dialog.Dialog aria-label="New shipment" on.close={on.close()}>
    <form
      edits={edit @draft}
      key={1}
      on.submit={
        id = await Server.shipments.add(mentions, form)
        form.reset()
        router.push("/shipments/{id}")
        paper_lines.clear()
      }
    >
      <hgroup>
        <h2>"Save this check"</h2>
        <p>
          "Only you can see it. It will be flagged if the dictionary comes to give a different result."
        </p>
      </hgroup>
      <DetailsFields draft={edit @draft} on.cancel={on.close()}/>
    </form>
  </dialog.Dialog>
}

pub view DetailsDialog(id: Str, details: Details, on.close) {
  var draft = Draft.of(details)

  <dialog.Dialog aria-label="This shipment" on.close={on.close()}>
    <form
      edits={edit @draft}
      key={id}
      on.submit={
        await Server.shipments.describe(id, form)
        await on.close()
      }
    >
      <h2>"Reference and note"</h2>
      <DetailsFields draft={edit @draft} on.cancel={on.close()}/>
    </form>
  </dialog.Dialog>
}

view DetailsFields(edit draft: Draft<Details>, on.cancel) {
  <Field
    label="Reference"
    placeholder="A container, lot or case number"
    value={edit @draft.reference}
    required
    autofocus
  />
  <div>
    <label>"Note" <textarea placeholder="Optional" value={edit @draft.note}></textarea></label>
  </div>
  <footer>
    <button class="primary">"Save"</button>
    <button type="button" on.click={on.cancel()}>"Cancel"</button>
  </footer>
}
