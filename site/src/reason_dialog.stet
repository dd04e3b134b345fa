// Asks a specialist why she is returning, retiring, reinstating or removing something.
import widgets/dialog
import ../../src/attribution { Reason }

pub view ReasonDialog(
  label: Str,
  verb: Str,
  title: Str,
  effect: Str,
  is_destructive: Bool = true,
  on.give: Reason,
  on.close,
) {
  fn give(reason: Reason) { await on.give(reason) }

  <dialog.Dialog aria-label={label} on.close={on.close()}>
    <form on.submit={await give(form)}>
      <hgroup><h2>"{verb} {title}?"</h2><p>{effect}</p></hgroup>
      <div><label>"Reason" <textarea name="reason" required autofocus></textarea></label></div>
      <footer>
        <button class={if is_destructive { "danger" } else { "primary" }}>
          "{verb} it"
        </button>
        <button type="button" on.click={on.close()}>"Cancel"</button>
      </footer>
    </form>
  </dialog.Dialog>
}
