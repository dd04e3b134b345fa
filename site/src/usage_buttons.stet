// What this person may do to a usage. Each call sends the words that she saw, so that the server
// can refuse it if they've changed.
import calls
import icons { Icon }
import widgets/dialog
import ../../src/review
import ../../src/showing { ShownUsage, Wording }
import ../../src/usages
import ./reason_dialog { ReasonDialog }

table Objection | verb: Str | effect: Str {
  send_back     | "Return"  | "Its author can correct it and send it again."
  retire        | "Retire"  | "It will stop counting in checks, for good, but stay on record."
}

pub view UsageButtons(usage: ShownUsage) {
  live decision = calls.deciding_on(Wording { id: usage.id, entry: usage.entry })
  live title = "{usage.entry.name} in {usage.entry.region}"
  var objection: Objection? = none

  fn withdraw() {
    if await dialog.confirm("Withdraw {@title}?", accept: "Withdraw it", is_destructive: true) {
      await Server.usages.withdraw(@decision.seen)
    }
  }

  <footer>
    if usage.actions.has(:reword) {
      <a class="button small" href="/usages/{usage.id}/edit" aria-label="Edit {@title}">"Edit"</a>
    }
    if usage.actions.has(:withdraw) {
      <button class="small ghost" aria-label="Withdraw {@title}" on.click={await withdraw()}>
        "Withdraw"
      </button>
    }
    if usage.actions.has(:approve) {
      <button
        class="primary"
        aria-label="Approve {@title}"
        on.click={await Server.review.approve(@decision.seen)}
      >
        <Icon name={icons.check}/>"Approve"
      </button>
    }
    if usage.actions.has(:send_back) {
      <button aria-label="Return {@title}" on.click={@objection = :send_back}>"Return…"</button>
    }
    if usage.actions.has(:retire) {
      <button class="small" aria-label="Retire {@title}" on.click={@objection = :retire}>
        "Retire…"
      </button>
    }
  </footer>
  if @objection is some(objection) {
    <ReasonDialog
      label="{objection.verb} this usage?"
      verb={objection.verb}
      title={@title}
      effect={objection.effect}
      on.close={@objection = none}
      on.give={
        match objection {
          :send_back => await Server.review.send_back(@decision.seen, value)
          :retire => await Server.review.retire(@decision.seen, value)
        }
        if @objection == objection { @objection = none }
      }
    />
  }
}
