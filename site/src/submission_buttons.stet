// What this person may do to a usage or a synonym. Each call sends the words that she saw, so that
// the server can refuse it if they've changed.
import calls { Seen }
import icons { Icon }
import widgets/dialog
import ../../src/attribution { Reason }
import ../../src/review
import ../../src/showing { Shown, ShownSynonym, ShownUsage, WordsOf }
import ../../src/synonyms
import ../../src/usage
import ../../src/usages
import ./reason_dialog { ReasonDialog }

// The choices that need a reason.
table Motion | verb: Str   | effect: Str {
  send_back  | "Return"    | "Its author can correct it and send it again."
  retire     | "Retire"    | "It will stop counting in checks, but stay on record. A specialist who didn't enter it can reinstate it."
  reinstate  | "Reinstate" | "It will count in checks again at once. Its retirement will stay on record."
}

type Choice = withdraw | approve | send_back(Reason) | retire(Reason) | reinstate(Reason)

pub view UsageButtons(usage: ShownUsage) {
  live title = "{usage.entry.name} in {usage.entry.region}"

  <Buttons
    shown={usage}
    noun="usage"
    title={@title}
    on.choose={
      (choice, seen) = value
      match choice {
        :withdraw => await Server.usages.withdraw(seen)
        :approve => await Server.review.approve(seen)
        :send_back(reason) => await Server.review.send_back(seen, reason)
        :retire(reason) => await Server.review.retire(seen, reason)
        :reinstate(reason) => await Server.review.reinstate(seen, reason)
      }
    }
  >
    <a class="button small" href="/usages/{usage.id}/edit" aria-label="Edit {@title}">"Edit"</a>
  </Buttons>
}

pub view SynonymButtons(synonym: ShownSynonym) {
  live title = "{synonym.entry.old_name} → {synonym.entry.new_name}"

  <Buttons
    shown={synonym}
    noun="synonym"
    title={@title}
    on.choose={
      (choice, seen) = value
      match choice {
        :withdraw => await Server.synonyms.withdraw(seen)
        :approve => await Server.review.approve_synonym(seen)
        :send_back(reason) => await Server.review.send_back_synonym(seen, reason)
        :retire(reason) => await Server.review.retire_synonym(seen, reason)
        :reinstate(reason) => await Server.review.reinstate_synonym(seen, reason)
      }
    }
  >
    <a class="button small" href="/usages/synonyms/{synonym.id}/edit" aria-label="Edit {@title}">
      "Edit"
    </a>
  </Buttons>
}

// `children` is the link for editing it.
view Buttons<E: Owned + Copy + Equal>(
  shown: Shown<E>,
  noun: Str,
  title: Str,
  children: view(),
  on.choose: (Choice, Seen<WordsOf<E>>),
) {
  live decision = calls.deciding_on(WordsOf { id: shown.id, entry: shown.entry })
  var motion: Motion? = none

  fn choose(choice: Choice) { await on.choose((choice, @decision.seen)) }

  fn withdraw() {
    if await dialog.confirm("Withdraw {title}?", accept: "Withdraw it", is_destructive: true) {
      await choose(:withdraw)
    }
  }

  <footer>
    if shown.actions.has(:reword) { children() }
    if shown.actions.has(:withdraw) {
      <button class="small ghost" aria-label="Withdraw {title}" on.click={await withdraw()}>
        "Withdraw"
      </button>
    }
    if shown.actions.has(:approve) {
      <button class="primary" aria-label="Approve {title}" on.click={await choose(:approve)}>
        <Icon name={icons.check}/>"Approve"
      </button>
    }
    if shown.actions.has(:send_back) {
      <button aria-label="Return {title}" on.click={@motion = :send_back}>"Return…"</button>
    }
    if shown.actions.has(:retire) {
      <button class="small" aria-label="Retire {title}" on.click={@motion = :retire}>
        "Retire…"
      </button>
    }
    if shown.actions.has(:reinstate) {
      <button class="small" aria-label="Reinstate {title}" on.click={@motion = :reinstate}>
        "Reinstate…"
      </button>
    }
  </footer>
  if @motion is some(motion) {
    <ReasonDialog
      label="{motion.verb} this {noun}?"
      verb={motion.verb}
      title={title}
      effect={motion.effect}
      is_destructive={motion is not :reinstate}
      on.close={@motion = none}
      on.give={
        match motion {
          :send_back => await choose(:send_back(value))
          :retire => await choose(:retire(value))
          :reinstate => await choose(:reinstate(value))
        }
        if @motion == motion { @motion = none }
      }
    />
  }
}
