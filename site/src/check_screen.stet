// The first screen, which checks the names on a shipment's papers as they're typed.
import calls
import ../../share/papers { Mentions }
import ../../src/checks
import ./layout { Shell }
import ./paper_lines { PaperLines }
import ./report { ReportView }
import ./shipment_forms { SaveDialog }

view CheckScreen() at "/" in Shell {
  live mentions: Mentions = paper_lines.mentions else []
  var is_saving = false

  <title>"Check papers"</title>
  <header>
    <hgroup>
      <h1>"Check a shipment's papers"</h1>
      <p>"Copy each name for the wood, with the region where that name was given."</p>
    </hgroup>
    <button class="primary" disabled={@mentions.is_empty()} on.click={@is_saving = true}>
      "Save as a shipment"
    </button>
  </header>
  <PaperLines/>
  if @mentions.is_empty() {
    <HowItWorks/>
  } else {
    <LiveReport mentions={@mentions}/>
  }
  if @is_saving {
    <SaveDialog mentions={@mentions} on.close={@is_saving = false}/>
  }
}

view LiveReport(mentions: Mentions) {
  live latest = Server.checks.run(mentions)
  live kept = calls.keep_previous(@latest)

  if @kept.value is some(shown) { <ReportView report={shown} aria-busy={@kept.is_stale}/> }
}

view HowItWorks() {
  <div class="how-to">
    <div>
      <h2>"Copy the names"</h2>
      <p>
        "As you type, you'll see the species that fit them all, or the names that can't describe the same wood."
      </p>
    </div>
    <div>
      <h2>"Mind the region"</h2>
      <p>
        "One name can mean different trees in different places. "
        <a href="/names">"Browse the dictionary"</a>
        " to see how."
      </p>
    </div>
    <div>
      <h2>"Fill the gaps"</h2>
      <p>
        "If you meet a name that's unknown, "
        <a href="/usages/new">"add its usage"</a>
        ". It counts once a wood specialist approves it."
      </p>
    </div>
  </div>
}
