// The first screen, which checks the names on a shipment's papers as they're typed.
import calls
import ../../share/papers { Mentions }
import ../../src/checks
import ./layout { Shell }
import ./paper_lines { PaperLines }
import ./report { ReportView }

view CheckScreen() at "/" in Shell {
  <title>"Check papers"</title>
  <header>
    <hgroup>
      <h1>"Check a shipment's papers"</h1>
      <p>"Copy each name for the wood, with the region where that name was given."</p>
    </hgroup>
  </header>
  <PaperLines/>
  if paper_lines.mentions is some(mentions) and not mentions.is_empty() {
    <LiveReport mentions={mentions}/>
  } else {
    <p class="empty">"The species that fit every name will appear here as you type."</p>
  }
}

view LiveReport(mentions: Mentions) {
  live latest = Server.checks.run(mentions)
  live kept = calls.keep_previous(@latest)

  if @kept.value is some(shown) { <ReportView report={shown} aria-busy={@kept.is_stale}/> }
}
