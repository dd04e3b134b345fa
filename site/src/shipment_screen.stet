// One saved check: its result today, and those that were recorded. It prints as a report.
import calls
import icons { Icon }
import locale
import router
import widgets/dialog
import widgets/menus
import ../../share/papers { Mention }
import ../../src/shipment { Conclusion, Record }
import ../../src/shipments { ShipmentPage }
import ./layout { Shell }
import ./paper_lines
import ./report { ReportView }
import ./shipment_forms { DetailsDialog }
import ./species_parts { concern_title }
import ./verdict { Clashes, headline, outcome_of }

view ShipmentScreen(id: Text) at "/shipments/{id}" in Shell {
  live saved = await Server.shipments.page(id)

  <title>{@saved.details.reference}</title>
  <header>
    <hgroup>
      <h1>{@saved.details.reference}</h1>
      <p>{@saved.mentions.map(mention => mention.caption()).join(" · ")}</p>
    </hgroup>
    <ShipmentButtons id={id} saved={@saved}/>
  </header>
  if not @saved.details.note.is_blank() { <p class="note">{@saved.details.note}</p> }
  if @saved.has_changed {
    <ChangeNotice id={id} today={@saved.today} since={@saved.latest.at}/>
  }
  <ReportView report={@saved.report}/>
  <section>
    <h2>"Recorded results"</h2>
    <ul class="list records">
      <RecordItem record={@saved.latest} mentions={@saved.mentions}/>
      for i, record in @saved.earlier.reversed() key i {
        <RecordItem record={record} mentions={@saved.mentions}/>
      }
    </ul>
  </section>
}

view ShipmentButtons(id: Str, saved: ShipmentPage) {
  live decision = calls.deciding_on(saved.details)
  var is_editing = false

  fn check_again() {
    if paper_lines.mentions != [] and paper_lines.mentions != saved.mentions {
      question = "Replace the names in the check that you haven't saved?"
      if not await dialog.confirm(question, accept: "Replace them", is_destructive: true) { return }
    }

    paper_lines.start_from(saved.mentions)
    router.push("/")
  }

  fn delete() {
    question = "Delete {saved.details.reference}, and its recorded results?"
    if await dialog.confirm(question, accept: "Delete it", is_destructive: true) {
      await Server.shipments.delete(id, @decision.seen)
      router.replace("/shipments")
    }
  }

  <div class="row screen-only">
    <button on.click={Window.print()}><Icon name={icons.printer}/>"Print"</button>
    <menus.Menu aria-label="More" class="icon">
      view label() { <Icon name={icons.ellipsis}/> }
      <menus.MenuItem on.click={@is_editing = true}>"Edit the reference or note"</menus.MenuItem>
      <menus.MenuItem on.click={await check_again()}>
        "Start a check from these names"
      </menus.MenuItem>
      <menus.MenuItem on.click={await delete()}>"Delete"</menus.MenuItem>
    </menus.Menu>
  </div>
  if @is_editing {
    <DetailsDialog id={id} details={saved.details} on.close={@is_editing = false}/>
  }
}

view ChangeNotice(id: Str, today: Conclusion, since: Moment) {
  live decision = calls.deciding_on(today)

  <div class="alert warning row changed">
    <p>
      <b>"The result has changed since {locale.moment_date(since)}."</b>
      " What follows is from today's dictionary."
    </p>
    <button
      class="end screen-only"
      on.click={await Server.shipments.record_today(id, @decision.seen)}
    >
      "Record today's result"
    </button>
  </div>
}

view RecordItem(record: Record, mentions: [Mention]) {
  live finding = record.conclusion.finding
  live marked = record.conclusion.marked

  <li>
    <div>
      <h3>{headline(@finding, mentions.size)}</h3>
      if outcome_of(@finding) is :clashes { <Clashes finding={@finding} mentions={mentions}/> }
      if not @finding.offered.is_empty() { <p><i>{@finding.offered.join(", ")}</i></p> }
      if not @marked.is_empty() {
        <p>
          "Extra checks: "
          for i, it in @marked key i {
            if i > 0 { ", " }
            <i>{it.old_name else it.species}</i>
            if it.old_name is not none { " as an old name of " <i>{it.species}</i> }
            if it.concern is some(concern) { " ({concern_title(concern)})" }
          }
        </p>
      }
      for at in @finding.unknown { <p>"Unknown: {mentions[at].caption()}"</p> }
    </div>
    <span class="muted">{locale.date_time(record.at)}</span>
  </li>
}
