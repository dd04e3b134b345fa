// The whole result of a check: the verdict, the unknown names, and the working behind them.
import fields
import icons { Icon }
import extra/data_table
import ../../share/lists { once_each }
import ../../src/checks { Reading, Report }
import ../../src/marks { ShownMark }
import ./check_marks { CheckMarks }
import ./overlap { Overlap }
import ./species_parts { MarkIcons, MarkNotice, SpeciesLink }
import ./submission_cards { signed }
import ./unknown_names { UnknownNames, WaitingNote }
import ./verdict { Verdict }

pub view ReportView(report: Report, ...div) {
  live recognized = report.readings.filter(reading => not reading.species.is_empty())
  live botanical = report.readings.filter(reading => reading.kind is :species | :genus)
  live trade_names = report.readings.filter(reading => reading.kind is :trade_name)
  live marks = CheckMarks(report)

  <div class="report" ...>
    <Verdict report={report} marks={@marks}><Overlap readings={@recognized}/></Verdict>
    if not report.finding.unknown.is_empty() {
      <UnknownNames readings={report.finding.unknown.map(at => report.readings[at])}/>
    }
    <Marks
      title="Extra checks needed"
      marks={@marks.offered}
      readings={@trade_names}
      class="extra-checks"
    />
    <Marks
      title="Marked species that a paper names"
      marks={@marks.uncovered}
      readings={@trade_names}
      class="named-marks"
    />
    if not @botanical.is_empty() { <BotanicalNames readings={@botanical}/> }
    if @recognized.size > 1 {
      <Comparison readings={@recognized} marks={@marks}/>
    }
    <Marks
      title="Marked species that only some of the names cover"
      marks={@marks.partly_covered}
      readings={@trade_names}
      class="other-marks"
    />
    if not @trade_names.is_empty() { <Evidence readings={@trade_names}/> }
  </div>
}

// `readings` are the names that were read by their usages.
view Marks(title: Str, marks: [ShownMark], readings: [Reading], ...section) {
  if not marks.is_empty() {
    <section ...>
      <h2>{title}</h2>
      <div class="cards">
        for mark in marks {
          <MarkNotice mark={mark}>
            for note in notes_on(mark.accepted_name, readings) {
              <p class="read-otherwise warning">{note}</p>
            }
          </MarkNotice>
        }
      </div>
    </section>
  }
}

// One for each paper that names the species, and whose name a usage reads as others.
fn notes_on(species: Text, readings: [Reading]) -> List<Text> {
  var notes = List<Text>()
  for reading in readings {
    if not reading.named_marked.has(species) or reading.species == [species] { continue }
    how = if reading.species.has(species) { "as other species too" } else { "otherwise" }
    notes.push("{reading.mention.caption()} names this species, though a usage reads it {how}.")
  }

  once_each(notes)
}

view BotanicalNames(readings: [Reading]) {
  <section class="botanical">
    <h2>"Read as botanical names"</h2>
    <ul class="list">
      for i, reading in readings key i {
        <li>
          <div>
            <h3>{reading.mention.caption()}</h3>
            if reading.kind is :genus {
              <p>
                "A genus covers only the species that the dictionary knows, and it knows {reading.species.size} of this one."
              </p>
            } else {
              <p>"It covers " <i>{reading.species.join(", ")}</i> "."</p>
            }
            <WaitingNote count={reading.waiting_count}/>
          </div>
        </li>
      }
    </ul>
  </section>
}

data Candidate { species: Text, misses: Int }

Candidate is fields.Fields

// Every species that any of the names covers, with the nearest to fitting first.
fn candidates(readings: [Reading]) -> List<Candidate> {
  found = once_each(readings.flat_map(reading => reading.species)).map(species => Candidate {
    species,
    misses: readings.count(reading => not reading.species.has(species)),
  })

  found.sorted_by(candidate => (candidate.misses, candidate.species[..]))
}

// A name's column has its position for a field.
fn columns_for(readings: [Reading]) -> List<data_table.Column> {
  var columns: List<data_table.Column> = [data_table.column("species", "Species")]
  for at, reading in readings {
    columns.push(data_table.column("{at}", reading.mention.caption(), has_data: false))
  }

  columns
}

view Comparison(readings: [Reading], marks: CheckMarks) {
  // It has no pages, since a printed report would have just the first.
  live table = data_table.table(
    candidates(readings),
    row => row.species,
    columns_for(readings),
    is_paged: false,
  )

  <section class="comparison">
    <h2>"What each name covers"</h2>
    <data_table.Table table={@table} label="What each name covers" class="pin-first">
      view cell(candidate, field) {
        if field.to_int() is some(at) and readings.get(at) is some(reading) {
          <Fit is_covered={reading.species.has(candidate.species)}/>
        } else {
          <span class.fits-all={candidate.misses == 0}>
            <SpeciesLink name={candidate.species}/>
            <MarkIcons marked_names={marks.marked_names(candidate.species)}/>
          </span>
        }
      }
    </data_table.Table>
  </section>
}

view Fit(is_covered: Bool) {
  if is_covered {
    <span class="fit success"><Icon name={icons.check}/>"Yes"</span>
  } else {
    <span class="fit muted"><Icon name={icons.minus}/>"No"</span>
  }
}

view Evidence(readings: [Reading]) {
  <section>
    <h2>"Sources"</h2>
    <div class="evidence">
      for i, reading in readings key i {
        <div>
          <h3>{reading.mention.caption()}</h3>
          for usage in reading.evidence {
            <p class="source">
              <cite>{usage.entry.source}</cite>
              <small>{signed("Approved", usage.approval)}</small>
            </p>
          }
          <WaitingNote count={reading.waiting_count}/>
        </div>
      }
    </div>
  </section>
}
