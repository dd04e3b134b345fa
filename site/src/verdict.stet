// The answer to a check: the species that fit, or the names that clash.
import icons { Icon }
import ../../share/papers { Mention }
import ../../src/checks { Report }
import ../../src/matching { Finding }
import ./check_marks { Caveat, CheckMarks }
import ./species_parts { MarkIcons, SpeciesLink }

pub table Outcome | tone: Literal {
  fits            | "success"
  fits_in_part    | "warning"  // Some names are unknown.
  clashes         | "danger"
  unrecognized    | "warning"
}

pub fn tone_of(outcome: Outcome, caveat: Caveat?) -> Literal {
  if outcome is :fits and caveat is not none { "warning" } else { outcome.tone }
}

pub fn outcome_of(finding: Finding) -> Outcome {
  if not finding.clashes.is_empty() or not finding.clashing_group.is_empty() { return :clashes }
  if finding.offered.is_empty() { return :unrecognized }
  if finding.unknown.is_empty() { :fits } else { :fits_in_part }
}

pub fn headline(finding: Finding, name_count: Int) -> Text {
  species_fit = finding.offered.size.with_noun("species fits", "species fit")
  match (outcome_of(finding), name_count - finding.unknown.size) {
    (:clashes, _) => "These papers can't describe the same wood"
    (:unrecognized, _) => "No name is recognized"
    (:fits, 1) => "{species_fit} this name"
    (:fits, 2) => "{species_fit} both names"
    (:fits, count) => "{species_fit} all {count} names"
    (:fits_in_part, 1) => "{species_fit} the one recognized name"
    (:fits_in_part, count) => "{species_fit} the {count} recognized names"
  }
}

pub view Verdict(report: Report, marks: CheckMarks, children: view()) {
  live finding = report.finding
  live mentions = report.readings.map(reading => reading.mention)
  live outcome = outcome_of(@finding)
  live tone = tone_of(@outcome, marks.caveat())

  <div class="verdict verdict-{@tone}">
    <div class="stack">
      <h2 aria-live="polite">
        match @outcome {
          :fits => <Icon name={icons.circle_check}/>
          :clashes => <Icon name={icons.circle_x}/>
          :fits_in_part | :unrecognized => <Icon name={icons.circle_alert}/>
        }
        {headline(@finding, @mentions.size)}
      </h2>
      match @outcome {
        :clashes => <Clashes finding={@finding} mentions={@mentions}/>
        :unrecognized => <p>
          "No species can be offered until a name has an approved usage in its region, or is a known botanical name."
        </p>
        :fits | :fits_in_part => <Offered report={report} marks={marks}/>
      }
      if not marks.named_not_offered.is_empty() {
        <p class="warning">
          <b>
            "The papers name "
            <i>{marks.named_not_offered.join(", ")}</i>
            ", which "
            {if marks.named_not_offered.size == 1 { "is" } else { "are" }}
            " marked for extra checks."
          </b>
        </p>
      }
    </div>
    children()
  </div>
}

view Offered(report: Report, marks: CheckMarks) {
  live marked_count = report.finding.offered.count(name => marks.is_marked(name))

  <ul class="offered">
    for name in report.finding.offered {
      <li class.is-marked={marks.is_marked(name)}>
        <SpeciesLink name={name}/>
        <MarkIcons marked_names={marks.marked_names(name)}/>
        for it in report.old_names if it.accepted_name == name key it.renaming.old_name {
          <small class="old-name source">
            "Formerly "
            <a href="/species/{it.renaming.old_name}"><i>{it.renaming.old_name}</i></a>
            ". Source: "
            <cite>{it.renaming.source}</cite>
          </small>
        }
      </li>
    }
  </ul>
  if @marked_count > 0 {
    <p class="warning">
      <b>"{@marked_count.with_noun("species needs", "species need")} extra checks."</b>
    </p>
  }
}

pub view Clashes(finding: Finding, mentions: [Mention]) {
  if not finding.clashing_group.is_empty() {
    <p>"Any two of these names could be the same wood, but no species fits them all."</p>
  }
  <ul class="clashes">
    for i, pair in finding.clashes key i {
      <li>
        <b>{mentions[pair.first].caption()}</b>
        " and "
        <b>{mentions[pair.second].caption()}</b>
        " have no species in common."
      </li>
    }
    for at in finding.clashing_group { <li><b>{mentions[at].caption()}</b></li> }
  </ul>
}
