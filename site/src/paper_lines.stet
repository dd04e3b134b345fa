// The lines in which an auditor copies names from the papers. They last while she visits other
// screens, as when she goes to add a usage, and through a reload.
import icons { Icon }
import json { Json }
import storage
import ../../share/limits { max_name_length, max_names }
import ../../share/papers { Mention, Mentions, Paper, Words }
import ./name_fields { PaperNameField, RegionField }

data Line { key id: Int, paper: Paper, name: Text = "", region: Text = "" }

Line is Json

const usual_lines: List<Line> = [
  Line { id: 1, paper: :invoice },
  Line { id: 2, paper: :permit },
  Line { id: 3, paper: :label },
]

// Each tab has its own, and they go when she closes it or signs out.
live kept = storage.slot("paper_lines", usual_lines, area: :session)
live lines = @kept.value

// The lines that have a name. It's none if one is too long, so that a check never leaves one out.
pub live mentions = to_mentions(@lines)

fn to_mentions(typed: [Line]) -> Mentions? {
  var found = List<Mention>()
  for line in typed {
    if line.name.is_blank() { continue }
    found.push(Mention {
      paper: line.paper,
      name: try Words.of(line.name),
      region: try Words.of(line.region),
    })
  }

  Mentions.of(found)
}

pub fn clear() { @kept.set(usual_lines) }

pub fn start_from(saved: [Mention]) {
  var started = List<Line>()
  for id, mention in saved {
    started.push(Line { id, paper: mention.paper, name: mention.name, region: mention.region })
  }

  @kept.set(started)
}

fn add_line() {
  @kept.change(all => all.push(Line { id: (all.last()?.id else 0) + 1, paper: :other }))
}

fn remove_line(id: Int) { @kept.change(all => all.retain(line => line.id != id)) }

fn update(id: Int, change: pure fn(edit Line)) {
  @kept.change(all => {
    for edit line in all {
      if line.id == id { change(edit line) }
    }
  })
}

pub view PaperLines() {
  <div class="card papers">
    <div class="line headings" aria-hidden="true">
      <span>"Paper"</span><span>"Name, as it's written"</span><span>"Region"</span>
    </div>
    for i, line in @lines {
      // allow(old-index): the number only labels the fields, and the handlers go by the id.
      <LineFields line={line} number={i + 1}/>
    }
    if @mentions is none {
      <p class="danger" role="alert">
        "A name or a region can have up to {max_name_length} characters."
      </p>
    }
    <div class="row">
      <button disabled={@lines.size >= max_names} on.click={add_line()}>
        <Icon name={icons.plus}/>"Add a name"
      </button>
      <button class="ghost" on.click={clear()}>"Clear"</button>
    </div>
  </div>
}

view LineFields(line: Line, number: Int) {
  <div class="line">
    <select
      aria-label="Paper {number}"
      value={line.paper}
      on.change={update(line.id, it => { it.paper = value })}
    >
      for paper in Paper.all { <option value={paper.name}>{paper.title()}</option> }
    </select>
    <PaperNameField
      aria-label="Name {number}"
      placeholder="Trade or botanical name"
      text={line.name}
      on.enter={update(line.id, it => { it.name = value })}
    />
    <RegionField
      aria-label="Region {number}"
      placeholder="Region"
      text={line.region}
      on.enter={update(line.id, it => { it.region = value })}
    />
    <button class="icon ghost" aria-label="Remove line {number}" on.click={remove_line(line.id)}>
      <Icon name={icons.x}/>
    </button>
  </div>
}
