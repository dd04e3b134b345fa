// The people and the small dictionaries that most scenes start from.
import calls { Seen }
import server/scenarios { TestClient }
import ../../share/papers { Mention, Mentions }
import ../marks
import ../review
import ../shipment { Details }
import ../shipments
import ../showing { SynonymWording }
import ../usages
import ./accounts { joined, specialist }
import ./requests { enter_synonym, proposal, seen_newest }
import ./samples {
  anthotheca, ask_for_permit, blackwood, easily_mistaken, hybrid_poplar, impetiginosus, ivorensis,
  kosso, pseudostrobus, rosewood, senegalensis, serratifolius, tabebuia,
}

// Ann is an auditor, and Sam is a specialist.
pub data Team { ann: TestClient, sam: TestClient }

// Their dictionary is empty.
pub fn Team.new() -> Team { Team { ann: joined("ann"), sam: specialist("sam") } }

pub fn Team.enter(self, name: Str, region: Str, species: Str, source: Str = "A permit") {
  _ = @ann.send(Server.usages.add(proposal(name, region, species, source: source)))
}

pub fn Team.approve(self, name: Str, region: Str, species: Str, source: Str = "A permit") {
  @enter(name, region, species, source: source)
  @sam.send(Server.review.approve(seen_newest(@ann)))
}

// Ann enters it, and Sam approves it.
pub fn rename(
  people: Team,
  old_name: Str,
  new_name: Str,
  source: Str = "A flora",
) -> Seen<SynonymWording> {
  seen = enter_synonym(people.ann, old_name, new_name, source: source)
  people.sam.send(Server.review.approve_synonym(seen))
  seen
}

// Makes each of these spellings known, as a species of its own.
pub fn approve_apart(people: Team, name: Str, region: Str, species: [Str]) {
  joins = species[1..].map(other => rename(people, other, species[0]))
  people.approve(name, region, species.join(","))
  for seen in joins {
    people.sam.send(Server.review.retire_synonym(seen, "They differ"))
  }
}

// Three trade names whose species overlap, so that any two can be the same wood.
pub fn team() -> Team {
  made = Team()
  made.approve("Mahogany", "Ghana", "Khaya ivorensis, Khaya anthotheca", source: "Export list")
  made.approve("mahogany", "ghana", "Khaya senegalensis, Khaya ivorensis", source: "Mill register")
  made.approve("Mahogany", "Peru", "Swietenia macrophylla")
  made.approve("Acajou", "Côte d'Ivoire", "Khaya ivorensis, Khaya anthotheca, Khaya grandifoliola")
  made.approve("Caïlcédrat", "Mali", "Khaya senegalensis, Khaya grandifoliola")
  made
}

// For botanical names and synonyms. Ipê and Tahuarí give one species two names.
pub fn permit_team() -> Team {
  made = Team()
  made.approve("Sapele", "Ghana", "Entandrophragma cylindricum")
  made.approve("Mahogany", "Ghana", "{anthotheca}, {ivorensis}")
  made.approve("Caïlcédrat", "Mali", senegalensis)
  made.approve("Ipê", "Brazil", "{impetiginosus}, {serratifolius}")
  made.approve("Tahuarí", "Peru", tabebuia)
  made
}

// For second spellings, and for the marked species that a paper names.
pub fn pine_team() -> Team {
  made = Team()
  made.approve("Pino", "Mexico", pseudostrobus)
  made.approve("Poplar", "France", hybrid_poplar)
  made.approve("Mahogany", "Ghana", ivorensis)
  for name in [hybrid_poplar, rosewood] {
    made.sam.send(Server.marks.add(name, ask_for_permit, is_confirmed: true))
  }

  made
}

pub const kosso_papers: Mentions = [
  Mention { paper: :invoice, name: "Kosso", region: "Ghana" },
  Mention { paper: :permit, name: "Rosewood", region: "Ghana" },
]

// Sam has marked kosso as easily mistaken, and Ann has then saved GH-1, which offers it alone.
pub fn kosso_team() -> Team {
  made = Team()
  made.approve("Kosso", "Ghana", kosso)
  made.approve("Rosewood", "Ghana", "{blackwood}, {kosso}")
  made.sam.send(Server.marks.add(kosso, easily_mistaken))
  _ = made.ann.send(Server.shipments.add(kosso_papers, Details { reference: "GH-1", note: "" }))
  made
}
