// Calls that a scene makes without a page, and what it expects of them.
import calls { Edit, Seen }
import server/scenarios { TestClient }
import ../../share/papers { Mention, Mentions }
import ../checks { Report }
import ../mark { Caution, Concern, MarkChange }
import ../marks
import ../matching { Finding, Pair }
import ../review { Effect }
import ../showing { ShownUsage, SynonymWording, Wording }
import ../species
import ../synonym { Renaming }
import ../synonyms { SynonymProposal }
import ../usages { Proposal }

// ## Usages and synonyms

// The species are separated by commas.
pub fn proposal(name: Str, region: Str, species: Str, source: Str = "A permit") -> Proposal {
  Proposal { name, region, species: species.split(',').list().map(part => Text(part)), source }
}

pub fn enter_teak(author: TestClient) -> Text {
  author.send(Server.usages.add(proposal("Teak", "Myanmar", "Tectona grandis")))
}

pub fn newest(author: TestClient) -> ShownUsage { copy author.send(Server.usages.mine())[0] }

// The author's newest usage, as a page would send it back.
pub fn seen_newest(author: TestClient) -> Seen<Wording> {
  shown = newest(author)
  Seen.of(Wording { id: shown.id, entry: shown.entry })
}

// The queue, when it has no synonyms.
pub fn queued_usages(expert: TestClient) -> List<(ShownUsage, Effect)> {
  expert.send(Server.review.queue()).map(queued => {
    :usage(usage, effect) = queued.item else panic("a synonym is waiting")
    (usage, effect)
  })
}

pub fn renaming(old_name: Str, new_name: Str, source: Str = "A flora") -> SynonymProposal {
  SynonymProposal { old_name, new_name, source }
}

// Returns it as a page would send it back.
pub fn enter_synonym(
  author: TestClient,
  old_name: Str,
  new_name: Str,
  source: Str = "A flora",
) -> Seen<SynonymWording> {
  id = author.send(Server.synonyms.add(renaming(old_name, new_name, source: source)))
  Seen.of(SynonymWording { id, entry: Renaming { old_name, new_name, source } })
}

// ## Marks

// What isn't given stays as it is.
pub fn edit_mark(expert: TestClient, name: Str, concern: Concern? = none, advice: Str? = none) {
  was = expert.send(Server.species.page(name)).mark?.caution else panic("it isn't marked")
  now = Caution { concern: concern else was.concern, advice: advice else was.advice }
  _ = expert.send(Server.marks.reword(name, Edit.of(was, now)))
}

pub fn history(reader: TestClient, name: Str) -> List<(Text, MarkChange)> {
  reader.send(Server.species.page(name)).history.map(entry => (entry.by.name, entry.change))
}

// ## Checks

// Each line is a name and its region.
pub fn on_permit(lines: [(Str, Str)]) -> Mentions {
  lines.map(((name, region)) => Mention { paper: :permit, name, region })
}

pub fn report(client: TestClient, lines: [(Str, Str)]) -> Report {
  client.send(Server.checks.run(on_permit(lines)))
}

pub fn finding(client: TestClient, lines: [(Str, Str)]) -> Finding { report(client, lines).finding }

pub fn offering(species: [Str], unknown: [Int] = []) -> Finding {
  Finding { offered: species.map(name => Text(name)), unknown, clashes: [], clashing_group: [] }
}

pub const two_clash = Finding { ..offering([]), clashes: [Pair { first: 0, second: 1 }] }
