// Several people do drawn work at the same time, and the server is set beside a plain model of
// NOTES.md's rules. The model calls none of the server's code.
import calls { Edit, Seen }
import tasks
import extra/data_table { Query }
import server/scenarios { Reply, TestClient, kill, start }
import ../share/papers { Mention }
import ./helpers/accounts { invited, signed_in }
import ./helpers/requests { history }
import ./main { play }
import ./mark { Caution, Concern, MarkChange }
import ./matching { Finding, Pair }
import ./people
import ./roles { Role }
import ./shipment { Conclusion, Details, Marked }
import ./showing { SynonymWording, Wording }
import ./synonym { Renaming }
import ./synonyms { SynonymProposal }
import ./usage { Entry }
import ./usages { Proposal }

// ## What's drawn
// There are so few of each thing that steps often meet on the same one.

type Person = ann | sam | sue | admin

// A name in a region, each with two spellings.
table Trade   | wood: Str      | region: Str | odd_wood: Str  | odd_region: Str {
  oak_in_usa  | "Red oak"      | "USA"       | "RED-OAK™"     | "U.S.A."
  oak_in_peru | "Red oak"      | "Peru"      | "redoak"       | "Perú"
  ipe_in_peru | "Ipe"          | "Peru"      | "Ipê"          | "PERU"
  alba_in_usa | "Quercus alba" | "USA"       | "QUERCUS-ALBA" | "U.S.A."
  oaks_in_usa | "Quercus spp." | "USA"       | "quercus SPP"  | "usa"
}

table Tree | latin: Str {
  densa    | "Pasania densa"
  alba     | "Quercus alba"
  nigra    | "Quercus nigra"
  rubra    | "Quercus rubra"
  crossed  | "Quercus × alba"
}

table Tree.other_spelling(self) -> Tree? {
  :alba    => :crossed
  :crossed => :alba
  else     => none
}

// A mark's words. The last two differ only in their advice.
table Alert | concern: Concern | advice: Str {
  mistaken  | :lookalike       | "Take a sample."
  banned    | :restricted      | "Take a sample."
  seized    | :restricted      | "Hold the lot."
}

data Line { trade: Trade, is_odd: Bool }
data Words { line: Line, trees: (Tree, Tree) }
type Papers = List<Line> where 1 <= it.size <= 3

// Which of the model's usages and synonyms, or of its shipments, is meant.
type Pick = Int where 0 <= it <= 3

type Action =
  | enter(Words)
  | enter_synonym(Words)  // The first of its trees is the old name.
  | reword(Pick, Words)
  | withdraw(Pick)
  | approve(Pick)
  | send_back(Pick)
  | retire(Pick)
  | reinstate(Pick)
  | mark(Tree, Alert)
  | mark_unconfirmed(Tree, Alert)
  | edit_mark(Tree, Alert)
  | unmark(Tree)
  | save(Papers)
  | record(Pick)
  | delete(Pick)
  | set_role_of_sue(is_specialist: Bool)

data Step { who: Person, action: Action }

// A round's steps are taken at once, each from what its person saw before the round.
type Round = List<Step> where 1 <= it.size <= 3
type Rounds = List<Round> where it.size <= 10

fn Line.mention(self) -> Mention {
  if @is_odd {
    return Mention { paper: :label, name: @trade.odd_wood, region: @trade.odd_region }
  }

  Mention { paper: :invoice, name: @trade.wood, region: @trade.region }
}

fn Words.has(self, tree: Tree) -> Bool { tree == @trees.0 or tree == @trees.1 }

fn Words.entry(self) -> Entry {
  (mention, species) = (@line.mention(), latin(Tree.all.filter(tree => @has(tree))))
  Entry { name: mention.name, region: mention.region, species, source: "A permit" }
}

fn Words.proposal(self) -> Proposal {
  Entry { name, region, species, source } = @entry()
  Proposal { name, region, species, source }
}

fn Words.synonym_proposal(self) -> SynonymProposal {
  SynonymProposal { old_name: @trees.0.latin, new_name: @trees.1.latin, source: "A flora" }
}

fn Words.renaming(self) -> Renaming {
  Renaming { old_name: @trees.0.latin, new_name: @trees.1.latin, source: "A flora" }
}

fn Alert.caution(self) -> Caution { Caution { concern: @concern, advice: @advice } }

fn latin(trees: [Tree]) -> List<Text> { trees.map(tree => Text(tree.latin)) }

// ## The model

type Stage = waiting | approved | returned | retired | withdrawn

// Who retired or reinstated something, and why. The oldest comes first.
type Trail = List<(Text, Text)>

data ModelUsage {
  id: Text,
  author: Person,
  words: Words,
  is_synonym: Bool = false,
  stage: Stage = :waiting,
  trail: Trail = [],
}

fn ModelUsage.reads_as(self, other: ModelUsage) -> Bool {
  if @is_synonym {
    @words.trees == other.words.trees
  } else {
    @words.entry() == other.words.entry()
  }
}

data ModelShipment {
  id: Text,
  owner: Person?,  // none once it's deleted
  papers: Papers,
  records: List<Conclusion>,
}

data Model {
  is_sue_specialist: Bool = true,
  usages: List<ModelUsage> = [],
  marked: Map<Tree, Alert> = Map(),
  history: List<(Tree, Person, MarkChange)> = [],  // oldest first
  shipments: List<ModelShipment> = [],
}

fn Model.is_specialist(self, who: Person) -> Bool {
  who is :sam or (who is :sue and @is_sue_specialist)
}

fn Model.replacement(self, tree: Tree) -> Tree? {
  @usages.first_where(
    it => it.is_synonym and it.stage is :approved and it.words.trees.0 == tree
  )?.words.trees.1
}

fn Model.accepted(self, tree: Tree) -> Tree {
  if @replacement(tree) is some(newer) { @accepted(newer) } else { tree }
}

fn Model.as_species(self, names: [Tree]) -> List<Tree> {
  Tree.all.filter(tree => names.any(name => @accepted(name) == tree))
}

fn Model.known(self) -> List<Tree> {
  Tree.all.filter(
    tree => @marked.has(tree) or @usages.any(it => it.stage is :approved and it.words.has(tree))
  )
}

fn Model.is_second_spelling(self, tree: Tree) -> Bool {
  tree.other_spelling() is some(other) and @known().has(other) and not @known().has(tree)
}

fn Model.is_misspelled(self, words: Words, is_synonym: Bool) -> Bool {
  (one, other) = words.trees
  if one.other_spelling() != other {
    return @is_second_spelling(one) or @is_second_spelling(other)
  }

  not is_synonym and not (@known().has(one) and @known().has(other))
}

fn Model.marked_names(self, species: Tree) -> List<Tree> {
  Tree.all.filter(name => @marked.has(name) and @accepted(name) == species)
}

table is_botanical_name(trade: Trade, tree: Tree) -> Bool {
  :alba_in_usa | :alba or :crossed                     => true
  :oaks_in_usa | :alba or :nigra or :rubra or :crossed => true
  _            | _                                     => false
}

fn Model.names(self, line: Line, species: Tree) -> Bool {
  line.trade is :alba_in_usa and @as_species([Tree.alba, :crossed]).has(species)
}

fn Model.meaning(self, line: Line) -> List<Tree> {
  approved = @usages.filter(
    it => not it.is_synonym and it.stage is :approved and it.words.line.trade == line.trade
  )
  if approved.is_empty() {
    return @as_species(@known().filter(tree => is_botanical_name(line.trade, tree)))
  }

  @as_species(Tree.all.filter(tree => approved.any(it => it.words.has(tree))))
}

fn Model.conclude(self, papers: Papers) -> Conclusion {
  meanings = papers.map(line => @meaning(line))
  known = meanings.filter(trees => not trees.is_empty())
  offered = Tree.all.filter(tree => not known.is_empty() and known.all(trees => trees.has(tree)))
  var unknown = List<Int>(), clashes = List<Pair>()
  for first, one in meanings {
    if one.is_empty() { unknown.push(first) }
    for second, other in meanings {
      if second <= first or one.is_empty() or other.is_empty() { continue }
      if not one.any(tree => other.has(tree)) { clashes.push(Pair { first, second }) }
    }
  }

  // It takes three names to clash with no pair, and these papers have no more.
  is_group = not known.is_empty() and offered.is_empty() and clashes.is_empty()
  clashing_group: List<Int> = if is_group { [0, 1, 2] } else { [] }
  Conclusion {
    finding: Finding { offered: latin(offered), unknown, clashes, clashing_group },
    marked: offered.flat_map(tree => @marked_names(tree).map(name => Marked {
      species: tree.latin,
      concern: @marked[name].concern,
      old_name: if name == tree { none } else { name.latin },
    })),
  }
}

// What a specialist's page would send back. If there's no mark, that page is out of date.
fn Model.alert(self, tree: Tree) -> Alert { @marked.get(tree) else :mistaken }

// A pick counts back from the newest.
fn position(pick: Pick, size: Int) -> Int { size - 1 - pick % size }

// Returns whether the step is allowed. `shown` is the model as it was before the round.
fn Model.apply(edit self, shown: Model, step: Step, new_id: Str) -> Bool {
  who = step.who
  match step.action {
    :enter(words) => {
      if @is_misspelled(words, false) { return false }
      @usages.push(ModelUsage { id: new_id, author: who, words })
    }
    :enter_synonym(words) => {
      if words.trees.0 == words.trees.1 or @is_misspelled(words, true) { return false }
      @usages.push(ModelUsage { id: new_id, author: who, words, is_synonym: true })
    }
    :reword(pick, _)
        | :withdraw(pick)
        | :approve(pick)
        | :send_back(pick)
        | :retire(pick)
        | :reinstate(pick) => {
      at = position(pick, shown.usages.size)
      if not @usages[at].reads_as(shown.usages[at]) { return false }
      if @usages[at].is_synonym {
        (old_name, new_name) = @usages[at].words.trees
        is_fork_or_loop = @replacement(old_name) is not none or @accepted(new_name) == old_name
        if step.action is :approve(_) | :reinstate(_) and is_fork_or_loop { return false }
        if step.action is :reword(_, words) and words.trees.0 == words.trees.1 { return false }
      }

      offered = if step.action is :reword(_, words) { words } else { @usages[at].words }
      if step.action is :reword(_, _) | :approve(_) | :reinstate(_)
          and @is_misspelled(offered, @usages[at].is_synonym) {
        return false
      }

      is_author = @usages[at].author == who
      @usages[at].stage =
        next_stage(step.action, @usages[at].stage, is_author, @is_specialist(who)) else return false
      if step.action is :reword(_, words) { @usages[at].words = words }
      if step.action is :retire(_) { @usages[at].trail.push((who.name, "Outdated")) }
      if step.action is :reinstate(_) { @usages[at].trail.push((who.name, "Sound")) }
    }
    :mark(tree, alert) | :mark_unconfirmed(tree, alert) => {
      if step.action is :mark_unconfirmed(_, _) and not @known().has(tree) { return false }
      if not @is_specialist(who) or @marked.has(tree) or @is_second_spelling(tree) { return false }
      @history.push((tree, who, :saved(alert.caution())))
      @marked[tree] = alert
    }
    :edit_mark(tree, alert) => {
      if not @is_specialist(who) or @marked.get(tree) != shown.alert(tree) { return false }
      if @marked[tree] != alert { @history.push((tree, who, :saved(alert.caution()))) }
      @marked[tree] = alert
    }
    :unmark(tree) => {
      if not @is_specialist(who) { return false }
      was = @marked.get(tree) else return true
      if was != shown.alert(tree) { return false }
      @history.push((tree, who, :removed(was.concern, "Lifted")))
      _ = @marked.swap_remove(tree)
    }
    :save(papers) => @shipments.push(ModelShipment {
      id: new_id,
      owner: who,
      papers,
      records: [@conclude(papers)],
    })
    :record(pick) => {
      at = position(pick, shown.shipments.size)
      today = @conclude(@shipments[at].papers)
      edit saved = @shipments[at]
      if saved.owner != who or today != shown.conclude(saved.papers) { return false }
      if saved.records.last() != today { saved.records.push(today) }
    }
    :delete(pick) => {
      edit saved = @shipments[position(pick, shown.shipments.size)]
      if saved.owner != who { return false }
      saved.owner = none
    }
    :set_role_of_sue(is_specialist) => {
      if who is not :admin { return false }
      @is_sue_specialist = is_specialist
    }
  }

  true
}

table next_stage(action: Action, stage: Stage, is_author: Bool, is_specialist: Bool) -> Stage? {
  :reword(_, _) | :waiting or :returned | true  | _    => :waiting
  :withdraw(_)  | :waiting or :returned | true  | _    => :withdrawn
  :approve(_)   | :waiting              | false | true => :approved
  :send_back(_) | :waiting              | false | true => :returned
  :retire(_)    | :approved             | _     | true => :retired
  :reinstate(_) | :retired              | false | true => :approved
  _             | _                     | _     | _    => none
}

// What one person can see of the usages, the shipments and the marks.
data Sight {
  usages: List<(Text, Entry, Stage, Trail)>,
  synonyms: List<(Text, Renaming, Stage, Trail)>,
  queue: List<Text>,
  shipments: List<ShipmentSight>,
  may_mark: Bool,
  species: List<Text>,
  marked: List<List<Text>>,                   // each marked species' marked names
  histories: List<List<(Text, MarkChange)>>,  // each tree's, with people's names
}

data ShipmentSight {
  id: Text,
  today: Conclusion,
  has_changed: Bool,
  records: List<Conclusion>,
  marks: List<Text>,
  names_marked_species: Bool,
}

fn Model.sight(self, who: Person) -> Sight {
  own = @usages.filter(it => it.author == who and it.stage is not :withdrawn).reversed()
  queued = @usages.filter(it => @is_specialist(who) and it.author != who and it.stage is :waiting)
  marked = Tree.all.filter(tree => not @marked_names(tree).is_empty())
  Sight {
    usages: own
      .filter(it => not it.is_synonym)
      .map(it => (it.id, it.words.entry(), it.stage, it.trail)),
    synonyms: own
      .filter(it => it.is_synonym)
      .map(it => (it.id, it.words.renaming(), it.stage, it.trail)),
    queue: queued.map(it => it.id).sorted(),
    shipments: @shipments.filter(it => it.owner == who).reversed().map(it => ShipmentSight {
      id: it.id,
      today: @conclude(it.papers),
      has_changed: it.records.last() != @conclude(it.papers),
      records: it.records,
      marks: latin(
        marked
          .filter(tree => it.papers.any(line => @meaning(line).has(tree) or @names(line, tree)))
          .flat_map(tree => @marked_names(tree))
      ),
      names_marked_species: marked.any(tree => it.papers.any(line => @names(line, tree))),
    }),
    may_mark: @is_specialist(who),
    species: latin(@as_species(@known())),
    marked: marked.map(tree => latin(@marked_names(tree))),
    histories: Tree.all.map(
      tree => @history.filter(it => it.0 == tree).reversed().map(it => (Text(it.1.name), it.2))
    ),
  }
}

// ## The server

data Office { clients: List<TestClient>, id_of_sue: Text }

fn Office.new() -> Office {
  ((ann, _), (sam, _)) = (invited("ann"), invited("sam", :specialist))
  (sue, id_of_sue) = invited("sue", :specialist)
  Office { clients: [ann, sam, sue, signed_in("admin")], id_of_sue }
}

const lot_7 = Details { reference: "Lot 7", note: "" }

fn Model.usage(self, pick: Pick) -> read ModelUsage { @usages[position(pick, @usages.size)] }

fn Model.seen(self, pick: Pick) -> Seen<Wording> {
  Seen.of(Wording { id: @usage(pick).id, entry: @usage(pick).words.entry() })
}

fn Model.shipment(self, pick: Pick) -> read ModelShipment {
  @shipments[position(pick, @shipments.size)]
}

// Returns none if the action doesn't pick a synonym.
fn post_about_synonym(client: TestClient, shown: Model, action: Action) -> Reply? {
  pick = match action {
    :reword(it, _) | :withdraw(it) | :approve(it) | :send_back(it) | :retire(it) | :reinstate(it) =>
      it
    else => return none
  }

  picked = shown.usage(pick)
  if not picked.is_synonym { return none }
  seen = Seen.of(SynonymWording { id: picked.id, entry: picked.words.renaming() })
  match action {
    :reword(_, words) => {
      change = Edit.of(picked.words.synonym_proposal(), words.synonym_proposal())
      client.post_call(Server.synonyms.reword(picked.id, change))
    }
    :withdraw(_) => client.post_call(Server.synonyms.withdraw(seen))
    :approve(_) => client.post_call(Server.review.approve_synonym(seen))
    :send_back(_) => client.post_call(Server.review.send_back_synonym(seen, "Unsourced"))
    :reinstate(_) => client.post_call(Server.review.reinstate_synonym(seen, "Sound"))
    else => client.post_call(Server.review.retire_synonym(seen, "Outdated"))
  }
}

fn Office.post(self, shown: Model, step: Step) -> Reply {
  client = @clients[Int(step.who)]
  if post_about_synonym(client, shown, step.action) is some(reply) { return reply }
  match step.action {
    :enter_synonym(words) => client.post_call(Server.synonyms.add(words.synonym_proposal()))
    :enter(words) => client.post_call(Server.usages.add(words.proposal()))
    :reword(pick, words) => {
      change = Edit.of(shown.usage(pick).words.proposal(), words.proposal())
      client.post_call(Server.usages.reword(shown.usage(pick).id, change))
    }
    :withdraw(pick) => client.post_call(Server.usages.withdraw(shown.seen(pick)))
    :approve(pick) => client.post_call(Server.review.approve(shown.seen(pick)))
    :send_back(pick) => client.post_call(Server.review.send_back(shown.seen(pick), "Unsourced"))
    :retire(pick) => client.post_call(Server.review.retire(shown.seen(pick), "Outdated"))
    :reinstate(pick) => client.post_call(Server.review.reinstate(shown.seen(pick), "Sound"))
    :mark(tree, alert) =>
      client.post_call(Server.marks.add(tree.latin, alert.caution(), is_confirmed: true))
    :mark_unconfirmed(tree, alert) =>
      client.post_call(Server.marks.add(tree.latin, alert.caution()))
    :edit_mark(tree, alert) => {
      change = Edit.of(shown.alert(tree).caution(), alert.caution())
      client.post_call(Server.marks.reword(tree.latin, change))
    }
    :unmark(tree) => client.post_call(
      Server.marks.remove(tree.latin, Seen.of(shown.alert(tree).caution()), "Lifted")
    )
    :save(papers) => client.post_call(Server.shipments.add(papers.map(it => it.mention()), lot_7))
    :record(pick) => {
      today = Seen.of(shown.conclude(shown.shipment(pick).papers))
      client.post_call(Server.shipments.record_today(shown.shipment(pick).id, today))
    }
    :delete(pick) =>
      client.post_call(Server.shipments.delete(shown.shipment(pick).id, Seen.of(lot_7)))
    :set_role_of_sue(is_specialist) => {
      role: Role = if is_specialist { :specialist } else { :auditor }
      client.post_call(Server.people.set_role(@id_of_sue, role))
    }
  }
}

fn sight_of(client: TestClient) -> Sight {
  Sight {
    usages: client.send(Server.usages.mine()).map(card_sight),
    synonyms: client.send(Server.synonyms.mine()).map(card_sight),
    queue: client.send(Server.review.queue()).map(it => it.id).sorted(),
    shipments: client.send(Server.shipments.list()).map(listed => shipment_sight(client, listed)),
    may_mark: client.send(Server.marks.may_mark()),
    species: client.send(Server.species.list(Query {})).rows.map(row => row.name),
    marked: client.send(Server.marks.marked_species()).map(it => it.marked_names),
    histories: Tree.all.map(tree => history(client, tree.latin)),
  }
}

fn card_sight<E: Copy>(card: showing.Shown<E>) -> (Text, E, Stage, Trail) {
  var trail: Trail = []
  for it in card.reinstatements {
    trail.extend([(it.retired_by.name, it.retired_for), (it.by.name, it.reason)])
  }

  if card.status is :retired(_, by, reason) { trail.push((by.name, reason)) }
  (card.id, card.entry, stage_of(card.status), trail)
}

fn shipment_sight(client: TestClient, listed: shipments.Listed) -> ShipmentSight {
  page = client.send(Server.shipments.page(listed.id))
  expect page.today == listed.today and page.has_changed == listed.has_changed
  expect page.report.finding == listed.today.finding
  expect page.report == client.send(Server.checks.run(listed.mentions))
  ShipmentSight {
    id: listed.id,
    today: listed.today,
    has_changed: listed.has_changed,
    records: (page.earlier + [page.latest]).map(record => record.conclusion),
    marks: page.report.marks.map(mark => mark.species),
    names_marked_species: listed.names_marked_species,
  }
}

table stage_of(status: showing.ShownStatus) -> Stage {
  :waiting          => :waiting
  :approved(_)      => :approved
  :returned(_, _)   => :returned
  :retired(_, _, _) => :retired
}

// ## The two side by side

const orders = [[0, 1, 2], [0, 2, 1], [1, 0, 2], [1, 2, 0], [2, 0, 1], [2, 1, 0]]

// Some order of the steps has to explain which were accepted, and all that everyone then sees.
fn Office.play_round(self, edit model: Model, round: [Step]) {
  shown = copy model
  replies = tasks.map_index(round.size, at => @post(shown, round[at]))
  expect replies.all(reply => reply.status() is 200 | 400 | 403 | 404 | 409)
  actual = (replies.map(reply => reply.status() == 200), @clients.map(sight_of))
  tries = orders.map(order => {
    var tried = copy shown, accepted = List.filled(round.size, false)
    var was_specialist = false
    for at in order.filter(at => at < round.size) {
      // A change is refused if its sender is demoted while it's under way.
      was_specialist = was_specialist or tried.is_sue_specialist
      is_demoted = round[at].who is :sue and was_specialist and not tried.is_sue_specialist
      if is_demoted and replies[at].contains("right_ended") { continue }
      accepted[at] = tried.apply(shown, round[at], replies[at].body.replace(`"`, ""))
    }

    ((accepted, Person.all.map(who => tried.sight(who))), tried)
  })

  (expected, explained) = tries.first_where(it => it.0 == actual) else tries[0]
  expect actual == expected
  model = explained
}

fn Office.play_step(self, edit model: Model, who: Person, action: Action) {
  @play_round(edit model, [Step { who, action }])
}

const every_trade: Papers = Trade.all[..3].map(trade => Line { trade, is_odd: false })

// So that none of the first usages is refused.
fn uncrossed(tree: Tree) -> Tree {
  if tree is :crossed { :alba } else { tree }
}

// Ann's shipment rests on three usages, and the last of them is still waiting.
fn Office.start_work(self, meanings: [(Tree, Tree); 3]) -> Model {
  var model = Model {}
  for at, who in [Person.ann, :admin, :sue] {
    trees = (uncrossed(meanings[at].0), uncrossed(meanings[at].1))
    @play_step(edit model, who, :enter(Words { line: every_trade[at], trees }))
    if who is not :sue { @play_step(edit model, :sam, :approve(0)) }
  }

  @play_step(edit model, :ann, :save(every_trade))
  model
}

test "drawn work by several people at once agrees with the model, and outlasts a crash" (
  meanings: [(Tree, Tree); 3],
  rounds: Rounds,
) with scenarios {
  set_time_limit(5m)
  play(() => {
    office = Office()
    var model = office.start_work(meanings)
    for round in rounds { office.play_round(edit model, round) }
    kill()
    start([])
    expect office.clients.map(sight_of) == Person.all.map(who => model.sight(who))
  })
}

// The rest of these tests take the paths that drawn work seldom does.

test "drawn synonyms that are decided on two at a time, among marks and shipments, agree with the model" (
  meanings: [(Tree, Tree); 3],
  lines: [Line; 2],
  changes: [(Words, Words, Tree, Alert, Pick); 3],
) with scenarios {
  set_time_limit(5m)
  play(() => {
    office = Office()
    var model = office.start_work(meanings)
    for line in lines { office.play_step(edit model, :ann, :save([line])) }
    for (first, second, tree, alert, pick) in changes {
      for words in [first, second] { office.play_step(edit model, :ann, :enter_synonym(words)) }
      office.play_step(edit model, :sam, :mark(tree, alert))
      office.play_round(edit model, [
        Step { who: :sam, action: :approve(0) },
        Step { who: :sue, action: :approve(1) },
        Step { who: :ann, action: :record(pick) },
      ])
      office.play_step(edit model, :ann, :record(pick))
      office.play_step(edit model, :sam, :retire(pick))
    }
  })
}

test "drawn usages, synonyms and marks of a species that a paper names agree with the model" (
  meanings: [(Tree, Tree); 3],
  reading: (Tree, Tree),
  changes: [(Words, Tree); 3],
) with scenarios {
  set_time_limit(5m)
  play(() => {
    office = Office()
    var model = office.start_work(meanings)
    line = Line { trade: :alba_in_usa, is_odd: true }
    office.play_step(edit model, :ann, :save([line]))
    office.play_step(edit model, :ann, :enter(Words { line, trees: reading }))
    for (words, tree) in changes {
      office.play_step(edit model, :sam, :approve(0))
      office.play_step(edit model, :sam, :mark(tree, :banned))
      office.play_step(edit model, :ann, :enter_synonym(words))
    }
  })
}

test "drawn usages and synonyms that are retired and reinstated at once agree with the model" (
  meanings: [(Tree, Tree); 3],
  changes: [(Words, Pick, Pick); 3],
) with scenarios {
  set_time_limit(5m)
  play(() => {
    office = Office()
    var model = office.start_work(meanings)
    for (words, one, other) in changes {
      office.play_step(edit model, :ann, :enter_synonym(words))
      office.play_step(edit model, :sue, :retire(one))
      office.play_round(edit model, [
        Step { who: :sam, action: :approve(0) },
        Step { who: :sue, action: :reinstate(one) },
        Step { who: :sam, action: :retire(other) },
      ])
      office.play_step(edit model, :ann, :record(0))
      office.play_step(edit model, :sam, :reinstate(other))
    }
  })
}

table Spelling | tree: Tree {
  plain        | :alba
  hybrid       | :crossed
  unrelated    | :rubra
}

test "drawn spellings of one name, which are approved, reinstated and marked at once, agree with the model" (
  changes: [([(Spelling, Spelling, Bool); 2], Spelling, Pick); 3],
) with scenarios {
  set_time_limit(5m)
  play(() => {
    office = Office()
    var model = office.start_work([(:nigra, :rubra); 3])
    for (entries, marked, pick) in changes {
      for (one, other, is_synonym) in entries {
        words = Words { line: every_trade[0], trees: (one.tree, other.tree) }
        office.play_step(
          edit model,
          :ann,
          if is_synonym { :enter_synonym(words) } else { :enter(words) },
        )
      }

      office.play_round(edit model, [
        Step { who: :sam, action: :approve(0) },
        Step { who: :sue, action: :approve(1) },
        Step { who: :sue, action: :mark(marked.tree, :banned) },
      ])
      office.play_round(edit model, [
        Step { who: :sam, action: :retire(pick % 2) },
        Step { who: :sue, action: :reinstate(pick) },
        Step { who: :sam, action: :unmark(marked.tree) },
      ])
    }
  })
}

const oak = Words { line: every_trade[0], trees: (:alba, :rubra) }

const usage_actions: List<Action> = [
  :reword(0, Words { ..oak, trees: (:alba, :nigra) }),
  :withdraw(0),
  :approve(0),
  :send_back(0),
  :retire(0),
  :reinstate(0),
]

fn Office.add_usage(
  self,
  edit model: Model,
  author: Person,
  stage: Stage,
  is_synonym: Bool = false,
) {
  // An earlier one that still stands would keep this from being approved.
  if is_synonym and model.replacement(:alba) is not none {
    @play_step(edit model, :sam, :retire(0))
  }

  @play_step(edit model, author, if is_synonym { :enter_synonym(oak) } else { :enter(oak) })
  if stage is :approved | :retired { @play_step(edit model, :sam, :approve(0)) }
  if stage is :retired { @play_step(edit model, :sam, :retire(0)) }
  if stage is :returned { @play_step(edit model, :sam, :send_back(0)) }
  if stage is :withdrawn { @play_step(edit model, author, :withdraw(0)) }
  expect model.usage(0).stage == stage
}

test "all that anyone can try on a usage or a synonym, at any stage, agrees with the model"
    with scenarios {
  set_time_limit(5m)
  play(() => {
    (office, author, stage) = (Office(), each(Person.ann, :sue), each(Stage.all))
    is_synonym = each(false, true)
    var model = Model {}
    for who in Person.all {
      for action in usage_actions {
        office.add_usage(edit model, author, stage, is_synonym: is_synonym)
        office.play_step(edit model, who, action)
      }
    }
  })
}

test "any two changes to a usage or a synonym at once agree with the model" with scenarios {
  set_time_limit(5m)
  play(() => {
    (office, stage) = (Office(), each(Stage.waiting, :approved, :returned, :retired))
    is_synonym = each(false, true)
    steps = usage_actions.map(action => Step {
      who: if action is :reword(_, _) | :withdraw(_) { :ann } else { :sam },
      action,
    })

    var model = Model {}
    for first in steps {
      for second in steps {
        office.add_usage(edit model, :ann, stage, is_synonym: is_synonym)
        office.play_round(edit model, [first, second])
      }
    }
  })
}

test "any two changes to an offered species' mark at once, beside a recording, agree with the model"
    with scenarios {
  set_time_limit(5m)
  play(() => {
    office = Office()
    var model = office.start_work([(:alba, :nigra), (:alba, :rubra), (:alba, :alba)])
    actions = Alert.all.map(alert => Action.edit_mark(:alba, alert))
      + [Action.mark(:alba, :banned), :unmark(:alba)]
    first = each(actions)
    for second in actions {
      office.play_step(edit model, :sam, :unmark(:alba))
      office.play_step(edit model, :ann, :record(0))
      office.play_step(edit model, :sam, :mark(:alba, :banned))
      office.play_round(edit model, [
        Step { who: :sam, action: first },
        Step { who: :sue, action: second },
        Step { who: :ann, action: :record(0) },
      ])
    }
  })
}

test "a mark that isn't confirmed is saved just while its name is known" with scenarios {
  play(() => {
    (office, stage, is_synonym) = (Office(), each(Stage.all), each(false, true))
    var model = Model {}
    office.add_usage(edit model, :ann, stage, is_synonym: is_synonym)
    office.play_step(edit model, :sam, :mark_unconfirmed(:nigra, :banned))
    office.play_step(edit model, :sam, :mark_unconfirmed(:alba, :banned))
    office.play_round(edit model, [
      Step { who: :sue, action: :retire(0) },
      Step { who: :sam, action: :mark_unconfirmed(:rubra, :banned) },
    ])
  })
}

test "a shipment is flagged when a third name comes to clash with the other two together"
    with scenarios {
  play(() => {
    office = Office()
    var model = office.start_work([(:alba, :nigra), (:nigra, :rubra), (:rubra, :alba)])
    office.play_step(edit model, :sam, :approve(0))
    lot = copy model.sight(:ann).shipments[0]
    expect lot.has_changed and lot.today.finding.clashing_group == [0, 1, 2]
  })
}

test "a specialist who is demoted as she works either has her way or changes nothing"
    with scenarios {
  play(() => {
    office = Office()
    var model = Model {}
    office.add_usage(edit model, :ann, :waiting)
    demotion = Step { who: :admin, action: :set_role_of_sue(false) }
    work = Step { who: :sue, action: each(:approve(0), :enter(oak)) }
    office.play_round(edit model, each([demotion, work], [work, demotion]))
  })
}
