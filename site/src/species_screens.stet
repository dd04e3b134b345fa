// The list of species, and each one's own page.
import icons { Icon }
import extra/data_table { Column, DataTable, FilterOption, Query }
import ../../src/dictionary { Sense }
import ../../src/mark { Concern }
import ../../src/species { SpeciesPage, SpeciesRow }
import ./layout { Shell }
import ./mark_forms { AddMarkButton, MarkButtons }
import ./mark_history { MarkHistory }
import ./species_parts { concern_title, ConcernBadge, MarkNotice, SpeciesLink, SpeciesList }
import ./submission_cards { SynonymCard }
import ../../src/marks

fn columns() -> List<Column> {
  concerns = Concern.all.map(it => FilterOption { value: it.name, label: concern_title(it) })
  [
    data_table.column("name", "Species"),
    data_table.column("trade_names", "Sold as", sortable: false, cell_class: "wrap"),
    data_table.column("concern", "Extra checks", sortable: false, options: concerns),
  ]
}

view SpeciesListScreen(
  edit search: Text = "",
  edit filter: Text = "",
  edit sort: Text = "",
  edit page: Int = 1,
  edit page_size: Int = 25,
) at "/species" in Shell {
  live query = Query {
    search: @search,
    filter: @filter,
    sort: @sort,
    page: @page,
    page_size: @page_size,
  }

  live found = await Server.species.list(Query {
    search: @search,
    filter: @filter,
    sort: @sort,
    page: @page,
    page_size: @page_size,
  })

  live may_mark = await Server.marks.may_mark()
  live table = data_table.table(
    @found.rows,
    row => row.name,
    columns(),
    @query,
    default_sort: "name",
    server_total: @found.total,
    is_loading: @found.query != @query,
    on.query: (@search, @filter, @sort, @page, @page_size) = value.parts(),
  )

  <title>"Species"</title>
  <header>
    <hgroup><h1>"Species"</h1><p>"Each timber, and the names that it's sold under."</p></hgroup>
    if @may_mark { <AddMarkButton/> }
  </header>
  <DataTable
    table={@table}
    label="Species"
    empty="A species is listed once it's marked, or is in an approved usage or synonym."
    cell={SpeciesCell}
  />
}

view SpeciesCell(row: SpeciesRow, field: Text) {
  match field {
    "name" => {
      <a class="row-link latin" href="/species/{row.name}">{row.name}</a>
      if not row.old_names.is_empty() {
        <small class="old-name muted">"Formerly " <i>{row.old_names.join(", ")}</i></small>
      }
    }
    "trade_names" => <span class="sold-as">{row.trade_names.join(", ")}</span>
    else => for mark in row.marks {
      <div class="listed-mark">
        <ConcernBadge concern={mark.concern}/>
        if not row.old_names.is_empty() { <small class="muted">" as " <i>{mark.name}</i></small> }
      </div>
    }
  }
}

view SpeciesScreen(name: Text) at "/species/{name}" in Shell {
  live found = await Server.species.page(name)
  live may_mark = await Server.marks.may_mark()

  <title>{@found.name}</title>
  <header>
    <hgroup>
      <h1><i>{@found.name}</i></h1>
      if @found.name == @found.accepted_name {
        <p>"Species"</p>
      } else {
        <p>"An old name of " <SpeciesLink name={@found.accepted_name}/></p>
      }
    </hgroup>
    <div class="row">
      <a class="button" href="/usages/synonyms/new?old_name={@found.name}">
        <Icon name={icons.plus}/>"Add a synonym"
      </a>
      if @may_mark and @found.mark is none { <AddMarkButton species={@found.name}/> }
    </div>
  </header>
  if @found.mark is some(mark) {
    <MarkNotice mark={mark}>
      if @may_mark { <MarkButtons mark={mark}/> }
    </MarkNotice>
  }
  for mark in @found.other_marks { <MarkNotice mark={mark}/> }
  <Synonyms found={@found}/>
  <h2>"Its names, and what else they cover"</h2>
  if @found.senses.is_empty() { <p class="empty">"No approved usage names this species."</p> }
  <dl class="senses">
    for sense in @found.senses key (sense.name, sense.region) {
      <SharedName sense={sense} own={@found.other_names + [@found.name]}/>
    }
  </dl>
  <MarkHistory entries={@found.history} has_other_names={not @found.other_names.is_empty()}/>
}

view Synonyms(found: SpeciesPage) {
  if not found.other_names.is_empty() {
    <h2>"Its other botanical names"</h2>
    <ul class="species-list other-names">
      for name in found.other_names { <li><SpeciesLink name={name}/></li> }
    </ul>
  }
  if not found.synonyms.is_empty() {
    <h2>"Synonyms on record"</h2>
    <div class="cards">
      for synonym in found.synonyms { <SynonymCard synonym={synonym}/> }
    </div>
  }
}

view SharedName(sense: Sense, own: [Text]) {
  live others = sense.species.filter(name => not own.has(name))

  <div>
    <dt>
      <a href="/names/{sense.name}">{sense.name}</a><span class="muted">" in {sense.region}"</span>
    </dt>
    <dd>
      if @others.is_empty() {
        <span class="muted">"Only this species"</span>
      } else {
        <SpeciesList names={@others}/>
      }
    </dd>
  </div>
}
