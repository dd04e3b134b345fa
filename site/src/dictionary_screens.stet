// The list of trade names, and each name's own page.
import icons { Icon }
import extra/data_table { DataTable, FilterOption, Query }
import ../../src/dictionary { Sense }
import ./layout { Shell }
import ./species_parts { SpeciesList }
import ./submission_cards { UsageCard }

view DictionaryScreen(
  edit search: Text = "",
  edit filter: Text = "",
  edit sort: Text = "",
  edit page: Int = 1,
  edit page_size: Int = 25,
) at "/names" in Shell {
  live query = Query {
    search: @search,
    filter: @filter,
    sort: @sort,
    page: @page,
    page_size: @page_size,
  }

  live found = await Server.dictionary.list(Query {
    search: @search,
    filter: @filter,
    sort: @sort,
    page: @page,
    page_size: @page_size,
  })

  live regions = await Server.dictionary.regions()
  live columns = [
    data_table.column("name", "Trade name"),
    data_table.column("region", "Region", options: @regions.map(region => FilterOption {
      value: region,
      label: region,
    })),
    data_table.column("species", "Species it covers", sortable: false, cell_class: "wrap"),
    data_table.column("sources", "Sources", numeric: true),
  ]
  live table = data_table.table(
    @found.rows,
    sense => "{sense.name}\n{sense.region}",
    @columns,
    @query,
    default_sort: "name",
    server_total: @found.total,
    is_loading: @found.query != @query,
    on.query: (@search, @filter, @sort, @page, @page_size) = value.parts(),
  )

  <title>"Trade names"</title>
  <header>
    <hgroup>
      <h1>"Trade names"</h1>
      <p>"What each name covers in each region, from its approved usages."</p>
    </hgroup>
    <a class="button primary" href="/usages/new"><Icon name={icons.plus}/>"Add a usage"</a>
  </header>
  <DataTable
    table={@table}
    label="Trade names"
    empty="No usage has been approved yet."
    cell={SenseCell}
  />
}

view SenseCell(sense: Sense, field: Text) {
  match field {
    "name" => <a class="row-link" href="/names/{sense.name}">{sense.name}</a>
    "region" => <span class="region">{sense.region}</span>
    "species" => <i class="latin">{sense.species.join(", ")}</i>
    else => <span class="source-count">{sense.source_count}</span>
  }
}

view NameScreen(name: Text) at "/names/{name}" in Shell {
  live found = await Server.dictionary.name_page(name)
  live title = @found.senses.first()?.name else name

  <title>{@title}</title>
  <header>
    <hgroup><h1>{@title}</h1><p>"Trade name"</p></hgroup>
    <a class="button" href="/usages/new?name={@title}"><Icon name={icons.plus}/>"Add a usage"</a>
  </header>
  if @found.senses.is_empty() { <p class="empty">"This name has no approved usage."</p> }
  <dl class="senses">
    for sense in @found.senses key sense.region {
      <div><dt>{sense.region}</dt><dd><SpeciesList names={sense.species}/></dd></div>
    }
  </dl>
  if not @found.usages.is_empty() {
    <h2>"Usages on record"</h2>
    <div class="cards">
      for usage in @found.usages { <UsageCard usage={usage}/> }
    </div>
  }
}
