// What a data table's query asks for. Query's own methods compare each item of its filter or its
// sort with all the others, and a request can hold 200,000. So they're given one at a time.
import extra/data_table { Query, Sort }

pub fn checked_values(query: Query, field: Str) -> List<Text> {
  query.filter.split(',').list().flat_map(filter => Query { filter }.filter_values(field))
}

// The server sorts by just one column.
pub fn first_order(query: Query, default_sort: Str) -> Sort {
  Query { sort: query.sort.cut(',').0 }.order(default_sort)
}
