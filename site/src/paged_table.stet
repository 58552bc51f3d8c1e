// What the tables of checks, stops and pallets share. The server sends each a page at a time.
import extra/data_table { FilterOption, Query }
import ../../src/lines { ListedLine }

// What a screen's address asks for. The screen calls this for the server and again for its table,
// since an awaited query runs before the view's live values exist. The table can't take the one in
// the reply, which is out of date while the next page loads.
pub fn query(filter: Str, sort: Str, page: Int, page_size: Int, search: Str = "") -> Query {
  Query { search, filter, sort, page, page_size }
}

// The server filters by a line's id.
pub fn line_options(all_lines: [ListedLine]) -> List<FilterOption> {
  all_lines.map(line => FilterOption { value: "{line.id}", label: line.setup.name })
}
