// A large library's rows don't all fit in a request's memory. So a list is searched and sorted by
// its ids, and only one page of those is turned into rows.
import extra/data_table { Query, ServerPage }

pub fn page_of<Id: Owned + Copy, Row: Owned>(
  query: Query,
  ids: [Id],
  row_of: fn(Id) -> Row,
) -> ServerPage<Row> {
  page = query.page_of(ids)
  ServerPage { rows: page.rows.map(row_of), total: page.total, query: page.query }
}
