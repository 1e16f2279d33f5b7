// A large library's rows don't all fit in a request's memory. So a list is searched and sorted by
// its ids, and only one page of those is turned into rows.
import extra/data_table { Query, ServerPage }

pub fn page_of<Id: Owned + Copy, Row: Owned>(
  query: Query,
  ids: [Id],
  row_of: fn(Id) -> Row,
) -> ServerPage<Row> {
  page = query.page_of(ids)
  ServerPage { rows: page.rows.map(row_of), total: page.total, query: page.query }
}

// It looks up each row's figure once, and not for each comparison. Ties keep their order.
pub fn sorted_by<Id: Owned + Copy>(ids: [Id], figure: fn(Id) -> Int) -> List<Id> {
  ids.map(id => (figure(id), copy id)).sorted_by(it => it.0).map(it => copy it.1)
}
