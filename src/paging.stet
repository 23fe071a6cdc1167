// Pages of the lists that reads return.
import server/http

pub type PageSize = Int where 1 <= it <= 1_000
const default_size: PageSize = 100

pub data OffsetPage is http.Query { offset: Size = 0, limit: PageSize = default_size }
pub data CursorPage is http.Query { cursor: Text = "", limit: PageSize = default_size }

// A page of a list that's worked out for each read, and so has no keys for a cursor.
pub fn page<T>(items: [T], offset: Size, limit: PageSize) -> [T] {
  if offset >= items.size { [] } else { items[offset..].first_items(limit) }
}
