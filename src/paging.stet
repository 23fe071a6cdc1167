// Pages of the lists that reads return.

pub type PageSize = Int where 1 <= it <= 1_000

// A page of a list that's worked out for each read, and so has no keys for a cursor.
pub fn page<T>(items: [T], offset: Size, limit: PageSize) -> [T] {
  if offset >= items.size { [] } else { items[offset..].first_items(limit) }
}
