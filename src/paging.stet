// The query and the reply that every list has.
import json { Json }
import server/http

pub type PageSize = Int where 1 <= it <= 200
pub data Wanted is http.Query { from: Text = "", limit: PageSize = 50 }

pub data Page<T> { items: List<T>, next: Text? }
pub Page<T: Json> is Json { writes_null = true }

// Pages a list that keeps its order, by position. As in the store, a cursor that no page gave gets
// the first page.
pub fn Wanted.page_of<T: Owned>(self, size: Size, item_at: fn(Int) -> T) -> Page<T> {
  start = if @from.to_int() is some(at) and 0 <= at < size { at } else { 0 }
  end = min(start + @limit, size)
  items = List.filled_by(end - start, at => item_at(start + at))
  Page { items, next: if end < size { "{end}" } else { none } }
}
