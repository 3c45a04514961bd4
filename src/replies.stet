// What the routes' replies have in common.
import json { Json }
import server/http { Response }

// The reply to a PUT.
pub fn saved<T: Json>(is_new: Bool, value: T) -> Response {
  http.json_of(if is_new { 201 } else { 200 }, value)
}

pub type PageSize = Int where 1 <= it <= 200

// Lists that grow with the district are sent a page at a time. `from` is the `next` of the page
// before.
pub data Wanted is http.Query { from: Text = "", limit: PageSize = 50 }

pub data Page<Item> { items: List<Item>, next: Text? }
pub Page<Item: Json> is Json { writes_null = true }
