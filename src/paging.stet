// How lists are asked for and sent, a page at a time.
import json { Json }
import server/http
import server/store

pub type PageSize = Int where 1 <= it <= 200
pub const default_size = 50

pub data Wanted { cursor: Text = "", limit: PageSize = default_size }
pub Wanted is http.Query

// `next` is the cursor for the following page, and is null on the last one.
data Page<T> { items: List<T>, next: Text? }
Page<T: Json> is Json { writes_null = true }

// Call this inside `database.read`, where writing the JSON may run past the request's CPU limit.
pub fn reply<T: Json + Owned>(take page: store.Page<T>) -> http.Response {
  http.json_of(200, Page { items: page.items, next: page.next })
}
