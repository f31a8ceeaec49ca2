// Lists are sent a page at a time. A reply's `next` is the `from` of the following page.
import json { Json }
import server/http
import server/store

pub type PageSize = Int where 1 <= it <= 1_000
pub data Wanted is http.Query { from: Text = "", limit: PageSize = 100 }

pub data Page<Item: Json + Owned> { items: List<Item>, next: Text? }
pub Page<Item> is Json { writes_null = true }

pub fn reply<Item: Json + Owned>(take page: store.Page<Item>) -> Page<Item> {
  Page { items: take page.items, next: take page.next }
}
