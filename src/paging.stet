// Every list is asked for, and sent, in the same form.
import json { Json }
import server/http
import server/store

pub type PageSize = Int where 1 <= it <= 10_000

pub data Paging is http.Query { cursor: Text = "", limit: PageSize = 1000 }

// `next` is the cursor for the following page, or null on the last one.
pub data Listing<T: Owned> { items: List<T>, next: Text? }
pub Listing<T: Json + Owned> is Json { writes_null = true }

pub fn Listing.new<T: Owned>(take page: store.Page<T>) -> Listing<T> {
  Listing { items: page.items, next: page.next }
}
