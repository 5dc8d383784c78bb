// Every list is asked for, and sent, in the same form.
import crc
import error
import json { Json }
import server/http
import server/store { InMemory, Iter, Order, SavedKey }

pub type PageSize = Int where 1 <= it <= 10_000

pub data Paging is http.Query { cursor: Text = "", limit: PageSize = 1000 }

// `next` is the cursor for the following page, or null on the last one.
pub data Listing<T: Owned> { items: List<T>, next: Text? }
pub Listing<T: Json + Owned> is Json { writes_null = true }

pub type ListName = noise | outages | detections | searches | keys

// The page of a list's rows that was asked for. `to_item` leaves a row out by returning none.
pub fn Paging.page<K: SavedKey, V: Copy + Owned, O: Order<K, V, InMemory>, T: Owned>(
  self,
  list: ListName,
  take rows: Iter<K, V, InMemory, O>,
  to_item: fn(K, V) -> T?,
) -> Listing<T> {
  require not rows.has_started

  page = rows.page(position_in(list, @cursor), @limit, to_item)
  Listing { items: page.items, next: page.next.map(position => cursor_for(list, position)) }
}

// The store doesn't say when a position isn't one of its own, and starts the list again. So a
// cursor is a position with a checksum of it and its list. That catches slips, and not forgeries.
fn cursor_for(list: ListName, position: Str) -> Text {
  checksum = crc.crc32(0, "{list.name} {position}")
  "{position}.{Int(checksum).hex(8)}"
}

fn position_in(list: ListName, cursor: Str) -> Str {
  position = cursor.cut_last('.').0
  if not cursor.is_empty() and cursor != cursor_for(list, position) {
    fail error.with_field(error.bad_request("isn't one that this list gave"), "cursor")
  }

  position
}
