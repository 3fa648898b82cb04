// Lists are sent a page at a time. The library starts a list again for a cursor that it doesn't
// know, so pages are only made here, where such a `from` gets 400.
import crc
import error
import server/http
import server/members { Member, Members }
import server/store { Iter, Order, Page, Place, SavedKey }

type PageSize = Int where 1 <= it <= 50
pub data Wanted is http.Query { from: Text = "", limit: PageSize = 20 }

fn bad_from() -> error.Error {
  error.with_field(error.bad_request("it isn't a `next` of this list"), "from")
}

// A page of rows whose keys are in the order that they were added, and which are never removed.
pub fn newest_first<K: SavedKey + Equal, V: Copy + Owned, In: Place<V>, Item: Owned>(
  rows: Iter<K, V, In, any Order<K, V, In>>,
  wanted: Wanted,
  to_item: fn(K, V) -> Item fails error.Error,
) -> Page<Item> {
  require not rows.has_started

  // A real `next` comes after some row, so it never leads to the newest.
  newest = rows.reversed().limit(1).keys()
  is_later_page = not wanted.from.is_empty()
  if is_later_page and newest.is_empty() { fail bad_from() }
  rows.reversed().page(wanted.from, wanted.limit, (key, row) => {
    if is_later_page and newest.has(key) { fail bad_from() }
    to_item(key, row)
  })
}

fn with_checksum(cursor: Str) -> Text { "{cursor}.{crc.crc32(0, cursor)}" }

// Once the players before it have been removed, a real `next` does lead to the first page. So a
// checksum tells it from a garbled one.
pub fn in_order_of_joining(accounts: Members, wanted: Wanted) -> Page<Member> {
  (cursor, _) = wanted.from.cut_last('.')
  if not wanted.from.is_empty() and wanted.from != with_checksum(cursor) { fail bad_from() }
  page = accounts.list(cursor, wanted.limit)
  Page { items: page.items, next: page.next.map(with_checksum) }
}
