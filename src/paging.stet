// Cuts a list into pages. A page's `next` is a cursor, which the caller sends back as `from`. The
// store has cursors of its own, but it takes one that it can't read for the first page, and the
// caller would count those rows twice.
import codec
import crc
import error
import json { Json }
import server/store { InMemory, Iter, Order, SavedKey }

pub type PageSize = Int where 1 <= it <= 500
pub const usual_page_size = 50

// One customer's list. A Place says where a row comes in its order, even once the row has gone.
pub data Listing { name: Str, customer: Str }

// `next` is none on the last page.
pub data Page<K> { keys: List<K>, next: Text? }

// The first `limit` rows of a walk, which has to begin just after the previous page.
pub fn Listing.page<K: SavedKey, V: Copy + Owned, O: Order<K, V, InMemory>, Place: Json>(
  self,
  take rows: Iter<K, V, InMemory, O>,
  limit: PageSize,
  place_of_key: fn(K) -> Place,
) -> Page<K> {
  // The extra key tells whether there's another page.
  var keys = rows.limit(limit + 1).keys()
  if keys.size <= limit { return Page { keys, next: none } }

  keys.truncate(limit)
  next = @cursor_after(place_of_key(keys[limit - 1]))
  Page { keys, next }
}

// The checksum catches a cursor that's damaged, or from another list. It needn't be secret, since a
// made-up one only leads to a place in a list that the caller may read anyway.
fn Listing.cursor_after<Place: Json>(self, place: Place) -> Text {
  written = json.encode(place)
  checksum = crc.crc32(0, "{@name}/{@customer}/{written}")
  "{codec.base64_url(written)}.{checksum.hex(8)}"
}

// Where the previous page ended, or none if `from` is empty.
pub fn Listing.place_of<Place: Json + Owned>(self, from: Str) -> Place? {
  claim (succeeds and result is none) == (from == "")

  if from.is_empty() { return none }
  written = codec.from_base64(from.cut('.').0)?.into_text() else fail bad_from()
  place = json.try_decode<Place>(written) else fail bad_from()
  if @cursor_after(place) != from { fail bad_from() }
  place
}

fn bad_from() -> error.Error {
  error.with_field(error.bad_request("must be the next of an earlier page of this list"), "from")
}
