// The values that many requests have, with the limits that are checked as they're read.
import error
import time
import server/owned

pub type Name = Text where 1 <= it.char_count() <= 200 and not it.is_blank()

// A date from the paperwork. The database has no year 0, and such a year is a typing mistake.
pub type Day = time.Date where 1900 <= it.year <= 9999

pub const max_boxes = 100_000

// The boxes on one line of an order, a delivery, a return or an invoice.
pub type Boxes = Int where 1 <= it <= max_boxes
pub type BoxesOrZero = Int where 0 <= it <= max_boxes

// A list's `after` and `limit`, from the query string.
pub type Paging = owned.Wanted<100>

// The failure for a field of the body that's well formed, but doesn't fit what's on record.
pub fn invalid(field: Str, take reason: error.Sentence) -> error.Error {
  error.with_field(error.bad_request(reason), field)
}
