// The values that many requests have, with the limits that are checked as they're read.
import error
import server/owned

pub type Name = Text where 1 <= it.char_count() <= 200 and not it.is_blank()

// A list's `after` and `limit`, from the query string.
pub type Paging = owned.Wanted<100>

// The failure for a field of the body that's well formed, but doesn't fit what's on record.
pub fn invalid(field: Str, take reason: error.Sentence) -> error.Error {
  error.with_field(error.bad_request(reason), field)
}
