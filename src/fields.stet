// The values that many requests have, with the limits that are checked as they're read.

pub type Name = Text where 1 <= it.char_count() <= 200 and not it.is_blank()
