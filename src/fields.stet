// The limits on what callers send. A request that breaks one gets a 400 that names the field.
import unicode
import server/owned

// Reads a list's `after` and `limit` from the query string.
pub type Paging = owned.Wanted<200>

pub type Name = Text
  where it.char_count() <= 200 and not unicode.trim(it).is_empty(), "must be 1 to 200 characters"
