// The limits on what callers send. A request that breaks one gets a 400 that names the field.
import error
import server/http
import server/owned

pub const max_body = 65_536

// Reads a list's `after` and `limit` from the query string.
pub type Paging = owned.Wanted<200>

// For a write that acts on everything unless its body says otherwise, and so mustn't pass over a
// choice that was put in the query string. Take it before the body, which may lack that choice.
pub type NoQuery {}

pub NoQuery is http.Input {
  source = :query
  fn read(request: http.Request, _name: Str) -> NoQuery {
    if request.target().cut('?').1 is some(query) and not query.is_empty() {
      fail error.bad_request("This takes no query parameters. Its choices go in the body.")
    }

    NoQuery {}
  }
}

// Postgres can't store a NUL, and its refusal names no field. So all free text starts from this.
type FreeText = Text where not it.has(0), "can't have a NUL (U+0000)"

// Unicode doesn't count the zero-width characters as white space.
fn is_blank(text: Str) -> Bool {
  text.chars.all(c => c.is_space() or c is '\u{200B}'..='\u{200D}' | '\u{2060}' | '\u{FEFF}')
}

pub type Name = FreeText
  where it.char_count() <= 200 and not is_blank(it), "must be 1 to 200 characters"

// There's one way to spell a code, so "a-101" and "A-101 " can't become sheets beside "A-101".
fn is_code(text: Str) -> Bool {
  not text.is_empty() and text.bytes.all(c => c is 'A'..='Z' | '0'..='9' | '-' | '.' | '_')
}

pub type SheetNumber = Text
  where it.size <= 64 and is_code(it), "must be 1 to 64 of A-Z, 0-9, '-', '.' and '_'"

pub type Label = Text
  where it.size <= 16 and is_code(it), "must be 1 to 16 of A-Z, 0-9, '-', '.' and '_'"

pub type Remark = FreeText where it.char_count() <= 2000, "must be at most 2000 characters"

pub type FileLocation = FreeText
  where it.char_count() <= 2000 and not is_blank(it), "must be 1 to 2000 characters"

pub type Sha256 = Text
  where it.size == 64 and it.bytes.all(c => c is '0'..='9' | 'a'..='f'), "must be 64 of 0-9 and a-f"

// The most that one transmittal can have.
pub const max_sheets = 1000
pub const max_recipients = 200

fn has_no_repeats(ids: [Int]) -> Bool { Set.of(ids).size == ids.size }

pub type RevisionIds = List<Int>
  where 1 <= it.size <= max_sheets and has_no_repeats(it), "must be 1 to 1000 different ids"

pub type SheetIds = List<Int>
  where 1 <= it.size <= max_sheets and has_no_repeats(it), "must be 1 to 1000 different ids"

pub type RecipientIds = List<Int>
  where 1 <= it.size <= max_recipients and has_no_repeats(it), "must be 1 to 200 different ids"
