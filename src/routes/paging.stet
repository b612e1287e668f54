import codec
import server/http

pub type PageSize = Int where 1 <= it <= 200

// `from` is the `next` of the page before.
pub data WantedPage { from: Text = "", limit: PageSize = 50 }
pub WantedPage is http.Query

// These are for a list that isn't one walk of a table, and so needs a cursor of its own. As in the
// other lists, a cursor that can't be read should get the first page.
pub fn cursor_of(place: Str) -> Text { codec.hex(place) }
pub fn place_in(cursor: Str) -> Text? { (try codec.from_hex(cursor)).into_text() }
