// What the lists that come in pages have in common.
import server/http
import ./tree { PersonId }

pub type PageSize = Int where 1 <= it <= 200

// `from` is the `next` of the page before.
pub data PageQuery is http.Query { from: Text = "", limit: PageSize = 50 }

// Reads an id in a cursor.
pub fn read_id(text: Str) -> PersonId? { PersonId.of(try text.to_int()) }
