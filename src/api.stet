// What the routes share.
import json { Json }
import sql { Row }
import server/http
import server/owned

// Reads a list's `after` and `limit` from the query string.
pub type Paging = owned.Wanted<100>

// The reply to a request that adds a row.
pub data Added is Json, Row { id: Int }

// A revision's note, or a sign-off's comment.
pub type Note = Text where it.char_count() <= 2_000

pub const max_upload_bytes = 16 << 20

// For each route that holds a whole revision or member. With long names, the largest of those don't
// fit in the usual 256 MiB.
pub const large_options = http.Options { time_limit: 2m, cpu: 2s, memory: 1 << 30 }
