// What the routes of several modules share.
import json { Json }
import sql { Row }
import server/http
import server/owned

// For the routes that load a font, which may be as large as the limits allow. The time allows for a
// slow machine, on which four such requests share a core.
pub const font_options = http.Options { cpu: 20s, memory: 1 << 30, time_limit: 5m }

// A list's `limit` and `after`.
pub type Paging = owned.Wanted<100>

pub data Added is Json, Row { id: Int }
