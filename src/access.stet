// Who is calling, and which rows they may reach. A statement takes each table from one of these
// functions, and the library adds the owner's condition, so a handler can't forget it.
//
// The files are parts of one module, so that the tables and the callers' fields can stay private.
part access/signing_in, access/callers, access/locks
part access/account_rows, access/font_rows, access/proposal_rows

import codec
import error
import json { Json }
import keys
import sql { Row }
import server/auth
import server/db { Tx }
import server/http { MaybeStaff, SignedIn, Staff }
import server/row_ids { Id }
import server/tables
import server/verbs
import ./core/designs { Design, Name }
import ./core/typesetting { Document }
