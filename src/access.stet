// Who is calling, and which rows they may reach. A statement takes each table from a function of
// this module, so a handler can't forget the rule.
//
// Its files are parts, and not modules of their own, so that what skips a check stays private, and
// one line of package.stet keeps every other module from naming a table.
part access/callers, access/table_rows, access/locks, access/borrowing

import error
import json { Json }
import keys
import sql { Row }
import server/auth
import server/db { Tx }
import server/http { MaybeStaff, SignedIn, Staff }
import server/tables
import server/verbs
import ./names { Name, Plu, Slug }
import ./tiles { PageSize }
