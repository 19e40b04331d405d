// The routes by which the librarian proofreads a listing before releasing it.
part proofreading/amendments, proofreading/queries, proofreading/readings, proofreading/rulings
part proofs/proofreading

import error
import json { Json }
import server/http { Request, Response, Staff }
import server/private_rows { Private }
import server/verbs { Verbs }
import ./access { Recipient }
import ./agreement { differs_at }
import ./judging
import ./line_text { LineNumber, LineText }
import ./lines { Line, Stage }
import ./listings { NewCheck }
import ./paging { Wanted }
import ./reading { is_recheck_of, Reading }
import ./recipe { CheckValue, PrintedLine }
import ./ruling { Reason, Ruling }
import ./state {
  database, fits_readings, line_of, LineKey, reading_key, ReadingKey, State, typist_of, upheld,
}
import ./verdict { Doubt }

pub fn add_routes(edit router: http.Router<Text>) {
  router.read("GET /listings/:id/readings", list_readings)
  router.write("POST /listings/:id/query", query_listing)
  router.write("POST /listings/:id/lines/:number/query", query_line)
  router.write("PUT /listings/:id/lines/:number/ruling", put_ruling)
  router.write("DELETE /listings/:id/lines/:number/ruling", delete_ruling)
  router.write("PUT /listings/:id/lines/:number/check", put_check)
}

// What a query or a ruling may change: nothing differs but this line and its ruling. So no reading
// or draft is made, altered or removed.
spec fn touches_only(before: State, after: State, key: LineKey) -> Bool {
  after.lines.differs_only_at(before.lines, key)
    and after.rulings.differs_only_at(before.rulings, key)
    and identical(after.listings, before.listings)
    and identical(after.readings, before.readings)
    and identical(after.rechecks, before.rechecks)
    and identical(after.drafts, before.drafts)
}
