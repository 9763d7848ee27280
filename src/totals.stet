// The route by which the operator lists a month's totals, a page at a time. The parts in totals/
// have its two orders.
import codec
import crc
import error
import json { Json }
import time { YearMonth }
import server/http { Request, Staff }
import server/store
import server/verbs { Verbs }
import ./bill { Bill }
import ./entries { Serial }
import ./state { database, BillKey, State }

part totals/by_rider, totals/highest, proofs/totals

pub fn add_routes(edit router: http.Router<Text>) { router.read("GET /bills/:month", list_totals) }

// A rider's present figures for the month. `rides` counts those that stand.
data Total { rider: Text, rides: Int, total_cents: Int, refunded_cents: Int }

fn Total.new(rider: Str, bill: Bill) -> Total {
  Total {
    rider,
    rides: bill.standing_count(),
    total_cents: bill.total_cents(),
    refunded_cents: bill.refunded_cents(),
  }
}

type Order = highest
data Sorting is http.Query { order: Order? }

type PageSize = Int where 1 <= it <= 1000
data Paging is http.Query { from: Text = "", limit: PageSize = 100 }

data Totals { bills: List<Total>, next: Text? }
Totals is Json { writes_null = true }

// The order is read first, so that a bad one is `bad_order` whatever else is in the query.
fn list_totals(
  _: Staff<Text>,
  request: Request,
  month: YearMonth,
  sorting: http.Later<Sorting>,
  paging: http.Later<Paging>,
) -> Totals {
  order = sorting.read().order catch _ {
    fail error.bad_request("`order` can only be `highest`", code: "bad_order")
  }

  Paging { from, limit } = paging.read()
  database.read(request, state => {
    found = match order {
      none => page_by_rider(state, month, from, limit)
      some(:highest) => page_by_total(state, month, from, limit)
    }

    page = found else fail error.bad_request(
      "`from` isn't the `next` of one of this month's pages",
      code: "bad_from",
    )

    Totals { bills: page.items, next: page.next }
  })
}
