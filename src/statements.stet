// The routes that show bills. A rider sees their own, and the operator sees everyone's.
import error
import json { Json }
import time { YearMonth }
import server/http { Request, SignedIn, Staff }
import server/verbs { Verbs }
import ./bill { Bill }
import ./cover
import ./state { database }

pub fn add_routes(edit router: http.Router<Text>) {
  router.read("GET /me/bills/:month", show_own_bill)
  router.read("GET /bills/:month", list_bills)
  router.read("GET /bills/:month/:rider", show_any_bill)
}

data PassLine { name: Text, valid_from: Moment, valid_until: Moment, price_cents: Int }

// `cost_cents` is what the ride costs in the cheapest cover, on top of any pass. That can change as
// more rides come in. `charged_cents` is what was charged when the ride was reported, and can't.
data RideLine {
  id: Text,
  started_at: Moment,
  ended_at: Moment,
  minutes: Int,
  pass: Text?,
  fare: Text?,
  cost_cents: Int,
  charged_cents: Int,
}

// `saved_cents` is how much more the rides would have cost on single fares.
data Statement is Json {
  month: YearMonth,
  total_cents: Int,
  saved_cents: Int,
  passes: List<PassLine>,
  rides: List<RideLine>,
}

fn statement_of(month: YearMonth, bill: Bill) -> Statement {
  passes = bill.passes.map(held => PassLine {
    name: held.pass.name,
    valid_from: held.valid_from,
    valid_until: held.valid_until(),
    price_cents: held.pass.price_cents,
  })

  rides = bill.charges.sorted_by(charge => charge.ride.started_at).map(charge => {
    ride = charge.ride
    payment = cover.payment_for(bill.tariff, bill.passes, ride)
    RideLine {
      id: ride.id,
      started_at: ride.started_at,
      ended_at: ride.ended_at,
      minutes: ride.minutes(),
      pass: if payment.is_pass { payment.name } else { none },
      fare: if payment.is_pass { none } else { payment.name },
      cost_cents: payment.cents,
      charged_cents: charge.cents,
    }
  })

  total_cents = bill.total_cents()
  saved_cents = cover.total_cents(bill.tariff, [], bill.rides()) - total_cents
  Statement { month, total_cents, saved_cents, passes, rides }
}

fn show_bill(request: Request, month: YearMonth, rider: Str) -> Statement {
  database.read(request, state => statement_of(month, error.found(state.bill((month, rider)))))
}

fn show_own_bill(caller: SignedIn<Text>, request: Request, month: YearMonth) -> Statement {
  show_bill(request, month, caller.id)
}

fn show_any_bill(_: Staff<Text>, request: Request, month: YearMonth, rider: Str) -> Statement {
  _ = error.found(database.members().get(rider))
  show_bill(request, month, rider)
}

type PageSize = Int where 1 <= it <= 1000
data Wanted is http.Query { from: Text = "", limit: PageSize = 100 }

data Total { rider: Text, rides: Int, total_cents: Int }

data Totals { bills: List<Total>, next: Text? }
Totals is Json { writes_null = true }

fn list_bills(_: Staff<Text>, request: Request, month: YearMonth, wanted: Wanted) -> Totals {
  database.read(request, state => {
    page = state.bills.all().under(month).page(wanted.from, wanted.limit, ((_, rider), bill) => {
      some(Total { rider, rides: bill.charges.size, total_cents: bill.total_cents() })
    })

    Totals { bills: page.items, next: page.next }
  })
}
