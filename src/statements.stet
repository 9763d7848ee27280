// A statement shows one rider's bill for one month. They see their own, and the operator anyone's.
import error
import json { Json }
import time { YearMonth }
import server/http { Request, SignedIn, Staff }
import server/verbs { Verbs }
import ./bill { cost_by_charges, standing_cost, Bill }
import ./entries { Charge, Refund }
import ./cover { HeldPass, Ride }
import ./promise
import ./state { database, BillKey, State }

part proofs/privacy

pub fn add_routes(edit router: http.Router<Text>) {
  router.read("GET /me/bills/:month", show_own_bill)
  router.read("GET /bills/:month/:rider", show_any_bill)
}

data PassLine { name: Text, valid_from: Moment, valid_until: Moment, price_cents: Int }

// `cost_cents` is what the ride costs in the cheapest cover, on top of any pass. That can change as
// rides come in or are corrected. `charged_cents` is what was charged when the ride was reported,
// and can't. Only a shortened ride has `reported_ended_at`, and only a voided one has `void`.
data RideLine {
  id: Text,
  started_at: Moment,
  ended_at: Moment,
  reported_ended_at: Moment?,
  minutes: Int,
  void: Bool?,
  pass: Text?,
  fare: Text?,
  cost_cents: Int,
  charged_cents: Int,
}

data CorrectionLine {
  ride: Text,
  void: Bool?,
  ended_at: Moment?,
  reason: Text,
  made_at: Moment,
  refund_cents: Int,
}

// `saved_cents` is how much more the rides that stand would have cost on single fares.
data Statement is Json {
  month: YearMonth,
  total_cents: Int,
  saved_cents: Int,
  passes: List<PassLine>,
  rides: List<RideLine>,
  corrections: List<CorrectionLine>,
}

// A pass is valid for its full length, unless its month ends first.
spec fn PassLine.shows(self, held: HeldPass, month_end: Moment?) -> Bool {
  full_end = held.valid_from + held.pass.valid_minutes * 1m
  @name == held.pass.name
    and @price_cents == held.pass.price_cents
    and @valid_from == held.valid_from
    and @valid_until == if month_end is some(end) and end < full_end { end } else { full_end }
}

spec fn RideLine.shows(self, charge: Charge) -> Bool {
  @id == charge.ride.id
    and @started_at == charge.ride.started_at
    and @charged_cents == charge.cents
    and (if charge.is_void { @void == true } else { @void is none })
    and match charge.corrected_end {
      some(end) => @ended_at == end and @reported_ended_at == charge.ride.ended_at
      none => @ended_at == charge.ride.ended_at and @reported_ended_at is none
    }
}

spec fn CorrectionLine.shows(self, refund: Refund) -> Bool {
  @ride == refund.correction.ride_id
    and @reason == refund.correction.reason
    and @made_at == refund.correction.made_at
    and @refund_cents == refund.cents
    and match refund.correction.fix {
      :void => @void == true and @ended_at is none
      :end_at(end) => @void is none and @ended_at == end
    }
}

// The line names either one of the bill's passes that's valid for the ride, or one of its tariff's
// fares, and has what the ride costs on that. A voided ride names neither, and costs nothing.
spec fn RideLine.pays_for(self, charge: Charge, bill: Bill) -> Bool {
  if charge.is_void { return @pass is none and @fare is none and @cost_cents == 0 }

  ride = charge.corrected_ride()
  match (@pass, @fare) {
    (some(name), none) => any held in bill.passes {
      held.pass.name == name
        and promise.is_valid_for(held, ride)
        and @cost_cents == promise.on_pass(bill.tariff, held, ride)
    }
    (none, some(name)) => any fare in bill.tariff.fares {
      fare.name == name and @cost_cents == promise.on_fare(bill.tariff, fare, ride)
    }
    else => false
  }
}

spec fn are_lines_of(lines: [RideLine], bill: Bill) -> Bool {
  lines.size == bill.charges.size and every charge in bill.charges {
    any line in lines { line.shows(charge) and line.pays_for(charge, bill) }
  }
}

fn statement_of(month: YearMonth, bill: Bill, month_end: Moment?) -> Statement {
  claim result.month == month

  // It shows just the bill's passes, rides and corrections, and how each ride is paid for.
  claim result.passes.size == bill.passes.size
    and every i, held in bill.passes { result.passes[i].shows(held, month_end) }
  claim are_lines_of(result.rides, bill)
  claim result.corrections.size == bill.refunds.size
    and every i, refund in bill.refunds { result.corrections[i].shows(refund) }

  // The total is the charges less the refunds, and also what the passes and rides that are shown
  // cost.
  claim result.total_cents
    == result.rides.sum(line => line.charged_cents)
      - result.corrections.sum(line => line.refund_cents)
  claim if bill.is_right() {
    result.total_cents
      == result.passes.sum(line => line.price_cents) + result.rides.sum(line => line.cost_cents)
  }

  claim if bill.is_right() { result.saved_cents >= 0 }
  claim result.total_cents + result.saved_cents
    == bill.standing().sum(ride => promise.single_cost(bill.tariff, ride))

  passes = bill.passes.map(held => pass_line(held, month_end))
  total_cents = bill.total_cents()
  saved_cents = on_single_fares(bill) - total_cents
  corrections = bill.refunds.map(correction_line)
  Statement { month, total_cents, saved_cents, passes, rides: ride_lines(bill), corrections }
}

// Each month is priced alone, so a pass can't outlast its own.
fn pass_line(held: HeldPass, month_end: Moment?) -> PassLine {
  full_end = held.valid_until()
  PassLine {
    name: held.pass.name,
    valid_from: held.valid_from,
    valid_until: min(full_end, month_end else full_end),
    price_cents: held.pass.price_cents,
  }
}

fn on_single_fares(bill: Bill) -> Int {
  claim result == bill.standing().sum(ride => promise.single_cost(bill.tariff, ride))
  claim if bill.is_right() { result >= bill.owed() }

  cents = bill.standing_rides().sum(ride => cover.payment_for(bill.tariff, [], ride).cents)

  // Holding no passes is a cover too, so the cheapest costs no more than this.
  prove cents == promise.cover_cost(bill.tariff, List<HeldPass>(), bill.standing())
  cents
}

fn ride_lines(bill: Bill) -> List<RideLine> {
  claim are_lines_of(result, bill)
  claim result.sum(line => line.charged_cents) == bill.charges.sum(charge => charge.cents)
  claim result.sum(line => line.cost_cents)
    == bill.standing().sum(ride => promise.ride_cost(bill.tariff, bill.passes, ride))

  charges = bill.charges.sorted_by(charge => charge.ride.started_at)
  lines = charges.map(charge => ride_line(bill, charge))
  prove lines.sum(line => line.charged_cents) == charges.sum(charge => charge.cents)
  prove lines.sum(line => line.cost_cents)
    == charges.sum(charge => standing_cost(bill.tariff, bill.passes, charge))
  proof cost_by_charges(bill.tariff, bill.passes, bill.charges)
  lines
}

fn ride_line(bill: Bill, charge: Charge) -> RideLine {
  claim result.shows(charge) and result.pays_for(charge, bill)
  claim result.cost_cents == standing_cost(bill.tariff, bill.passes, charge)

  ride = charge.corrected_ride()
  line = RideLine {
    id: ride.id,
    started_at: ride.started_at,
    ended_at: ride.ended_at,
    reported_ended_at: if charge.corrected_end is none { none } else { charge.ride.ended_at },
    minutes: ride.minutes(),
    void: none,
    pass: none,
    fare: none,
    cost_cents: 0,
    charged_cents: charge.cents,
  }

  if charge.is_void { return RideLine { ..line, void: true } }

  payment = cover.payment_for(bill.tariff, bill.passes, ride)
  RideLine {
    ..line,
    pass: if payment.is_pass { payment.name } else { none },
    fare: if payment.is_pass { none } else { payment.name },
    cost_cents: payment.cents,
  }
}

fn correction_line(refund: Refund) -> CorrectionLine {
  correction = refund.correction
  CorrectionLine {
    ride: correction.ride_id,
    void: if correction.fix is :void { true } else { none },
    ended_at: if correction.fix is :end_at(end) { end } else { none },
    reason: correction.reason,
    made_at: correction.made_at,
    refund_cents: refund.cents,
  }
}

// proofs/privacy.stet covers this function, so put any new logic here and not in the handlers.
fn statement_for(state: State, month: YearMonth, rider: Str) -> Statement {
  claim if state.bills.row((month, rider)) is some(stored) {
    succeeds and result == statement_of(month, stored, state.month_end(month, stored))
  }

  // A rider who has no bill is shown nothing to pay.
  claim if succeeds and state.bills.row((month, rider)) is none {
    result.total_cents == 0
      and result.passes.is_empty()
      and result.rides.is_empty()
      and result.corrections.is_empty()
  }

  bill = error.found(state.bill((month, rider)))
  statement_of(month, bill, state.month_end(month, bill))
}

fn show_bill(request: Request, month: YearMonth, rider: Str) -> Statement {
  database.read(request, state => statement_for(state, month, rider))
}

fn show_own_bill(caller: SignedIn<Text>, request: Request, month: YearMonth) -> Statement {
  claim before statement_for(_, shown_month, rider) { shown_month == month and rider == caller.id }
  claim if succeeds { statement_for returned result }

  show_bill(request, month, caller.id)
}

fn show_any_bill(_: Staff<Text>, request: Request, month: YearMonth, rider: Str) -> Statement {
  _ = error.found(database.members().get(rider))
  show_bill(request, month, rider)
}
