// The route by which the operator voids or shortens a wrong ride, in the steps that billing.stet
// lists.
import error
import json { Json }
import time { YearMonth }
import server/http { Request, Response, Staff }
import server/verbs { Verbs }
import ./bill { Bill }
import ./billing
import ./cover { RideId }
import ./entries { BadCorrection, Correction, Fix, Reason }
import ./quotes { Quote }
import ./state { database, BillKey, State }

pub fn add_routes(edit router: http.Router<Text>) {
  router.write("POST /corrections", correct_ride)
}

// `reason` isn't a Reason, because a repeat gets its first receipt whatever its reason is.
data CorrectionRequest { ride: Text, reason: Text = "", void: Bool?, ended_at: Moment? }
CorrectionRequest is Json { null_is_none = false }

spec fn CorrectionRequest.is_of(self, correction: Correction) -> Bool {
  correction.ride_id == @ride and correction.reason == @reason and @asks_for(correction.fix)
}

spec fn CorrectionRequest.asks_for(self, fix: Fix) -> Bool {
  match fix {
    :void => @void == true and @ended_at is none
    :end_at(end) => @void is none and @ended_at == end
  }
}

fn CorrectionRequest.fix(self) -> Fix {
  claim if succeeds { @asks_for(result) }

  match (@void, @ended_at) {
    (some(true), none) => :void
    (none, some(end)) => :end_at(end)
    else => fail error.bad_request("send either `void`, which has to be true, or `ended_at`")
  }
}

data RefundReceipt is Json { ride: Text, rider: Text, month: YearMonth, refund_cents: Int }

fn correct_ride(operator: Staff<Text>, request: Request, asked: CorrectionRequest) -> Response {
  // What's saved is what was asked for.
  claim before save_refund(_, correction, _) { asked.is_of(correction) }

  fix = asked.fix()
  if receipt_for(database.state(), asked.ride, fix) is some(first) {
    return billing.answer(is_new: false, first)
  }

  reason = Reason.of(asked.reason) else fail error.bad_request("a reason has 1 to 200 bytes")
  ride_id = RideId.of(asked.ride) else fail refused(:unknown_ride)
  (_, rider) = database.state().billed_rides.get(ride_id) else fail refused(:unknown_ride)
  billing.in_turn(rider, () => {
    correction = Correction { ride_id, fix, reason, made_at: Clock.now() }
    refund(operator, request, correction)
  })
}

fn refund(operator: Staff<Text>, request: Request, correction: Correction) -> Response {
  (_, expected) =
    bill_to_refund(database.state(), correction.ride_id) else fail refused(:unknown_ride)
  quote =
    request.compute(() => expected.quote_correction(correction) catch bad { fail refused(bad) })
  database.write(request, operator, (state, _) => {
    claim before http.json_of<RefundReceipt>(_, sent) {
      last save_refund returned saved and saved.1 == sent
    }

    (is_new, receipt) = save_refund(edit state, correction, quote)
    billing.answer(is_new, receipt)
  })
}

// The correction is on the stored bill that the receipt names, for the receipt's amount.
spec fn RefundReceipt.is_honored(self, state: State, correction: Correction) -> Bool {
  @ride == correction.ride_id
    and state.bills.row((@month, @rider)) is some(bill)
    and any made in bill.refunds {
      made.correction.ride_id == @ride
        and made.correction.fix == correction.fix
        and made.cents == @refund_cents
    }
}

// Returns whether the correction is new, and its receipt.
fn save_refund(edit state: State, correction: Correction, quote: Quote?) -> (Bool, RefundReceipt) {
  spec was = old state
  claim if was.is_sound() and succeeds { state.is_sound() }
  claim if was.is_valid() and succeeds { state.is_valid() }
  claim if was.has_no_future_serials() and succeeds { state.has_no_future_serials() }
  claim if succeeds { state.keeps_totals_of(was) }
  claim if succeeds { result.1.is_honored(state, correction) }

  // A correction is made if its ride's bill accepts it, and is a repeat if any bill has it already.
  claim every key: BillKey {
    if was.is_sound() and was.bills.row(key) is some(bill) {
      (succeeds or not bill.accepts_correction(correction))
        and if bill.has_made(correction.ride_id, correction.fix) { succeeds and not result.0 }
    }
  }

  // A repeat changes nothing. A new one changes one bill, whose total falls by the receipt's
  // refund.
  claim if succeeds and not result.0 { identical(state, was) }
  claim if was.is_sound() and succeeds and result.0 {
    key = (result.1.month, result.1.rider)
    state.bills.differs_only_at(was.bills, key)
      and was.bills.row(key) is some(earlier)
      and state.bills.row(key) is some(bill)
      and bill.corrects(earlier, correction)
      and result.1.refund_cents == earlier.owed() - bill.owed()
  }

  (ride_id, fix) = (correction.ride_id, correction.fix)
  if receipt_for(state, ride_id, fix) is some(first) { return (false, first) }

  (key, current) = bill_to_refund(state, ride_id) else fail refused(:unknown_ride)
  state.save_entry(key, serial => {
    current.with_correction(correction, serial, quote) catch bad { fail refused(bad) }
  })

  (true, receipt_for(state, ride_id, fix) else panic("the correction is on the bill"))
}

// Returns none if that correction hasn't been made.
fn receipt_for(state: State, ride_id: Str, fix: Fix) -> RefundReceipt? {
  ((month, rider), bill) = try bill_to_refund(state, ride_id)
  made = try bill.refund_for(ride_id, fix)
  RefundReceipt { ride: ride_id, rider, month, refund_cents: made.cents }
}

fn bill_to_refund(state: State, ride_id: Str) -> (BillKey, Bill)? {
  key = try state.billed_rides.get(ride_id)
  (key, state.bills.get(key) else panic("a billed ride's bill is never removed"))
}

fn refused(bad: BadCorrection) -> error.Error {
  match bad {
    :unknown_ride => error.new(404, "no ride has that id", code: "unknown_ride")
    :voided => error.conflict("that ride has been voided", code: "voided")
    :bad_length => error.bad_request("a ride can't end before it starts", code: "bad_length")
    :not_shorter => error.conflict("that end isn't earlier than the ride's", code: "not_shorter")
  }
}
