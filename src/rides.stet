// The route by which docks report finished rides.
import error
import json { Json }
import time { YearMonth }
import server/http { Request, Response, SignedIn }
import server/slots
import server/verbs { Verbs }
import ./bill { Bill, Quote, Refusal }
import ./cover { longest_ride, Ride, RideId }
import ./state { database, BillKey, State }

// How far ahead of the server's clock a dock's may be.
const clock_tolerance = 5m

pub fn add_routes(edit router: http.Router<Text>) {
  // Only docks have team keys, and no other caller can sign in here.
  router.with(http.Options { caller_kinds: ["team_key"] }, group => {
    group.write("POST /rides", report_ride)
  })
}

data Report is Json { id: RideId, rider: Text, started_at: Moment, ended_at: Moment }

fn Report.ride(self, now: Moment) -> Ride {
  if not 0s <= @ended_at - @started_at <= longest_ride {
    fail error.bad_request("a ride lasts from 0 seconds to 366 days", code: "bad_length")
  }

  // The start gets no tolerance, since the prices of a month that hasn't begun may still change.
  if @started_at > now or @ended_at > now + clock_tolerance {
    fail error.new(422, "that ride is in the future", code: "in_future")
  }

  Ride { id: @id, started_at: @started_at, ended_at: @ended_at }
}

data Receipt is Json { id: Text, month: YearMonth, charged_cents: Int }

fn report_ride(dock: SignedIn<Text>, request: Request, report: Report) -> Response {
  ride = report.ride(Clock.now())
  if database.members().get(report.rider) is none {
    fail error.new(422, "there is no such rider", code: "unknown_rider")
  }

  // A rider's reports take turns, so that one isn't priced on a bill that another is changing.
  rider = report.rider
  slots.run_when_free("rider {rider}", () => 1, 20s, () => charge(dock, request, rider, ride))
    else fail error.unavailable("the rider's other rides are still being priced", code: "busy")
}

// A busy month takes a while to price, and all other writers would have to wait if that were done
// inside the change. So the ride is quoted first.
fn charge(dock: SignedIn<Text>, request: Request, rider: Str, ride: Ride) -> Response {
  (_, expected) = bill_to_charge(database.state(), rider, ride)
  quote = request.compute(() => expected.quote(ride) catch refusal { fail refused(refusal) })
  database.write(request, dock, (state, _) => save_charge(edit state, rider, quote))
}

fn save_charge(edit state: State, rider: Str, quote: Quote) -> Response {
  claim if succeeds and (old state).is_valid() { state.is_valid() }

  ride = quote.ride
  (key, current) = bill_to_charge(state, rider, ride)
  bill = current.with_quote(quote) catch refusal { fail refused(refusal) }
  is_new = not state.billed_rides.has(ride.id)
  if is_new {
    state.bills.put(key, bill)
    state.billed_rides.insert(ride.id, key)
  }

  made = bill.charge_for(ride.id) else panic("the ride is on the bill")
  receipt = Receipt { id: ride.id, month: key.0, charged_cents: made.cents }
  http.json_of(if is_new { 201 } else { 200 }, receipt)
}

fn bill_to_charge(state: State, rider: Str, ride: Ride) -> (BillKey, Bill) {
  key: BillKey = (state.month_of(ride.started_at), rider)
  if state.billed_rides.get(ride.id) is some(billed) and billed != key { fail refused(:id_in_use) }
  bill = state.bill(key) else fail error.conflict("that month has no prices", code: "no_tariff")
  (key, bill)
}

fn refused(refusal: Refusal) -> error.Error {
  match refusal {
    :id_in_use => error.conflict("a different ride has that id", code: "id_in_use")
    :too_many_rides => error.conflict("the rider's month is full", code: "too_many_rides")
  }
}
