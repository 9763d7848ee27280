// The route by which docks report finished rides, in the steps that billing.stet lists.
import error
import json { Json }
import time { YearMonth }
import server/http { Request, Response, SignedIn }
import server/verbs { Verbs }
import ./bill { max_rides, Bill }
import ./billing
import ./cover { longest_ride, Ride, RideId }
import ./entries { BadRide }
import ./quotes { Quote }
import ./state { database, BillKey, State }
import ./tariff { Tariff }

// How far ahead of the server's clock a dock's may be.
const clock_tolerance = 5m

pub fn add_routes(edit router: http.Router<Text>) {
  // Only docks have team keys, and no other caller can sign in here.
  router.with(http.Options { caller_kinds: ["team_key"] }, group => {
    group.write("POST /rides", report_ride)
  })
}

data RideRequest is Json { id: RideId, rider: Text, started_at: Moment, ended_at: Moment }

spec fn RideRequest.is_of(self, ride: Ride) -> Bool {
  ride.id == @id and ride.started_at == @started_at and ride.ended_at == @ended_at
}

fn RideRequest.ride(self) -> Ride {
  claim if succeeds { @is_of(result) }

  if not 0s <= @ended_at - @started_at <= longest_ride {
    fail error.bad_request("a ride lasts from 0 seconds to 366 days", code: "bad_length")
  }

  Ride { id: @id, started_at: @started_at, ended_at: @ended_at }
}

// The start gets no tolerance, since the prices of a month that hasn't begun may still change.
fn is_in_future(ride: Ride, now: Moment) -> Bool {
  ride.started_at > now or ride.ended_at > now + clock_tolerance
}

data ChargeReceipt is Json { id: Text, month: YearMonth, charged_cents: Int }

fn report_ride(dock: SignedIn<Text>, request: Request, asked: RideRequest) -> Response {
  // What's charged is what was reported.
  claim before save_charge(_, rider, ride, _) { rider == asked.rider and asked.is_of(ride) }

  // A repeat gets its receipt even if the clock has been set back since.
  ride = asked.ride()
  if is_in_future(ride, Clock.now()) and not database.state().billed_rides.has(ride.id) {
    fail error.new(422, "that ride is in the future", code: "in_future")
  }

  if database.members().get(asked.rider) is none {
    fail error.new(422, "there is no such rider", code: "unknown_rider")
  }

  rider = asked.rider
  billing.in_turn(rider, () => charge(dock, request, rider, ride))
}

fn charge(dock: SignedIn<Text>, request: Request, rider: Text, ride: Ride) -> Response {
  (_, expected) = bill_to_charge(database.state(), rider, ride)
  quote = request.compute(() => expected.quote_ride(ride) catch bad { fail refused(bad) })
  database.write(request, dock, (state, _) => {
    claim before http.json_of<ChargeReceipt>(_, sent) {
      last save_charge returned saved and saved.1 == sent
    }

    (is_new, receipt) = save_charge(edit state, rider, ride, quote)
    billing.answer(is_new, receipt)
  })
}

// The ride is on the rider's stored bill for the receipt's month, for the receipt's amount.
spec fn ChargeReceipt.is_honored(self, state: State, rider: Str, ride: Ride) -> Bool {
  @id == ride.id
    and state.bills.row((@month, rider)) is some(bill)
    and any charge in bill.charges { charge.ride == ride and charge.cents == @charged_cents }
}

spec fn rides_on(state: State, key: BillKey) -> [Ride] {
  if state.bills.row(key) is some(bill) { bill.reported() } else { [] }
}

// The month has prices, the ride's id is free, and there's room for it.
spec fn is_chargeable(state: State, month: YearMonth, rider: Text, ride: Ride) -> Bool {
  (any tariff: Tariff { state.is_in_force(tariff, month) })
    and state.billed_rides.row(ride.id) is none
    and if state.bills.row((month, rider)) is some(bill) { bill.standing().size < max_rides }
}

// Returns whether the ride is new, and its receipt.
fn save_charge(edit state: State, rider: Text, ride: Ride, quote: Quote?) -> (Bool, ChargeReceipt) {
  spec was = old state
  claim if was.month_of(ride.started_at) returns month {
    if was.is_sound() and is_chargeable(was, month, rider, ride) { succeeds }
  }

  claim if was.is_sound() and succeeds { state.is_sound() }
  claim if was.is_valid() and succeeds { state.is_valid() }
  claim if was.has_no_future_serials() and succeeds { state.has_no_future_serials() }
  claim if succeeds { state.keeps_totals_of(was) }
  claim if was.is_sound() and succeeds { result.1.is_honored(state, rider, ride) }

  // A ride that's on one of the rider's bills is a repeat, whichever month it would be put in now.
  claim every month: YearMonth {
    if was.is_sound() and rides_on(was, (month, rider)).has(ride) {
      succeeds and not result.0 and result.1.month == month
    }
  }

  // A repeat changes nothing. A new ride is all that's added, to this bill or to any other.
  claim if succeeds and not result.0 { identical(state, was) }
  claim if was.is_sound() and succeeds and result.0 {
    key = (result.1.month, rider)
    rides_on(state, key) == rides_on(was, key) + [ride]
      and state.bills.differs_only_at(was.bills, key)
  }

  (key, current) = bill_to_charge(state, rider, ride)
  if receipt_for(state, key, ride) is some(first) { return (false, first) }

  state.save_entry(key, serial => {
    current.with_ride(ride, serial, quote) catch bad { fail refused(bad) }
  })

  state.billed_rides.insert(ride.id, key)
  (true, receipt_for(state, key, ride) else panic("the ride is on the bill"))
}

// Returns none if that ride isn't on that bill.
fn receipt_for(state: State, key: BillKey, ride: Ride) -> ChargeReceipt? {
  made = try try state.bills.read(key, bill => bill.charge_for(ride.id))
  if made.ride != ride { return none }
  ChargeReceipt { id: ride.id, month: key.0, charged_cents: made.cents }
}

// A repeat stays in the month that it was charged to, even if newer time zone data would move it.
fn bill_to_charge(state: State, rider: Str, ride: Ride) -> (BillKey, Bill) {
  key: BillKey = state.billed_rides.get(ride.id) else (state.month_of(ride.started_at), rider)
  if key.1 != rider { fail refused(:id_in_use) }
  bill = state.bill(key) else fail error.conflict("that month has no prices", code: "no_tariff")
  (key, bill)
}

fn refused(bad: BadRide) -> error.Error {
  match bad {
    :id_in_use => error.conflict("a different ride has that id", code: "id_in_use")
    :too_many_rides => error.conflict("the rider's month is full", code: "too_many_rides")
  }
}
