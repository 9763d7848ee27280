// These tests break each rule in `State.rules` on purpose. Most routes never do, so nothing else
// would notice if a rule were weakened or removed.
import ./samples
import ./tariff { Fare }
import ./cover

const march = YearMonth { year: 2027, month: 3 }
const april = YearMonth { year: 2027, month: 4 }
const dock = "key:pier"
const now = march.first_day().start_of_day() + 12h

fn flat_tariff(price_cents: tariff.Price) -> Tariff {
  fare = Fare { name: "single", price_cents, included_minutes: 30 }
  Tariff { fares: [fare], passes: [], extra_minute_cents: 10 }
}

fn priced_state() -> State {
  var state = State {}
  state.tariffs.put(march, flat_tariff(300))
  state
}

// Returns whether the rules let that caller make this edit.
fn is_allowed(
  before: State,
  caller: Str = "someone",
  role: Int = 0,
  make_edit: fn(edit State),
) -> Bool {
  var after = copy before, tx = saved_state.fake_tx(caller, now, role)
  make_edit(edit after)
  saved_state.run_rules(before, after, edit tx)
  tx.broken_rule is none
}

test "only the operator sets prices" {
  role = each(0, operator_role)
  expect is_allowed(priced_state(), role: role, state => state.tariffs.put(april, flat_tariff(1)))
    == (role == operator_role)
}

test "a month's prices never change once it has begun" {
  before = priced_state()
  expect not is_allowed(
    before,
    role: operator_role,
    state => state.tariffs.put(march, flat_tariff(1)),
  )
  expect not is_allowed(before, role: operator_role, state => state.tariffs.remove(march))
}

test "the time zone never changes once there are prices" {
  expect is_allowed(State {}, state => state.time_zone = "Asia/Tokyo")
  expect not is_allowed(priced_state(), state => state.time_zone = "Asia/Tokyo")
}

const anns_ride = samples.ride(0h, 10)
const next_ride = samples.ride(1h, 10)

fn bill_of(state: State, rider: Str) -> Bill {
  state.bill((march, rider)) else panic("the month has prices")
}

fn add_ride(edit state: State, rider: Str, ride: cover.Ride) {
  bill = bill_of(state, rider)
  state.save_entry((march, rider), serial => bill.with_ride(ride, serial))
  if not state.billed_rides.has(ride.id) { state.billed_rides.put(ride.id, (march, rider)) }
}

fn void_ride(edit state: State, ride: cover.Ride) {
  (bill, void) = (bill_of(state, "ann"), samples.correction(ride, :void))
  state.save_entry((march, "ann"), serial => bill.with_correction(void, serial))
}

// Ann has been charged for a ride, with serial 1.
fn billed_state() -> State {
  var state = priced_state()
  add_ride(edit state, "ann", anns_ride)
  state
}

test "only a dock adds a ride to a bill" {
  caller = each(dock, "ann", "")
  expect is_allowed(billed_state(), caller, state => add_ride(edit state, "ann", next_ride))
    == (caller == dock)
}

test "a charge never changes once it's made" {
  (before, empty) = (billed_state(), Bill(flat_tariff(300)))
  expect not is_allowed(before, dock, state => state.bills.remove((march, "ann")))
  expect not is_allowed(before, dock, state => state.bills.put((march, "ann"), empty))
  expect not is_allowed(before, dock, state => {
    state.bills.put((march, "ann"), empty.with_ride(next_ride, 1))
    state.billed_rides.put(next_ride.id, (march, "ann"))
  })
}

test "only the operator corrects a ride" {
  (caller, role) = (each(dock, "someone"), each(0, operator_role))
  expect is_allowed(billed_state(), caller, role, state => void_ride(edit state, anns_ride))
    == (caller == "someone" and role == operator_role)
}

test "the operator can't add a ride, even along with a correction" {
  expect not is_allowed(each(priced_state(), billed_state()), role: operator_role, state => {
    add_ride(edit state, "ann", next_ride)
    if each(true, false) { void_ride(edit state, bill_of(state, "ann").charges[0].ride) }
  })
}

test "a correction never changes once it's made" {
  var before = billed_state()
  add_ride(edit before, "ann", next_ride)
  uncorrected = bill_of(before, "ann")
  void_ride(edit before, anns_ride)

  // The correction is dropped, or swapped for another.
  expect not is_allowed(before, dock, state => {
    state.bills.put((march, "ann"), uncorrected)
    if each(true, false) { void_ride(edit state, next_ride) }
  })
}

test "a new charge or refund has a new serial" {
  (serial, last_serial) = (each(0..4), each(0..4))
  is_new = 1 < serial <= last_serial
  before = billed_state()
  bill = bill_of(before, "ann")
  expect is_new == is_allowed(before, dock, state => {
    state.bills.put((march, "ann"), bill.with_ride(next_ride, serial))
    state.billed_rides.put(next_ride.id, (march, "ann"))
    state.last_serial = last_serial
  })

  correction = samples.correction(anns_ride, :void)
  expect is_new == is_allowed(before, role: operator_role, state => {
    state.bills.put((march, "ann"), bill.with_correction(correction, serial))
    state.last_serial = last_serial
  })
}

test "a serial never changes, and is never used again" {
  expect not is_allowed(billed_state(), dock, state => state.last_serial = 0)
  expect not is_allowed(billed_state(), dock, state => {
    empty = Bill(flat_tariff(300))
    state.bills.put((march, "ann"), empty.with_ride(anns_ride, 2))
    state.last_serial = 2
  })
}

test "a ride is on one bill only" {
  expect is_allowed(billed_state(), dock, state => add_ride(edit state, "bo", next_ride))
  expect not is_allowed(billed_state(), dock, state => add_ride(edit state, "bo", anns_ride))
  expect not is_allowed(billed_state(), dock, state => state.billed_rides.remove(anns_ride.id))
}

test "the list of docks follows their keys" {
  expect not is_allowed(State {}, role: operator_role, state => state.docks.put("pier", now))
}
