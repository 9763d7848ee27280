// These tests break each rule in `State.rules` on purpose. Most routes never do, so nothing else
// would notice if a rule were weakened or removed.
import ./samples
import ./tariff { Fare }
import ./cover

const march = YearMonth { year: 2027, month: 3 }
const april = YearMonth { year: 2027, month: 4 }
const dock = "key:pier"
const now = march.first_day().start_of_day() + 12h

fn flat_tariff(price_cents: tariff.Price) -> Tariff {
  fare = Fare { name: "single", price_cents, included_minutes: 30 }
  Tariff { fares: [fare], passes: [], extra_minute_cents: 10 }
}

fn priced_state() -> State {
  var state = State {}
  state.tariffs.put(march, flat_tariff(300))
  state
}

// Returns whether the rules let that caller make this edit.
fn is_allowed(
  before: State,
  caller: Str = "someone",
  role: Int = 0,
  make_edit: fn(edit State),
) -> Bool {
  var after = copy before, tx = saved_state.fake_tx(caller, now, role)
  make_edit(edit after)
  saved_state.run_rules(before, after, edit tx)
  tx.broken_rule is none
}

test "only the operator sets prices" {
  role = each(0, operator_role)
  expect is_allowed(priced_state(), role: role, state => state.tariffs.put(april, flat_tariff(1)))
    == (role == operator_role)
}

test "a month's prices never change once it has begun" {
  before = priced_state()
  expect not is_allowed(
    before,
    role: operator_role,
    state => state.tariffs.put(march, flat_tariff(1)),
  )
  expect not is_allowed(before, role: operator_role, state => state.tariffs.remove(march))
}

test "the time zone never changes once there are prices" {
  expect is_allowed(State {}, state => state.time_zone = "Asia/Tokyo")
  expect not is_allowed(priced_state(), state => state.time_zone = "Asia/Tokyo")
}

const anns_ride = samples.ride(0h, 10)
const next_ride = samples.ride(1h, 10)

// Puts a bill with just these rides in place of any that the rider has. A ride that's already in
// its place keeps its serial.
fn put_bill(edit state: State, rider: Str, rides: [cover.Ride]) {
  stored = state.bills.get((march, rider)) else Bill(flat_tariff(300))
  var bill = Bill(flat_tariff(300))
  for at, ride in rides {
    state.last_serial += 1
    bill = bill.with_ride(ride, stored.charges.get(at)?.serial else state.last_serial)
    if not state.billed_rides.has(ride.id) { state.billed_rides.put(ride.id, (march, rider)) }
  }

  state.bills.put((march, rider), bill)
}

fn billed_state() -> State {
  var state = priced_state()
  put_bill(edit state, "ann", [anns_ride])
  state
}

test "only a dock adds a ride to a bill" {
  caller = each(dock, "ann", "")
  expect is_allowed(billed_state(), caller, state => put_bill(edit state, "ann", [
    anns_ride,
    next_ride,
  ])) == (caller == dock)
}

test "a charge never changes once it's made" {
  expect not is_allowed(billed_state(), dock, state => state.bills.remove((march, "ann")))
  expect not is_allowed(billed_state(), dock, state => put_bill(edit state, "ann", [next_ride]))
  expect not is_allowed(billed_state(), dock, state => put_bill(edit state, "ann", []))
}

fn void_ride(edit state: State, ride: cover.Ride) {
  bill = state.bills.get((march, "ann")) else panic("she has a bill")
  correction = samples.correction(ride, :void)
  state.last_serial += 1
  state.bills.put((march, "ann"), bill.with_correction(correction, state.last_serial))
}

test "only the operator corrects a ride" {
  (caller, role) = (each(dock, "someone"), each(0, operator_role))
  expect is_allowed(billed_state(), caller, role, state => void_ride(edit state, anns_ride))
    == (caller == "someone" and role == operator_role)
}

test "the operator can't add a ride, even along with a correction" {
  expect not is_allowed(each(priced_state(), billed_state()), role: operator_role, state => {
    put_bill(edit state, "ann", [anns_ride, next_ride])
    if each(true, false) { void_ride(edit state, anns_ride) }
  })
}

test "a correction never changes once it's made" {
  var before = priced_state()
  put_bill(edit before, "ann", [anns_ride, next_ride])
  void_ride(edit before, anns_ride)

  // The correction is dropped, or swapped for another.
  expect not is_allowed(before, dock, state => {
    put_bill(edit state, "ann", [anns_ride, next_ride])
    if each(true, false) { void_ride(edit state, next_ride) }
  })
}

test "a new charge or refund has a new serial" {
  (serial, last_serial) = (each(0..4), each(0..4))
  is_new = 1 < serial <= last_serial
  before = billed_state()
  bill = before.bills.get((march, "ann")) else panic("she has a bill")
  expect is_new == is_allowed(before, dock, state => {
    state.bills.put((march, "ann"), bill.with_ride(next_ride, serial))
    state.billed_rides.put(next_ride.id, (march, "ann"))
    state.last_serial = last_serial
  })

  correction = samples.correction(anns_ride, :void)
  expect is_new == is_allowed(before, role: operator_role, state => {
    state.bills.put((march, "ann"), bill.with_correction(correction, serial))
    state.last_serial = last_serial
  })
}

test "a serial never changes, and is never used again" {
  expect not is_allowed(billed_state(), dock, state => state.last_serial = 0)
  expect not is_allowed(billed_state(), dock, state => {
    empty = Bill(flat_tariff(300))
    state.bills.put((march, "ann"), empty.with_ride(anns_ride, 2))
    state.last_serial = 2
  })
}

test "a ride is on one bill only" {
  expect is_allowed(billed_state(), dock, state => put_bill(edit state, "bo", [next_ride]))
  expect not is_allowed(billed_state(), dock, state => put_bill(edit state, "bo", [anns_ride]))
  expect not is_allowed(billed_state(), dock, state => state.billed_rides.remove(anns_ride.id))
}

test "the list of docks follows their keys" {
  expect not is_allowed(State {}, role: operator_role, state => state.docks.put("pier", now))
}
