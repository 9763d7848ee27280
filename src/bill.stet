// One rider's charges for one month.
import server/store
import ./cover { HeldPass, Ride }
import ./promise
import ./search
import ./tariff { Tariff }

part proofs/bill

// This is over 32 rides a day. It bounds the search, whose time can grow with its cube.
pub const max_rides = 1000

// What the rider was charged when this ride was reported.
pub data Charge { ride: Ride, cents: Int }

pub type Bill {
  pub readonly tariff: Tariff,
  pub readonly charges: List<Charge>,   // in the order that they were made
  pub readonly passes: List<HeldPass>,  // the cheapest cover of the rides so far
}

pub Bill is store.Row
pub Bill is Equal

pub type Refusal = id_in_use | too_many_rides

pub spec fn Bill.reported(self) -> [Ride] { @charges.map(charge => charge.ride) }

pub spec fn Bill.has_id(self, id: Str) -> Bool {
  any charge in @charges { charge.ride.id == id }
}

// The charges add up to what the rides cost with these passes, and no others would cost less.
spec fn Bill.is_exact(self) -> Bool {
  promise.is_cheapest(@tariff, @passes, @reported())
    and @charges.sum(charge => charge.cents) == promise.cover_cost(@tariff, @passes, @reported())
}

// No charge is negative or more than a single fare, and no two are for the same ride.
spec fn Bill.is_fair(self) -> Bool {
  every i, charge in @charges {
    0 <= charge.cents <= promise.single_cost(@tariff, charge.ride)
      and every earlier in 0..i { @charges[earlier].ride.id != charge.ride.id }
  }
}

// This can't be a claim on Bill, since a saved type's claims are tested as it's read.
pub spec fn Bill.is_right(self) -> Bool { @is_exact() and @is_fair() }

// This bill has `ride`, and is otherwise the `earlier` one. It's right if that was.
pub spec fn Bill.follows(self, earlier: Bill, ride: Ride) -> Bool {
  @tariff == earlier.tariff
    and earlier.charges.is_prefix_of(@charges)
    and (@reported() == earlier.reported() + [ride] or (self == earlier and @reported().has(ride)))
    and (@is_right() or not earlier.is_right())
}

// The ride is a repeat, or it's new and there's room for it.
pub spec fn Bill.accepts(self, ride: Ride) -> Bool {
  (@is_right() and @reported().has(ride)) or (not @has_id(ride.id) and @charges.size < max_rides)
}

// Bills for the same rides come to the same total, in whatever order the rides were reported.
pub proof fn late_rides_cost_the_same(on_time: Bill, late: Bill) {
  require on_time.is_right(), late.is_right(), on_time.tariff == late.tariff
  require is_permutation(on_time.reported(), late.reported())
  claim on_time.total_cents() == late.total_cents()
}

pub fn Bill.new(tariff: Tariff) -> Bill {
  claim result.is_right()

  Bill { tariff, charges: [], passes: [] }
}

pub fn Bill.total_cents(self) -> Int { @charges.sum(charge => charge.cents) }

// The order doesn't depend on when the rides were reported, so the passes that are found don't.
pub fn Bill.rides(self) -> List<Ride> { in_order(@charges.map(charge => charge.ride)) }

fn in_order(rides: [Ride]) -> List<Ride> { rides.sorted_by(ride => (ride.started_at, ride.id[..])) }

pub fn Bill.charge_for(self, id: Str) -> Charge? {
  @charges.first_where(charge => charge.ride.id == id)
}

// Returns the bill once `ride` has been charged as much as it adds to the cheapest cover. If it has
// been charged already, that's the same bill.
pub fn Bill.with_ride(self, ride: Ride) -> Bill {
  claim if succeeds { result.follows(self, ride) }
  claim if @is_right() and @reported().has(ride) { succeeds and result == self }
  claim if not @has_id(ride.id) and @charges.size < max_rides { succeeds }

  if @charge_for(ride.id) is some(earlier) {
    if earlier.ride != ride { fail Refusal.id_in_use }
    return self
  }

  if @charges.size >= max_rides { fail Refusal.too_many_rides }

  rides = in_order(@charges.map(charge => charge.ride) + [ride])
  passes = search.cheapest_passes(@tariff, rides)
  cents = cover.total_cents(@tariff, passes, rides) - @total_cents()
  bill = Bill { tariff: @tariff, charges: @charges + [Charge { ride, cents }], passes }

  prove bill.reported() == @reported() + [ride]
  proof cheapest_in_any_order(@tariff, bill.passes, rides, bill.reported())
  prove if @is_right() { 0 <= cents <= promise.single_cost(@tariff, ride) } by {
    increase_is_fair(@tariff, @reported(), ride, @passes, bill.passes)
  }

  bill
}

// Nothing calls this. It proves that pricing a valid ride always comes to an end, with a charge.
pub fn every_ride_can_be_charged(bill: Bill, ride: Ride) -> Bool {
  proved require bill.is_right(), bill.accepts(ride)
  claim succeeds and result
  claim never panics except ["deep recursion"]
  claim terminates

  prove every charge in bill.charges { 0 <= charge.cents <= promise.dearest_ride }
  bill.with_ride(ride).charge_for(ride.id)?.ride == ride
}

// A ride that has been priced ahead of time, on the bill as it was then.
pub type Quote { before: Bill, pub readonly ride: Ride, after: Bill }
  claim @after.follows(@before, @ride)

pub fn Bill.quote(self, ride: Ride) -> Quote {
  claim if succeeds { result.ride == ride }
  claim if @accepts(ride) { succeeds }

  Quote { before: self, ride, after: @with_ride(ride) }
}

// This is `with_ride`, but it only has to search again if the bill has changed since the quote.
pub fn Bill.with_quote(self, quote: Quote) -> Bill {
  claim if succeeds { result.follows(self, quote.ride) }
  claim if @accepts(quote.ride) { succeeds }

  if self == quote.before { quote.after } else { @with_ride(quote.ride) }
}
