// One rider's charges and refunds for one month.
import server/store
import ./entries { BadCorrection, Charge, Correction, Fix, Refund }
import ./cover { HeldPass, Ride }
import ./promise
import ./search
import ./tariff { Tariff }

part proofs/bill

// This is over 32 rides a day. It bounds the search, whose time can grow with its cube. Voided
// rides aren't searched, so they don't count.
pub const max_rides = 1000

pub type Bill {
  pub readonly tariff: Tariff,
  pub readonly charges: List<Charge>,       // in the order that they were made
  pub readonly passes: List<HeldPass>,      // the cheapest cover of the rides that stand
  pub readonly refunds: List<Refund> = [],  // in the order that they were made
}

pub Bill is store.Row
pub Bill is Equal

pub type Refusal = id_in_use | too_many_rides

pub spec fn Bill.reported(self) -> [Ride] { @charges.map(charge => charge.ride) }

pub spec fn Bill.has_id(self, id: Str) -> Bool {
  any charge in @charges { charge.ride.id == id }
}

// The charges add up to what the rides cost with these passes, and no others would cost less.
spec fn Bill.is_exact(self) -> Bool {
  promise.is_cheapest(@tariff, @passes, @reported())
    and @charges.sum(charge => charge.cents) == promise.cover_cost(@tariff, @passes, @reported())
}

// No charge is negative or more than a single fare, and no two are for the same ride.
spec fn Bill.is_fair(self) -> Bool {
  every i, charge in @charges {
    0 <= charge.cents <= promise.single_cost(@tariff, charge.ride)
      and every earlier in 0..i { @charges[earlier].ride.id != charge.ride.id }
  }
}

// This can't be a claim on Bill, since a saved type's claims are tested as it's read.
pub spec fn Bill.is_right(self) -> Bool { @is_exact() and @is_fair() }

// This bill has `ride`, and is otherwise the `earlier` one. It's right if that was.
pub spec fn Bill.follows(self, earlier: Bill, ride: Ride) -> Bool {
  @tariff == earlier.tariff
    and earlier.charges.is_prefix_of(@charges)
    and (@reported() == earlier.reported() + [ride] or (self == earlier and @reported().has(ride)))
    and (@is_right() or not earlier.is_right())
}

// The ride is a repeat, or it's new and there's room for it.
pub spec fn Bill.accepts(self, ride: Ride) -> Bool {
  (@is_right() and @reported().has(ride)) or (not @has_id(ride.id) and @charges.size < max_rides)
}

// Bills for the same rides come to the same total, in whatever order the rides were reported.
pub proof fn late_rides_cost_the_same(on_time: Bill, late: Bill) {
  require on_time.is_right(), late.is_right(), on_time.tariff == late.tariff
  require is_permutation(on_time.reported(), late.reported())
  claim on_time.total_cents() == late.total_cents()
}

pub fn Bill.new(tariff: Tariff) -> Bill {
  claim result.is_right()

  Bill { tariff, charges: [], passes: [] }
}

// Any number of rides may be charged and then voided, so only the difference is sure to fit an Int.
pub fn Bill.total_cents(self) -> Int {
  Int(@charges.sum(charge => i128(charge.cents)) - @refunds.sum(refund => i128(refund.cents)))
}

pub fn Bill.refunded_cents(self) -> Int { @refunds.sum(refund => refund.cents) }

pub fn Bill.standing_count(self) -> Int { @charges.count(charge => not charge.is_void) }

pub fn Bill.standing_rides(self) -> List<Ride> {
  @charges.filter(charge => not charge.is_void).map(charge => charge.corrected_ride())
}

// Returns the passes to buy, and what the rides come to with them.
fn cheapest_cover(tariff: Tariff, rides: [Ride]) -> (List<HeldPass>, Int) {
  require rides.size <= max_rides

  sorted = in_order(rides)
  passes = search.cheapest_passes(tariff, sorted)
  proof cheapest_in_any_order(tariff, passes, sorted, rides)
  (passes, cover.total_cents(tariff, passes, sorted))
}

// The order doesn't depend on when the rides were reported, so the passes that are found don't.
fn in_order(rides: [Ride]) -> List<Ride> { rides.sorted_by(ride => (ride.started_at, ride.id[..])) }

pub fn Bill.charge_for(self, id: Str) -> Charge? {
  @charges.first_where(charge => charge.ride.id == id)
}

// Returns the bill once `ride` has been charged as much as it adds to the cheapest cover. If it has
// been charged already, that's the same bill.
pub fn Bill.with_ride(self, ride: Ride) -> Bill {
  claim if succeeds { result.follows(self, ride) }
  claim if @is_right() and @reported().has(ride) { succeeds and result == self }
  claim if not @has_id(ride.id) and @charges.size < max_rides { succeeds }

  if @charge_for(ride.id) is some(earlier) {
    if earlier.ride != ride { fail Refusal.id_in_use }
    return self
  }

  if @standing_count() >= max_rides { fail Refusal.too_many_rides }

  (passes, total) = cheapest_cover(@tariff, @standing_rides() + [ride])
  cents = total - @total_cents()
  bill = Bill { ..self, charges: @charges + [Charge { ride, cents }], passes }

  prove bill.reported() == @reported() + [ride]
  prove if @is_right() { 0 <= cents <= promise.single_cost(@tariff, ride) } by {
    increase_is_fair(@tariff, @reported(), ride, @passes, bill.passes)
  }

  bill
}

// Nothing calls this. It proves that pricing a valid ride always comes to an end, with a charge.
pub fn every_ride_can_be_charged(bill: Bill, ride: Ride) -> Bool {
  proved require bill.is_right(), bill.accepts(ride)
  claim succeeds and result
  claim never panics except ["deep recursion"]
  claim terminates

  prove every charge in bill.charges { 0 <= charge.cents <= promise.dearest_ride }
  bill.with_ride(ride).charge_for(ride.id)?.ride == ride
}

// A ride that has been priced ahead of time, on the bill as it was then.
pub type Quote { before: Bill, pub readonly ride: Ride, after: Bill }
  claim @after.follows(@before, @ride)

pub fn Bill.quote(self, ride: Ride) -> Quote {
  claim if succeeds { result.ride == ride }
  claim if @accepts(ride) { succeeds }

  Quote { before: self, ride, after: @with_ride(ride) }
}

// This is `with_ride`, but it only has to search again if the bill has changed since the quote.
pub fn Bill.with_quote(self, quote: Quote) -> Bill {
  claim if succeeds { result.follows(self, quote.ride) }
  claim if @accepts(quote.ride) { succeeds }

  if self == quote.before { quote.after } else { @with_ride(quote.ride) }
}

pub fn Bill.refund_for(self, ride_id: Str, fix: Fix) -> Refund? {
  @refunds.first_where(refund => refund.is_for(ride_id, fix))
}

// Returns the bill once the correction has been made, and the fall in its total refunded. If it has
// been made already, for whatever reason, that's the same bill.
pub fn Bill.with_correction(self, correction: Correction) -> Bill {
  if @refund_for(correction.ride_id, correction.fix) is not none { return self }

  at = @charges.find_where(charge => charge.ride.id == correction.ride_id)
    else fail BadCorrection.unknown_ride

  var bill = self
  bill.charges[at] = @charges[at].with_fix(correction.fix)
  (passes, total) = cheapest_cover(@tariff, bill.standing_rides())
  bill.passes = passes
  bill.refunds.push(Refund { correction, cents: @total_cents() - total })
  bill
}

// A correction that has been priced ahead of time, on the bill as it was then.
pub type RefundQuote { before: Bill, pub readonly correction: Correction, after: Bill }

pub fn Bill.quote_refund(self, correction: Correction) -> RefundQuote {
  RefundQuote { before: self, correction, after: @with_correction(correction) }
}

// This is `with_correction`, but it only has to search again if the bill has changed since the
// quote.
pub fn Bill.with_refund_quote(self, quote: RefundQuote) -> Bill {
  if self == quote.before { quote.after } else { @with_correction(quote.correction) }
}
