// One rider's charges and refunds for one month.
import server/store
import ./entries { BadCorrection, BadRide, Charge, Correction, Fix, Refund, Serial }
import ./cover { HeldPass, Ride }
import ./promise
import ./quotes { cheapest_cover, Quote }
import ./tariff { Tariff }

part proofs/bill

// This is over 32 rides a day. It bounds the search, whose time can grow with its cube. Voided
// rides aren't searched, so they don't count.
pub const max_rides = 1000

pub type Bill {
  pub readonly tariff: Tariff,
  pub readonly charges: List<Charge>,       // in the order that they were made
  pub readonly passes: List<HeldPass>,      // the cheapest cover of the rides that stand
  pub readonly refunds: List<Refund> = [],  // in the order that they were made
}

pub Bill is store.Row
pub Bill is Equal

pub spec fn Bill.reported(self) -> [Ride] { @charges.map(charge => charge.ride) }

pub spec fn Bill.has_id(self, id: Str) -> Bool {
  any charge in @charges { charge.ride.id == id }
}

// The rides that haven't been voided, with their corrected ends.
pub spec fn standing_of(charges: [Charge]) -> [Ride] {
  charges.filter(charge => not charge.is_void).map(charge => charge.corrected_ride())
}

pub spec fn Bill.standing(self) -> [Ride] { standing_of(@charges) }

pub spec fn Bill.owed(self) -> Int {
  @charges.sum(charge => charge.cents) - @refunds.sum(refund => refund.cents)
}

pub spec fn Bill.had_begun_by(self, serial: Serial) -> Bool {
  any charge in @charges { charge.serial <= serial }
}

pub spec fn Bill.owed_as_of(self, serial: Serial) -> Int {
  @charges.sum(charge => if charge.serial <= serial { charge.cents } else { 0 })
    - @refunds.sum(refund => if refund.serial <= serial { refund.cents } else { 0 })
}

// The bill has a charge, and no entry that was saved after the one with that serial.
pub spec fn Bill.has_no_serial_after(self, serial: Serial) -> Bool {
  not @charges.is_empty()
    and (every charge in @charges { charge.serial <= serial })
    and every refund in @refunds { refund.serial <= serial }
}

// The `earlier` bill's totals are still this one's, as of any serial before `next`.
pub spec fn Bill.keeps_totals_of(self, earlier: Bill, next: Serial) -> Bool {
  every serial: Serial {
    if serial < next {
      @had_begun_by(serial) == earlier.had_begun_by(serial)
        and @owed_as_of(serial) == earlier.owed_as_of(serial)
    }
  }
}

pub spec fn Bill.has_made(self, ride_id: Str, fix: Fix) -> Bool {
  any refund in @refunds {
    refund.correction.ride_id == ride_id and refund.correction.fix == fix
  }
}

// The charges less the refunds are what the rides that stand cost with these passes, and no others
// would cost less.
spec fn Bill.is_exact(self) -> Bool {
  promise.is_cheapest(@tariff, @passes, @standing())
    and @owed() == promise.cover_cost(@tariff, @passes, @standing())
}

// No charge is negative or more than a single fare, and no two are for the same ride.
spec fn Bill.is_fair(self) -> Bool {
  every i, charge in @charges {
    0 <= charge.cents <= promise.single_cost(@tariff, charge.ride)
      and every earlier in 0..i { @charges[earlier].ride.id != charge.ride.id }
  }
}

// No refund is negative, and no two are for the same correction.
spec fn Bill.refunds_once(self) -> Bool {
  every i, refund in @refunds {
    refund.cents >= 0 and every earlier in 0..i {
      @refunds[earlier].correction.ride_id != refund.correction.ride_id
        or @refunds[earlier].correction.fix != refund.correction.fix
    }
  }
}

// Each correction is in effect, and no ride is void or shortened without one.
spec fn Bill.heeds_corrections(self) -> Bool {
  (every refund in @refunds {
    any charge in @charges {
      charge.ride.id == refund.correction.ride_id and charge.heeds(refund.correction.fix)
    }
  })
    and every charge in @charges {
      (not charge.is_void or @has_made(charge.ride.id, :void))
        and if charge.corrected_end is some(end) { @has_made(charge.ride.id, :end_at(end)) }
    }
}

// This can't be a claim on Bill, since a saved type's claims are tested as it's read.
pub spec fn Bill.is_right(self) -> Bool {
  @is_exact()
    and @is_fair()
    and @refunds_once()
    and @heeds_corrections()
    and @standing().size <= max_rides
}

// Bills on which the same rides stand come to the same total, however those were reported and
// corrected.
pub proof fn late_rides_cost_the_same(on_time: Bill, late: Bill) {
  require on_time.is_right(), late.is_right(), on_time.tariff == late.tariff
  require is_permutation(on_time.standing(), late.standing())
  claim on_time.total_cents() == late.total_cents()
}

pub fn Bill.new(tariff: Tariff) -> Bill {
  claim result.is_right()

  Bill { tariff, charges: [], passes: [] }
}

// Any number of rides may be charged and then voided, so only the difference is sure to fit an Int.
pub fn Bill.total_cents(self) -> Int {
  claim result == @owed()

  Int(@charges.sum(charge => i128(charge.cents)) - @refunds.sum(refund => i128(refund.cents)))
}

// Returns the total as it was once the entry with that serial had been saved, or none if the
// month's first ride hadn't been charged by then.
pub fn Bill.total_as_of(self, serial: Serial) -> Int? {
  claim if result is some(cents) {
    @had_begun_by(serial) and cents == @owed_as_of(serial)
  } else {
    not @had_begun_by(serial)
  }

  if @charges.all(charge => charge.serial > serial) { return none }

  charged = @charges.sum(charge => if charge.serial <= serial { i128(charge.cents) } else { 0 })
  refunded = @refunds.sum(refund => if refund.serial <= serial { i128(refund.cents) } else { 0 })
  Int(charged - refunded)
}

pub fn Bill.refunded_cents(self) -> Int { @refunds.sum(refund => refund.cents) }

pub fn Bill.standing_count(self) -> Int {
  claim result == @standing().size

  @charges.count(charge => not charge.is_void)
}

pub fn Bill.standing_rides(self) -> List<Ride> {
  claim result == @standing()

  standing_rides_of(@charges)
}

fn standing_rides_of(charges: [Charge]) -> List<Ride> {
  claim result == standing_of(charges)

  charges.filter(charge => not charge.is_void).map(charge => charge.corrected_ride())
}

// This bill has `ride`, and is otherwise the `earlier` one. It's right if that was.
pub spec fn Bill.follows_ride(self, earlier: Bill, ride: Ride) -> Bool {
  @tariff == earlier.tariff
    and earlier.charges.is_prefix_of(@charges)
    and @refunds == earlier.refunds
    and (@reported() == earlier.reported() + [ride] or (self == earlier and @reported().has(ride)))
    and (@is_right() or not earlier.is_right())
}

// The ride is a repeat, or it's new and there's room for it.
pub spec fn Bill.accepts_ride(self, ride: Ride) -> Bool {
  (@is_right() and @reported().has(ride)) or (not @has_id(ride.id) and @standing().size < max_rides)
}

pub fn Bill.charge_for(self, id: Str) -> Charge? {
  @charges.first_where(charge => charge.ride.id == id)
}

// Returns the rides that would stand once `ride` was charged, or none if it has been already.
fn Bill.rides_after(self, ride: Ride) -> List<Ride>? {
  if @charge_for(ride.id) is some(earlier) {
    if earlier.ride != ride { fail BadRide.id_in_use }
    return none
  }

  if @standing_count() >= max_rides { fail BadRide.too_many_rides }
  @standing_rides() + [ride]
}

// Does the search that `with_ride` would. A repeat needs none.
pub fn Bill.quote_ride(self, ride: Ride) -> Quote? {
  claim if @accepts_ride(ride) { succeeds }

  Quote(@tariff, try @rides_after(ride))
}

// Returns the bill once `ride` has been charged as much as it adds to the cheapest cover. If it has
// been charged already, that's the same bill.
pub fn Bill.with_ride(self, ride: Ride, serial: Serial, quote: Quote? = none) -> Bill {
  claim if succeeds { result.follows_ride(self, ride) }
  claim if @is_right() and @reported().has(ride) { succeeds and result == self }
  claim if not @has_id(ride.id) and @standing().size < max_rides { succeeds }
  claim if succeeds { result.keeps_totals_of(self, serial) }
  claim if succeeds
      and (@charges.is_empty() and @refunds.is_empty() or @has_no_serial_after(serial)) {
    result.has_no_serial_after(serial)
  }

  rides = @rides_after(ride) else return self
  (passes, total) = cheapest_cover(@tariff, rides, quote)
  cents = total - @total_cents()
  bill = Bill { ..self, charges: @charges + [Charge { ride, cents, serial }], passes }

  prove bill.reported() == @reported() + [ride]
  prove bill.standing() == @standing() + [ride]
  prove if @is_right() { 0 <= cents <= promise.single_cost(@tariff, ride) } by {
    increase_is_fair(@tariff, @standing(), ride, @passes, bill.passes)
  }

  bill
}

// Nothing calls this. It proves that pricing a valid ride always comes to an end, with a charge.
pub fn every_ride_can_be_charged(bill: Bill, ride: Ride, serial: Serial, quote: Quote?) -> Bool {
  proved require bill.is_right(), bill.accepts_ride(ride)
  claim succeeds and result
  claim never panics except ["deep recursion"]
  claim terminates

  proof total_is_bounded(bill)
  bill.with_ride(ride, serial, quote).charge_for(ride.id)?.ride == ride
}

// This is the `earlier` bill with one more refund, for `correction`, which has changed its own ride
// and no other. It's right, and its total is no higher.
pub spec fn Bill.corrects(self, earlier: Bill, correction: Correction) -> Bool {
  @refunds.size == earlier.refunds.size + 1
    and @refunds[earlier.refunds.size].correction == correction
    and @owed() == earlier.owed() - @refunds[earlier.refunds.size].cents
    and @charges.size == earlier.charges.size
    and (every i, was in earlier.charges {
      if was.ride.id == correction.ride_id {
        @charges[i].is_fixed_from(was, correction.fix)
      } else {
        @charges[i] == was
      }
    })
    and @is_right()
    and @owed() <= earlier.owed()
}

// This bill has the `earlier` one's tariff, its charges and no others, and all of its refunds.
pub spec fn Bill.keeps_entries_of(self, earlier: Bill) -> Bool {
  @tariff == earlier.tariff
    and earlier.refunds.is_prefix_of(@refunds)
    and @charges.size == earlier.charges.size
    and every i, was in earlier.charges { @charges[i].keeps(was) }
}

// This is what `correction` makes of the `earlier` bill. A repeat changes nothing.
pub spec fn Bill.follows_correction(self, earlier: Bill, correction: Correction) -> Bool {
  @keeps_entries_of(earlier)
    and @refunds.size <= earlier.refunds.size + 1
    and if earlier.has_made(correction.ride_id, correction.fix) {
      self == earlier
    } else {
      @corrects(earlier, correction) or not earlier.is_right()
    }
}

// The correction's ride is on the bill, and can be given its fix.
pub spec fn Bill.accepts_correction(self, correction: Correction) -> Bool {
  @is_right() and any charge in @charges {
    charge.ride.id == correction.ride_id and charge.accepts_fix(correction.fix)
  }
}

pub fn Bill.refund_for(self, ride_id: Str, fix: Fix) -> Refund? {
  @refunds.first_where(refund => refund.is_for(ride_id, fix))
}

// Returns the charges as they'd be once the correction was made, or none if it has been already.
fn Bill.charges_after(self, correction: Correction) -> List<Charge>? {
  if @refund_for(correction.ride_id, correction.fix) is not none { return none }

  at = @charges.find_where(charge => charge.ride.id == correction.ride_id)
    else fail BadCorrection.unknown_ride

  var charges = @charges
  charges[at] = @charges[at].with_fix(correction.fix)
  charges
}

// Does the search that `with_correction` would. A repeat needs none.
pub fn Bill.quote_correction(self, correction: Correction) -> Quote? {
  claim if @accepts_correction(correction) { succeeds }

  Quote(@tariff, standing_rides_of(try @charges_after(correction)))
}

// Returns the bill once the correction has been made, and the fall in its total refunded. If it has
// been made already, for whatever reason, that's the same bill.
pub fn Bill.with_correction(
  self,
  correction: Correction,
  serial: Serial,
  quote: Quote? = none,
) -> Bill {
  claim if succeeds { result.follows_correction(self, correction) }
  claim if @accepts_correction(correction) { succeeds }
  claim if succeeds { result.keeps_totals_of(self, serial) }
  claim if succeeds and @has_no_serial_after(serial) { result.has_no_serial_after(serial) }

  charges = @charges_after(correction) else return self
  (passes, total) = cheapest_cover(@tariff, standing_rides_of(charges), quote)
  refund = Refund { correction, cents: @total_cents() - total, serial }
  bill = Bill { tariff: @tariff, charges, passes, refunds: @refunds + [refund] }

  prove if @is_right() { bill.corrects(self, correction) } by {
    if @charges.find_where(charge => charge.ride.id == correction.ride_id) is some(at) {
      correction_is_right(self, bill, at, correction)
    }
  }

  bill
}
