// One rider's charges for one month.
import server/store
import ./cover { HeldPass, Ride }
import ./search
import ./tariff { Tariff }

// This is over 32 rides a day. It bounds the search, whose time can grow with its cube.
pub const max_rides = 1000

// What the rider was charged when this ride was reported.
pub data Charge { ride: Ride, cents: Int }

pub type Bill {
  pub readonly tariff: Tariff,
  pub readonly charges: List<Charge>,   // in the order that they were made
  pub readonly passes: List<HeldPass>,  // the cheapest cover of the rides so far
}

pub Bill is store.Row
pub Bill is Equal

pub type Refusal = id_in_use | too_many_rides

pub fn Bill.new(tariff: Tariff) -> Bill { Bill { tariff, charges: [], passes: [] } }

pub fn Bill.total_cents(self) -> Int { @charges.sum(charge => charge.cents) }

// The order doesn't depend on when the rides were reported, so the passes that are found don't.
pub fn Bill.rides(self) -> List<Ride> { in_order(@charges.map(charge => charge.ride)) }

fn in_order(rides: [Ride]) -> List<Ride> { rides.sorted_by(ride => (ride.started_at, ride.id[..])) }

pub fn Bill.charge_for(self, id: Str) -> Charge? {
  @charges.first_where(charge => charge.ride.id == id)
}

// Returns the bill once `ride` has been charged as much as it adds to the cheapest cover. If it has
// been charged already, that's the same bill.
pub fn Bill.with_ride(self, ride: Ride) -> Bill {
  if @charge_for(ride.id) is some(earlier) {
    if earlier.ride != ride { fail Refusal.id_in_use }
    return self
  }

  if @charges.size >= max_rides { fail Refusal.too_many_rides }

  rides = in_order(@charges.map(charge => charge.ride) + [ride])
  passes = search.cheapest_passes(@tariff, rides)
  cents = cover.total_cents(@tariff, passes, rides) - @total_cents()
  Bill { tariff: @tariff, charges: @charges + [Charge { ride, cents }], passes }
}
