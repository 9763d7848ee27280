// What "the cheapest mix of passes and fares" means. The proofs hold the code to these definitions,
// which never run. They're written from the spec, and must stay apart from the code in cover.stet.
import ./cover { HeldPass, Ride }
import ./tariff { Fare, Tariff }

const minute = 60_000_000  // in microseconds

// No ride costs more cents than this, even if it lasts a year at the highest prices.
pub const dearest_ride = 1 << 46

// Each minute that's begun after the included ones is charged.
pub spec fn overage(tariff: Tariff, ride: Ride, included: Int) -> Int {
  claim result >= 0

  extra = ride.ended_at.micros() - ride.started_at.micros() - included * minute
  if extra <= 0 { 0 } else { (extra + minute - 1) / minute * tariff.extra_minute_cents }
}

pub spec fn is_valid_for(held: HeldPass, ride: Ride) -> Bool {
  0 <= ride.started_at.micros() - held.valid_from.micros() < held.pass.valid_minutes * minute
}

pub spec fn on_fare(tariff: Tariff, fare: Fare, ride: Ride) -> Int {
  fare.price_cents + overage(tariff, ride, fare.included_minutes)
}

pub spec fn on_pass(tariff: Tariff, held: HeldPass, ride: Ride) -> Int {
  overage(tariff, ride, held.pass.included_minutes)
}

// The least that a ride costs on one of the first `count` fares.
spec fn best_fare(tariff: Tariff, count: Int, ride: Ride) -> Int {
  require 1 <= count <= tariff.fares.size
  claim every i in 0..count { result <= on_fare(tariff, tariff.fares[i], ride) }
  claim any i in 0..count { result == on_fare(tariff, tariff.fares[i], ride) }

  cents = on_fare(tariff, tariff.fares[count - 1], ride)
  if count == 1 { cents } else { min(cents, best_fare(tariff, count - 1, ride)) }
}

// What a ride costs someone who holds no pass.
pub spec fn single_cost(tariff: Tariff, ride: Ride) -> Int {
  claim 0 <= result <= dearest_ride
  claim every fare in tariff.fares { result <= on_fare(tariff, fare, ride) }
  claim any fare in tariff.fares { result == on_fare(tariff, fare, ride) }

  best_fare(tariff, tariff.fares.size, ride)
}

// A ride is paid for by a single fare or by a pass that's valid for it, whichever costs least.
pub spec fn ride_cost(tariff: Tariff, passes: [HeldPass], ride: Ride) -> Int {
  claim 0 <= result <= single_cost(tariff, ride)
  claim every held in passes {
    if is_valid_for(held, ride) { result <= on_pass(tariff, held, ride) }
  }

  claim result == single_cost(tariff, ride) or any held in passes {
    is_valid_for(held, ride) and result == on_pass(tariff, held, ride)
  }

  held = passes.last() else return single_cost(tariff, ride)
  others = ride_cost(tariff, passes[..passes.size - 1], ride)
  if is_valid_for(held, ride) { min(others, on_pass(tariff, held, ride)) } else { others }
}

pub spec fn price_of(passes: [HeldPass]) -> Int { passes.sum(held => held.pass.price_cents) }

pub spec fn cover_cost(tariff: Tariff, passes: [HeldPass], rides: [Ride]) -> Int {
  price_of(passes) + rides.sum(ride => ride_cost(tariff, passes, ride))
}

// A rider may buy any number of the tariff's passes, to start at any times, overlapping or not.
pub spec fn are_on_sale(tariff: Tariff, passes: [HeldPass]) -> Bool {
  every held in passes { tariff.passes.has(held.pass) }
}

pub spec fn is_cheapest(tariff: Tariff, passes: [HeldPass], rides: [Ride]) -> Bool {
  are_on_sale(tariff, passes) and every others: List<HeldPass> {
    if are_on_sale(tariff, others) {
      cover_cost(tariff, passes, rides) <= cover_cost(tariff, others, rides)
    }
  }
}

pub spec fn are_in_order(rides: [Ride]) -> Bool {
  every later in 0..rides.size {
    every earlier in 0..later { rides[earlier].started_at <= rides[later].started_at }
  }
}
