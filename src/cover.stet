// What rides cost someone who holds a given set of passes. Such a set, with single fares for the
// rest, is a cover of those rides.
import ./promise
import ./tariff { Minutes, Name, Pass, Tariff }

pub const longest_ride = 366 * 24h

// The cost of this many rides can't overflow. A bill has far fewer.
pub const max_priced_rides = 30_000

pub type RideId = Text where 1 <= it.size <= 100

pub data Ride { id: RideId, started_at: Moment, ended_at: Moment }
  where 0s <= ended_at - started_at <= longest_ride

// A minute counts as soon as it has begun.
pub fn Ride.minutes(self) -> Minutes { (@ended_at - @started_at).micros().ceil_div(60_000_000) }

pub data HeldPass { pass: Pass, valid_from: Moment }

fn HeldPass.valid_for(self) -> Duration { Duration.from_seconds(@pass.valid_minutes * 60) }

pub fn HeldPass.valid_until(self) -> Moment { @valid_from + @valid_for() }

pub fn HeldPass.covers(self, ride: Ride) -> Bool {
  claim result == promise.is_valid_for(self, ride)

  0s <= ride.started_at - @valid_from < @valid_for()
}

// How one ride is paid for. `cents` is its fare, if it's on one, plus its extra minutes.
pub data Payment { name: Name, is_pass: Bool, cents: Int }

pub fn extra_cents(tariff: Tariff, ride: Ride, included: Minutes) -> Int {
  claim result == promise.overage(tariff, ride, included)

  max(ride.minutes() - included, 0) * tariff.extra_minute_cents
}

// Returns the cheapest way to pay for a ride. A long one may be cheaper on a fare than on a pass.
pub fn payment_for(tariff: Tariff, passes: [HeldPass], ride: Ride) -> Payment {
  claim result.cents == promise.ride_cost(tariff, passes, ride)
  claim if result.is_pass {
    any held in passes {
      held.pass.name == result.name
        and promise.is_valid_for(held, ride)
        and result.cents == promise.on_pass(tariff, held, ride)
    }
  } else {
    any fare in tariff.fares {
      fare.name == result.name and result.cents == promise.on_fare(tariff, fare, ride)
    }
  }

  on_passes = passes.filter(held => held.covers(ride)).map(held => {
    cents = extra_cents(tariff, ride, held.pass.included_minutes)
    Payment { name: held.pass.name, is_pass: true, cents }
  })

  on_fares = tariff.fares.map(fare => {
    cents = fare.price_cents + extra_cents(tariff, ride, fare.included_minutes)
    Payment { name: fare.name, is_pass: false, cents }
  })

  (on_passes + on_fares).min_by(payment => payment.cents) else panic("a tariff has a fare")
}

pub fn total_cents(tariff: Tariff, passes: [HeldPass], rides: [Ride]) -> Int {
  proved require promise.cover_cost(tariff, passes, rides) <= Int.max_value(),
    rides.size <= max_priced_rides
  claim result == promise.cover_cost(tariff, passes, rides)
  claim never panics

  prove every ride in rides {
    0 <= promise.ride_cost(tariff, passes, ride) <= promise.dearest_ride
  }

  passes.sum(held => held.pass.price_cents)
    + rides.sum(ride => payment_for(tariff, passes, ride).cents)
}
