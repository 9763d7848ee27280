// A slow and obvious way to price a month, written from the spec. It calls none of the real code.
import random
import ./cover { Ride }
import ./tariff { Fare, Pass, Tariff }

pub fn extra(tariff: Tariff, ride: Ride, included: Int) -> Int {
  var cents = 0, paid_until = ride.started_at + included * 1m
  while paid_until < ride.ended_at {
    cents += tariff.extra_minute_cents
    paid_until += 1m
  }

  cents
}

// Puts each ride on each fare and each kind of pass in turn. A pass is bought whenever a ride needs
// one and the last of that kind has run out.
fn least_from(tariff: Tariff, rides: [Ride], expiries: [Moment?]) -> Int {
  ride = rides.first() else return 0
  var totals = List<Int>()
  rest = least_from(tariff, rides[1..], expiries)
  for fare in tariff.fares {
    totals.push(fare.price_cents + extra(tariff, ride, fare.included_minutes) + rest)
  }

  for kind, pass in tariff.passes {
    cents = extra(tariff, ride, pass.included_minutes)
    if expiries[kind] is some(expiry) and ride.started_at < expiry {
      totals.push(cents + rest)
    } else {
      var renewed = copy expiries
      renewed[kind] = ride.started_at + pass.valid_minutes * 1m
      totals.push(pass.price_cents + cents + least_from(tariff, rides[1..], renewed))
    }
  }

  totals.min() else panic("a tariff has a fare")
}

pub fn least_total(tariff: Tariff, rides: [Ride]) -> Int {
  expiries: List<Moment?> = List.filled(tariff.passes.size, none)
  least_from(tariff, rides.sorted_by(ride => ride.started_at), expiries)
}

// Makes up a tariff with small numbers, so that passes often nest, overlap and tie.
pub fn any_tariff(edit rng: random.Rng) -> Tariff {
  fares = List.filled_by(1 + rng.below(2), i => {
    Fare { name: "fare {i}", price_cents: rng.below(25), included_minutes: rng.below(8) }
  })

  passes = List.filled_by(rng.below(5), i => Pass {
    name: "pass {i}",
    price_cents: rng.below(25),
    included_minutes: rng.below(10),
    valid_minutes: 1 + rng.below(14),
  })

  Tariff { fares, passes, extra_minute_cents: rng.below(6) }
}

// Makes up some rides in no order. They often start together, or just as a pass runs out.
pub fn any_rides(edit rng: random.Rng) -> List<Ride> {
  List.filled_by(rng.below(10), i => {
    started_at = Moment.epoch() + rng.below(32) * 30s
    Ride { id: "ride {i}", started_at, ended_at: started_at + rng.below(22) * 30s }
  })
}
