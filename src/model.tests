// A slow and obvious way to price a month, written from the spec. It calls none of the real code.
import random
import ./entries { Fix }
import ./cover { Ride }
import ./tariff { Fare, Pass, Tariff }

pub fn extra(tariff: Tariff, ride: Ride, included: Int) -> Int {
  var cents = 0, paid_until = ride.started_at + included * 1m
  while paid_until < ride.ended_at {
    cents += tariff.extra_minute_cents
    paid_until += 1m
  }

  cents
}

// Puts each ride on each fare and each kind of pass in turn. A pass is bought whenever a ride needs
// one and the last of that kind has run out.
fn least_from(tariff: Tariff, rides: [Ride], expiries: [Moment?]) -> Int {
  ride = rides.first() else return 0
  var totals = List<Int>()
  rest = least_from(tariff, rides[1..], expiries)
  for fare in tariff.fares {
    totals.push(fare.price_cents + extra(tariff, ride, fare.included_minutes) + rest)
  }

  for kind, pass in tariff.passes {
    cents = extra(tariff, ride, pass.included_minutes)
    if expiries[kind] is some(expiry) and ride.started_at < expiry {
      totals.push(cents + rest)
    } else {
      var renewed = copy expiries
      renewed[kind] = ride.started_at + pass.valid_minutes * 1m
      totals.push(pass.price_cents + cents + least_from(tariff, rides[1..], renewed))
    }
  }

  totals.min() else panic("a tariff has a fare")
}

pub fn least_total(tariff: Tariff, rides: [Ride]) -> Int {
  expiries: List<Moment?> = List.filled(tariff.passes.size, none)
  least_from(tariff, rides.sorted_by(ride => ride.started_at), expiries)
}

// Tries the same choices as `least_total`, but where two ways of paying leave the rider with the
// same passes, it only goes on with the cheaper. So it can price a few dozen rides.
pub fn least_total_of_many(tariff: Tariff, rides: [Ride]) -> Int {
  // Each key says when the last pass of each kind runs out.
  var totals = Map<List<Moment?>, Int>()
  totals[List.filled(tariff.passes.size, none)] = 0
  for ride in rides.sorted_by(ride => ride.started_at) {
    var next = Map<List<Moment?>, Int>()
    for expiries, total in totals {
      held = expiries.map(expiry => if expiry is some(at) and ride.started_at < at {
        expiry
      } else {
        none
      })

      for fare in tariff.fares {
        keep_least(
          edit next,
          held,
          total + fare.price_cents + extra(tariff, ride, fare.included_minutes),
        )
      }

      for kind, pass in tariff.passes {
        var renewed = copy held, cents = extra(tariff, ride, pass.included_minutes)
        if held[kind] is none {
          renewed[kind] = ride.started_at + pass.valid_minutes * 1m
          cents += pass.price_cents
        }

        keep_least(edit next, renewed, total + cents)
      }
    }

    totals = next
  }

  totals.values().min() else panic("a tariff has a fare")
}

fn keep_least(edit totals: Map<List<Moment?>, Int>, expiries: List<Moment?>, total: Int) {
  totals[expiries] = min(total, totals.get(expiries) else total)
}

// Makes up a tariff with small numbers, so that passes often nest, overlap and tie.
pub fn any_tariff(edit rng: random.Rng) -> Tariff {
  fares = List.filled_by(1 + rng.below(2), i => {
    Fare { name: "fare {i}", price_cents: rng.below(25), included_minutes: rng.below(8) }
  })

  passes = List.filled_by(rng.below(5), i => Pass {
    name: "pass {i}",
    price_cents: rng.below(25),
    included_minutes: rng.below(10),
    valid_minutes: 1 + rng.below(14),
  })

  Tariff { fares, passes, extra_minute_cents: rng.below(6) }
}

// Makes up some rides in no order. They often start together, or just as a pass runs out.
pub fn any_rides(edit rng: random.Rng) -> List<Ride> {
  List.filled_by(rng.below(10), i => {
    started_at = Moment.epoch() + rng.below(32) * 30s
    Ride { id: "ride {i}", started_at, ended_at: started_at + rng.below(22) * 30s }
  })
}

// Makes up a tariff with all eight kinds of pass. A longer one tends to cost more and to include
// fewer minutes, so several kinds are often worth holding at once.
pub fn any_full_tariff(edit rng: random.Rng, longest_minutes: Int) -> Tariff {
  passes = List.filled_by(8, i => {
    valid_minutes = 1 + rng.below(1 + longest_minutes * i / 8)
    Pass {
      name: "pass {i}",
      price_cents: rng.below(4 + valid_minutes),
      included_minutes: 8 - i + rng.below(3),
      valid_minutes,
    }
  })

  Tariff { ..any_tariff(edit rng), passes }
}

// Makes up `count` rides in order, which start about two minutes apart and sometimes together.
pub fn many_rides(edit rng: random.Rng, count: Size) -> List<Ride> {
  var started_at = Moment.epoch()
  List.filled_by(count, i => {
    started_at += rng.below(9) * 30s
    Ride { id: "ride {i}", started_at, ended_at: started_at + rng.below(22) * 30s }
  })
}

pub type Event = report(Ride) | correct(Ride, Fix)

// Returns the reported rides that weren't voided, each with the earliest end that it was given.
pub fn standing(events: [Event]) -> List<Ride> {
  var rides = List<Ride>()
  for event in events {
    :report(ride) = event else continue
    if events.has(:correct(ride, :void)) or rides.any(other => other.id == ride.id) { continue }

    var ended_at = ride.ended_at
    for other in events {
      if other is :correct(wrong, :end_at(end)) and wrong == ride { ended_at = min(ended_at, end) }
    }

    rides.push(Ride { ..ride, ended_at })
  }

  rides
}

// Makes up a month in which each ride is reported, and may then be shortened a few times and
// voided. The rides' events are mixed together, and some are repeated later.
pub fn any_events(edit rng: random.Rng, rides: [Ride]) -> List<Event> {
  var events = List<Event>()
  for ride in rides {
    var at = insert_from(edit events, 0, :report(ride), edit rng), end = ride.ended_at
    while end > ride.started_at and rng.below(2) == 0 {
      end = max(ride.started_at, end - (1 + rng.below(12)) * 30s)
      at = insert_from(edit events, at + 1, :correct(ride, :end_at(end)), edit rng)
    }

    if rng.below(3) == 0 {
      _ = insert_from(edit events, at + 1, :correct(ride, :void), edit rng)
    }
  }

  for _ in 0..events.size / 3 {
    at = rng.below(events.size)
    _ = insert_from(edit events, at + 1, events[at], edit rng)
  }

  events
}

// Puts the event anywhere from position `first` on, and returns where.
fn insert_from(
  edit events: List<Event>,
  first: Int,
  take event: Event,
  edit rng: random.Rng,
) -> Int {
  at = first + rng.below(events.size - first + 1)
  events.insert(at, event)
  at
}
