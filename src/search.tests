import random
import ./model
import ./samples { at, city_tariff, day_pass, ride, week_pass }
import ./tariff { Fare }

fn held(pass: Pass, from: Duration) -> HeldPass { HeldPass { pass, valid_from: at(from) } }

test "a pass is only bought once it saves money" {
  expect cheapest_passes(city_tariff, []) == []
  expect cheapest_passes(city_tariff, [ride(1h, 10), ride(2h, 10)]) == []
  expect cheapest_passes(city_tariff, [ride(1h, 10), ride(2h, 10), ride(3h, 10)])
    == [held(day_pass, 1h)]
}

test "a pass starts with the ride that makes the most of it" {
  rides = [ride(0h, 10), ride(23h, 10), ride(30h, 10), ride(40h, 10), ride(46h, 10)]
  expect cheapest_passes(city_tariff, rides) == [held(day_pass, 23h)]
}

test "a day pass is bought inside a week pass, for its longer rides" {
  commutes = List.filled_by(14, i => ride(i * 12h, 20))
  outings = List.filled_by(6, i => ride(73h + i * 90m, 60))
  rides = (commutes + outings).sorted_by(each_ride => each_ride.started_at)
  passes = cheapest_passes(city_tariff, rides)
  expect passes.map(bought => bought.pass) == [week_pass, day_pass]
  expect cover.total_cents(city_tariff, passes, rides) == 2800
}

test "a free pass isn't handed out again while it's still valid" {
  free = Pass { ..day_pass, price_cents: 0 }
  rides = [ride(0h, 10), ride(1h, 10), ride(30h, 10), ride(31h, 10)]
  expect cheapest_passes(Tariff { ..city_tariff, passes: [free] }, rides)
    == [held(free, 0h), held(free, 30h)]
}

test "no way of paying is cheaper" (seed: u32) {
  var rng = random.new(seed)
  for _ in 0..10 {
    tariff = model.any_tariff(edit rng)
    rides = model.any_rides(edit rng).sorted_by(each_ride => each_ride.started_at)
    passes = cheapest_passes(tariff, rides)
    expect cover.total_cents(tariff, passes, rides) == model.least_total(tariff, rides)
    expect model.least_total_of_many(tariff, rides) == model.least_total(tariff, rides)
    expect_no_overlaps(passes)
  }
}

// A rider would wonder why they had been sold a pass that they already held.
fn expect_no_overlaps(passes: [HeldPass]) {
  for i, later in passes {
    expect passes[..i].all(earlier => {
      earlier.pass != later.pass or earlier.valid_until() <= later.valid_from
    })
  }
}

test "no way of paying for 30 rides with eight kinds of pass is cheaper" (seed: u32) {
  set_time_limit(120s)
  var rng = random.new(seed)
  (tariff, rides) = (model.any_full_tariff(edit rng, 14), model.many_rides(edit rng, 30))
  passes = cheapest_passes(tariff, rides)
  expect cover.total_cents(tariff, passes, rides) == model.least_total_of_many(tariff, rides)
  expect_no_overlaps(passes)
}

// No model can price these, but the search panics unless its passes come to its own lower bound.
test "passes are found for 200 rides, when one may span dozens of them" (seed: u32) {
  set_time_limit(120s)
  var rng = random.new(seed)
  (tariff, rides) = (model.any_full_tariff(edit rng, 150), model.many_rides(edit rng, 200))
  passes = cheapest_passes(tariff, rides)
  expect passes.map(bought => bought.valid_from).is_sorted()
  expect_no_overlaps(passes)
}

// Each kind lasts about four times as long as the one before, and includes a minute less. It can
// just span a pair of rides, on either side of the shorter kinds' pairs.
test "all eight kinds of pass can be held at once" {
  kinds = List.filled_by(8, i => Pass {
    name: "pass {i}",
    price_cents: 10,
    included_minutes: 8 - i,
    valid_minutes: 2 * 4.pow(i) + 1,
  })

  fares = [Fare { name: "single", price_cents: 1000, included_minutes: 0 }]
  tariff = Tariff { fares, passes: kinds, extra_minute_cents: 1000 }
  before = List.filled_by(8, i => ride(4.pow(i) * -1m, 8 - i))
  after = List.filled_by(8, i => ride(4.pow(i) * 1m, 8 - i))
  expect cheapest_passes(tariff, before.reversed() + after)
    == List.filled_by(8, i => held(kinds[i], 4.pow(i) * -1m)).reversed()
}

test "the highest prices and longest rides don't overflow" {
  dearest = 100_000_000
  tariff = Tariff {
    fares: [Fare { name: "single", price_cents: dearest, included_minutes: 0 }],
    passes: [Pass { name: "minute", price_cents: dearest, included_minutes: 1, valid_minutes: 1 }],
    extra_minute_cents: dearest,
  }

  rides = List.filled_by(1000, i => ride(i * 1m, 366 * 1440))
  passes = cheapest_passes(tariff, rides)
  expect passes.size == 1000
  expect cover.total_cents(tariff, passes, rides) == 1000 * 366 * 1440 * dearest
}
