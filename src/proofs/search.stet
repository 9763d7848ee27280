// Why no cover costs less than the price that the search works out.
//
// The code is only shown to keep some inequalities between its own tables. `no_cover_is_cheaper`
// then takes any cover apart, from its last ride backward, into steps that those inequalities
// allow.
part of search

// The price of `count` rides from ride `first`, in a layer's runs or in the offers.
spec fn entry(runs: [List<Cost>], first: Int, count: Int) -> Int {
  claim 0 <= result <= unpriced

  if 0 <= first < runs.size and 0 <= count < runs[first].size {
    runs[first][count]
  } else {
    unpriced
  }
}

// No price is more than paying for its last ride by itself.
spec fn allows_rides(prices: [Cost], costs: [Cost], first: Int) -> Bool {
  first >= 0
    and 1 <= prices.size <= costs.size - first + 1
    and prices[0] == 0
    and every n in 1..prices.size { prices[n] <= prices[n - 1] + costs[first + n - 1] }
}

// No price is more than ending with one of `runs`, for a fee.
spec fn allows_runs(prices: [Cost], runs: [List<Cost>], fee: Int, first: Int) -> Bool {
  every n in 0..prices.size {
    every before in 0..n {
      prices[n] <= prices[before] + fee + entry(runs, first + before, n - before)
    }
  }
}

spec fn allows_all(prices: [Cost], costs: [Cost], layers: [Layer], first: Int) -> Bool {
  allows_rides(prices, costs, first) and every layer in layers {
    allows_runs(prices, layer.runs, layer.pass.price_cents, first)
  }
}

// No offer is more than buying the layer's pass for the same rides.
spec fn offers_include(offers: [List<Cost>], layer: Layer) -> Bool {
  every first in 0..layer.runs.size {
    every n in 1..layer.runs[first].size {
      entry(offers, first, n) <= layer.pass.price_cents + layer.runs[first][n]
    }
  }
}

spec fn can_span(pass: Pass, first: Ride, last: Ride) -> Bool {
  last.started_at.micros() - first.started_at.micros() < pass.valid_minutes * 60_000_000
}

spec fn has_costs(tariff: Tariff, rides: [Ride], layer: Layer) -> Bool {
  layer.costs.size == rides.size and every i in 0..rides.size {
    layer.costs[i] == min(
      promise.single_cost(tariff, rides[i]),
      promise.overage(tariff, rides[i], layer.pass.included_minutes),
    )
  }
}

// No pass that's valid for ride `first` is valid for any ride past the `count` from there.
spec fn is_whole_span(rides: [Ride], pass: Pass, first: Int, count: Int) -> Bool {
  0 <= first < rides.size
    and count >= 0
    and every last in first + count..rides.size { not can_span(pass, rides[first], rides[last]) }
}

spec fn has_every_run(rides: [Ride], layer: Layer) -> Bool {
  layer.runs.size == rides.size and every first in 0..rides.size {
    is_whole_span(rides, layer.pass, first, layer.runs[first].size - 1)
  }
}

spec fn is_layer(tariff: Tariff, rides: [Ride], earlier: [Layer], layer: Layer) -> Bool {
  has_costs(tariff, rides, layer)
    and has_every_run(rides, layer)
    and every first in 0..layer.runs.size {
      allows_all(layer.runs[first], layer.costs, earlier, first)
    }
}

spec fn are_layers(tariff: Tariff, rides: [Ride], layers: [Layer]) -> Bool {
  every level in 0..layers.size {
    is_layer(tariff, rides, layers[..level], layers[level]) and every above in 0..level {
      layers[above].pass.included_minutes >= layers[level].pass.included_minutes
    }
  }
}

spec fn follows_offers(runs: [List<Cost>], costs: [Cost], offers: [List<Cost>]) -> Bool {
  every first in 0..runs.size {
    allows_rides(runs[first], costs, first) and allows_runs(runs[first], offers, 0, first)
  }
}

proof fn next_layer(
  tariff: Tariff,
  rides: [Ride],
  layers: [Layer],
  offers: [List<Cost>],
  layer: Layer,
) {
  require are_layers(tariff, rides, layers)
  require every earlier in layers { offers_include(offers, earlier) }
  require every earlier in layers { earlier.pass.included_minutes >= layer.pass.included_minutes }
  require has_costs(tariff, rides, layer), has_every_run(rides, layer)
  require follows_offers(layer.runs, layer.costs, offers)
  claim are_layers(tariff, rides, layers + [layer])
}

// `cents` is enough for a ride, which costs `cost` without any of these passes.
spec fn is_enough(tariff: Tariff, passes: [HeldPass], ride: Ride, cost: Int, cents: Int) -> Bool {
  cents >= cost or any held in passes {
    promise.is_valid_for(held, ride) and cents >= promise.on_pass(tariff, held, ride)
  }
}

// `held` is valid for the ride, and no pass that includes more minutes is.
spec fn leads(held: HeldPass, passes: [HeldPass], ride: Ride) -> Bool {
  promise.is_valid_for(held, ride) and every other in passes {
    if promise.is_valid_for(other, ride) {
      other.pass.included_minutes <= held.pass.included_minutes
    }
  }
}

spec fn leader(passes: [HeldPass], ride: Ride) -> HeldPass? {
  claim if result is some(held) { passes.has(held) and leads(held, passes, ride) }
  claim if result is none {
    every held in passes { not promise.is_valid_for(held, ride) }
  }

  held = passes.last() else return none
  other = leader(passes[..passes.size - 1], ride)
  if not promise.is_valid_for(held, ride) { return other }
  if other is some(rival) and rival.pass.included_minutes > held.pass.included_minutes {
    return other
  }

  held
}

// The first of the rides from `first` to `last` for which `held` leads.
spec fn first_led(held: HeldPass, passes: [HeldPass], rides: [Ride], first: Int, last: Int) -> Int {
  require 0 <= first <= last < rides.size, leads(held, passes, rides[last])
  claim first <= result <= last and leads(held, passes, rides[result])
  claim every i in first..result { not leads(held, passes, rides[i]) }
  decreases last - first

  if leads(held, passes, rides[first]) {
    first
  } else {
    first_led(held, passes, rides, first + 1, last)
  }
}

// If `held` first leads at `start`, the rides before that only need these passes.
spec fn passes_before(passes: [HeldPass], held: HeldPass, start: Ride) -> [HeldPass] {
  passes.filter(other => other != held and other.valid_from <= start.started_at)
}

// The rides from there until it last leads only need `held` and these.
spec fn passes_inside(passes: [HeldPass], held: HeldPass, start: Ride) -> [HeldPass] {
  passes.filter(other => {
    other.valid_from > start.started_at and other.pass.included_minutes > held.pass.included_minutes
  })
}

proof fn no_pass_is_counted_twice(passes: [HeldPass], held: HeldPass, start: Ride) {
  claim promise.price_of(passes_before(passes, held, start))
      + promise.price_of(passes_inside(passes, held, start))
      + (if passes.has(held) { held.pass.price_cents } else { 0 })
    <= promise.price_of(passes)
}

proof fn enough_before(
  tariff: Tariff,
  passes: [HeldPass],
  held: HeldPass,
  start: Ride,
  ride: Ride,
  cost: Int,
  cents: Int,
) {
  require ride.started_at <= start.started_at, not leads(held, passes, ride)
  require is_enough(tariff, passes, ride, cost, cents)
  claim is_enough(tariff, passes_before(passes, held, start), ride, cost, cents)
}

proof fn enough_inside(
  tariff: Tariff,
  passes: [HeldPass],
  held: HeldPass,
  start: Ride,
  ride: Ride,
  cost: Int,
  lower_cost: Int,
  cents: Int,
) {
  require start.started_at <= ride.started_at, leads(held, passes, start)
  require lower_cost <= cost, lower_cost <= promise.on_pass(tariff, held, ride)
  require is_enough(tariff, passes, ride, cost, cents)
  claim is_enough(tariff, passes_inside(passes, held, start), ride, lower_cost, cents)
}

// A rival who holds `passes`, and pays `paid[i]` for ride i, spends at least `prices[count]` on the
// `count` rides from ride `first`.
proof fn no_cover_is_cheaper(
  tariff: Tariff,
  rides: [Ride],
  layers: [Layer],
  costs: [Cost],
  prices: [Cost],
  first: Int,
  count: Int,
  passes: [HeldPass],
  paid: [Int],
) {
  require promise.are_in_order(rides), are_layers(tariff, rides, layers)
  require costs.size == rides.size, paid.size == rides.size
  require every layer in layers { is_no_dearer(layer.costs, costs) }
  require allows_all(prices, costs, layers, first), 0 <= count < prices.size
  require have_layers(passes, layers)
  require every i in first..first + count { is_enough(tariff, passes, rides[i], costs[i], paid[i]) }
  claim prices[count] <= promise.price_of(passes) + paid[first..first + count].sum()
  decreases (layers.size, count)

  if count == 0 { return }

  last = first + count - 1
  if paid[last] >= costs[last] {
    no_cover_is_cheaper(tariff, rides, layers, costs, prices, first, count - 1, passes, paid)
    return
  }

  // The last ride is on a pass. Split the rides where the best such pass first leads.
  held = leader(passes, rides[last]) else return
  level = layers.find_where(layer => layer.pass == held.pass) else return
  layer = layers[level]
  start = first_led(held, passes, rides, first, last)
  before = passes_before(passes, held, rides[start])
  inside = passes_inside(passes, held, rides[start])
  no_pass_is_counted_twice(passes, held, rides[start])

  prove every i in first..start { is_enough(tariff, before, rides[i], costs[i], paid[i]) } by {
    enough_before(tariff, passes, held, rides[start], rides[i], costs[i], paid[i])
  }

  no_cover_is_cheaper(tariff, rides, layers, costs, prices, first, start - first, before, paid)

  earlier_layers(tariff, rides, layers, level)
  inside_has_layers(tariff, rides, layers, level, passes, held, rides[start])
  prove every i in start..last + 1 {
    is_enough(tariff, inside, rides[i], layer.costs[i], paid[i])
  } by {
    enough_inside(tariff, passes, held, rides[start], rides[i], costs[i], layer.costs[i], paid[i])
  }

  no_cover_is_cheaper(
    tariff,
    rides,
    layers[..level],
    layer.costs,
    layer.runs[start],
    start,
    last - start + 1,
    inside,
    paid,
  )

  // The search considered this very split, so its price is at most that of the two parts and the
  // pass.
  prove prices[count]
    <= prices[start - first] + layer.pass.price_cents + entry(layer.runs, start, last - start + 1)
}

spec fn is_no_dearer(costs: [Cost], others: [Cost]) -> Bool {
  costs.size == others.size and every i in 0..costs.size { costs[i] <= others[i] }
}

spec fn have_layers(passes: [HeldPass], layers: [Layer]) -> Bool {
  every held in passes {
    any layer in layers { layer.pass == held.pass }
  }
}

proof fn earlier_layers(tariff: Tariff, rides: [Ride], layers: [Layer], level: Int) {
  require are_layers(tariff, rides, layers), 0 <= level < layers.size
  claim are_layers(tariff, rides, layers[..level])
  claim is_layer(tariff, rides, layers[..level], layers[level])
  claim every layer in layers[..level] { is_no_dearer(layer.costs, layers[level].costs) }
}

proof fn inside_has_layers(
  tariff: Tariff,
  rides: [Ride],
  layers: [Layer],
  level: Int,
  passes: [HeldPass],
  held: HeldPass,
  start: Ride,
) {
  require are_layers(tariff, rides, layers),
    0 <= level < layers.size,
    layers[level].pass == held.pass
  require have_layers(passes, layers)
  claim have_layers(passes_inside(passes, held, start), layers[..level])
}

// `prices` is what the search found for the whole month.
proof fn month_is_cheapest(
  tariff: Tariff,
  rides: [Ride],
  layers: [Layer],
  fares: [Cost],
  prices: [Cost],
  passes: [HeldPass],
) {
  require promise.are_in_order(rides),
    are_layers(tariff, rides, layers),
    are_fares(tariff, rides, fares)
  require allows_all(prices, fares, layers, 0), prices.size == rides.size + 1
  require every pass in tariff.passes {
    any layer in layers { layer.pass == pass }
  }

  require promise.are_on_sale(tariff, passes)
  claim prices[rides.size] <= promise.cover_cost(tariff, passes, rides)

  paid = rides.map(ride => promise.ride_cost(tariff, passes, ride))

  no_cover_is_cheaper(tariff, rides, layers, fares, prices, 0, rides.size, passes, paid)
}

spec fn are_fares(tariff: Tariff, rides: [Ride], fares: [Cost]) -> Bool {
  fares.size == rides.size
    and every i in 0..rides.size { fares[i] == promise.single_cost(tariff, rides[i]) }
}
