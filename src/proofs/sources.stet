// Why each price in the search's tables can be traced to its last ride or its last pass.
part of search

// The price of `n` rides is that of the first `before`, a fee, and one of `runs` for the rest.
spec fn ends_with_run(
  prices: [Cost],
  runs: [List<Cost>],
  fee: Int,
  first: Int,
  before: Int,
  n: Int,
) -> Bool {
  0 <= before < n < prices.size
    and prices[n] == prices[before] + fee + entry(runs, first + before, n - before)
}

spec fn ends_with_ride(prices: [Cost], costs: [Cost], first: Int, n: Int) -> Bool {
  first >= 0
    and 1 <= n < prices.size
    and first + n <= costs.size
    and prices[n] == prices[n - 1] + costs[first + n - 1]
}

spec fn ends_with_layer(prices: [Cost], layers: [Layer], first: Int, before: Int, n: Int) -> Bool {
  any layer in layers {
    ends_with_run(prices, layer.runs, layer.pass.price_cents, first, before, n)
  }
}

spec fn ends_with_pass(prices: [Cost], layers: [Layer], first: Int, n: Int) -> Bool {
  any before in 0..n { ends_with_layer(prices, layers, first, before, n) }
}

// Each price comes from one of the first `done` rides, or from an offer that starts with one.
spec fn come_from_offers(
  prices: [Cost],
  costs: [Cost],
  offers: [List<Cost>],
  first: Int,
  done: Int,
) -> Bool {
  every n in 1..prices.size {
    prices[n] == unpriced
      or (n <= done and ends_with_ride(prices, costs, first, n))
      or any before in 0..done { ends_with_run(prices, offers, 0, first, before, n) }
  }
}

// Each offer is the price of some layer's pass, and of its run for the same rides.
spec fn offers_come_from(offers: [List<Cost>], layers: [Layer]) -> Bool {
  every first in 0..offers.size {
    every n in 1..offers[first].size {
      offers[first][n] == unpriced or any layer in layers {
        offers[first][n] == layer.pass.price_cents + entry(layer.runs, first, n)
      }
    }
  }
}

spec fn is_traceable(prices: [Cost], costs: [Cost], layers: [Layer], first: Int) -> Bool {
  first >= 0
    and 1 <= prices.size <= costs.size - first + 1
    and prices[0] == 0
    and every n in 1..prices.size {
      prices[n] == unpriced
        or ends_with_ride(prices, costs, first, n)
        or ends_with_pass(prices, layers, first, n)
    }
}

proof fn traceable_by_offers(
  prices: [Cost],
  costs: [Cost],
  offers: [List<Cost>],
  layers: [Layer],
  first: Int,
) {
  require allows_rides(prices, costs, first), offers_come_from(offers, layers)
  require come_from_offers(prices, costs, offers, first, prices.size - 1)
  claim is_traceable(prices, costs, layers, first)
}

// A pass that starts with ride `first` is valid for all of the `count` rides from there.
spec fn is_spanned(rides: [Ride], pass: Pass, first: Int, count: Int) -> Bool {
  0 <= first < rides.size and first + count <= rides.size and every at in first..first + count {
    promise.is_valid_for(HeldPass { pass, valid_from: rides[first].started_at }, rides[at])
  }
}

spec fn is_traceable_layer(tariff: Tariff, rides: [Ride], earlier: [Layer], layer: Layer) -> Bool {
  tariff.passes.has(layer.pass)
    and has_costs(tariff, rides, layer)
    and layer.runs.size == rides.size
    and every first in 0..layer.runs.size {
      is_spanned(rides, layer.pass, first, layer.runs[first].size - 1)
        and is_traceable(layer.runs[first], layer.costs, earlier, first)
    }
}

spec fn are_traceable(tariff: Tariff, rides: [Ride], layers: [Layer]) -> Bool {
  every level in 0..layers.size {
    is_traceable_layer(tariff, rides, layers[..level], layers[level])
  }
}

spec fn is_made_from(layer: Layer, rides: [Ride], offers: [List<Cost>]) -> Bool {
  every first in 0..layer.runs.size {
    is_spanned(rides, layer.pass, first, layer.runs[first].size - 1)
      and come_from_offers(
        layer.runs[first],
        layer.costs,
        offers,
        first,
        layer.runs[first].size - 1,
      )
  }
}

proof fn next_traceable_layer(
  tariff: Tariff,
  rides: [Ride],
  layers: [Layer],
  offers: [List<Cost>],
  layer: Layer,
) {
  require are_traceable(tariff, rides, layers), offers_come_from(offers, layers)
  require tariff.passes.has(layer.pass),
    has_costs(tariff, rides, layer),
    layer.runs.size == rides.size
  require follows_offers(layer.runs, layer.costs, offers), is_made_from(layer, rides, offers)
  claim are_traceable(tariff, rides, layers + [layer])

  prove every first in 0..layer.runs.size {
    is_traceable(layer.runs[first], layer.costs, layers, first)
  } by {
    traceable_by_offers(layer.runs[first], layer.costs, offers, layers, first)
  }

  prove is_traceable_layer(tariff, rides, layers, layer)
}

// Each offer is as it was, or is for the layer's pass.
spec fn only_adds(offers: [List<Cost>], earlier: [List<Cost>], layer: Layer) -> Bool {
  every first in 0..offers.size {
    every n in 1..offers[first].size {
      offers[first][n] == entry(earlier, first, n)
        or offers[first][n] == layer.pass.price_cents + entry(layer.runs, first, n)
    }
  }
}
