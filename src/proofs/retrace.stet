// Why retracing finds passes that cost no more than the price that it starts from.
part of search

// What the rides from `from` up to `to` cost someone who holds `passes`.
spec fn run_cost(tariff: Tariff, passes: [HeldPass], rides: [Ride], from: Int, to: Int) -> Int {
  require 0 <= from <= to <= rides.size

  rides[from..to].sum(ride => promise.ride_cost(tariff, passes, ride))
}

// With these passes, none of those rides costs more than `costs` says.
spec fn cost_at_most(
  tariff: Tariff,
  passes: [HeldPass],
  rides: [Ride],
  costs: [Cost],
  from: Int,
  to: Int,
) -> Bool {
  0 <= from
    and to <= rides.size
    and costs.size == rides.size
    and every at in from..to { promise.ride_cost(tariff, passes, rides[at]) <= costs[at] }
}

proof fn more_passes_for_run(
  tariff: Tariff,
  passes: [HeldPass],
  more: [HeldPass],
  rides: [Ride],
  from: Int,
  to: Int,
) {
  require passes.is_prefix_of(more), 0 <= from <= to <= rides.size
  claim run_cost(tariff, more, rides, from, to) <= run_cost(tariff, passes, rides, from, to)
}

proof fn split_run(
  tariff: Tariff,
  passes: [HeldPass],
  rides: [Ride],
  from: Int,
  middle: Int,
  to: Int,
) {
  require 0 <= from <= middle <= to <= rides.size
  claim run_cost(tariff, passes, rides, from, to)
    == run_cost(tariff, passes, rides, from, middle) + run_cost(tariff, passes, rides, middle, to)
}

// Once a layer's pass has been bought, the layer's own run can be retraced in the same way.
proof fn inside_pass(
  tariff: Tariff,
  rides: [Ride],
  layers: [Layer],
  level: Int,
  start: Int,
  count: Int,
  passes: [HeldPass],
) {
  require are_traceable(tariff, rides, layers), 0 <= level < layers.size, 0 <= start < rides.size
  require 0 <= count < layers[level].runs[start].size
  require passes.has(HeldPass { pass: layers[level].pass, valid_from: rides[start].started_at })
  claim are_traceable(tariff, rides, layers[..level])
  claim is_traceable(
    layers[level].runs[start][..=count],
    layers[level].costs,
    layers[..level],
    start,
  )
  claim cost_at_most(tariff, passes, rides, layers[level].costs, start, start + count)

  shorter_run(layers[level].runs[start], layers[level].costs, layers[..level], start, count)
}

proof fn shorter_run(prices: [Cost], costs: [Cost], layers: [Layer], first: Int, count: Int) {
  require is_traceable(prices, costs, layers, first), 0 <= count < prices.size
  claim is_traceable(prices[..=count], costs, layers, first)
}

// The month's price is a real one, since single fares alone come to far less than `unpriced`.
proof fn month_is_priced(tariff: Tariff, rides: [Ride], fares: [Cost], prices: [Cost], count: Int) {
  require are_fares(tariff, rides, fares), allows_rides(prices, fares, 0), 0 <= count < prices.size
  claim prices[count] <= count * promise.dearest_ride
  decreases count

  if count == 0 { return }
  month_is_priced(tariff, rides, fares, prices, count - 1)
}
