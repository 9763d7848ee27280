// Why a bill stays exact when a ride is added.
part of bill

proof fn cheapest_in_any_order(
  tariff: Tariff,
  passes: [HeldPass],
  rides: [Ride],
  reordered: [Ride],
) {
  require is_permutation(rides, reordered), promise.is_cheapest(tariff, passes, rides)
  claim promise.is_cheapest(tariff, passes, reordered)
  claim promise.cover_cost(tariff, passes, rides) == promise.cover_cost(tariff, passes, reordered)
}

// The new passes were a cover of the old rides too, and the old passes are a cover of the new ones.
proof fn increase_is_fair(
  tariff: Tariff,
  rides: [Ride],
  ride: Ride,
  passes: List<HeldPass>,
  new_passes: List<HeldPass>,
) {
  require promise.is_cheapest(tariff, passes, rides)
  require promise.is_cheapest(tariff, new_passes, rides + [ride])
  claim 0
    <= promise.cover_cost(tariff, new_passes, rides + [ride])
      - promise.cover_cost(tariff, passes, rides)
    <= promise.single_cost(tariff, ride)
}
