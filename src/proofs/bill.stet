// Why a bill stays exact when a ride is added or corrected.
part of bill

// The new passes were a cover of the old rides too, and the old passes are a cover of the new ones.
proof fn increase_is_fair(
  tariff: Tariff,
  rides: [Ride],
  ride: Ride,
  passes: List<HeldPass>,
  new_passes: List<HeldPass>,
) {
  require promise.is_cheapest(tariff, passes, rides)
  require promise.is_cheapest(tariff, new_passes, rides + [ride])
  claim 0
    <= promise.cover_cost(tariff, new_passes, rides + [ride])
      - promise.cover_cost(tariff, passes, rides)
    <= promise.single_cost(tariff, ride)
}

// What a charge's ride costs with these passes, as it now stands.
pub spec fn standing_cost(tariff: Tariff, passes: [HeldPass], charge: Charge) -> Int {
  if charge.is_void { 0 } else { promise.ride_cost(tariff, passes, charge.corrected_ride()) }
}

pub proof fn cost_by_charges(tariff: Tariff, passes: [HeldPass], charges: [Charge]) {
  claim standing_of(charges).sum(ride => promise.ride_cost(tariff, passes, ride))
    == charges.sum(charge => standing_cost(tariff, passes, charge))
}

proof fn shorter_costs_no_more(tariff: Tariff, passes: [HeldPass], shorter: Ride, ride: Ride) {
  require shorter.started_at == ride.started_at, shorter.ended_at <= ride.ended_at
  claim promise.ride_cost(tariff, passes, shorter) <= promise.ride_cost(tariff, passes, ride)
}

// So the old passes are a cover of the corrected rides that costs no more than it did.
proof fn fix_costs_no_more(
  tariff: Tariff,
  passes: [HeldPass],
  charges: [Charge],
  at: Size,
  fixed: Charge,
  fix: Fix,
) {
  require at < charges.size, fixed.is_fixed_from(charges[at], fix)
  claim promise.cover_cost(tariff, passes, standing_of(charges.with_item_at(at, fixed)))
    <= promise.cover_cost(tariff, passes, standing_of(charges))

  shorter_costs_no_more(tariff, passes, fixed.corrected_ride(), charges[at].corrected_ride())
}

proof fn correction_is_right(was: Bill, bill: Bill, at: Size, correction: Correction) {
  require was.is_right(), not was.has_made(correction.ride_id, correction.fix)
  require bill.tariff == was.tariff, at < was.charges.size, bill.charges.size == was.charges.size
  require was.charges[at].ride.id == correction.ride_id
  require bill.charges[at].is_fixed_from(was.charges[at], correction.fix)
  require bill.charges == was.charges.with_item_at(at, bill.charges[at])
  require bill.refunds.size == was.refunds.size + 1
  require bill.refunds == was.refunds + [bill.refunds[was.refunds.size]]
  require bill.refunds[was.refunds.size].correction == correction
  require bill.refunds[was.refunds.size].cents
    == was.owed() - promise.cover_cost(bill.tariff, bill.passes, bill.standing())
  require promise.is_cheapest(bill.tariff, bill.passes, bill.standing())
  require bill.standing().size <= max_rides
  claim bill.corrects(was, correction)

  fix_costs_no_more(was.tariff, was.passes, was.charges, at, bill.charges[at], correction.fix)
  prove bill.charges.sum(charge => charge.cents) == was.charges.sum(charge => charge.cents)
  prove bill.is_exact()
  prove bill.owed() <= was.owed()
  prove bill.is_fair()
  prove bill.refunds_once()
  prove bill.heeds_corrections()
}

// Holding no passes is a cover too, so a bill comes to no more than its single fares.
proof fn total_is_bounded(bill: Bill) {
  require bill.is_right()
  claim 0 <= bill.owed() <= max_rides * promise.dearest_ride

  prove bill.owed() <= promise.cover_cost(bill.tariff, List<HeldPass>(), bill.standing())
}
