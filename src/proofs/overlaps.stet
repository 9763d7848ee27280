// Why putting off the passes that overlap makes no ride dearer.
part of search

spec fn is_covered(passes: [HeldPass], pass: Pass, ride: Ride) -> Bool {
  any held in passes { held.pass == pass and promise.is_valid_for(held, ride) }
}

// Whichever ride one of `passes` is valid for, so is one of `kept` that's of the same kind.
spec fn covers_as_much(kept: [HeldPass], passes: [HeldPass], rides: [Ride]) -> Bool {
  every held in passes {
    every ride in rides {
      if promise.is_valid_for(held, ride) { is_covered(kept, held.pass, ride) }
    }
  }
}

// Each of `kept` starts while one of `passes` that's of the same kind is valid.
spec fn are_put_off(kept: [HeldPass], passes: [HeldPass]) -> Bool {
  every later in kept {
    any held in passes {
      held.pass == later.pass
        and 0
          <= later.valid_from.micros() - held.valid_from.micros()
          < held.pass.valid_minutes * 60_000_000
    }
  }
}

// `previous` may have been put off until after the ride, but then it left no gap behind it.
proof fn covered_until_free(
  kept: [HeldPass],
  passes: [HeldPass],
  rides: [Ride],
  previous: HeldPass,
  ride: Ride,
) {
  require covers_as_much(kept, passes, rides), are_put_off(kept, passes)
  require kept.has(previous), rides.has(ride)
  require every held in passes { held.valid_from <= ride.started_at }
  require ride.started_at.micros()
    < previous.valid_from.micros() + previous.pass.valid_minutes * 60_000_000
  claim is_covered(kept, previous.pass, ride)
}

proof fn costs_no_more(tariff: Tariff, kept: [HeldPass], passes: [HeldPass], rides: [Ride]) {
  require covers_as_much(kept, passes, rides), promise.price_of(kept) <= promise.price_of(passes)
  claim promise.cover_cost(tariff, kept, rides) <= promise.cover_cost(tariff, passes, rides)

  prove every ride in rides {
    promise.ride_cost(tariff, kept, ride) <= promise.ride_cost(tariff, passes, ride)
  }
}
