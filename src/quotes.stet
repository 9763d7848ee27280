// A quote is a search for the cheapest cover that has been done ahead of time. A busy month takes a
// while to search, and a change to the store holds up every other writer until it's done.
import ./cover { max_priced_rides, HeldPass, Ride }
import ./promise
import ./search
import ./tariff { Tariff }

pub type Quote { tariff: Tariff, rides: List<Ride>, passes: List<HeldPass>, cents: Int }
  claim promise.is_cheapest(@tariff, @passes, @rides)
  claim @cents == promise.cover_cost(@tariff, @passes, @rides) and @cents >= 0

pub fn Quote.new(tariff: Tariff, take rides: List<Ride>) -> Quote {
  require rides.size <= max_priced_rides

  (passes, cents) = cheapest_cover(tariff, rides, none)
  Quote { tariff, rides, passes, cents }
}

// Returns the passes to buy, and what the rides come to with them. It only has to search if the
// quote isn't for just these rides and prices, so a quote can never change the answer.
pub fn cheapest_cover(tariff: Tariff, rides: [Ride], quote: Quote?) -> (List<HeldPass>, Int) {
  require rides.size <= max_priced_rides
  claim promise.is_cheapest(tariff, result.0, rides)
  claim result.1 == promise.cover_cost(tariff, result.0, rides) and result.1 >= 0

  if quote is some(quoted) and quoted.tariff == tariff and quoted.rides == rides {
    return (quoted.passes, quoted.cents)
  }

  sorted = in_order(rides)
  passes = search.cheapest_passes(tariff, sorted)
  (passes, cover.total_cents(tariff, passes, sorted))
}

// The order doesn't depend on when the rides were reported, so the passes that are found don't.
fn in_order(rides: [Ride]) -> List<Ride> { rides.sorted_by(ride => (ride.started_at, ride.id[..])) }
