// The prices that the operator sets.
import json { Json }

pub const max_fares = 8
pub const max_passes = 8

pub type Price = Int where 0 <= it <= 100_000_000  // in cents
pub type Minutes = Int where 0 <= it <= 366 * 24 * 60
pub type Name = Text where 1 <= it.size <= 60

// A single fare pays for one ride.
pub data Fare { name: Name, price_cents: Price, included_minutes: Minutes }

// A pass pays for every ride that starts while it's valid.
pub data Pass { name: Name, price_cents: Price, included_minutes: Minutes, valid_minutes: Minutes }
  where valid_minutes > 0, "a pass must be valid for at least a minute"

// Each minute of a ride past those that its fare or pass includes costs `extra_minute_cents`.
pub data Tariff { fares: List<Fare>, passes: List<Pass>, extra_minute_cents: Price }
  where 1 <= fares.size <= max_fares, "must have 1 to 8 fares",
    passes.size <= max_passes, "must have at most 8 passes",
    has_distinct_names(fares, passes), "must not use a name twice"

pub Tariff is Json

fn has_distinct_names(fares: [Fare], passes: [Pass]) -> Bool {
  fares.all(fare => fares.count(other => other.name == fare.name) == 1)
    and passes.all(pass => passes.count(other => other.name == pass.name) == 1)
    and fares.all(fare => passes.all(pass => pass.name != fare.name))
}
