// Prices and rides that several modules' tests use.
import ./entries { Correction, Fix }
import ./cover { Ride }
import ./tariff { Fare, Minutes, Pass, Tariff }

pub const single = Fare { name: "single", price_cents: 300, included_minutes: 30 }

pub const day_pass = Pass {
  name: "day",
  price_cents: 800,
  included_minutes: 60,
  valid_minutes: 1440,
}

// It lasts longer than the day pass, but includes fewer minutes.
pub const week_pass = Pass {
  name: "week",
  price_cents: 2000,
  included_minutes: 45,
  valid_minutes: 7 * 1440,
}

pub const city_tariff = Tariff {
  fares: [single],
  passes: [day_pass, week_pass],
  extra_minute_cents: 10,
}

// For an entry whose place among the others makes no difference to the test.
pub const any_serial = 1

pub fn at(since_start: Duration) -> Moment { Moment.epoch() + since_start }

pub fn ride(start: Duration, minutes: Minutes) -> Ride {
  Ride { id: "{start}+{minutes}", started_at: at(start), ended_at: at(start + minutes * 1m) }
}

pub fn correction(wrong: Ride, fix: Fix) -> Correction {
  Correction { ride_id: wrong.id, fix, reason: "The bike didn't lock.", made_at: at(1000h) }
}
