import ./samples { at, city_tariff, day_pass, ride, single, week_pass }
import ./tariff { Fare }

fn lasting(length: Duration) -> Ride { Ride { id: "a", started_at: at(0s), ended_at: at(length) } }

test "a minute counts as soon as it has begun" {
  expect [0s, 1us, 1m, 1m + 1us].map(length => Int(lasting(length).minutes())) == [0, 1, 1, 2]
}

test "a pass covers the rides that start while it's valid" {
  held = HeldPass { pass: day_pass, valid_from: at(1h) }
  expect not held.covers(ride(1h - 1us, 10)) and held.covers(ride(1h, 10))
  expect held.covers(ride(25h - 1us, 10)) and not held.covers(ride(25h, 10))
}

test "a single fare charges for extra minutes" {
  expect payment_for(city_tariff, [], ride(0s, 30)).cents == 300
  expect payment_for(city_tariff, [], ride(0s, 31)).cents == 310
}

test "a ride uses the best of the passes that cover it" {
  passes = [week_pass, day_pass].map(pass => HeldPass { pass, valid_from: at(0s) })
  expect payment_for(city_tariff, passes, ride(1h, 70))
    == Payment { name: "day", is_pass: true, cents: 100 }
  expect payment_for(city_tariff, passes, ride(30h, 70))
    == Payment { name: "week", is_pass: true, cents: 250 }
  expect total_cents(city_tariff, passes, [ride(1h, 70), ride(30h, 70)]) == 2800 + 350
}

test "a long ride takes a long fare, even when a pass covers it" {
  outing = Fare { name: "outing", price_cents: 500, included_minutes: 240 }
  tariff = Tariff { ..city_tariff, fares: [single, outing] }
  passes = [HeldPass { pass: day_pass, valid_from: at(0s) }]
  expect payment_for(tariff, passes, ride(1h, 200))
    == Payment { name: "outing", is_pass: false, cents: 500 }
}
