import time
import ./samples { city_tariff }

// Newer time zone data can move a ride that's near midnight to another month, as it did when
// Kazakhstan put its clocks back an hour in 2024. Another zone stands in for that data here.
test "a repeat gets its receipt once new time zone data has moved it to another month" {
  started_at = time.parse("2024-03-31T18:30:00Z") else panic("that's a time")
  ride = Ride { id: "r", started_at, ended_at: started_at + 10m }
  quote = Bill(city_tariff).quote_ride(ride)

  var state = State { time_zone: "Etc/GMT-6" }
  state.tariffs.put(YearMonth { year: 2024, month: 1 }, city_tariff)
  (_, receipt) = save_charge(edit state, "ann", ride, quote)
  expect receipt.month == YearMonth { year: 2024, month: 4 }

  state.time_zone = "Etc/GMT-5"
  expect save_charge(edit state, "ann", ride, quote) == (false, receipt)
}

// An early build let a month be repriced while the clock was set back, and its rows may remain.
test "a bill whose tariff was replaced goes on being capped by the one that it began with" {
  var state = State {}
  state.tariffs.put(YearMonth { year: 1970, month: 1 }, city_tariff)
  var charged = List<Int>()
  for hour in 0..4 {
    ride = samples.ride(hour * 1h, 10)
    quote = Bill(city_tariff).quote_ride(ride)
    charged.push(save_charge(edit state, "ann", ride, quote).1.charged_cents)
    state.tariffs.put(YearMonth { year: 1970, month: 1 }, Tariff { ..city_tariff, passes: [] })
  }

  expect charged == [300, 300, 200, 0]
}
