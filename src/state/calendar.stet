// The city's calendar, which says which month a moment is in.
part of state

// Returns the month that the city's calendar shows at `moment`.
pub fn State.month_of(self, moment: Moment) -> YearMonth { month_in(@time_zone, moment) }

fn month_in(zone_name: Str, moment: Moment) -> YearMonth {
  city_in(zone_name).to_local(moment).date.year_month()
}

fn city_in(zone_name: Str) -> Zone {
  tzdata.load(zone_name) else panic("the zone was found when it was set")
}

// Returns when a bill's passes end at the latest, which is the next month's first moment by the
// city's clocks. No month follows 9999-12.
pub fn State.month_end(self, month: YearMonth, bill: Bill) -> Moment? {
  (city, date) = (city_in(@time_zone), (try month.plus_months(1)).first_day())

  // Clocks have gone back from 00:01 to 23:01, and a pass has to cover the rides of that hour too.
  midnight = LocalTime { date, time: TimeOfDay.from_ms_since_midnight(0) }
  if city.to_moment(midnight) is :ambiguous(first, second)
      and bill.standing_rides().any(ride => ride.started_at >= first) {
    return second
  }

  city.start_of_day(date)
}

// `returns` only leaves out an unknown zone, for which `month_in` panics and nothing is charged.
spec fn is_in_month(zone_name: Str, moment: Moment, month: YearMonth) -> Bool {
  if month_in(zone_name, moment) returns found { found == month }
}
