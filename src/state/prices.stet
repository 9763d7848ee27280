// Which tariff is in force in a month, and when that may change.
part of state

// The tariff that was set for `from` is the latest to have been set for `month` or before it.
spec fn State.is_latest(self, from: YearMonth, month: YearMonth) -> Bool {
  from <= month and @tariffs.row(from) is not none and every later: YearMonth {
    if from < later <= month { @tariffs.row(later) is none }
  }
}

pub spec fn State.is_in_force(self, tariff: Tariff, month: YearMonth) -> Bool {
  any from: YearMonth { @is_latest(from, month) and @tariffs.row(from) == tariff }
}

pub fn State.tariff_for(self, month: YearMonth) -> Tariff? {
  claim if result is some(tariff) { @is_in_force(tariff, month) }
  claim if result is none {
    every from: YearMonth {
      if from <= month { @tariffs.row(from) is none }
    }
  }

  from = try @tariffs.all().through(month).reversed().limit(1).keys().first()
  prove @is_latest(from, month)
  @tariffs.get(from)
}

// The clock can be set back, so a charge in this month or a later one also shows that it has begun.
fn State.has_begun(self, month: YearMonth, now: Moment) -> Bool {
  claim every key: BillKey {
    if month <= key.0 and @bills.row(key) is not none { result }
  }

  last_billed = @bills.all().reversed().limit(1).keys().first()
  month <= @month_of(now) or (last_billed is some(key) and month <= key.0)
}

// Once a month has both begun and been priced, a late ride has to find the prices that it would
// have found on time.
fn State.has_fixed_prices(self, month: YearMonth, now: Moment) -> Bool {
  @has_begun(month, now) and @tariff_for(month) is not none
}

// Sending a month's tariff again changes nothing, so that's allowed even once the month has begun.
pub fn State.set_tariff(edit self, month: YearMonth, tariff: Tariff, now: Moment) {
  claim if succeeds { @is_in_force(tariff, month) }
  claim if (old self).is_sound() { @is_sound() }
  claim if (old self).is_valid() { @is_valid() }

  if @tariffs.get(month) == tariff { return }
  if @has_fixed_prices(month, now) {
    fail error.conflict("That month has begun, so its prices can't change.")
  }

  @tariffs.put(month, tariff)
}

// Each month that has begun by `now`, and had prices, still has the same ones.
spec fn State.keeps_prices_of(self, earlier: State, now: Moment) -> Bool {
  if month_in(earlier.time_zone, now) returns this_month {
    every month: YearMonth {
      every tariff: Tariff {
        if month <= this_month and earlier.is_in_force(tariff, month) {
          @is_in_force(tariff, month)
        }
      }
    }
  }
}

fn guard_prices(before: State, after: State, edit tx: Tx) {
  by_operator = after.tariffs.all_changes(before.tariffs, (_, _, _) => tx.role >= operator_role)
  tx.guard_rule("only the operator sets prices", by_operator)

  prices_kept = after.tariffs.all_changes(before.tariffs, (month, _, _) => {
    not before.has_fixed_prices(month, tx.now)
  })

  tx.guard_rule("a month's prices never change once it has begun", prices_kept)

  zone_kept = after.time_zone == before.time_zone or before.tariffs.size() == 0
  tx.guard_rule("the time zone never changes once there are prices", zone_kept)
}
