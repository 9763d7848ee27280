// The stored data, and the rules that it follows. Rows are kept in memory, and each change is
// synced to a log on disk before its response is sent.
import error
import time { TimeOfDay, YearMonth }
import tzdata
import zone { LocalTime, Zone }
import server/api_keys
import server/saved_state { Tx }
import server/store
import ./bill { Bill }
import ./entries { Serial }
import ./tariff { Tariff }

pub const operator_role = 1

pub type BillKey = (YearMonth, Text)  // a month and a rider's id

pub type State {
  // It's saved, and not just a setting, because it decides which month each ride is in.
  pub time_zone: Text = "UTC",

  // Each is in force from the month that is its key, until the next one's.
  pub tariffs: store.Table<YearMonth, Tariff> = store.Table(),

  pub bills: store.Table<BillKey, Bill> = store.Table(),

  // That of the latest charge or refund, on any bill.
  pub last_serial: Serial = 0,

  // Which bill each ride is on, by the ride's id.
  pub billed_rides: store.Table<Text, BillKey> = store.Table(),

  // When each dock's working key was issued, by the dock's name. server/api_keys has the keys, but
  // can't say which docks have one. So a key that's older than this table isn't in it.
  pub docks: store.Table<Text, Moment> = store.Table(),
}

pub State is store.Tables

pub const database = saved_state.Database<State>.new()

// Returns the month that the city's calendar shows at `moment`.
pub fn State.month_of(self, moment: Moment) -> YearMonth { month_in(@time_zone, moment) }

fn month_in(zone_name: Str, moment: Moment) -> YearMonth {
  city_in(zone_name).to_local(moment).date.year_month()
}

fn city_in(zone_name: Str) -> Zone {
  tzdata.load(zone_name) else panic("the zone was found when it was set")
}

// Returns when a bill's passes end at the latest, which is the next month's first moment by the
// city's clocks. No month follows 9999-12.
pub fn State.month_end(self, month: YearMonth, bill: Bill) -> Moment? {
  (city, date) = (city_in(@time_zone), (try month.plus_months(1)).first_day())

  // Clocks have gone back from 00:01 to 23:01, and a pass has to cover the rides of that hour too.
  midnight = LocalTime { date, time: TimeOfDay.from_ms_since_midnight(0) }
  if city.to_moment(midnight) is :ambiguous(first, second)
      and bill.standing_rides().any(ride => ride.started_at >= first) {
    return second
  }

  city.start_of_day(date)
}

// `returns` only leaves out an unknown zone, for which `month_in` panics and nothing is charged.
spec fn is_in_month(zone_name: Str, moment: Moment, month: YearMonth) -> Bool {
  if month_in(zone_name, moment) returns found { found == month }
}

// The tariff that was set for `from` is the latest to have been set for `month` or before it.
spec fn State.is_latest(self, from: YearMonth, month: YearMonth) -> Bool {
  from <= month and @tariffs.row(from) is not none and every later: YearMonth {
    if from < later <= month { @tariffs.row(later) is none }
  }
}

pub spec fn State.is_in_force(self, tariff: Tariff, month: YearMonth) -> Bool {
  any from: YearMonth { @is_latest(from, month) and @tariffs.row(from) == tariff }
}

// So all of a month's bills have the same tariff, which `bill.late_rides_cost_the_same` requires.
pub proof fn a_month_has_one_tariff(state: State, month: YearMonth, one: Tariff, other: Tariff) {
  require state.is_in_force(one, month), state.is_in_force(other, month)
  claim one == other
}

pub fn State.tariff_for(self, month: YearMonth) -> Tariff? {
  claim if result is some(tariff) { @is_in_force(tariff, month) }
  claim if result is none {
    every from: YearMonth {
      if from <= month { @tariffs.row(from) is none }
    }
  }

  from = try @tariffs.all().through(month).reversed().limit(1).keys().first()
  prove @is_latest(from, month)
  @tariffs.get(from)
}

// Returns an empty bill if there have been no rides, and none if the month has no prices.
pub fn State.bill(self, key: BillKey) -> Bill? { @bills.get(key) else Bill(try @tariff_for(key.0)) }

// The clock can be set back, so a charge in this month or a later one also shows that it has begun.
fn State.has_begun(self, month: YearMonth, now: Moment) -> Bool {
  claim every key: BillKey {
    if month <= key.0 and @bills.row(key) is not none { result }
  }

  last_billed = @bills.all().reversed().limit(1).keys().first()
  month <= @month_of(now) or (last_billed is some(key) and month <= key.0)
}

// Once a month has both begun and been priced, a late ride has to find the prices that it would
// have found on time.
fn State.has_fixed_prices(self, month: YearMonth, now: Moment) -> Bool {
  @has_begun(month, now) and @tariff_for(month) is not none
}

// Sending a month's tariff again changes nothing, so that's allowed even once the month has begun.
pub fn State.set_tariff(edit self, month: YearMonth, tariff: Tariff, now: Moment) {
  claim if succeeds { @is_in_force(tariff, month) }
  claim if (old self).is_sound() { @is_sound() }
  claim if (old self).is_valid() { @is_valid() }

  if @tariffs.get(month) == tariff { return }
  if @has_fixed_prices(month, now) {
    fail error.conflict("That month has begun, so its prices can't change.")
  }

  @tariffs.put(month, tariff)
}

// Each month that has begun by `now`, and had prices, still has the same ones.
spec fn State.keeps_prices_of(self, earlier: State, now: Moment) -> Bool {
  if month_in(earlier.time_zone, now) returns this_month {
    every month: YearMonth {
      every tariff: Tariff {
        if month <= this_month and earlier.is_in_force(tariff, month) {
          @is_in_force(tariff, month)
        }
      }
    }
  }
}

// Every bill is exact and fair by the tariff that it has.
spec fn State.has_right_bills(self) -> Bool {
  every key: BillKey {
    if @bills.row(key) is some(bill) { bill.is_right() }
  }
}

// Every bill has its month's tariff, and only rides that started in that month.
spec fn State.has_bills_in_their_months(self) -> Bool {
  every key: BillKey {
    if @bills.row(key) is some(bill) {
      @is_in_force(bill.tariff, key.0)
        and every charge in bill.charges { is_in_month(@time_zone, charge.ride.started_at, key.0) }
    }
  }
}

// `billed_rides` has each ride that's on a bill, so that none is on two, and it has no others.
spec fn State.lists_billed_rides(self) -> Bool {
  (every key: BillKey {
    if @bills.row(key) is some(bill) {
      every charge in bill.charges { @billed_rides.row(charge.ride.id) == key }
    }
  })
    and every id: Text {
      if @billed_rides.row(id) is some(key) { @bills.row(key) is some(bill) and bill.has_id(id) }
    }
}

// This much is kept even where `is_valid` isn't, as when newer time zone data has moved a ride.
pub spec fn State.is_sound(self) -> Bool { @has_right_bills() and @lists_billed_rides() }

pub spec fn State.is_valid(self) -> Bool { @is_sound() and @has_bills_in_their_months() }

// As of the latest serial, each bill is there, with its present total.
pub spec fn State.is_up_to_date(self) -> Bool {
  every key: BillKey {
    if @bills.row(key) is some(bill) { bill.is_up_to(@last_serial) }
  }
}

// As of any serial that the `earlier` state had reached, the same riders have the same totals.
pub spec fn State.keeps_totals_of(self, earlier: State) -> Bool {
  @last_serial >= earlier.last_serial and every key: BillKey {
    match (earlier.bills.row(key), @bills.row(key)) {
      (some(was), some(bill)) => bill.keeps_totals_of(was, earlier.last_serial + 1)
      (none, some(bill)) => not bill.had_begun_by(earlier.last_serial)
      (was, none) => was is none
    }
  }
}

// So that holds however many changes have been made.
pub proof fn totals_stay_kept(first: State, second: State, third: State) {
  require second.keeps_totals_of(first), third.keeps_totals_of(second)
  claim third.keeps_totals_of(first)
}

pub proof fn new_state_is_valid() { claim State {}.is_valid() and State {}.is_up_to_date() }

pub State is saved_state.Stored {
  keeps_members = true

  // This runs after every change, whichever route made it. If a rule is broken, nothing is saved.
  fn rules(before: State, after: State, edit tx: Tx) {
    // A new table won't compile until it's listed here.
    State { time_zone, tariffs, bills, last_serial, billed_rides, docks } = after

    by_operator = tariffs.all_changes(before.tariffs, (_, _, _) => tx.role >= operator_role)
    tx.guard_rule("only the operator sets prices", by_operator)

    prices_kept = tariffs.all_changes(before.tariffs, (month, _, _) => {
      not before.has_fixed_prices(month, tx.now)
    })

    tx.guard_rule("a month's prices never change once it has begun", prices_kept)

    zone_kept = time_zone == before.time_zone or before.tariffs.size() == 0
    tx.guard_rule("the time zone never changes once there are prices", zone_kept)

    // Only docks have keys.
    is_dock = tx.caller_id.starts_with("key:")
    by_dock = bills.all_changes(before.bills, (_, was, now) => {
      is_dock or (is_corrected(was, now) and now?.charges.size == was?.charges.size)
    })

    tx.guard_rule("only a dock changes a bill, except to correct a ride that's on it", by_dock)

    corrected_by_operator = bills.all_changes(before.bills, (_, was, now) => {
      not is_corrected(was, now) or (tx.role >= operator_role and not is_dock)
    })

    tx.guard_rule("only the operator corrects a ride", corrected_by_operator)

    charges_kept = bills.all_changes(before.bills, (_, was, now) => {
      old_bill = was else return true
      now is some(new_bill) and keeps_charges(old_bill, new_bill)
    })

    kept_charges = tx.keeps_rule("a charge never changes once it's made", charges_kept)
    proved require kept_charges

    refunds_kept = bills.all_changes(before.bills, (_, was, now) => {
      old_bill = was else return true
      now is some(new_bill) and keeps_refunds(old_bill, new_bill)
    })

    kept_refunds = tx.keeps_rule("a correction never changes once it's made", refunds_kept)
    proved require kept_refunds

    in_order = last_serial >= before.last_serial
      and bills.all_changes(before.bills, (_, was, now) => {
        new_bill = now else return true
        has_new_serials(was, new_bill, before.last_serial, last_serial)
      })

    tx.guard_rule("a new charge or refund has a new serial", in_order)

    // A bill can't have an id twice, so this only has to keep other bills from having it too.
    on_one_bill = bills.all_changes(before.bills, (key, _, now) => {
      new_bill = now else return true
      new_bill.charges.all(charge => billed_rides.get(charge.ride.id) == key)
    })

    ids_kept = billed_rides.all_old_rows(before.billed_rides, _ => false)
    tx.guard_rule("a ride is on one bill only", on_one_bill and ids_kept)

    // This can't see a key that changes without the list, so package.stet keeps keys to one module.
    listed_with_keys = docks.all_changes(before.docks, (dock, _, issued_at) => {
      api_keys.list(tx.members, :team(dock)).last()?.created_at == issued_at
    })

    tx.guard_rule("the list of docks follows their keys", listed_with_keys)

    // The `if` leaves out the tests that break a rule on purpose.
    if not tx.skips_proof {
      proved require if before.is_sound() { after.is_sound() }
      proved require if before.is_valid() { after.is_valid() }
      proved require after.keeps_prices_of(before, tx.now)
      proved require after.keeps_totals_of(before)
      proved require if before.is_up_to_date() { after.is_up_to_date() }
    }
  }
}

fn is_corrected(was: Bill?, now: Bill?) -> Bool {
  (now?.refunds.size else 0) > (was?.refunds.size else 0)
}

fn keeps_charges(was: Bill, now: Bill) -> Bool {
  was.charges.size <= now.charges.size and every i, charge in was.charges {
    now.charges[i].ride == charge.ride
      and now.charges[i].cents == charge.cents
      and now.charges[i].serial == charge.serial
  }
}

fn keeps_refunds(was: Bill, now: Bill) -> Bool {
  was.refunds.size <= now.refunds.size and now.refunds[..was.refunds.size] == was.refunds
}

fn has_new_serials(was: Bill?, now: Bill, previous: Serial, last: Serial) -> Bool {
  (old_charges, old_refunds) = (was?.charges.size else 0, was?.refunds.size else 0)
  (every i in old_charges..now.charges.size { previous < now.charges[i].serial <= last })
    and every i in old_refunds..now.refunds.size { previous < now.refunds[i].serial <= last }
}
