// The stored data, and the rules that it follows. Rows are kept in memory, and each change is
// synced to a log on disk before its response is sent.
import error
import time { TimeOfDay, YearMonth }
import tzdata
import zone { LocalTime, Zone }
import server/api_keys
import server/saved_state { Tx }
import server/store
import ./bill { Bill }
import ./entries { Serial }
import ./tariff { Tariff }

part state/calendar, state/prices, proofs/state

pub const operator_role = 1

pub type BillKey = (YearMonth, Text)  // a month and a rider's id

pub type State {
  // It's saved, and not just a setting, because it decides which month each ride is in.
  pub time_zone: Text = "UTC",

  // Each is in force from the month that is its key, until the next one's.
  pub tariffs: store.Table<YearMonth, Tariff> = store.Table(),

  pub bills: store.Table<BillKey, Bill> = store.Table(),

  // That of the latest charge or refund, on any bill.
  pub last_serial: Serial = 0,

  // Which bill each ride is on, by the ride's id.
  pub billed_rides: store.Table<Text, BillKey> = store.Table(),

  // When each dock's working key was issued, by the dock's name. server/api_keys has the keys, but
  // can't say which docks have one. So a key that's older than this table isn't in it.
  pub docks: store.Table<Text, Moment> = store.Table(),
}

pub State is store.Tables

pub const database = saved_state.Database<State>.new()

// Returns an empty bill if there have been no rides, and none if the month has no prices.
pub fn State.bill(self, key: BillKey) -> Bill? { @bills.get(key) else Bill(try @tariff_for(key.0)) }

// Every bill is exact and fair by the tariff that it has.
spec fn State.has_right_bills(self) -> Bool {
  every key: BillKey {
    if @bills.row(key) is some(bill) { bill.is_right() }
  }
}

// Every bill has its month's tariff, and only rides that started in that month.
spec fn State.has_bills_in_their_months(self) -> Bool {
  every key: BillKey {
    if @bills.row(key) is some(bill) {
      @is_in_force(bill.tariff, key.0)
        and every charge in bill.charges { is_in_month(@time_zone, charge.ride.started_at, key.0) }
    }
  }
}

// `billed_rides` has each ride that's on a bill, so that none is on two, and it has no others.
spec fn State.lists_billed_rides(self) -> Bool {
  (every key: BillKey {
    if @bills.row(key) is some(bill) {
      every charge in bill.charges { @billed_rides.row(charge.ride.id) == key }
    }
  })
    and every id: Text {
      if @billed_rides.row(id) is some(key) { @bills.row(key) is some(bill) and bill.has_id(id) }
    }
}

// This much is kept even where `is_valid` isn't, as when newer time zone data has moved a ride.
pub spec fn State.is_sound(self) -> Bool { @has_right_bills() and @lists_billed_rides() }

pub spec fn State.is_valid(self) -> Bool { @is_sound() and @has_bills_in_their_months() }

// As of the latest serial, each bill is there, with its present total.
pub spec fn State.is_up_to_date(self) -> Bool {
  every key: BillKey {
    if @bills.row(key) is some(bill) { bill.is_up_to(@last_serial) }
  }
}

// As of any serial that the `earlier` state had reached, the same riders have the same totals.
pub spec fn State.keeps_totals_of(self, earlier: State) -> Bool {
  @last_serial >= earlier.last_serial and every key: BillKey {
    match (earlier.bills.row(key), @bills.row(key)) {
      (some(was), some(bill)) => bill.keeps_totals_of(was, earlier.last_serial + 1)
      (none, some(bill)) => not bill.had_begun_by(earlier.last_serial)
      (was, none) => was is none
    }
  }
}

pub State is saved_state.Stored {
  keeps_members = true

  // This runs after every change, whichever route made it. If a rule is broken, nothing is saved.
  fn rules(before: State, after: State, edit tx: Tx) {
    // A new table won't compile until it's listed here.
    State { time_zone: _, tariffs: _, bills, last_serial, billed_rides, docks } = after

    guard_prices(before, after, edit tx)

    // Only docks have keys.
    is_dock = tx.caller_id.starts_with("key:")
    by_dock = bills.all_changes(before.bills, (_, was, now) => {
      is_dock or (is_corrected(was, now) and now?.charges.size == was?.charges.size)
    })

    tx.guard_rule("only a dock changes a bill, except to correct a ride that's on it", by_dock)

    corrected_by_operator = bills.all_changes(before.bills, (_, was, now) => {
      not is_corrected(was, now) or (tx.role >= operator_role and not is_dock)
    })

    tx.guard_rule("only the operator corrects a ride", corrected_by_operator)

    charges_kept = bills.all_changes(before.bills, (_, was, now) => {
      old_bill = was else return true
      now is some(new_bill) and keeps_charges(old_bill, new_bill)
    })

    kept_charges = tx.keeps_rule("a charge never changes once it's made", charges_kept)
    proved require kept_charges

    refunds_kept = bills.all_changes(before.bills, (_, was, now) => {
      old_bill = was else return true
      now is some(new_bill) and keeps_refunds(old_bill, new_bill)
    })

    kept_refunds = tx.keeps_rule("a correction never changes once it's made", refunds_kept)
    proved require kept_refunds

    in_order = last_serial >= before.last_serial
      and bills.all_changes(before.bills, (_, was, now) => {
        new_bill = now else return true
        has_new_serials(was, new_bill, before.last_serial, last_serial)
      })

    tx.guard_rule("a new charge or refund has a new serial", in_order)

    // A bill can't have an id twice, so this only has to keep other bills from having it too.
    on_one_bill = bills.all_changes(before.bills, (key, _, now) => {
      new_bill = now else return true
      new_bill.charges.all(charge => billed_rides.get(charge.ride.id) == key)
    })

    ids_kept = billed_rides.all_old_rows(before.billed_rides, _ => false)
    tx.guard_rule("a ride is on one bill only", on_one_bill and ids_kept)

    // This can't see a key that changes without the list, so package.stet keeps keys to one module.
    listed_with_keys = docks.all_changes(before.docks, (dock, _, issued_at) => {
      api_keys.list(tx.members, :team(dock)).last()?.created_at == issued_at
    })

    tx.guard_rule("the list of docks follows their keys", listed_with_keys)

    // The `if` leaves out the tests that break a rule on purpose.
    if not tx.skips_proof {
      proved require if before.is_sound() { after.is_sound() }
      proved require if before.is_valid() { after.is_valid() }
      proved require after.keeps_prices_of(before, tx.now)
      proved require after.keeps_totals_of(before)
      proved require if before.is_up_to_date() { after.is_up_to_date() }
    }
  }
}

fn is_corrected(was: Bill?, now: Bill?) -> Bool {
  (now?.refunds.size else 0) > (was?.refunds.size else 0)
}

fn keeps_charges(was: Bill, now: Bill) -> Bool {
  was.charges.size <= now.charges.size and every i, charge in was.charges {
    now.charges[i].ride == charge.ride
      and now.charges[i].cents == charge.cents
      and now.charges[i].serial == charge.serial
  }
}

fn keeps_refunds(was: Bill, now: Bill) -> Bool {
  was.refunds.size <= now.refunds.size and now.refunds[..was.refunds.size] == was.refunds
}

fn has_new_serials(was: Bill?, now: Bill, previous: Serial, last: Serial) -> Bool {
  (old_charges, old_refunds) = (was?.charges.size else 0, was?.refunds.size else 0)
  (every i in old_charges..now.charges.size { previous < now.charges[i].serial <= last })
    and every i in old_refunds..now.refunds.size { previous < now.refunds[i].serial <= last }
}
