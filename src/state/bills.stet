// What holds of every stored bill, and how one may change.
part of state

// Returns an empty bill if there have been no rides, and none if the month has no prices.
pub fn State.bill(self, key: BillKey) -> Bill? { @bills.get(key) else Bill(try @tariff_for(key.0)) }

// Every bill is exact and fair by the tariff that it has.
spec fn State.has_right_bills(self) -> Bool {
  every key: BillKey {
    if @bills.row(key) is some(bill) { bill.is_right() }
  }
}

// Every bill has its month's tariff, and only rides that started in that month.
spec fn State.has_bills_in_their_months(self) -> Bool {
  every key: BillKey {
    if @bills.row(key) is some(bill) {
      @is_in_force(bill.tariff, key.0)
        and every charge in bill.charges { is_in_month(@time_zone, charge.ride.started_at, key.0) }
    }
  }
}

// `billed_rides` has each ride that's on a bill, so that none is on two, and it has no others.
spec fn State.lists_billed_rides(self) -> Bool {
  (every key: BillKey {
    if @bills.row(key) is some(bill) {
      every charge in bill.charges { @billed_rides.row(charge.ride.id) == key }
    }
  })
    and every id: Text {
      if @billed_rides.row(id) is some(key) { @bills.row(key) is some(bill) and bill.has_id(id) }
    }
}

// This much is kept even where `is_valid` isn't, as when newer time zone data has moved a ride.
pub spec fn State.is_sound(self) -> Bool { @has_right_bills() and @lists_billed_rides() }

pub spec fn State.is_valid(self) -> Bool { @is_sound() and @has_bills_in_their_months() }

fn guard_who_changes_bills(before: State, after: State, edit tx: Tx) {
  // Only docks have keys.
  is_dock = tx.caller_id.starts_with("key:")
  by_dock = after.bills.all_changes(before.bills, (_, was, now) => {
    is_dock or (is_corrected(was, now) and now?.charges.size == was?.charges.size)
  })

  tx.guard_rule("only a dock changes a bill, except to correct a ride that's on it", by_dock)

  corrected_by_operator = after.bills.all_changes(before.bills, (_, was, now) => {
    not is_corrected(was, now) or (tx.role >= operator_role and not is_dock)
  })

  tx.guard_rule("only the operator corrects a ride", corrected_by_operator)
}

fn is_corrected(was: Bill?, now: Bill?) -> Bool {
  (now?.refunds.size else 0) > (was?.refunds.size else 0)
}

fn guard_old_entries(before: State, after: State, edit tx: Tx) {
  charges_kept = after.bills.all_changes(before.bills, (_, was, now) => {
    old_bill = was else return true
    now is some(new_bill) and keeps_charges(old_bill, new_bill)
  })

  kept_charges = tx.keeps_rule("a charge never changes once it's made", charges_kept)
  proved require kept_charges

  refunds_kept = after.bills.all_changes(before.bills, (_, was, now) => {
    old_bill = was else return true
    now is some(new_bill) and keeps_refunds(old_bill, new_bill)
  })

  kept_refunds = tx.keeps_rule("a correction never changes once it's made", refunds_kept)
  proved require kept_refunds
}

fn keeps_charges(was: Bill, now: Bill) -> Bool {
  was.charges.size <= now.charges.size and every i, charge in was.charges {
    now.charges[i].ride == charge.ride
      and now.charges[i].cents == charge.cents
      and now.charges[i].serial == charge.serial
  }
}

fn keeps_refunds(was: Bill, now: Bill) -> Bool {
  was.refunds.size <= now.refunds.size and now.refunds[..was.refunds.size] == was.refunds
}

fn guard_billed_rides(before: State, after: State, edit tx: Tx) {
  // A bill can't have an id twice, so this only has to keep other bills from having it too.
  on_one_bill = after.bills.all_changes(before.bills, (key, _, now) => {
    new_bill = now else return true
    new_bill.charges.all(charge => after.billed_rides.get(charge.ride.id) == key)
  })

  ids_kept = after.billed_rides.all_old_rows(before.billed_rides, _ => false)
  tx.guard_rule("a ride is on one bill only", on_one_bill and ids_kept)
}
