// The serials of charges and refunds.
part of state

// As of the latest serial, each bill is there, with its present total.
pub spec fn State.is_up_to_date(self) -> Bool {
  every key: BillKey {
    if @bills.row(key) is some(bill) { bill.is_up_to(@last_serial) }
  }
}

// As of any serial that the `earlier` state had reached, the same riders have the same totals.
pub spec fn State.keeps_totals_of(self, earlier: State) -> Bool {
  @last_serial >= earlier.last_serial and every key: BillKey {
    match (earlier.bills.row(key), @bills.row(key)) {
      (some(was), some(bill)) => bill.keeps_totals_of(was, earlier.last_serial + 1)
      (none, some(bill)) => not bill.had_begun_by(earlier.last_serial)
      (was, none) => was is none
    }
  }
}

fn guard_serials(before: State, after: State, edit tx: Tx) {
  in_order = after.last_serial >= before.last_serial
    and after.bills.all_changes(before.bills, (_, was, now) => {
      new_bill = now else return true
      has_new_serials(was, new_bill, before.last_serial, after.last_serial)
    })

  tx.guard_rule("a new charge or refund has a new serial", in_order)
}

fn has_new_serials(was: Bill?, now: Bill, previous: Serial, last: Serial) -> Bool {
  (old_charges, old_refunds) = (was?.charges.size else 0, was?.refunds.size else 0)
  (every i in old_charges..now.charges.size { previous < now.charges[i].serial <= last })
    and every i in old_refunds..now.refunds.size { previous < now.refunds[i].serial <= last }
}
