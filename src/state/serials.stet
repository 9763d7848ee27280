// How a charge or a refund gets its serial, and why.
//
// The later pages of `order=highest` go by the totals that its first page found. Nothing is saved
// for a reader, so each bill has to tell what its total was then, and a clock that can be set back
// is no guide to that. So the entries on all bills are numbered from 1, in the order that they're
// saved. The first page notes `last_serial`, and `Bill.total_as_of` leaves out any later entries.
//
// An entry that was saved before there were serials reads as 0, so it comes before every page.
part of state

// Stores the bill that `add_entry` returns, whose one new entry has to have the serial that it's
// given. Every charge and refund is saved this way.
pub inline fn State.save_entry<E>(edit self, key: BillKey, add_entry: fn(Serial) -> Bill fails E) {
  serial = @last_serial + 1
  @bills.put(key, add_entry(serial))
  @last_serial = serial
}

// No entry is numbered past `last_serial`, so as of that, each bill has its present total.
pub spec fn State.has_no_future_serials(self) -> Bool {
  every key: BillKey {
    if @bills.row(key) is some(bill) { bill.has_no_serial_after(@last_serial) }
  }
}

// As of any serial that the `earlier` state had reached, the same riders have the same totals.
pub spec fn State.keeps_totals_of(self, earlier: State) -> Bool {
  @last_serial >= earlier.last_serial and every key: BillKey {
    match (earlier.bills.row(key), @bills.row(key)) {
      (some(was), some(bill)) => bill.keeps_totals_of(was, earlier.last_serial + 1)
      (none, some(bill)) => not bill.had_begun_by(earlier.last_serial)
      (was, none) => was is none
    }
  }
}

fn guard_serials(before: State, after: State, edit tx: Tx) {
  in_order = after.last_serial >= before.last_serial
    and after.bills.all_changes(before.bills, (_, was, now) => {
      new_bill = now else return true
      has_new_serials(was, new_bill, before.last_serial, after.last_serial)
    })

  tx.guard_rule("a new charge or refund has a new serial", in_order)
}

fn has_new_serials(was: Bill?, now: Bill, previous: Serial, last: Serial) -> Bool {
  (old_charges, old_refunds) = (was?.charges.size else 0, was?.refunds.size else 0)
  (every i in old_charges..now.charges.size { previous < now.charges[i].serial <= last })
    and every i in old_refunds..now.refunds.size { previous < now.refunds[i].serial <= last }
}
