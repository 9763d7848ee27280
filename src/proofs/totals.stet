// Why the later pages of `order=highest` agree with the first. Nothing calls this code.
part of totals

// Whatever has been saved since, a cursor finds the bills and totals that its first page had.
pub proof fn later_pages_rank_as_the_first(first: State, later: State, key: BillKey) {
  require first.has_no_future_serials(), later.keeps_totals_of(first)
  claim if first.bills.row(key) is some(was) {
    later.bills.row(key) is some(bill)
      and bill.had_begun_by(first.last_serial)
      and bill.owed_as_of(first.last_serial) == was.owed()
  } else {
    if later.bills.row(key) is some(bill) { not bill.had_begun_by(first.last_serial) }
  }
}
