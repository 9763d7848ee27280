// What follows from the claims about the stored data. Nothing calls this code.
part of state

pub proof fn new_state_is_valid() {
  claim State {}.is_valid() and State {}.has_no_future_serials()
}

// So all of a month's bills have the same tariff, which `bill.late_rides_cost_the_same` requires.
pub proof fn a_month_has_one_tariff(state: State, month: YearMonth, one: Tariff, other: Tariff) {
  require state.is_in_force(one, month), state.is_in_force(other, month)
  claim one == other
}

// So the totals as of a serial stay the same, however many changes have been made.
pub proof fn totals_stay_kept(first: State, second: State, third: State) {
  require second.keeps_totals_of(first), third.keeps_totals_of(second)
  claim third.keeps_totals_of(first)
}
