// Why what a rider is shown says nothing of anyone else's rides. Nothing calls this code.
part of statements

type Outcome = shown(Statement) | refused(error.Error)

fn outcome_for(state: State, month: YearMonth, rider: Str) -> Outcome {
  :shown(statement_for(state, month, rider) catch refusal { return :refused(refusal) })
}

// Adding, changing or removing another rider's bill, or a ride's entry in `billed_rides`, makes no
// difference to a rider's statement, or to its refusal.
pub fn others_rides_change_no_statement(
  edit state: State,
  month: YearMonth,
  rider: Text,
  other: BillKey,
  other_bill: Bill?,
  ride_id: Text,
) -> ProofOnly<Bool> fails nothing {
  claim result

  if other.1 == rider { return proof_only(true) }

  before = outcome_for(state, month, rider)
  if other_bill is some(bill) {
    state.bills.put(other, bill)
    state.billed_rides.put(ride_id, other)
  } else {
    state.bills.remove(other)
    state.billed_rides.remove(ride_id)
  }

  after = outcome_for(state, month, rider)
  proof_only(identical(before, after))
}
