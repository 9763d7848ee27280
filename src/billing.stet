// What a dock's report and the operator's correction share. Each adds an entry to one rider's bill,
// and rides.stet and corrections.stet take the same steps to do it:
//
// 1. Wait for the rider's turn.
// 2. Get a quote, which does the slow search without holding up other writers.
// 3. Save the charge or the refund, unless the request is a repeat.
// 4. Answer with its receipt.
import error
import json { Json }
import server/http { Response }
import server/slots

// A rider's reports and corrections take turns, so that one isn't quoted on a bill that another is
// changing.
pub fn in_turn(rider: Str, change_bill: fn() -> Response fails error.Error) -> Response {
  slots.run_when_free("rider {rider}", () => 1, 20s, change_bill)
    else fail error.unavailable("the rider's other rides are still being priced", code: "busy")
}

// A repeat gets the first receipt again, and only its status differs.
pub fn answer<Receipt: Json>(is_new: Bool, receipt: Receipt) -> Response {
  http.json_of(if is_new { 201 } else { 200 }, receipt)
}
