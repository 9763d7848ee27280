// Drawn reports, corrections and restarts, compared with a plain list that ../model.tests prices.
import json
import server/scenarios { Reply, TestClient, day, move_clock }
import ../cover { Ride }
import ../entries { Fix }
import ../model
import ../tariff { Tariff }
import ./helpers {
  correct, cut_power_and_restart, dearer_tariff, expect_refund, expect_refusal, int_column, log_in,
  moment, new_dock, new_rider, report, statement, usual_tariff, with_server,
}

with scenarios

// With so few of each, drawn reports often repeat an id or share a pass. In Paris, January 2027
// ends at 23:00 UTC, so `late` and `early` are a minute apart but in different months.
table Start | time: Str              | month: Str {
  noon      | "2027-01-31T11:00:00Z" | "2027-01"
  late      | "2027-01-31T22:59:00Z" | "2027-01"
  early     | "2027-01-31T23:00:00Z" | "2027-02"
  morning   | "2027-02-01T08:00:00Z" | "2027-02"
}

data DrawnReport { id: Int where 0 <= it < 8, is_anns: Bool, start: Start, is_long: Bool }

// A ride is voided, or given one of these lengths. A drawn report has `short` or `long`.
table DrawnFix | length: Duration? {
  void         | none
  negative     | -1s
  zero         | 0s
  short        | 10m
  medium       | 40m
  long         | 55m
}

type Action =
  | send(DrawnReport)
  | send_again(u8)
  | send_again_with_clock_back(u8)
  | correct(u8, DrawnFix)
  | correct_again(u8)
  | restart

type Actions = List<Action> where it.size <= 24

data MadeCorrection { ride: Ride, fix: Fix, answer: Reply }

fn DrawnReport.ride(self) -> Ride {
  started_at = moment(@start.time)
  Ride { id: "{@id}", started_at, ended_at: started_at + if @is_long { 55m } else { 10m } }
}

// What the spec says that a rider owes for a month, given what has been accepted.
fn owed(accepted: [DrawnReport], made: [MadeCorrection], is_anns: Bool, month: Str) -> Int {
  prices = json.decode<Tariff>(if month == "2027-01" { usual_tariff } else { dearer_tariff })
  theirs = accepted.filter(drawn => drawn.is_anns == is_anns and drawn.start.month == month)
  model.least_total(prices, standing(theirs, made))
}

fn standing(accepted: [DrawnReport], made: [MadeCorrection]) -> List<Ride> {
  reports = accepted.map(drawn => model.Event.report(drawn.ride()))
  model.standing(reports + made.map(it => model.Event.correct(it.ride, it.fix)))
}

// Sends a correction of an accepted report, checks the reply, and adds it to `made` if it's new.
fn try_correction(
  city: TestClient,
  drawn: DrawnReport,
  fix: Fix,
  accepted: [DrawnReport],
  edit made: List<MadeCorrection>,
) {
  (ride, month) = (drawn.ride(), drawn.start.month)
  reply = correct(city, ride.id, fix)
  if made.first_where(it => it.ride == ride and it.fix == fix) is some(first) {
    expect reply.status() == 200 and reply.body == first.answer.body
    return
  }

  present = standing([drawn], made).first() else return expect_refusal(reply, 409, "voided")
  if fix is :end_at(end) {
    if end < present.started_at { return expect_refusal(reply, 400, "bad_length") }
    if end >= present.ended_at { return expect_refusal(reply, 409, "not_shorter") }
  }

  owed_before = owed(accepted, made, drawn.is_anns, month)
  made.push(MadeCorrection { ride, fix, answer: reply })
  expect_refund(reply, 201, owed_before - owed(accepted, made, drawn.is_anns, month))
  expect reply.text_at("month") == month
}

test "receipts and bills agree with a plain list of reports" (actions: Actions) {
  set_time_limit(120s)
  with_server("Europe/Paris", () => {
    city = log_in("city")
    expect city.put("/tariffs/2027-02", dearer_tariff).status() == 200
    expect city.put("/tariffs/2027-01", usual_tariff).status() == 200
    (dock, ann, bo) = (new_dock("pier"), new_rider("ann"), new_rider("bo"))

    var accepted = List<DrawnReport>(), receipts = List<Text>(), made = List<MadeCorrection>()
    for action in actions {
      drawn = match action {
        :send(drawn) => drawn
        :send_again(which) | :send_again_with_clock_back(which) =>
          accepted.get(Int(which) % max(accepted.size, 1)) else continue
        :correct(which, drawn_fix) => {
          wrong = accepted.get(Int(which) % max(accepted.size, 1)) else continue
          fix = drawn_fix.length.map(length => Fix.end_at(wrong.ride().started_at + length))
          try_correction(city, wrong, fix else :void, accepted, edit made)
          continue
        }
        :correct_again(which) => {
          first = made.get(Int(which) % max(made.size, 1)) else continue
          again = correct(city, first.ride.id, first.fix, "Another reason.")
          expect again.status() == 200 and again.body == first.answer.body
          continue
        }
        :restart => {
          cut_power_and_restart()
          continue
        }
      }

      (ride, month) = (drawn.ride(), drawn.start.month)
      rider = if drawn.is_anns { ann } else { bo }

      // That's far enough for each of the rides to be in the future.
      set_back = if action is :send_again_with_clock_back(_) { 30 * day } else { 0s }
      move_clock(-set_back)
      reply = report(dock, rider.id, drawn.start.time, ride.ended_at - ride.started_at, id: ride.id)
      move_clock(set_back)

      match accepted.find_where(earlier => earlier.id == drawn.id) {
        some(at) if accepted[at] == drawn =>
          expect reply.status() == 200 and reply.body == receipts[at]
        some(_) => expect_refusal(reply, 409, "id_in_use")
        none => {
          owed_before = owed(accepted, made, drawn.is_anns, month)
          accepted.push(drawn)
          receipts.push(reply.body)
          expect reply.status() == 201 and reply.text_at("month") == month
          expect reply.int_at("charged_cents")
            == owed(accepted, made, drawn.is_anns, month) - owed_before
        }
      }
    }

    for month in ["2027-01", "2027-02"] {
      for (rider, is_anns) in [(ann, true), (bo, false)] {
        expect statement(rider, month).int_at("total_cents") == owed(accepted, made, is_anns, month)
      }

      listed = city.get("/bills/{month}")
      totals =
        List.filled_by(listed.int_at("bills.size"), i => listed.int_at("bills.{i}.total_cents"))
      expect totals.sum() == owed(accepted, made, true, month) + owed(accepted, made, false, month)
      expect int_column(listed, "bills", "rides").sum()
        == standing(accepted.filter(drawn => drawn.start.month == month), made).size
      expect int_column(listed, "bills", "refunded_cents").sum()
        == made
          .filter(it => it.answer.text_at("month") == month)
          .sum(it => it.answer.int_at("refund_cents"))
    }
  })
}
