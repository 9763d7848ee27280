import random
import ./entries { Fix }
import ./samples
import ./tariff

const march = YearMonth { year: 2027, month: 3 }
const april = YearMonth { year: 2027, month: 4 }

// A ride of up to 30 minutes costs 300 cents, and a longer one costs 10 cents a minute.
fn State.add_ride(edit self, rider: Str, minutes: tariff.Minutes, month: YearMonth = march) {
  bill = @bills.get((month, rider)) else Bill(samples.city_tariff)
  @bills.put((month, rider), bill.with_ride(samples.ride(bill.charges.size * 48h, minutes)))
}

// Halves the first of the rider's rides that stands, or voids it.
fn State.correct(edit self, rider: Str, made_at: Duration, is_void: Bool = true) {
  bill = @bills.get((march, rider)) else return
  ride = bill.standing_rides().first() else return
  half = (ride.ended_at - ride.started_at) / 2
  fix: Fix = if is_void or half < 1m { :void } else { :end_at(ride.started_at + half) }
  var correction = samples.correction(ride, fix)
  correction.made_at = samples.at(made_at)
  @bills.put((march, rider), bill.with_correction(correction))
}

// Bo owes 600 cents, Di 500, Ann 400, and Cy and Ed 300 each.
fn five_riders() -> State {
  var state = State {}
  for (rider, minutes) in [("ed", 9), ("di", 50), ("cy", 20), ("bo", 60), ("ann", 40)] {
    state.add_ride(rider, minutes)
  }

  state
}

// Returns the page's riders, and its `next` or "".
fn turn(state: State, from: Str, limit: Int) -> (Text, Text) {
  found = page(state, march, from, limit) else panic("the cursor was refused")
  (found.items.map(total => total.rider).join(" "), found.next else "")
}

test "the highest totals of just that month come first, and equal ones go by id" {
  var state = five_riders()
  state.add_ride("flo", 500, april)
  expect turn(state, "", 5) == ("bo di ann cy ed", "")
  expect turn(state, turn(state, "", 4).1, 4) == ("ed", "")
  expect turn(State {}, "", 1) == ("", "")
}

test "a corrected rider isn't shown again, and one who's still to come moves to their new place" {
  var state = five_riders()
  (_, second) = turn(state, "", 1)
  state.correct("bo", 1h)
  state.correct("di", 2h)
  (riders, third) = turn(state, second, 2)
  expect riders == "ann cy"

  state.correct("ann", 3h)
  expect turn(state, third, 5) == ("ed di", "")
}

test "a cursor doesn't grow as the riders who have been shown are corrected" {
  var state = five_riders(), from = ""
  for hour, rider in ["bo", "di", "ann", "cy"] {
    (shown, next) = turn(state, from, 1)
    expect shown == rider and marks_in(next, march)?.size == 1
    state.correct(rider, hour * 1h)
    from = next
  }
}

test "a cursor is refused once a refund is dated no later than one that it knew of" {
  var state = five_riders()
  state.correct("ed", 2h)
  (_, next) = turn(state, "", 1)
  state.correct("bo", each(1h, 2h))
  expect page(state, march, next, 5) is none
  expect turn(state, "", 5) == ("di ann cy bo ed", "")
}

test "a cursor is refused if any letter is lost, changed or added, or in another month" {
  var state = five_riders()
  for rider in ["ann", "bo"] { state.add_ride(rider, 10, april) }
  (_, next) = turn(state, "", 1)
  expect page(state, april, next, 1) is none
  for at in 1..next.size { expect marks_in(next[..at], march) is none }
  for letter in ["A", "B", "Q", "z", "0", "-", "_", "=", " "] {
    expect marks_in("{next}{letter}", march) is none
    for at in 0..next.size {
      mistyped = "{next[..at]}{letter}{next[at + 1..]}"
      expect (marks_in(mistyped, march) is none) == (mistyped != next)
    }
  }
}

// The model keeps a set of the riders who have been shown, which a cursor has no room for.
test "pages never repeat a rider, and miss none who hasn't ridden meanwhile" (seed: u32) {
  var rng = random.new(seed), state = State {}, now = 0h, latest = 0h
  for _ in 0..20 { state.add_ride("r{rng.below(12)}", 20 * rng.below(6)) }

  var from = "", shown = Set<Text>(), rode = Set<Text>(), is_misdated = false
  for _ in 0..60 {
    rider = "r{rng.below(14)}"
    match rng.below(20) {
      0..=2 => {
        state.add_ride(rider, 20 * rng.below(6))
        if from != "" { rode.add(rider) }
      }
      3..=10 => {
        now += 1h
        state.correct(rider, now, rng.below(3) == 0)
        if now <= latest and from != "" { is_misdated = true }
        latest = max(latest, now)
      }
      11 => now -= rng.below(4) * 1h
      else => {
        limit = 1 + rng.below(3)
        found = page(state, march, from, limit)
        expect found is not none or is_misdated
        if found is some(listed) {
          expect_highest_left(state, listed, limit, shown, rode)
          shown.extend(listed.items.map(total => total.rider))
        }

        from = found?.next else ""
        if from == "" { (shown, rode, is_misdated) = (Set(), Set(), false) }
      }
    }
  }
}

fn expect_highest_left(
  state: State,
  listed: store.Page<Total>,
  limit: Int,
  shown: Set<Text>,
  rode: Set<Text>,
) {
  items = listed.items.map(total => (-total.total_cents, total.rider))
  left = state.bills.all()
    .to_list()
    .map((((_, rider), bill)) => (-bill.total_cents(), rider))
    .filter(it => not shown.has(it.1))
    .sorted()
  due = left.filter(it => items.has(it) or not rode.has(it.1))
  expect items == due.first_items(limit)
  if due.size > limit { expect listed.next is not none }
  if listed.next is not none { expect items.size == limit and left.size > limit }
}
