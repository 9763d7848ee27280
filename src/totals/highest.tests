import random
import ../entries { Fix }
import ../samples
import ../tariff

const march = YearMonth { year: 2027, month: 3 }
const april = YearMonth { year: 2027, month: 4 }

// A ride of up to 30 minutes costs 300 cents, and a longer one costs 10 cents a minute.
fn State.add_ride(edit self, rider: Str, minutes: tariff.Minutes, month: YearMonth = march) {
  bill = @bills.get((month, rider)) else Bill(samples.city_tariff)
  ride = samples.ride(bill.charges.size * 48h, minutes)
  @save_entry((month, rider), serial => bill.with_ride(ride, serial))
}

// Halves the first of the rider's rides that stands, or voids it.
fn State.correct(edit self, rider: Str, is_void: Bool = true) {
  bill = @bills.get((march, rider)) else return
  ride = bill.standing_rides().first() else return
  half = (ride.ended_at - ride.started_at) / 2
  fix: Fix = if is_void or half < 1m { :void } else { :end_at(ride.started_at + half) }
  @save_entry((march, rider), serial => bill.with_correction(samples.correction(ride, fix), serial))
}

// Bo owes 600 cents, Di 500, Ann 400, and Cy and Ed 300 each.
fn five_riders() -> State {
  var state = State {}
  for (rider, minutes) in [("ed", 9), ("di", 50), ("cy", 20), ("bo", 60), ("ann", 40)] {
    state.add_ride(rider, minutes)
  }

  state
}

// Returns the page's riders, and its `next` or "".
fn read_page(state: State, from: Str, limit: Int) -> (Text, Text) {
  found = page_by_total(state, march, from, limit) else panic("the cursor was refused")
  (found.items.map(total => total.rider).join(" "), found.next else "")
}

test "the highest totals of just that month come first, and equal ones go by id" {
  var state = five_riders()
  state.add_ride("flo", 500, april)
  expect read_page(state, "", 5) == ("bo di ann cy ed", "")
  expect read_page(state, read_page(state, "", 4).1, 4) == ("ed", "")
  expect read_page(State {}, "", 1) == ("", "")
}

test "a corrected rider isn't shown again, and one who's still to come keeps their place" {
  var state = five_riders()
  (_, second) = read_page(state, "", 1)
  state.correct("bo")
  state.correct("di")
  (riders, third) = read_page(state, second, 2)
  expect riders == "di ann"

  state.correct("ann")
  expect read_page(state, third, 5) == ("cy ed", "")
}

test "a cursor doesn't grow, whoever is corrected" {
  var state = five_riders(), from = "", sizes = List<Int>()
  for rider in ["bo", "di", "ann", "cy"] {
    (shown, next) = read_page(state, from, 1)
    expect shown == rider
    sizes.push(Cursor { ..Cursor.parse(next) else panic("it's sound"), rider: "" }.as_next().size)
    for corrected in [rider, "ed"] { state.correct(corrected, is_void: false) }
    from = next
  }

  expect Set.of(sizes).size == 1
}

test "a cursor is refused by a backup from before its first page, and by other riders' data" {
  backup = five_riders()
  var state = copy backup, other = State {}
  state.add_ride("flo", 10)
  for rider in ["ann", "bo", "cy", "di", "ed", "flo"] { other.add_ride(rider, 10) }

  (_, next) = read_page(state, "", 1)
  expect page_by_total(each(backup, other), march, next, 5) is none
}

test "a cursor is refused if any letter is lost, changed or added, or in another month" {
  var state = five_riders()
  for rider in ["ann", "bo"] { state.add_ride(rider, 10, april) }
  (_, next) = read_page(state, "", 1)
  expect page_by_total(state, april, next, 1) is none
  for at in 1..next.size { expect page_by_total(state, march, next[..at], 1) is none }
  for letter in ["A", "B", "Q", "z", "0", "-", "_", "=", " "] {
    expect page_by_total(state, march, "{next}{letter}", 1) is none
    for at in 0..next.size {
      mistyped = "{next[..at]}{letter}{next[at + 1..]}"
      expect (page_by_total(state, march, mistyped, 1) is none) == (mistyped != next)
    }
  }
}

// The model keeps a list of the riders who are still to come, which a cursor has no room for.
test "pages show each rider of the first page's time once, in that order" (seed: u32) {
  var rng = random.new(seed), state = State {}
  for _ in 0..20 { state.add_ride("r{rng.below(12)}", 20 * rng.below(6)) }

  var from = "", to_come = List<Text>()
  for _ in 0..60 {
    rider = "r{rng.below(14)}"
    match rng.below(20) {
      0..=3 => state.add_ride(rider, 20 * rng.below(6))
      4..=11 => state.correct(rider, rng.below(3) == 0)
      else => {
        if from == "" { to_come = highest_first(state) }
        limit = 1 + rng.below(3)
        found = page_by_total(state, march, from, limit) else panic("the cursor was refused")
        expect found.items == to_come.first_items(limit).map(due => {
          Total(due, state.bills.get((march, due)) else panic("the rider has a bill"))
        })

        to_come.remove_range(0, found.items.size)
        expect (found.next is none) == to_come.is_empty()
        from = found.next else ""
      }
    }
  }
}

fn highest_first(state: State) -> List<Text> {
  ranks = state.bills.all().to_list().map((((_, rider), bill)) => (-bill.total_cents(), rider))
  ranks.sorted().map(rank => rank.1)
}
