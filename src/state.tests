// These tests break each rule in `State.rules` on purpose. Most routes never do, so nothing else
// would notice if a rule were weakened or removed.
import ./tariff { Fare }

const march = YearMonth { year: 2027, month: 3 }
const april = YearMonth { year: 2027, month: 4 }
const now = march.first_day().start_of_day() + 12h

fn flat_tariff(price_cents: tariff.Price) -> Tariff {
  fare = Fare { name: "single", price_cents, included_minutes: 30 }
  Tariff { fares: [fare], passes: [], extra_minute_cents: 10 }
}

fn priced_state() -> State {
  var state = State {}
  state.tariffs.put(march, flat_tariff(300))
  state
}

fn is_allowed(before: State, role: Int, make_edit: fn(edit State)) -> Bool {
  var after = copy before, tx = saved_state.fake_tx("someone", now, role)
  make_edit(edit after)
  saved_state.run_rules(before, after, edit tx)
  tx.broken_rule is none
}

test "only the operator sets prices" {
  role = each(0, operator_role)
  expect is_allowed(priced_state(), role, state => state.tariffs.put(april, flat_tariff(1)))
    == (role == operator_role)
}

test "a month's prices never change once it has begun" {
  before = priced_state()
  expect not is_allowed(before, operator_role, state => state.tariffs.put(march, flat_tariff(1)))
  expect not is_allowed(before, operator_role, state => state.tariffs.remove(march))
}

test "the time zone never changes once there are prices" {
  expect is_allowed(State {}, 0, state => state.time_zone = "Asia/Tokyo")
  expect not is_allowed(priced_state(), 0, state => state.time_zone = "Asia/Tokyo")
}
