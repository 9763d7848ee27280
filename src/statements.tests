import random
import ./model
import ./tariff { Tariff }

fn RideLine.ride(self) -> Ride {
  Ride { id: @id, started_at: @started_at, ended_at: @ended_at }
}

// Checks a statement as a rider could, with only the tariff beside it.
fn expect_to_add_up(statement: Statement, tariff: Tariff) {
  for line in statement.passes {
    pass = tariff.passes.first_where(pass => pass.name == line.name) else panic("it isn't on sale")
    expect line.price_cents == pass.price_cents
    expect line.valid_until - line.valid_from == pass.valid_minutes * 1m
  }

  for line in statement.rides {
    ride = line.ride()
    expect (line.minutes - 1) * 1m < line.ended_at - line.started_at <= line.minutes * 1m

    if tariff.passes.first_where(pass => line.pass == pass.name) is some(pass) {
      expect line.fare is none and statement.passes.any(held => {
        held.name == pass.name and held.valid_from <= line.started_at < held.valid_until
      })

      expect line.cost_cents == model.extra(tariff, ride, pass.included_minutes)
    } else {
      fare =
        tariff.fares.first_where(fare => line.fare == fare.name) else panic("it isn't paid for")
      expect line.pass is none
      expect line.cost_cents == fare.price_cents + model.extra(tariff, ride, fare.included_minutes)
    }
  }

  expect statement.total_cents == statement.rides.sum(line => line.charged_cents)
  expect statement.total_cents
    == statement.passes.sum(line => line.price_cents) + statement.rides.sum(line => line.cost_cents)
}

// Moves a ride by a microsecond or none, which decides whether a pass that's just ending covers it.
fn nudged(ride: Ride, edit rng: random.Rng) -> Ride {
  nudge = rng.below(2) * 1us
  Ride { ..ride, started_at: ride.started_at + nudge, ended_at: ride.ended_at + nudge }
}

test "after each ride, the statement that's sent covers the rides and adds up" (seed: u32) {
  var rng = random.new(seed)
  tariff = model.any_tariff(edit rng)
  rides = model.any_rides(edit rng).map(ride => nudged(ride, edit rng))
  var bill = Bill(tariff)
  for done, ride in rides {
    bill = bill.with_ride(ride)
    sent = json.encode(statement_of(YearMonth { year: 1970, month: 1 }, bill))
    statement = json.decode<Statement>(sent)
    expect_to_add_up(statement, tariff)

    so_far = rides[..=done]
    shown = statement.rides.map(line => line.ride())
    expect shown.size == so_far.size and so_far.all(reported => shown.has(reported))
    expect statement.rides.map(line => line.started_at).is_sorted()
    expect statement.total_cents == model.least_total(tariff, so_far)
    expect statement.total_cents + statement.saved_cents
      == model.least_total(Tariff { ..tariff, passes: [] }, so_far)
  }
}
