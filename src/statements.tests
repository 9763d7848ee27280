import random
import time
import tzdata
import ./model
import ./samples { any_serial }
import ./tariff { Tariff }

fn RideLine.ride(self) -> Ride {
  Ride { id: @id, started_at: @started_at, ended_at: @ended_at }
}

// Checks a statement as a rider could, with only the tariff beside it.
fn expect_to_add_up(statement: Statement, tariff: Tariff) {
  for line in statement.passes {
    pass = tariff.passes.first_where(pass => pass.name == line.name) else panic("it isn't on sale")
    expect line.price_cents == pass.price_cents
    expect line.valid_until - line.valid_from == pass.valid_minutes * 1m
  }

  for line in statement.rides {
    ride = line.ride()
    expect (line.minutes - 1) * 1m < line.ended_at - line.started_at <= line.minutes * 1m

    if line.void == true {
      expect line.pass is none and line.fare is none and line.cost_cents == 0
    } else if tariff.passes.first_where(pass => line.pass == pass.name) is some(pass) {
      expect line.fare is none and statement.passes.any(held => {
        held.name == pass.name and held.valid_from <= line.started_at < held.valid_until
      })

      expect line.cost_cents == model.extra(tariff, ride, pass.included_minutes)
    } else {
      fare =
        tariff.fares.first_where(fare => line.fare == fare.name) else panic("it isn't paid for")
      expect line.pass is none
      expect line.cost_cents == fare.price_cents + model.extra(tariff, ride, fare.included_minutes)
    }
  }

  expect statement.total_cents
    == statement.rides.sum(line => line.charged_cents)
      - statement.corrections.sum(line => line.refund_cents)
  expect statement.total_cents
    == statement.passes.sum(line => line.price_cents) + statement.rides.sum(line => line.cost_cents)
}

// Moves a ride by a microsecond or none, which decides whether a pass that's just ending covers it.
fn nudged(ride: Ride, edit rng: random.Rng) -> Ride {
  nudge = rng.below(2) * 1us
  Ride { ..ride, started_at: ride.started_at + nudge, ended_at: ride.ended_at + nudge }
}

fn as_sent(bill: Bill) -> Statement {
  month = YearMonth { year: 1970, month: 1 }
  json.decode<Statement>(json.encode(statement_of(month, bill, State {}.month_end(month, bill))))
}

test "after each ride, the statement that's sent covers the rides and adds up" (seed: u32) {
  var rng = random.new(seed)
  tariff = model.any_tariff(edit rng)
  rides = model.any_rides(edit rng).map(ride => nudged(ride, edit rng))
  var bill = Bill(tariff)
  for done, ride in rides {
    bill = bill.with_ride(ride, any_serial)
    statement = as_sent(bill)
    expect_to_add_up(statement, tariff)

    so_far = rides[..=done]
    shown = statement.rides.map(line => line.ride())
    expect shown.size == so_far.size and so_far.all(reported => shown.has(reported))
    expect statement.rides.map(line => line.started_at).is_sorted()
    expect statement.total_cents == model.least_total(tariff, so_far)
    expect statement.total_cents + statement.saved_cents
      == model.least_total(Tariff { ..tariff, passes: [] }, so_far)
  }
}

test "a corrected statement lists every ride, and adds up on those that stand" (seed: u32) {
  var rng = random.new(seed)
  (tariff, rides) = (model.any_tariff(edit rng), model.any_rides(edit rng))
  events = model.any_events(edit rng, rides)
  var bill = Bill(tariff), made = List<model.Event>()
  for event in events {
    match event {
      :report(ride) => bill = bill.with_ride(ride, any_serial)
      :correct(ride, fix) => {
        bill = bill.with_correction(samples.correction(ride, fix), any_serial)
        made.push_unique(event)
      }
    }
  }

  statement = as_sent(bill)
  expect_to_add_up(statement, tariff)

  standing = model.standing(events)
  expect statement.total_cents == model.least_total(tariff, standing)
  expect statement.total_cents + statement.saved_cents
    == model.least_total(Tariff { ..tariff, passes: [] }, standing)

  expect statement.rides.size == rides.size
  for ride in rides {
    line = statement.rides.first_where(line => line.id == ride.id) else panic("it isn't listed")
    expect line.void == if standing.has(line.ride()) { none } else { some(true) }
    was_shortened = made.any(event => event is :correct(wrong, :end_at(_)) and wrong == ride)
    expect line.reported_ended_at == if was_shortened { some(ride.ended_at) } else { none }
  }

  expect statement.corrections.size == made.size
  for i, line in statement.corrections {
    :correct(ride, fix) = made[i] else panic("only corrections were kept")
    expect line.ride == ride.id
    match fix {
      :void => expect line.void == true and line.ended_at is none
      :end_at(end) => expect line.void is none and line.ended_at == end
    }
  }
}

// Finds it by asking which month a ride would be charged to, a quarter of an hour at a time.
fn first_moment_after(state: State, month: YearMonth) -> Moment {
  var moment = month.last_day().start_of_day()
  while state.month_of(moment) <= month { moment += 15m }
  moment
}

// Puts the ride on Ann's bill for the month in which it started, and returns its charge.
fn State.charge_ann(edit self, ride: Ride) -> Int {
  key: BillKey = (@month_of(ride.started_at), "ann")
  earlier = @bill(key) else panic("the month has prices")
  bill = earlier.with_ride(ride, any_serial)
  @bills.put(key, bill)
  bill.total_cents() - earlier.total_cents()
}

test "in any city, a pass is shown as valid for just as long as it would cover a ride" (seed: u32) {
  var rng = random.new(seed)
  var state = State { time_zone: rng.choice(tzdata.names()) else panic("there are zones") }
  month = YearMonth { year: 2010 + rng.below(90), month: 1 + rng.below(12) }
  tariff = model.any_tariff(edit rng)
  state.tariffs.put(month, tariff)

  // The rides are on both sides of the month's end.
  shift = first_moment_after(state, month) - samples.at(rng.below(40) * 30s)
  for drawn in model.any_rides(edit rng) {
    ride = Ride { ..drawn, started_at: drawn.started_at + shift, ended_at: drawn.ended_at + shift }
    _ = state.charge_ann(nudged(ride, edit rng))
  }

  for (billed, _) in state.bills.all().keys() {
    statement = json.decode<Statement>(json.encode(statement_for(state, billed, "ann")))
    for line in statement.passes {
      for moment in [line.valid_from, line.valid_until - 1us] {
        var tried = copy state
        expect tried.charge_ann(Ride { id: "tried", started_at: moment, ended_at: moment }) == 0
        expect state.month_of(moment) == billed
      }

      pass = tariff.passes.first_where(pass => pass.name == line.name) else panic("it's on sale")
      (shown, length) = (line.valid_until - line.valid_from, pass.valid_minutes * 1m)
      expect shown == length or (shown < length and state.month_of(line.valid_until) > billed)
    }
  }
}

// St John's put its clocks back from 00:01 on 1 November 2009, at 02:31 in UTC, to 23:01.
test "a pass lasts through an hour in which its month came back, if the bill has a ride then" {
  (first_start, end) = each(
    ("2009-11-01T02:00:00Z", "2009-11-01T02:30:00Z"),
    ("2009-11-01T02:20:00Z", "2009-11-01T03:30:00Z"),
    ("2009-11-01T02:40:00Z", "2009-11-01T03:30:00Z"),
  )

  october = YearMonth { year: 2009, month: 10 }
  var state = State { time_zone: "America/St_Johns" }
  state.tariffs.put(october, samples.city_tariff)
  for i in 0..3 {
    started_at = (time.parse(first_start) else panic("that's a time")) + i * 8m
    _ = state.charge_ann(Ride { id: "{i}", started_at, ended_at: started_at })
  }

  [pass] = statement_for(state, october, "ann").passes else panic("she has earned one pass")
  expect pass.valid_until == time.parse(end)
}

test "the calendar's first and last months have statements" {
  month = each(YearMonth { year: 0, month: 1 }, YearMonth { year: 9999, month: 12 })
  var state = State { time_zone: each("Pacific/Kiritimati", "Pacific/Pago_Pago") }
  state.tariffs.put(month, samples.city_tariff)
  expect statement_for(state, month, "ann").total_cents == 0
}
