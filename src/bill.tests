import random
import ./model
import ./samples { any_serial, at, city_tariff, correction, ride }
import ./tariff { Fare }

fn bill_of(tariff: Tariff, rides: [Ride]) -> Bill {
  var bill = Bill(tariff)
  for reported in rides { bill = bill.with_ride(reported, any_serial) }
  bill
}

fn charges_for(rides: [Ride]) -> List<Int> {
  bill_of(city_tariff, rides).charges.map(charge => charge.cents)
}

test "rides are charged until they add up to a day pass" {
  expect charges_for(List.filled_by(5, i => ride(i * 1h, 10))) == [300, 300, 200, 0, 0]
}

test "extra minutes that a pass would have included count toward it" {
  expect charges_for([ride(0h, 60), ride(1h, 60), ride(2h, 70)]) == [600, 200, 100]
}

test "a late ride can complete an earlier day's pass" {
  expect charges_for([ride(1h, 10), ride(2h, 10), ride(200h, 10), ride(0h, 10)])
    == [300, 300, 300, 200]
}

test "one pass covers rides that overlap" {
  expect charges_for(List.filled_by(20, i => Ride { ..ride(0h, 55), id: "{i}" })).sum() == 800
}

test "another ride can't use a ride's id" {
  first = ride(0h, 10)
  expect bill_of(city_tariff, [first, Ride { ..ride(0h, 11), id: first.id }]) fails :id_in_use
}

test "a full bill refuses a new ride, but not a repeat" {
  charges = List.filled_by(max_rides, i => Charge { ride: ride(i * 1m, 1), cents: 0 })
  full = Bill { tariff: city_tariff, charges, passes: [] }
  expect full.with_ride(ride(0m, 2), any_serial) fails :too_many_rides
  expect full.with_ride(ride(0m, 1), any_serial) == full
}

test "after each ride, the charges add up to the least that the rides could cost" (seed: u32) {
  var rng = random.new(seed)
  (tariff, rides) = (model.any_tariff(edit rng), model.any_rides(edit rng))
  var bill = Bill(tariff)
  for done, reported in rides {
    bill = bill.with_ride(reported, any_serial)
    expect bill.total_cents() == model.least_total(tariff, rides[..=done])
    expect 0
      <= bill.charges[done].cents
      <= model.least_total(Tariff { ..tariff, passes: [] }, [reported])
  }
}

test "late and repeated reports lead to the same total and passes" (seed: u32) {
  var rng = random.new(seed)
  (tariff, rides) = (model.any_tariff(edit rng), model.any_rides(edit rng))
  var reports = rides + rides
  rng.shuffle(edit reports)
  (on_time, muddled) =
    (bill_of(tariff, rides.sorted_by(it => it.started_at)), bill_of(tariff, reports))
  expect muddled.total_cents() == on_time.total_cents() and muddled.passes == on_time.passes
  expect muddled.charges.size == rides.size
}

test "a quote that's out of date is priced again" {
  (one, two, three) = (ride(1h, 10), ride(2h, 10), ride(3h, 10))
  quote = bill_of(city_tariff, [one]).quote_ride(three)
  expect bill_of(city_tariff, [one]).with_ride(three, 2, quote).total_cents() == 600
  expect bill_of(city_tariff, [one, two]).with_ride(three, 3, quote).total_cents() == 800

  dearer = Tariff { ..city_tariff, fares: [Fare { ..samples.single, price_cents: 350 }] }
  expect bill_of(dearer, [one]).with_ride(three, 2, quote).total_cents() == 700
}

test "a refund may be nothing, or more than the ride was charged" {
  rides = List.filled_by(4, i => ride(i * 1h, 10))
  bill = bill_of(city_tariff, rides)
    .with_correction(correction(rides[0], :void), any_serial)
    .with_correction(correction(rides[3], :void), any_serial)
  expect bill.charges.map(charge => charge.cents) == [300, 300, 200, 0]
  expect bill.refunds.map(refund => refund.cents) == [0, 200]
  expect bill.total_cents() == 600 and bill.passes.is_empty()
}

test "a ride can be shortened as far as its start, until it's voided" {
  wrong = ride(1h, 90)
  bill =
    bill_of(city_tariff, [wrong]).with_correction(correction(wrong, :end_at(at(2h))), any_serial)
  expect bill.with_correction(correction(ride(0h, 1), :void), any_serial) fails :unknown_ride
  expect bill.with_correction(
    correction(wrong, :end_at(at(1h - 1us))),
    any_serial,
  ) fails :bad_length
  expect bill.with_correction(correction(wrong, :end_at(at(1h))), any_serial).total_cents() == 300
  expect bill.with_correction(correction(wrong, :end_at(at(2h - 1us))), any_serial).total_cents()
    == 600
  expect bill.with_correction(
    correction(wrong, :end_at(at(2h + 1us))),
    any_serial,
  ) fails :not_shorter

  voided = bill.with_correction(correction(wrong, :void), any_serial)
  expect voided.with_correction(correction(wrong, :end_at(at(2h))), any_serial) == voided
  expect voided.with_correction(
    correction(wrong, :end_at(at(each(0h, 90m, 3h)))),
    any_serial,
  ) fails :voided
}

test "after each report or correction, the total is the least for the rides that stand" (
  seed: u32,
) {
  var rng = random.new(seed)
  (tariff, rides) = (model.any_tariff(edit rng), model.any_rides(edit rng))
  events = model.any_events(edit rng, rides)
  var bill = Bill(tariff)
  for done, event in events {
    earlier = bill
    match event {
      :report(reported) => {
        bill = bill.with_ride(reported, any_serial)
        single_fare = model.least_total(Tariff { ..tariff, passes: [] }, [reported])
        expect 0 <= bill.total_cents() - earlier.total_cents() <= single_fare
      }
      :correct(wrong, fix) => {
        bill = bill.with_correction(
          Correction { ..correction(wrong, fix), reason: "{done}" },
          any_serial,
        )
        expect bill.total_cents() <= earlier.total_cents()
      }
    }

    expect (bill == earlier) == events[..done].has(event)
    expect bill.total_cents() == model.least_total(tariff, model.standing(events[..=done]))
  }

  expect bill.passes == bill_of(tariff, model.standing(events)).passes
}

test "a refund's quote that's out of date is priced again" {
  (one, two, three) = (ride(1h, 10), ride(2h, 10), ride(3h, 10))
  void = correction(one, :void)
  quote = bill_of(city_tariff, [one]).quote_correction(void)
  expect bill_of(city_tariff, [one]).with_correction(void, 2, quote).refunded_cents() == 300
  expect bill_of(city_tariff, [one, two, three]).with_correction(void, 4, quote).refunded_cents()
    == 200
}

test "a bill knows what its total was as of each serial" (seed: u32) {
  var rng = random.new(seed)
  (tariff, rides) = (model.any_tariff(edit rng), model.any_rides(edit rng))
  events = model.any_events(edit rng, rides)
  var bill = Bill(tariff)
  for done, event in events {
    bill = match event {
      :report(reported) => bill.with_ride(reported, done + 1, bill.quote_ride(reported))
      :correct(wrong, fix) => {
        made = correction(wrong, fix)
        bill.with_correction(made, done + 1, bill.quote_correction(made))
      }
    }
  }

  expect bill.total_as_of(0) is none
  for serial in 1..=events.size {
    expect bill.total_as_of(serial) == model.least_total(tariff, model.standing(events[..serial]))
  }
}
