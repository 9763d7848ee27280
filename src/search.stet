// Finds the cheapest cover of some rides.
//
// It isn't enough to cut the month into stretches with one pass each. If a day pass includes more
// minutes than a week pass, it can pay to hold both at once. But passes only have to nest one way:
// inside a stretch on one pass there are only stretches on passes that include more minutes.
//
// So the search prices every run of consecutive rides that one pass can span, starting with the
// pass that includes the most minutes. Each pass builds on the prices of the runs before it, and
// single fares come last, with the whole month as their only run.
//
// With n rides, of which a pass spans up to w, each kind of pass takes at most n * w * w steps.
import ./cover { HeldPass, Ride }
import ./promise
import ./tariff { Pass, Tariff }

part proofs/search, proofs/sources, proofs/retrace, proofs/overlaps

// This is far more than a month can cost, and two costs can still be added with no test for
// overflow.
const unpriced = 1 << 61

type Cost = Int where 0 <= it <= unpriced  // in cents

// The prices for someone who already holds `pass`, and may buy the passes of earlier layers.
// - `costs[i]` is what ride i costs with no other pass.
// - `runs[i][n]` is the least that n rides from ride i cost, for each n that the pass can span.
data Layer { pass: Pass, costs: List<Cost>, runs: List<List<Cost>> }

// Returns the passes to buy, in the order that they start.
pub fn cheapest_passes(tariff: Tariff, rides: [Ride]) -> List<HeldPass> {
  proved require promise.are_in_order(rides), rides.size <= cover.max_priced_rides
  claim promise.is_cheapest(tariff, result, rides)
  claim promise.cover_cost(tariff, result, rides) < unpriced
  claim never panics except ["deep recursion"]
  claim terminates

  fares = single_fares(tariff, rides)
  (layers, offers) = price_passes(tariff, rides, fares)
  month = price_runs(fares, offers, 0, rides.size)
  proof traceable_by_offers(month, fares, offers, layers, 0)
  proof month_is_priced(tariff, rides, fares, month, rides.size)

  var found = List<HeldPass>()
  retrace(proof_only(tariff), rides, layers, fares, month, 0, edit found)
  passes = without_overlaps(found, rides)
  proof costs_no_more(tariff, passes, found, rides)
  proof month_is_cheapest(tariff, rides, layers, fares, month, passes)

  // The passes cost no more than the month's price, and no passes cost less.
  prove promise.cover_cost(tariff, passes, rides) == month[rides.size]

  // So this check always passes. It's what the tests of months too large for a model rely on.
  is_on_sale = passes.all(held => tariff.passes.has(held.pass))
  if not is_on_sale or cover.total_cents(tariff, passes, rides) != month[rides.size] {
    panic("the passes that were found don't come to the month's price")
  }

  prove every others: List<HeldPass> {
    if promise.are_on_sale(tariff, others) {
      month[rides.size] <= promise.cover_cost(tariff, others, rides)
    }
  } by {
    month_is_cheapest(tariff, rides, layers, fares, month, others)
  }

  passes
}

fn single_fares(tariff: Tariff, rides: [Ride]) -> List<Cost> {
  claim are_fares(tariff, rides, result)

  rides.map(ride => cover.payment_for(tariff, [], ride).cents)
}

// Returns a layer for each kind of pass, and the offers. `offers[i][n]` is the least that n rides
// from ride i cost if one pass is bought to span them.
fn price_passes(tariff: Tariff, rides: [Ride], fares: [Cost]) -> (List<Layer>, List<List<Cost>>) {
  proved require promise.are_in_order(rides), are_fares(tariff, rides, fares)
  claim are_layers(tariff, rides, result.0)
  claim every pass in tariff.passes {
    any layer in result.0 { layer.pass == pass }
  }

  claim every layer in result.0 { offers_include(result.1, layer) }
  claim are_traceable(tariff, rides, result.0)
  claim result.1.size == rides.size and offers_come_from(result.1, result.0)

  passes = tariff.passes.sorted_by(pass => -pass.included_minutes)
  var layers = List<Layer>(), offers = List.filled(rides.size, List<Cost>())
  for done, pass in passes {
    invariant layers.size == done and offers.size == rides.size

    layer = layer_for(tariff, rides, fares, offers, pass)
    proof next_layer(tariff, rides, layers, offers, layer)
    proof next_traceable_layer(tariff, rides, layers, offers, layer)
    add_offers(edit offers, layer)
    layers.push(layer)
  }

  (layers, offers)
}

fn layer_for(
  tariff: Tariff,
  rides: [Ride],
  fares: [Cost],
  offers: [List<Cost>],
  pass: Pass,
) -> Layer {
  proved require promise.are_in_order(rides), are_fares(tariff, rides, fares)
  proved require offers.size == rides.size
  claim result.pass == pass and has_costs(tariff, rides, result) and has_every_run(rides, result)
  claim follows_offers(result.runs, result.costs, offers) and is_made_from(result, rides, offers)

  var costs = List<Cost>(), runs = List<List<Cost>>()
  for at, ride in rides {
    costs.push(min(fares[at], cover.extra_cents(tariff, ride, pass.included_minutes)))
  }

  for first in 0..rides.size {
    runs.push(price_runs(costs, offers, first, span(rides, pass, first)))
  }

  Layer { pass, costs, runs }
}

// Returns how many rides a pass covers from ride `first` on, if it starts with that ride.
fn span(rides: [Ride], pass: Pass, first: Size) -> Size {
  proved require promise.are_in_order(rides), first < rides.size
  claim first + result <= rides.size and is_whole_span(rides, pass, first, result)
  claim is_spanned(rides, pass, first, result)

  held = HeldPass { pass, valid_from: rides[first].started_at }
  var end = first
  while end < rides.size and held.covers(rides[end]) { end += 1 }
  end - first
}

// Returns the least that the n rides from ride `first` cost, for each n up to `count`. Each ride is
// either paid for by itself or is part of an offer.
fn price_runs(costs: [Cost], offers: [List<Cost>], first: Size, count: Size) -> List<Cost> {
  require first + count <= costs.size
  proved require offers.size == costs.size
  claim result.size == count + 1
  claim allows_rides(result, costs, first) and allows_runs(result, offers, 0, first)
  claim come_from_offers(result, costs, offers, first, count)

  var best: List<Cost> = List.filled(count + 1, unpriced)
  best[0] = 0
  for done in 0..count {
    invariant come_from_offers(best, costs, offers, first, done)

    so_far = best[done]
    best[done + 1] = min(best[done + 1], so_far + costs[first + done])
    keep_cheaper(edit best, done, offers[first + done], so_far)
  }

  best
}

fn add_offers(edit offers: List<List<Cost>>, layer: Layer) {
  proved require offers.size == layer.runs.size
  claim offers.size == old offers.size and offers_include(offers, layer)
  claim only_adds(offers, old offers, layer)
  claim every other: Layer {
    if offers_include(old offers, other) { offers_include(offers, other) }
  }

  for first, run in layer.runs {
    offers[first].grow_to(run.size, unpriced)
    keep_cheaper(edit offers[first], 0, run, layer.pass.price_cents)
  }
}

// Lowers each `best[done + n]` to `base + run[n]`, if that's less. Nearly all of the time is spent
// here.
fn keep_cheaper(edit best: List<Cost>, done: Size, run: [Cost], base: Cost) {
  claim best.size == old best.size
  claim every i in 0..best.size {
    best[i]
      == if done < i < done + run.size {
        min((old best)[i], base + run[i - done])
      } else {
        (old best)[i]
      }
  }

  for n in 1..min(run.size, best.size - done) {
    best[done + n] = min(best[done + n], base + run[n])
  }
}

// Adds the passes that give a run its price. The run starts at ride `first`, and `prices` is what
// `price_runs` returned for it, cut off at its end.
fn retrace(
  tariff: ProofOnly<Tariff>,
  rides: [Ride],
  layers: [Layer],
  costs: [Cost],
  prices: [Cost],
  first: Size,
  edit passes: List<HeldPass>,
) {
  spec end = first + prices.size - 1
  proved require are_traceable(tariff, rides, layers), is_traceable(prices, costs, layers, first)
  proved require prices[prices.size - 1] < unpriced
  proved require promise.are_on_sale(tariff, passes),
    cost_at_most(tariff, passes, rides, costs, first, end)
  claim (old passes).is_prefix_of(passes) and promise.are_on_sale(tariff, passes)
  claim promise.price_of(passes) + run_cost(tariff, passes, rides, first, end)
    <= promise.price_of(old passes) + prices[prices.size - 1]
  decreases layers.size

  var left = prices.size - 1
  while left > 0 {
    invariant 0 <= left < prices.size and prices[left] < unpriced
    invariant (old passes).is_prefix_of(passes) and promise.are_on_sale(tariff, passes)
    invariant promise.price_of(passes)
        + prices[left]
        + run_cost(tariff, passes, rides, first + left, end)
      <= promise.price_of(old passes) + prices[prices.size - 1]

    if prices[left] == prices[left - 1] + costs[first + left - 1] {
      proof split_run(tariff, passes, rides, first + left - 1, first + left, end)
      left -= 1
      continue
    }

    (level, before) = last_pass(layers, prices[..=left], first)
    (layer, start) = (layers[level], first + before)
    spec earlier = passes
    passes.push(HeldPass { pass: layer.pass, valid_from: rides[start].started_at })
    inner = layer.runs[start][..=left - before]
    proof inside_pass(tariff, rides, layers, level, start, left - before, passes)

    // allow(deep-input): each call has fewer layers, and a tariff has at most eight.
    retrace(tariff, rides, layers[..level], layer.costs, inner, start, edit passes)
    proof more_passes_for_run(tariff, earlier, passes, rides, first + left, end)
    proof split_run(tariff, passes, rides, start, first + left, end)
    left = before
  }
}

// Returns the layer of the pass that a run ends with, and how many of its rides come before that.
fn last_pass(layers: [Layer], prices: [Cost], first: Size) -> (Size, Size) {
  spec last = prices.size - 1
  proved require ends_with_pass(prices, layers, first, last), prices[last] < unpriced
  proved require every layer in layers { first + last <= layer.runs.size }
  claim never panics
  claim result.0 < layers.size
    and ends_with_run(
      prices,
      layers[result.0].runs,
      layers[result.0].pass.price_cents,
      first,
      result.1,
      last,
    )

  count = prices.size - 1
  for before in reverse 0..count {
    invariant any earlier in 0..before { ends_with_layer(prices, layers, first, earlier, count) }

    for level, layer in layers {
      inner = layer.runs[first + before].get(count - before) else continue
      if prices[before] + layer.pass.price_cents + inner == prices[count] { return (level, before) }
    }
  }

  panic("a run's price comes from its last ride or its last pass")
}

// Where covers tie, a pass may begin while another like it is still valid. This puts it off until
// the first ride that needs it, or drops it if none does, and sorts the passes.
fn without_overlaps(passes: [HeldPass], rides: [Ride]) -> List<HeldPass> {
  proved require promise.are_in_order(rides)
  claim covers_as_much(result, passes, rides) and are_put_off(result, passes)
  claim promise.price_of(result) <= promise.price_of(passes)

  var kept = List<HeldPass>()
  in_order = passes.sorted_by(held => held.valid_from)
  for done, held in in_order {
    invariant covers_as_much(kept, in_order[..done], rides) and are_put_off(kept, in_order[..done])
    invariant promise.price_of(kept) <= promise.price_of(in_order[..done])

    previous = kept.last_where(other => other.pass == held.pass)
    free_from = previous.map(other => other.valid_until()) else held.valid_from

    // The rides that this pass gives up by starting later are covered already.
    prove every earlier in rides {
      if promise.is_valid_for(held, earlier) and earlier.started_at < free_from {
        is_covered(kept, held.pass, earlier)
      }
    } by {
      if previous is some(other) {
        // That holds even if `other` was itself put off.
        covered_until_free(kept, in_order[..done], rides, other, earlier)
      }
    }

    ride =
      rides.first_where(ride => held.covers(ride) and ride.started_at >= free_from) else continue
    kept.push(HeldPass { pass: held.pass, valid_from: ride.started_at })
  }

  kept.sorted_by(held => held.valid_from)
}
