// A month's totals with the highest first, a page at a time.
//
// The first page fixes who is listed, and in what order. Nothing is saved for that. A cursor has
// the serial that was the latest when the first page was read, and each bill knows its total as of
// then.
import codec
import crc
import json { Json }
import time { YearMonth }
import server/store
import ./bill { Bill }
import ./entries { Serial }
import ./state { State }

pub data Total { rider: Text, rides: Int, total_cents: Int, refunded_cents: Int }

pub fn Total.new(rider: Str, bill: Bill) -> Total {
  Total {
    rider,
    rides: bill.standing_count(),
    total_cents: bill.total_cents(),
    refunded_cents: bill.refunded_cents(),
  }
}

// The row is that of a bill in the month, and has its total.
spec fn Total.is_in(self, state: State, month: YearMonth) -> Bool {
  state.bills.row((month, @rider)) is some(bill) and @total_cents == bill.owed()
}

spec fn Total.outranks(self, rider: Text, cents: Int) -> Bool {
  @total_cents > cents or (@total_cents == cents and @rider < rider)
}

// The pages have come as far as this rider, whose total was `cents` as of the first page.
data Cursor is Json { month: YearMonth, as_of: Serial, rider: Text, cents: Int }

// The checksum is only there to show damage, since the operator may read every page anyway.
fn Cursor.as_next(self) -> Text {
  text = json.encode(self)
  codec.base64_url(concat([crc.crc32(0, text).be_bytes(), text]))
}

fn Cursor.parse(from: Str) -> Cursor? {
  bytes = try codec.from_base64_exact(from, codec.base64_url_safe)
  cursor = try json.try_decode<Cursor>(try bytes.slice(4, bytes.size)?.utf8())
  if cursor.as_next() == from { cursor } else { none }
}

// An undamaged cursor may still be for another month, or for data that a backup has replaced.
fn Cursor.is_for(self, state: State, month: YearMonth) -> Bool {
  @month == month
    and @as_of <= state.last_serial
    and state.bills.get((month, @rider)) is some(bill)
    and bill.total_as_of(@as_of) == @cents
}

// `total` has the rider's present figures, and `cents` is the total that they're ranked by.
data Row { total: Total, cents: Int }

// Returns none if the rider has been shown, or had no bill when the first page was read.
fn row_after(cursor: Cursor?, rider: Str, bill: Bill) -> Row? {
  last = cursor else return Row { total: Total(rider, bill), cents: bill.total_cents() }
  cents = try bill.total_as_of(last.as_of)
  if cents > last.cents or (cents == last.cents and rider <= last.rider) { return none }
  Row { total: Total(rider, bill), cents }
}

fn rows_after(state: State, month: YearMonth, cursor: Cursor?) -> List<Row> {
  state.bills.all().under(month).keys().filter_map(key => {
    state.bills.read(key, bill => row_after(cursor, key.1, bill))
      else panic("the key is that of a bill")
  })
}

// Returns none unless `from` is empty, or the `next` of one of these pages.
pub fn page(state: State, month: YearMonth, from: Str, limit: Int) -> store.Page<Total>? {
  require limit >= 1

  // Each page has the month's own totals, and the first has them in order.
  claim if result is some(found) {
    found.items.size <= limit and every i, total in found.items {
      total.is_in(state, month)
        and if from == "" {
          every earlier in 0..i {
            found.items[earlier].outranks(total.rider, total.total_cents)
          }
        }
    }
  }

  // A bill is only left off the first page if that's full of ones that outrank it, and has a
  // `next`.
  claim if from == "" {
    result is some(first) and every rider: Text {
      if state.bills.row((month, rider)) is some(bill) {
        (any total in first.items { total.rider == rider })
          or (first.items.size == limit
            and first.next is not none
            and every total in first.items { total.outranks(rider, bill.owed()) })
      }
    }
  }

  cursor = if from == "" { none } else { some(try Cursor.parse(from)) }
  if cursor is some(given) and not given.is_for(state, month) { return none }

  var ranked = rows_after(state, month, cursor)
  ranked.sort_by(row => (-row.cents, row.total.rider[..]))
  items = ranked.first_items(limit).map(row => row.total)
  if ranked.size <= limit { return store.Page { items } }

  (last, as_of) = (ranked[limit - 1], cursor?.as_of else state.last_serial)
  next = Cursor { month, as_of, rider: last.total.rider, cents: last.cents }
  store.Page { items, next: next.as_next() }
}
