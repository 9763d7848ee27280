// A month's totals with the highest first, a page at a time.
//
// A correction can move a rider who has been shown down to a later page, and they mustn't be shown
// twice. So a cursor also says which refunds had been made when its page was read. Without the
// later ones a total can only have risen, so a rider who has been passed stays passed.
import codec
import crc
import json { Json }
import time { YearMonth }
import server/store
import ./bill { Bill }
import ./entries { Refund }
import ./state { State }

pub data Total { rider: Text, rides: Int, total_cents: Int, refunded_cents: Int }

pub fn Total.new(rider: Str, bill: Bill) -> Total {
  Total {
    rider,
    rides: bill.standing_count(),
    total_cents: bill.total_cents(),
    refunded_cents: bill.refunded_cents(),
  }
}

// The row is that of a bill in the month, and has its total.
spec fn Total.is_in(self, state: State, month: YearMonth) -> Bool {
  state.bills.row((month, @rider)) is some(bill) and @total_cents == bill.owed()
}

spec fn Total.outranks(self, rider: Text, cents: Int) -> Bool {
  @total_cents > cents or (@total_cents == cents and @rider < rider)
}

data Row { total: Total, refunds: List<Refund> }

// With no moment, every refund counts.
fn Row.refunded_after(self, moment: Moment?) -> Int {
  @refunds.sum(refund => {
    if moment is some(then) and refund.correction.made_at <= then { 0 } else { refund.cents }
  })
}

// The pages have come as far as this rider and total, if refunds after `as_of` are left out. That's
// the latest `made_at` that the month then had, and `refunded_cents` is all that it had refunded.
data Mark { rider: Text, total_cents: Int, as_of: Moment?, refunded_cents: Int }

fn Mark.new(last: Total, rows: [Row]) -> Mark {
  Mark {
    rider: last.rider,
    total_cents: last.total_cents,
    as_of: rows.flat_map(row => row.refunds.map(refund => refund.correction.made_at)).max(),
    refunded_cents: rows.sum(row => row.total.refunded_cents),
  }
}

fn Mark.has_passed(self, row: Row) -> Bool {
  cents = row.total.total_cents + row.refunded_after(@as_of)
  cents > @total_cents or (cents == @total_cents and row.total.rider <= @rider)
}

// A refund can be saved with an earlier `made_at` than one before it, as when the clock is set
// back. There's then no telling whether its rider has been shown.
fn Mark.is_usable(self, rows: [Row]) -> Bool {
  rows.sum(row => row.total.refunded_cents - row.refunded_after(@as_of)) == @refunded_cents
}

// Returns the marks for after a page that ends with `last`. Moving the latest mark on is enough,
// unless a rider who's still to come has had a refund since, and would be passed by their old
// total.
fn moved_on(marks: [Mark], last: Total, to_come: [Row], rows: [Row]) -> List<Mark> {
  if marks.last() is some(mark) and to_come.all(row => row.refunded_after(mark.as_of) == 0) {
    marks[..marks.size - 1] + [Mark { ..mark, rider: last.rider, total_cents: last.total_cents }]
  } else {
    marks + [Mark(last, rows)]
  }
}

data Cursor is Json { month: YearMonth, marks: List<Mark> }

// The checksum is only there to show damage, since the operator may read every page anyway.
fn Cursor.as_next(self) -> Text {
  text = json.encode(self)
  codec.base64_url(concat([crc.crc32(0, text).be_bytes(), text]))
}

fn marks_in(from: Str, month: YearMonth) -> List<Mark>? {
  if from == "" { return [] }

  bytes = try codec.from_base64_exact(from, codec.base64_url_safe)
  cursor = try json.try_decode<Cursor>(try bytes.slice(4, bytes.size)?.utf8())
  if cursor.month == month and cursor.as_next() == from { cursor.marks } else { none }
}

fn rows_of(state: State, month: YearMonth) -> List<Row> {
  claim every row in result { row.total.is_in(state, month) }
  claim every rider: Text {
    if state.bills.row((month, rider)) is not none {
      any row in result { row.total.rider == rider }
    }
  }

  claim every i, row in result {
    every earlier in 0..i { result[earlier].total.rider != row.total.rider }
  }

  keys = state.bills.all().under(month).keys()
  prove every key in keys { key.0 == month }
  prove every i, key in keys {
    every earlier in 0..i { keys[earlier] != key }
  }

  prove every i, key in keys {
    every earlier in 0..i { keys[earlier].1 != key.1 }
  }

  rows = keys.map(key => {
    state.bills.read(key, bill => Row { total: Total(key.1, bill), refunds: bill.refunds })
      else panic("the key is that of a bill")
  })

  prove every i, row in rows { row.total.rider == keys[i].1 }
  rows
}

// Returns none unless `from` is empty, or the `next` of one of these pages that can be followed.
pub fn page(state: State, month: YearMonth, from: Str, limit: Int) -> store.Page<Total>? {
  require limit >= 1

  // Each page has the month's own totals, in order.
  claim if result is some(found) {
    found.items.size <= limit and every i, total in found.items {
      total.is_in(state, month) and every earlier in 0..i {
        found.items[earlier].outranks(total.rider, total.total_cents)
      }
    }
  }

  // A bill is only left off the first page if that's full of ones that outrank it, and has a
  // `next`.
  claim if from == "" {
    result is some(first) and every rider: Text {
      if state.bills.row((month, rider)) is some(bill) {
        (any total in first.items { total.rider == rider })
          or (first.items.size == limit
            and first.next is not none
            and every total in first.items { total.outranks(rider, bill.owed()) })
      }
    }
  }

  marks = try marks_in(from, month)
  rows = rows_of(state, month)
  if not marks.all(mark => mark.is_usable(rows)) { return none }

  var ranked = rows.filter(row => not marks.any(mark => mark.has_passed(row)))
  ranked.sort_by(row => (-row.total.total_cents, row.total.rider[..]))
  items = ranked.first_items(limit).map(row => row.total)
  if ranked.size <= limit { return store.Page { items } }

  cursor = Cursor { month, marks: moved_on(marks, items[limit - 1], ranked[limit..], rows) }
  store.Page { items, next: cursor.as_next() }
}
