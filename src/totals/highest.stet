// A month's totals with the highest first, a page at a time.
//
// The first page fixes who is listed, and in what order. Nothing is saved for that. A cursor has
// the serial that was the latest when the first page was read, and each bill knows its total as of
// then (../state/serials.stet).
part of totals

// It's that of a bill in the month, as the bill is now.
spec fn Total.is_in(self, state: State, month: YearMonth) -> Bool {
  state.bills.row((month, @rider)) is some(bill) and @total_cents == bill.owed()
}

spec fn outranks(rider: Text, cents: Int, other: Text, others_cents: Int) -> Bool {
  cents > others_cents or (cents == others_cents and rider < other)
}

spec fn Total.outranks(self, rider: Text, cents: Int) -> Bool {
  outranks(@rider, @total_cents, rider, cents)
}

// The pages have come as far as this rider, whose total was `cents` as of the first page.
data Cursor is Json { month: YearMonth, as_of: Serial, rider: Text, cents: Int }

// The checksum is only there to show damage, since the operator may read every page anyway.
fn Cursor.as_next(self) -> Text {
  text = json.encode(self)
  codec.base64_url(concat([crc.crc32(0, text).be_bytes(), text]))
}

fn Cursor.parse(from: Str) -> Cursor? {
  bytes = try codec.from_base64_exact(from, codec.base64_url_safe)
  cursor = try json.try_decode<Cursor>(try bytes.slice(4, bytes.size)?.utf8())
  if cursor.as_next() == from { cursor } else { none }
}

// An undamaged cursor may still be for another month, or for data that a backup has replaced.
fn Cursor.is_for(self, state: State, month: YearMonth) -> Bool {
  @month == month
    and @as_of <= state.last_serial
    and state.bills.get((month, @rider)) is some(bill)
    and bill.total_as_of(@as_of) == @cents
}

// A bill is ranked by its total when the first page was read, which has no cursor.
spec fn ranked_cents(bill: Bill, cursor: Cursor?) -> Int {
  if cursor is some(last) { bill.owed_as_of(last.as_of) } else { bill.owed() }
}

// The rider had the bill when the first page was read, and the pages haven't come to it yet.
spec fn is_to_come(rider: Text, bill: Bill, cursor: Cursor?) -> Bool {
  if cursor is some(last) {
    bill.had_begun_by(last.as_of)
      and outranks(last.rider, last.cents, rider, bill.owed_as_of(last.as_of))
  }
}

// `total` has the rider's present figures, and `first_cents` is their total as of the first page.
data RankedTotal { total: Total, first_cents: Int }

spec fn RankedTotal.is_due(self, state: State, month: YearMonth, cursor: Cursor?) -> Bool {
  state.bills.row((month, @total.rider)) is some(bill)
    and is_to_come(@total.rider, bill, cursor)
    and @first_cents == ranked_cents(bill, cursor)
    and @total.total_cents == bill.owed()
}

spec fn RankedTotal.outranks(self, rider: Text, cents: Int) -> Bool {
  outranks(@total.rider, @first_cents, rider, cents)
}

fn row_after(cursor: Cursor?, rider: Text, bill: Bill) -> RankedTotal? {
  last = cursor
    else return RankedTotal { total: Total(rider, bill), first_cents: bill.total_cents() }
  cents = try bill.total_as_of(last.as_of)
  if cents > last.cents or (cents == last.cents and rider <= last.rider) { return none }
  RankedTotal { total: Total(rider, bill), first_cents: cents }
}

fn rows_after(state: State, month: YearMonth, cursor: Cursor?) -> List<RankedTotal> {
  claim every row in result { row.is_due(state, month, cursor) }
  claim every rider: Text {
    if state.bills.row((month, rider)) is some(bill) and is_to_come(rider, bill, cursor) {
      any row in result { row.total.rider == rider }
    }
  }

  claim every i, row in result {
    every earlier in 0..i { result[earlier].total.rider != row.total.rider }
  }

  keys = state.bills.all().under(month).keys()
  prove every key in keys { key.0 == month }
  prove every i, key in keys {
    every earlier in 0..i { keys[earlier] != key }
  }

  prove every i, key in keys {
    every earlier in 0..i { keys[earlier].1 != key.1 }
  }

  var rows = List<RankedTotal>()
  for done, key in keys {
    invariant every row in rows { row.is_due(state, month, cursor) }
    invariant every row in rows {
      every i in done..keys.size { keys[i].1 != row.total.rider }
    }

    invariant every i, row in rows {
      every earlier in 0..i { rows[earlier].total.rider != row.total.rider }
    }

    invariant every i in 0..done {
      if state.bills.row(keys[i]) is some(bill) and is_to_come(keys[i].1, bill, cursor) {
        any row in rows { row.total.rider == keys[i].1 }
      }
    }

    found = state.bills.read(key, bill => row_after(cursor, key.1, bill))
      else panic("the key is that of a bill")
    if found is some(row) { rows.push(row) }
  }

  rows
}

// A page before its cursor is turned into text.
data RankedPage { rows: List<RankedTotal>, next: Cursor? }

fn ranked_page(state: State, month: YearMonth, cursor: Cursor?, limit: Int) -> RankedPage {
  require limit >= 1

  // The page has only riders who are still to come, in the first page's order.
  claim result.rows.size <= limit and every i, row in result.rows {
    row.is_due(state, month, cursor) and every earlier in 0..i {
      result.rows[earlier].outranks(row.total.rider, row.first_cents)
    }
  }

  // Any other rider who's still to come is left for a later page, and is outranked by this one's.
  claim every rider: Text {
    if state.bills.row((month, rider)) is some(bill) and is_to_come(rider, bill, cursor) {
      (any row in result.rows { row.total.rider == rider })
        or (result.next is not none
          and every row in result.rows { row.outranks(rider, ranked_cents(bill, cursor)) })
    }
  }

  // The next page begins just after this one, as of the same serial.
  claim if result.next is some(next) {
    result.rows.size == limit
      and next.month == month
      and next.as_of == (cursor?.as_of else state.last_serial)
      and next.rider == result.rows[limit - 1].total.rider
      and next.cents == result.rows[limit - 1].first_cents
  }

  var rows = rows_after(state, month, cursor)
  rows.sort_by(row => (-row.first_cents, row.total.rider[..]))
  if rows.size <= limit { return RankedPage { rows, next: none } }

  (last, as_of) = (rows[limit - 1], cursor?.as_of else state.last_serial)
  next = Cursor { month, as_of, rider: last.total.rider, cents: last.first_cents }
  RankedPage { rows: rows[..limit], next }
}

// Returns none unless `from` is empty, or the `next` of one of these pages.
fn page_by_total(state: State, month: YearMonth, from: Str, limit: Int) -> store.Page<Total>? {
  require limit >= 1

  // Each page has the month's own totals, and the first has them in order.
  claim if result is some(found) {
    found.items.size <= limit and every i, total in found.items {
      total.is_in(state, month)
        and if from == "" {
          every earlier in 0..i {
            found.items[earlier].outranks(total.rider, total.total_cents)
          }
        }
    }
  }

  // A bill is only left off the first page if that's full of ones that outrank it, and has a
  // `next`.
  claim if from == "" {
    result is some(first) and every rider: Text {
      if state.bills.row((month, rider)) is some(bill) {
        (any total in first.items { total.rider == rider })
          or (first.items.size == limit
            and first.next is not none
            and every total in first.items { total.outranks(rider, bill.owed()) })
      }
    }
  }

  cursor = if from == "" { none } else { some(try Cursor.parse(from)) }
  if cursor is some(given) and not given.is_for(state, month) { return none }

  ranked = ranked_page(state, month, cursor, limit)
  store.Page { items: ranked.rows.map(row => row.total), next: ranked.next?.as_next() }
}
