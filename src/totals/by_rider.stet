// A month's totals in the order of the riders' ids, which is the store's own.
part of totals

// Returns none unless `from` is empty, or the `next` of one of these pages.
fn page_by_rider(state: State, month: YearMonth, from: Str, limit: PageSize) -> store.Page<Total>? {
  page = state.bills.all()
    .under(month)
    .page(from, limit, ((_, rider), bill) => { some(Total(rider, bill)) })

  is_real = from == "" or cursor_that_leads_to(state, month, page.items) == from
  if is_real { page } else { none }
}

// Returns the `next` of a page that ends just before these totals, if there can be one. The store
// takes any text as a cursor, and starts again if it can't read it, so this is how to know a real
// one. The bill that a real one follows is still there, since no bill is ever removed.
fn cursor_that_leads_to(state: State, month: YearMonth, totals: [Total]) -> Text? {
  first = try totals.first()
  earlier = state.bills.all().under(month).before((month, first.rider))
  previous = try earlier.reversed().limit(1).keys().first()
  state.bills.all().under(month).from(previous).page("", 1, (key, _) => some(key)).next
}
