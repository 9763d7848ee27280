// The stored data, and the list of rules that it follows. The parts in state/ have each subject's
// rules. Rows are kept in memory, and each change is synced to a log on disk before its response is
// sent.
import error
import time { TimeOfDay, YearMonth }
import tzdata
import zone { LocalTime, Zone }
import server/api_keys
import server/saved_state { Tx }
import server/store
import ./bill { Bill }
import ./entries { Serial }
import ./tariff { Tariff }

part state/calendar, state/prices, state/bills, state/serials, proofs/state

pub const operator_role = 1

pub type BillKey = (YearMonth, Text)  // a month and a rider's id

pub type State {
  // It's saved, and not just a setting, because it decides which month each ride is in.
  pub time_zone: Text = "UTC",

  // Each is in force from the month that is its key, until the next one's.
  pub tariffs: store.Table<YearMonth, Tariff> = store.Table(),

  pub bills: store.Table<BillKey, Bill> = store.Table(),

  // That of the latest charge or refund, on any bill (state/serials.stet).
  pub last_serial: Serial = 0,

  // Which bill each ride is on, by the ride's id.
  pub billed_rides: store.Table<Text, BillKey> = store.Table(),

  // When each dock's working key was issued, by the dock's name. server/api_keys has the keys, but
  // can't say which docks have one. So a key that's older than this table isn't in it.
  pub docks: store.Table<Text, Moment> = store.Table(),
}

pub State is store.Tables

pub const database = saved_state.Database<State>.new()

pub State is saved_state.Stored {
  keeps_members = true

  // This runs after every change, whichever route made it. If a rule is broken, nothing is saved.
  fn rules(before: State, after: State, edit tx: Tx) {
    // A new table won't compile until it's listed here.
    State { time_zone: _, tariffs: _, bills: _, last_serial: _, billed_rides: _, docks: _ } = after

    guard_prices(before, after, edit tx)
    guard_who_changes_bills(before, after, edit tx)
    guard_old_entries(before, after, edit tx)
    guard_serials(before, after, edit tx)
    guard_billed_rides(before, after, edit tx)
    guard_dock_list(before, after, edit tx)

    // The `if` leaves out the tests that break a rule on purpose.
    if not tx.skips_proof {
      proved require if before.is_sound() { after.is_sound() }
      proved require if before.is_valid() { after.is_valid() }
      proved require after.keeps_prices_of(before, tx.now)
      proved require after.keeps_totals_of(before)
      proved require if before.has_no_future_serials() { after.has_no_future_serials() }
    }
  }
}

// This can't see a key that changes without the list, so package.stet keeps keys to one module.
fn guard_dock_list(before: State, after: State, edit tx: Tx) {
  listed_with_keys = after.docks.all_changes(before.docks, (dock, _, issued_at) => {
    api_keys.list(tx.members, :team(dock)).last()?.created_at == issued_at
  })

  tx.guard_rule("the list of docks follows their keys", listed_with_keys)
}
