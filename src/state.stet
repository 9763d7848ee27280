// The stored data, and the rules that it follows. Rows are kept in memory, and each change is
// synced to a log on disk before its response is sent.
import time { YearMonth }
import server/saved_state { Tx }
import server/store
import ./tariff { Tariff }

pub const operator_role = 1

pub type State {
  // Each is in force from the month that is its key, until the next one's.
  pub tariffs: store.Table<YearMonth, Tariff> = store.Table(),
}

pub State is store.Tables

pub const database = saved_state.Database<State>.new()

pub State is saved_state.Stored {
  keeps_members = true

  // This runs after every change, whichever route made it. If a rule is broken, nothing is saved.
  fn rules(before: State, after: State, edit tx: Tx) {
    // A new table won't compile until it's listed here.
    State { tariffs } = after

    by_operator = tariffs.all_changes(before.tariffs, (_, _, _) => tx.role >= operator_role)
    tx.guard_rule("only the operator sets prices", by_operator)
  }
}
