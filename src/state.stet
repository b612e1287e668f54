// The stored data, and the rules that every change to it has to pass.
import server/saved_state { Tx }
import server/store
import ./report { Fingerprint }

// What's remembered of a report, so that it's recognized if it comes again.
pub data Receipt { fingerprint: Fingerprint }

pub type State {
  // By the laptop's name and the report's id. They're kept for good, so they're on disk.
  pub receipts: store.Table<(Text, Text), Receipt, store.OnDisk> = store.Table(),
}

pub State is store.Tables

pub const database = saved_state.Database<State>.new()

pub State is saved_state.Stored {
  fn rules(before: State, after: State, edit tx: Tx) {
    State { receipts } = after  // A new table won't compile until it's listed here.

    receipts_stay = receipts.all_old_rows(before.receipts, _ => false)
    tx.guard_rule("a report is never forgotten or rewritten", receipts_stay)
  }
}
