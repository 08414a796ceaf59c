// The stored data, and the rules that it follows. Rows are kept in memory, and each change is
// synced to a log on disk before its response is sent.
import server/saved_state { Tx }
import server/store
import ./access
import ./archive { Archive }

pub type State { pub archive: Archive = Archive {} }
pub State is store.Tables

pub const database = saved_state.Database<State>.new()

pub State is saved_state.Stored {
  keeps_members = true

  // This runs after every change, whichever route made it. If a rule is broken, nothing is saved.
  fn rules(before: State, after: State, edit tx: Tx) {
    // A new table won't compile until it's listed here.
    State { archive: Archive { kinds, changes } } = after
    role = tx.role

    curated = kinds.all_changes(before.archive.kinds, (_, _, kind) => {
      kind is not none and role >= access.curator
    })

    tx.guard_rule("only a curator defines a kind, and none is removed", curated)

    logged = changes.all_changes(before.archive.changes, (_, was, now) => {
      if was is none { role >= access.operator } else { now is none and role >= access.curator }
    })

    tx.guard_rule("an operator logs a change, a curator retracts one, and none is edited", logged)
  }
}
