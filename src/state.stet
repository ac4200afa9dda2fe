// The stored data, and the rules that every change to it has to pass.
import server/saved_state { Tx }
import server/store
import ./contract { Contract, Name }

pub type State {
  // By service and version.
  pub contracts: store.Table<(Name, Name), Frozen<Contract>> = store.Table(),
}

pub State is store.Tables

pub const database = saved_state.Database<State>.new()

pub State is saved_state.Stored {
  fn rules(before: State, after: State, edit tx: Tx) {
    // A new table won't compile until it's listed here.
    State { contracts } = after

    are_fixed = contracts.all_changes(before.contracts, (_, was, now) => was is none or now is none)
    tx.guard_rule("a registered contract never changes", are_fixed)
  }
}
