// The stored data, and the rules that every change to it has to pass.
import server/saved_state { Tx }
import server/store
import ./catalog { Catalog }

// Whoever joins has role 0, and a higher role includes the lower ones.
pub const counselor_role = 1
pub const admin_role = 2

pub type State { pub catalog: Catalog = Catalog() }
pub State is store.Tables

pub const database = saved_state.Database<State>.new()

pub State is saved_state.Stored {
  keeps_members = true

  fn rules(before: State, after: State, edit tx: Tx) {
    // A new table won't compile until it's listed here.
    State { catalog } = after

    tx.guard_rule(
      "only counselors change the catalog",
      tx.role >= counselor_role or catalog.is_unchanged_from(before.catalog),
    )
  }
}
