// The stored data, and the rules that every change to it has to pass.
import server/saved_state { Tx }
import server/store
import ./accounts { master_role }
import ./glaze { Glaze }
import ./ware { Ware }

// A generous size for each of the master's lists.
const max_catalog_size = 500

pub type State {
  pub wares: store.Table<Text, Ware> = store.Table(),
  pub glazes: store.Table<Text, Glaze> = store.Table(),
}

pub State is store.Tables

pub const database = saved_state.Database<State>.new()

pub State is saved_state.Stored {
  keeps_members = true

  fn rules(before: State, after: State, edit tx: Tx) {
    State { wares, glazes } = after  // A new table won't compile until it's listed here.

    is_master = tx.role >= master_role
    only_master = wares.all_changes(before.wares, (_, _, _) => is_master)
      and glazes.all_changes(before.glazes, (_, _, _) => is_master)
    tx.guard_rule("only a master changes the limits", only_master)

    tx.guard_rule(
      "the catalog has a limited size",
      max(wares.size(), glazes.size()) <= max_catalog_size,
      message: "The workshop has too many of those.",
    )
  }
}
