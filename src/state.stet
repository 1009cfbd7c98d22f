// The stored data, and the rules that every change to it has to pass.
import server/saved_state { Tx }
import server/store
import ./accounts { master_role }
import ./glaze { Glaze }
import ./kiln { Kiln }
import ./setup { Setup }
import ./units { Name }
import ./ware { Ware }

// A generous size for each of the master's lists.
const max_catalog_size = 500

pub type WareNames = List<Name> where 1 <= it.size <= 20

// A firing is under way from when it's loaded until the kiln is free again.
pub type Status = under_way | opened | abandoned

// `setup` is a copy of what the names stand for, so an old firing keeps the limits that it had.
pub data Firing {
  kiln: Name,
  wares: WareNames,
  glaze: Name,
  setup: Setup,
  started_at: Moment,
  keeper: Text,
  status: Status = :under_way,
}

pub data FiringIndexes { busy_kiln: store.Index<Text> }

pub FiringIndexes is store.Indexes<Text, Firing> {
  fn add_keys(edit self, _id: Text, firing: Firing) {
    if firing.status is :under_way { @busy_kiln.add_unique(firing.kiln) }
  }
}

pub type State {
  pub wares: store.Table<Text, Ware> = store.Table(),
  pub glazes: store.Table<Text, Glaze> = store.Table(),
  pub kilns: store.Table<Text, Kiln> = store.Table(),
  pub firings: store.Table<Text, Firing, store.InMemory, FiringIndexes> = store.Table(),
}

pub State is store.Tables

pub const database = saved_state.Database<State>.new()

pub fn State.is_busy(self, kiln: Str) -> Bool { @firings.count_by(it => it.busy_kiln, kiln) > 0 }

pub State is saved_state.Stored {
  keeps_members = true

  fn rules(before: State, after: State, edit tx: Tx) {
    // A new table won't compile until it's listed here.
    State { wares, glazes, kilns, firings: _ } = after

    is_master = tx.role >= master_role
    only_master = wares.all_changes(before.wares, (_, _, _) => is_master)
      and glazes.all_changes(before.glazes, (_, _, _) => is_master)
      and kilns.all_changes(before.kilns, (_, _, _) => is_master)
    tx.guard_rule("only a master changes the limits", only_master)

    tx.guard_rule(
      "the catalog has a limited size",
      [wares.size(), glazes.size(), kilns.size()].all(size => size <= max_catalog_size),
      message: "The workshop has too many of those.",
    )
  }
}
