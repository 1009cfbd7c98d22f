// What each of `State.rules` tests, in the same order.
part of state

// The catalog

fn only_master_edits(before: State, after: State, tx: Tx) -> Bool {
  after.wares.all_changes(before.wares, (_, _, _) => is_by_master(tx))
    and after.glazes.all_changes(before.glazes, (_, _, _) => is_by_master(tx))
    and after.kilns.all_changes(before.kilns, (_, _, _) => is_by_master(tx))
}

fn is_by_master(tx: Tx) -> Bool { tx.role >= master_role }

fn limits_are_latest(after: State) -> Bool {
  under_way = after.firings.all_by(it => it.busy_kiln).values()
  under_way.all(firing => after.has_latest_limits(firing))
}

fn State.has_latest_limits(self, firing: Firing) -> Bool {
  @glazes.get(firing.glaze) == firing.setup.glaze
    and firing.wares.filter_map(name => @wares.get(name)) == firing.setup.load
}

// If this firing is under way, it has what the master last entered for its glaze and each ware.
pub spec fn State.is_up_to_date(self, id: Str) -> Bool {
  if @firings.row(id) is some(firing) and firing.status is :under_way {
    @glazes.row(firing.glaze) == firing.setup.glaze
      and firing.setup.load.size == firing.wares.size
      and every i, name in firing.wares { @wares.row(name) == firing.setup.load[i] }
  }
}

pub spec fn State.is_all_up_to_date(self) -> Bool {
  every id: Text { @is_up_to_date(id) }
}

pub proof fn new_state_is_up_to_date() { claim State {}.is_all_up_to_date() }

// A generous size for each of the master's lists.
const max_catalog_size = 500

fn catalog_fits(after: State) -> Bool {
  sizes = [after.wares.size(), after.glazes.size(), after.kilns.size()]
  sizes.all(size => size <= max_catalog_size)
}

// The firings

// While it's under way, `limits_are_latest` ties its limits to these names.
fn load_stays(before: State, after: State) -> Bool {
  after.firings.all_changes(before.firings, (_, old_firing, new_firing) => {
    (some(earlier), some(later)) = (old_firing, new_firing) else return true
    later.wares == earlier.wares
      and later.glaze == earlier.glaze
      and (later.status is :under_way
        or later.setup.load == earlier.setup.load and later.setup.glaze == earlier.setup.glaze)
  })
}

fn kiln_stays(before: State, after: State) -> Bool {
  after.firings.all_changes(before.firings, (_, old_firing, new_firing) => {
    later = new_firing else return true
    earlier = old_firing else return after.kiln_as_learned(later.kiln) == later.setup.kiln
    later.kiln == earlier.kiln and later.setup.kiln == earlier.setup.kiln
  })
}

fn lag_is_reliable(before: State, after: State) -> Bool {
  after.firings.all_changes(before.firings, (_, old_firing, new_firing) => {
    (none, some(added)) = (old_firing, new_firing) else return true
    after.kilns.get(added.kiln) is some(entered)
      and added.setup.kiln.lag_minutes <= max(45, entered.lag_minutes)
  })
}

fn keeper_accepts(before: State, after: State, tx: Tx) -> Bool {
  after.firings.all_changes(before.firings, (_, old_firing, new_firing) => {
    (some(earlier), some(later)) = (old_firing, new_firing) else return true
    later.keeper == earlier.keeper
      or (earlier.offer?.to == later.keeper and caller_in(tx) == later.keeper)
  })
}

fn caller_in(tx: Tx) -> Text? { tx.members.get(tx.user_id)?.name }

fn ends_safely(before: State, after: State, tx: Tx) -> Bool {
  after.firings.all_changes(before.firings, (id, old_firing, new_firing) => {
    later = new_firing else return true
    if old_firing?.status == later.status { return true }
    match later.status {
      :under_way => true
      :opened => guidance.guide_as_reported(later.setup, after.logged(id), tx.now).action is :open
      :abandoned => is_by_master(tx) and logbook.find_shut_off(after.entries(id)) is not none
    }
  })
}

fn ends_once(before: State, after: State) -> Bool {
  after.firings.all_changes(before.firings, (_, old_firing, new_firing) => {
    earlier = old_firing else return true
    new_firing is some(later) and (earlier.status is :under_way or later.status == earlier.status)
  })
}

// The log

fn log_stands(before: State, after: State) -> Bool {
  after.log.all_changes(before.log, (_, old_entry, new_entry) => {
    earlier = old_entry else return true
    new_entry is some(later) and is_struck_out(earlier, later)
  })
}

fn is_struck_out(before: Logged, after: Logged) -> Bool {
  before.event is :reading(reading)
    and after.event is :struck(struck)
    and (after.at, after.by, struck.reading) == (before.at, before.by, reading)
}

fn is_dated(before: State, after: State, tx: Tx) -> Bool {
  after.log.all_changes(before.log, (_, old_entry, new_entry) => {
    (none, some(added)) = (old_entry, new_entry) else return true
    added.at == tx.now
  })
}

fn only_master_waives(before: State, after: State, tx: Tx) -> Bool {
  after.log.all_changes(before.log, (_, _, new_entry) => {
    added = new_entry else return true
    added.event is not :waived(_) or (is_by_master(tx) and caller_in(tx) == added.by)
  })
}

fn level_stays(before: State, after: State) -> Bool {
  after.log.all_changes(before.log, (key, old_entry, new_entry) => {
    (none, some(added)) = (old_entry, new_entry) else return true
    :reading(report) = added.event else return true
    report.has_both()
      or not estimates.would_replace_level(before.logged(key.0), report)
      or after.firings.get(key.0) is some(firing)
        and report.reaches(max_temperature(firing.setup.load))
  })
}
