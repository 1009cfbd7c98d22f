// The stored data, and the rules that every change to it has to pass.
import error
import server/saved_state { Tx }
import server/store
import ./accounts { master_role }
import ./estimates
import ./glaze { Glaze }
import ./guidance { Guidance }
import ./kiln { Kiln }
import ./lag { Measured }
import ./logbook { Entry, Event, Logged, Note, Offer, Report, has_room_to_report, max_log_size }
import ./setup { Setup }
import ./units { Name }
import ./ware { Ware, max_temperature }

// A generous size for each of the master's lists.
const max_catalog_size = 500

pub type WareNames = List<Name> where 1 <= it.size <= 20

// A firing is under way from when it's loaded until the kiln is free again.
pub type Status = under_way | opened | abandoned

pub type Outcome = success | underfired | overfired | cracked

pub data Verdict { outcome: Outcome, note: Note }

// `setup` is a copy of what the names stand for, so an old firing keeps the limits that it had.
pub data Firing {
  kiln: Name,
  wares: WareNames,
  glaze: Name,
  setup: Setup,
  started_at: Moment,
  keeper: Text,
  offer: Offer? = none,
  status: Status = :under_way,
  verdict: Verdict? = none,
}

pub fn Firing.check_in_charge(self, tx: Tx) {
  if tx.role < master_role and accounts.name_in(tx) != @keeper {
    fail error.forbidden("only the firing's keeper or a master may do that", code: "not_keeper")
  }
}

// `success` is by kiln and glaze.
pub data FiringIndexes { busy_kiln: store.Index<Text>, success: store.Index<(Text, Text)> }

pub FiringIndexes is store.Indexes<Text, Firing> {
  fn add_keys(edit self, _id: Text, firing: Firing) {
    if firing.status is :under_way { @busy_kiln.add_unique(firing.kiln) }
    if firing.verdict?.outcome == :success { @success.add((firing.kiln, firing.glaze)) }
  }
}

pub type State {
  pub wares: store.Table<Text, Ware> = store.Table(),
  pub glazes: store.Table<Text, Glaze> = store.Table(),
  pub kilns: store.Table<Text, Kiln> = store.Table(),
  pub lags: store.Table<Text, Measured> = store.Table(),  // by kiln
  pub firings: store.Table<Text, Firing, store.InMemory, FiringIndexes> = store.Table(),
  pub log: store.Table<(Text, Int), Logged> = store.Table(),  // by firing, and numbered from 1
}

pub State is store.Tables

pub const database = saved_state.Database<State>.new()

// The advice is unreliable with a longer lag, and one firing can show twice the true one.
const longest_reliable_lag = 45

// A kiln's figures, with the lag that it has shown in place of the master's guess. Only the master
// can vouch for a long one.
pub fn State.kiln_as_learned(self, name: Str) -> Kiln? {
  entered = try @kilns.get(name)
  learned = @lags.get(name)?.typical() else return entered
  Kiln { ..entered, lag_minutes: min(learned, max(longest_reliable_lag, entered.lag_minutes)) }
}

pub fn State.is_busy(self, kiln: Str) -> Bool { @firings.count_by(it => it.busy_kiln, kiln) > 0 }

pub fn State.firing_under_way(self, id: Str) -> Firing {
  firing = error.found(@firings.get(id))
  if firing.status is not :under_way { fail error.conflict("that firing is over", code: "over") }
  firing
}

fn State.logged(self, id: Str) -> List<Logged> { @log.all().under(id).values() }

pub fn State.entries(self, id: Str) -> List<Entry> { estimates.fill_in(@logged(id)) }

pub fn State.guide(self, id: Str, now: Moment) -> Guidance {
  guidance.guide_as_reported(@firing_under_way(id).setup, @logged(id), now)
}

// Adds an entry to a firing's log, and returns its number.
pub fn State.append(edit self, tx: Tx, id: Str, event: Event<Report>) -> Int {
  firing = @firing_under_way(id)
  size = @log.count_under(id)
  has_room = if event is :shut_off { size < max_log_size } else { has_room_to_report(size) }
  if not has_room {
    fail error.conflict(
      "this firing's log is full, so shut the kiln off and ask a master to abandon the firing",
      code: "log_full",
    )
  }

  // A level that's too hot is taken whatever came before, so that the guidance hears of it.
  if event is :reading(report)
      and not report.has_both()
      and not report.reaches(max_temperature(firing.setup.load)) {
    check_estimate(@logged(id), report, tx.now)
  }

  @log.insert((id, size + 1), Logged { at: tx.now, by: accounts.name_in(tx), event })
  size + 1
}

// Fails unless the level that the report leaves out can be estimated.
fn check_estimate(log: [Logged], report: Report, now: Moment) {
  if estimates.would_replace_level(log, report) {
    fail error.conflict(
      "give both levels in one report, since the last reading has only the other",
      code: "needs_both",
    )
  }

  if not estimates.has_recent_base(log, now) {
    fail error.conflict(
      "report both levels, since no reading in the last hour has both",
      code: "needs_both",
    )
  }
}

fn State.has_latest_limits(self, firing: Firing) -> Bool {
  @glazes.get(firing.glaze) == firing.setup.glaze
    and firing.wares.filter_map(name => @wares.get(name)) == firing.setup.load
}

// If this firing is under way, it has what the master last entered for its glaze and each ware.
pub spec fn State.is_up_to_date(self, id: Str) -> Bool {
  if @firings.row(id) is some(firing) and firing.status is :under_way {
    @glazes.row(firing.glaze) == firing.setup.glaze
      and firing.setup.load.size == firing.wares.size
      and every i, name in firing.wares { @wares.row(name) == firing.setup.load[i] }
  }
}

pub spec fn State.is_all_up_to_date(self) -> Bool {
  every id: Text { @is_up_to_date(id) }
}

pub proof fn new_state_is_up_to_date() { claim State {}.is_all_up_to_date() }

fn is_struck_out(before: Logged, after: Logged) -> Bool {
  before.event is :reading(reading)
    and after.event is :struck(struck)
    and (after.at, after.by, struck.reading) == (before.at, before.by, reading)
}

pub State is saved_state.Stored {
  keeps_members = true

  fn rules(before: State, after: State, edit tx: Tx) {
    // A new table won't compile until it's listed here.
    State { wares, glazes, kilns, lags: _, firings, log } = after

    is_master = tx.role >= master_role
    only_master = wares.all_changes(before.wares, (_, _, _) => is_master)
      and glazes.all_changes(before.glazes, (_, _, _) => is_master)
      and kilns.all_changes(before.kilns, (_, _, _) => is_master)
    kept_only_master = tx.keeps_rule("only a master changes the limits", only_master)
    proved require kept_only_master

    under_way = firings.all_by(it => it.busy_kiln).values()
    is_current = under_way.all(firing => after.has_latest_limits(firing))
    tx.guard_rule("a firing that's under way has the latest limits", is_current)
    if not tx.skips_proof {
      proved require if before.is_all_up_to_date() { after.is_all_up_to_date() }
    }

    // While it's under way, the rule above ties its limits to these names.
    load_stays = firings.all_changes(before.firings, (_, old_firing, new_firing) => {
      (some(earlier), some(later)) = (old_firing, new_firing) else return true
      later.wares == earlier.wares
        and later.glaze == earlier.glaze
        and (later.status is :under_way
          or later.setup.load == earlier.setup.load and later.setup.glaze == earlier.setup.glaze)
    })

    kept_load_stays =
      tx.keeps_rule("a firing keeps its wares and glaze, and its limits once it ends", load_stays)
    proved require kept_load_stays

    kiln_stays = firings.all_changes(before.firings, (_, old_firing, new_firing) => {
      later = new_firing else return true
      earlier = old_firing else return after.kiln_as_learned(later.kiln) == later.setup.kiln
      later.kiln == earlier.kiln and later.setup.kiln == earlier.setup.kiln
    })

    kept_kiln_stays =
      tx.keeps_rule("a firing starts with its kiln's figures, and keeps both", kiln_stays)
    proved require kept_kiln_stays

    lag_is_reliable = firings.all_changes(before.firings, (_, old_firing, new_firing) => {
      (none, some(added)) = (old_firing, new_firing) else return true
      kilns.get(added.kiln) is some(entered)
        and added.setup.kiln.lag_minutes <= max(45, entered.lag_minutes)
    })

    kept_lag_is_reliable = tx.keeps_rule(
      "a firing starts with a lag of at most 45 minutes, or what the master entered",
      lag_is_reliable,
    )
    proved require kept_lag_is_reliable

    log_stands = log.all_changes(before.log, (_, old_entry, new_entry) => {
      earlier = old_entry else return true
      new_entry is some(later) and is_struck_out(earlier, later)
    })

    kept_log_stands =
      tx.keeps_rule("the log only grows, though a reading can be struck out", log_stands)
    proved require kept_log_stands

    is_dated = log.all_changes(before.log, (_, old_entry, new_entry) => {
      (none, some(added)) = (old_entry, new_entry) else return true
      added.at == tx.now
    })

    kept_is_dated = tx.keeps_rule("a report is dated when it arrives", is_dated)
    proved require kept_is_dated

    keeps_levels = log.all_changes(before.log, (key, old_entry, new_entry) => {
      (none, some(added)) = (old_entry, new_entry) else return true
      :reading(report) = added.event else return true
      report.has_both()
        or not estimates.would_replace_level(before.logged(key.0), report)
        or firings.get(key.0) is some(firing) and report.reaches(max_temperature(firing.setup.load))
    })

    kept_levels = tx.keeps_rule(
      "a level that was read alone isn't replaced by an estimate, unless the kiln is too hot",
      keeps_levels,
    )
    proved require kept_levels

    ends_once = firings.all_changes(before.firings, (_, old_firing, new_firing) => {
      earlier = old_firing else return true
      new_firing is some(later) and (earlier.status is :under_way or later.status == earlier.status)
    })

    kept_ends_once = tx.keeps_rule("a firing is never removed, and ends only once", ends_once)
    proved require kept_ends_once

    ends_safely = firings.all_changes(before.firings, (id, old_firing, new_firing) => {
      later = new_firing else return true
      if old_firing?.status == later.status { return true }
      match later.status {
        :under_way => true
        :opened => guidance.guide_as_reported(later.setup, after.logged(id), tx.now).action is :open
        :abandoned => is_master and logbook.find_shut_off(after.entries(id)) is not none
      }
    })

    kept_ends_safely = tx.keeps_rule(
      "a firing is opened only on advice, and abandoned only once it's off",
      ends_safely,
    )
    proved require kept_ends_safely

    caller = tx.members.get(tx.user_id)?.name
    is_accepted = firings.all_changes(before.firings, (_, old_firing, new_firing) => {
      (some(earlier), some(later)) = (old_firing, new_firing) else return true
      later.keeper == earlier.keeper
        or (earlier.offer?.to == later.keeper and caller == later.keeper)
    })

    kept_is_accepted =
      tx.keeps_rule("a firing only passes to the one who was offered it and accepts", is_accepted)
    proved require kept_is_accepted

    master_waives = log.all_changes(before.log, (_, _, new_entry) => {
      added = new_entry else return true
      added.event is not :waived(_) or (is_master and caller == added.by)
    })

    kept_master_waives =
      tx.keeps_rule("only a master waives a hold, under their own name", master_waives)
    proved require kept_master_waives

    tx.guard_rule(
      "the catalog has a limited size",
      [wares.size(), glazes.size(), kilns.size()].all(size => size <= max_catalog_size),
      message: "The workshop has too many of those.",
    )
  }
}
