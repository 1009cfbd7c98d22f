// The stored data, and the rules that every change to it has to pass.
import error
import server/saved_state { Tx }
import server/store
import ./accounts { master_role }
import ./estimates
import ./glaze { Glaze }
import ./guidance { Guidance }
import ./kiln { Kiln }
import ./lag { Measured }
import ./logbook { Entry, Event, Logged, Note, Offer, Report, has_room_to_report, max_log_size }
import ./setup { Setup }
import ./units { Name }
import ./ware { Ware, max_temperature }

part state_rules

pub type WareNames = List<Name> where 1 <= it.size <= 20

// A firing is under way from when it's loaded until the kiln is free again.
pub type Status = under_way | opened | abandoned

pub type Outcome = success | underfired | overfired | cracked

pub data Verdict { outcome: Outcome, note: Note }

// `setup` is a copy of what the names stand for, so an old firing keeps the limits that it had.
pub data Firing {
  kiln: Name,
  wares: WareNames,
  glaze: Name,
  setup: Setup,
  started_at: Moment,
  keeper: Text,
  offer: Offer? = none,
  status: Status = :under_way,
  verdict: Verdict? = none,
}

pub fn Firing.check_in_charge(self, tx: Tx) {
  if tx.role < master_role and accounts.name_in(tx) != @keeper {
    fail error.forbidden("only the firing's keeper or a master may do that", code: "not_keeper")
  }
}

// `success` is by kiln and glaze.
pub data FiringIndexes { busy_kiln: store.Index<Text>, success: store.Index<(Text, Text)> }

pub FiringIndexes is store.Indexes<Text, Firing> {
  fn add_keys(edit self, _id: Text, firing: Firing) {
    if firing.status is :under_way { @busy_kiln.add_unique(firing.kiln) }
    if firing.verdict?.outcome == :success { @success.add((firing.kiln, firing.glaze)) }
  }
}

pub type State {
  pub wares: store.Table<Text, Ware> = store.Table(),
  pub glazes: store.Table<Text, Glaze> = store.Table(),
  pub kilns: store.Table<Text, Kiln> = store.Table(),
  pub lags: store.Table<Text, Measured> = store.Table(),  // by kiln
  pub firings: store.Table<Text, Firing, store.InMemory, FiringIndexes> = store.Table(),
  pub log: store.Table<(Text, Int), Logged> = store.Table(),  // by firing, and numbered from 1
}

pub State is store.Tables

pub const database = saved_state.Database<State>.new()

// The advice is unreliable with a longer lag, and one firing can show twice the true one.
const longest_reliable_lag = 45

// A kiln's figures, with the lag that it has shown in place of the master's guess. Only the master
// can vouch for a long one.
pub fn State.kiln_as_learned(self, name: Str) -> Kiln? {
  entered = try @kilns.get(name)
  learned = @lags.get(name)?.typical() else return entered
  Kiln { ..entered, lag_minutes: min(learned, max(longest_reliable_lag, entered.lag_minutes)) }
}

pub fn State.is_busy(self, kiln: Str) -> Bool { @firings.count_by(it => it.busy_kiln, kiln) > 0 }

pub fn State.firing_under_way(self, id: Str) -> Firing {
  firing = error.found(@firings.get(id))
  if firing.status is not :under_way { fail error.conflict("that firing is over", code: "over") }
  firing
}

fn State.logged(self, id: Str) -> List<Logged> { @log.all().under(id).values() }

pub fn State.entries(self, id: Str) -> List<Entry> { estimates.fill_in(@logged(id)) }

pub fn State.guide(self, id: Str, now: Moment) -> Guidance {
  guidance.guide_as_reported(@firing_under_way(id).setup, @logged(id), now)
}

// Adds an entry to a firing's log, and returns its number.
pub fn State.append(edit self, tx: Tx, id: Str, event: Event<Report>) -> Int {
  firing = @firing_under_way(id)
  size = @log.count_under(id)
  has_room = if event is :shut_off { size < max_log_size } else { has_room_to_report(size) }
  if not has_room {
    fail error.conflict(
      "this firing's log is full, so shut the kiln off and ask a master to abandon the firing",
      code: "log_full",
    )
  }

  // A level that's too hot is taken whatever came before, so that the guidance hears of it.
  if event is :reading(report)
      and not report.has_both()
      and not report.reaches(max_temperature(firing.setup.load)) {
    check_estimate(@logged(id), report, tx.now)
  }

  @log.insert((id, size + 1), Logged { at: tx.now, by: accounts.name_in(tx), event })
  size + 1
}

// Fails unless the level that the report leaves out can be estimated.
fn check_estimate(log: [Logged], report: Report, now: Moment) {
  if estimates.would_replace_level(log, report) {
    fail error.conflict(
      "give both levels in one report, since the last reading has only the other",
      code: "needs_both",
    )
  }

  if not estimates.has_recent_base(log, now) {
    fail error.conflict(
      "report both levels, since no reading in the last hour has both",
      code: "needs_both",
    )
  }
}

pub State is saved_state.Stored {
  keeps_members = true

  // The numbers are those of NOTES.md, and state_rules.stet has what each rule tests.
  fn rules(before: State, after: State, edit tx: Tx) {
    // A new table won't compile until it's listed here.
    State { wares: _, glazes: _, kilns: _, lags: _, firings: _, log: _ } = after

    // The catalog: rule 8.
    kept_only_master =
      tx.keeps_rule("only a master changes the limits", only_master_edits(before, after, tx))
    proved require kept_only_master

    tx.guard_rule("a firing that's under way has the latest limits", limits_are_latest(after))
    if not tx.skips_proof {
      proved require if before.is_all_up_to_date() { after.is_all_up_to_date() }
    }

    tx.guard_rule(
      "the catalog has a limited size",
      catalog_fits(after),
      message: "The workshop has too many of those.",
    )

    // What a firing is made of: rule 9.
    kept_load = tx.keeps_rule(
      "a firing keeps its wares and glaze, and its limits once it ends",
      load_stays(before, after),
    )
    proved require kept_load

    kept_kiln = tx.keeps_rule(
      "a firing starts with its kiln's figures, and keeps both",
      kiln_stays(before, after),
    )
    proved require kept_kiln

    kept_lag = tx.keeps_rule(
      "a firing starts with a lag of at most 45 minutes, or what the master entered",
      lag_is_reliable(before, after),
    )
    proved require kept_lag

    // Its keeper: rule 10.
    kept_keeper = tx.keeps_rule(
      "a firing only passes to the one who was offered it and accepts",
      keeper_accepts(before, after, tx),
    )
    proved require kept_keeper

    // Its end: rule 7.
    kept_ends_safely = tx.keeps_rule(
      "a firing is opened only on advice, and abandoned only once it's off",
      ends_safely(before, after, tx),
    )
    proved require kept_ends_safely

    kept_ends_once =
      tx.keeps_rule("a firing is never removed, and ends only once", ends_once(before, after))
    proved require kept_ends_once

    // The log: rule 11.
    kept_log = tx.keeps_rule(
      "the log only grows, though a reading can be struck out",
      log_stands(before, after),
    )
    proved require kept_log

    kept_dates = tx.keeps_rule("a report is dated when it arrives", is_dated(before, after, tx))
    proved require kept_dates

    // Its waivers: rule 12.
    kept_waivers = tx.keeps_rule(
      "only a master waives a hold, under their own name",
      only_master_waives(before, after, tx),
    )
    proved require kept_waivers

    // Its readings of one level: rule 13.
    kept_levels = tx.keeps_rule(
      "a level that was read alone isn't replaced by an estimate, unless the kiln is too hot",
      level_stays(before, after),
    )
    proved require kept_levels
  }
}
