// These tests break each rule in `State.rules` on purpose. The routes never do, so nothing else
// would notice if a rule were weakened or removed.
import server/members
import ./accounts { apprentice_role }
import ./kiln { LagMinutes }
import ./logbook { Struck }
import ./samples {
  as_logged, bowl, dial_at, electric, estimated_at, majolica, off_at, read_at, report_at, tile,
  tiles_and_bowls, waive_at,
}

const reading = Report { top: 20, bottom: 21 }

fn entry(event: Event<Report>) -> Logged { Logged { at: Moment.epoch(), by: "ann", event } }

fn firing(status: Status) -> Firing {
  Firing {
    kiln: "big",
    wares: ["bowl", "tile"],
    glaze: "white",
    setup: tiles_and_bowls,
    started_at: Moment.epoch(),
    keeper: "ann",
    offer: Offer { to: "bo", note: "" },
    status,
  }
}

// Returns whether the rules let someone with this role make the edit, at minute 0.
fn is_allowed(role: Int, make_edit: fn(edit State), later_entries: List<Entry> = []) -> Bool {
  var before = State {}
  before.wares.put("tile", tile)
  before.wares.put("bowl", bowl)
  before.wares.put("unused", bowl)
  before.glazes.put("white", majolica)
  before.glazes.put("cream", majolica)
  before.kilns.put("big", electric)
  before.kilns.put("small", electric)
  before.firings.put("old", firing(:opened))
  before.firings.put("first", firing(:under_way))
  before.log.put(("first", 1), entry(:reading(reading)))
  for i, later in later_entries { before.log.put(("first", i + 2), as_logged(later)) }
  before.log.put(("old", 1), entry(:shut_off))
  var after = copy before, tx = saved_state.fake_tx("ann", Moment.epoch(), role)
  make_edit(edit after)
  saved_state.run_rules(before, after, edit tx)
  tx.broken_rule is none
}

// The catalog

test "only a master changes the limits" {
  role = each(0..=master_role)
  is_master = role == master_role
  expect is_allowed(role, state => state.wares.put("jug", tile)) == is_master
  expect is_allowed(role, state => state.wares.remove("unused")) == is_master
  expect is_allowed(role, state => state.glazes.put("blue", majolica)) == is_master
  expect is_allowed(role, state => state.kilns.put("new", electric)) == is_master
}

test "a firing that's under way has the latest limits" {
  cooler = Glaze { ..majolica, peak: 1000 }
  expect not is_allowed(master_role, state => state.wares.put("bowl", tile))
  expect not is_allowed(master_role, state => state.glazes.put("white", cooler))
  expect is_allowed(master_role, state => {
    state.glazes.put("white", cooler)
    _ = state.firings.update("first", row => { row.setup.glaze = cooler })
  })
}

test "the catalog has a limited size" {
  expect is_allowed(master_role, state => for i in 3..500 { state.wares.put("{i}", tile) })
  expect not is_allowed(master_role, state => for i in 3..501 { state.wares.put("{i}", tile) })
}

// The firings

fn may_edit(id: Str, make_edit: fn(edit Firing)) -> Bool {
  is_allowed(
    master_role,
    state => {
      var row = state.firings.get(id) else panic("that firing exists")
      make_edit(edit row)
      state.firings.put(id, row)
    },
    [off_at(0)],
  )
}

test "a firing keeps its wares and glaze" {
  id = each("first", "old")
  expect may_edit(id, row => row.offer = none)
  expect not may_edit(id, row => (row.wares, row.setup.load) = (["bowl"], [bowl]))
  expect not may_edit(id, row => row.wares = ["unused", "tile"])
  expect not may_edit(id, row => row.glaze = "cream")
}

test "a firing's limits don't change as it ends, or afterward" {
  cooler = Glaze { ..majolica, peak: 1000 }
  expect may_edit("first", row => row.status = :abandoned)
  expect not may_edit("first", row => (row.status, row.setup.load) = (:abandoned, [bowl]))
  expect not may_edit("old", row => row.setup.load = [bowl])
  expect not may_edit("old", row => row.setup.glaze = cooler)
}

// Starts a firing with these figures in the small kiln, which has `entered` and has shown `lags`.
fn may_start(figures: Kiln, entered: Kiln, lags: List<LagMinutes> = []) -> Bool {
  is_allowed(master_role, state => {
    state.kilns.put("small", entered)
    state.lags.put("small", Measured { lags })
    setup = Setup { ..tiles_and_bowls, kiln: figures }
    state.firings.put("new", Firing { ..firing(:under_way), kiln: "small", setup })
  })
}

fn lagging(lag_minutes: LagMinutes) -> Kiln { Kiln { ..electric, lag_minutes } }

test "a firing starts with its kiln's figures" {
  expect may_start(electric, electric)
  expect may_start(lagging(20), electric, [20])
  expect not may_start(electric, electric, [20])
  expect not may_start(Kiln { ..electric, rate_per_step: 1 }, electric)
  expect not may_start(Kiln { ..electric, dial_steps: 100 }, electric)
}

test "a firing keeps its kiln, and that kiln's figures" {
  id = each("first", "old")
  expect not may_edit(id, row => row.kiln = "small")
  expect not may_edit(id, row => row.setup.kiln.rate_per_step = 1)
  expect not may_edit(id, row => row.setup.kiln.dial_steps = 100)
  expect not may_edit(id, row => row.setup.kiln.lag_minutes = 11)
}

test "a firing starts with a lag of at most 45 minutes, or what the master entered" {
  (entered, longest) = each((10, 45), (50, 50))
  expect may_start(lagging(longest), lagging(entered), [longest])
  expect not may_start(lagging(longest + 1), lagging(entered), [longest + 1])
}

test "any lag that's learned is used as far as it's reliable" (entered: Kiln, lag: LagMinutes) {
  var state = State {}
  state.kilns.put("big", entered)
  expect state.kiln_as_learned("big") == entered

  state.lags.put("big", Measured { lags: [lag] })
  used = state.kiln_as_learned("big") else panic("that kiln was entered")
  if lag <= 45 or lag <= entered.lag_minutes {
    expect used == Kiln { ..entered, lag_minutes: lag }
  } else {
    expect used == Kiln { ..entered, lag_minutes: max(45, entered.lag_minutes) }
  }
}

test "nobody is made a firing's keeper without accepting it" {
  expect not is_allowed(master_role, state => _ =
    state.firings.update("first", row => { row.keeper = "bo" }))
}

// Their endings

fn may_end(role: Int, status: Status, later_entries: List<Entry>) -> Bool {
  is_allowed(role, state => state.firings.put("first", firing(status)), later_entries)
}

test "a firing is recorded as opened only while that's advised" {
  (off, cool) = (off_at(-60), read_at(-10, 99, 99))
  expect may_end(apprentice_role, :opened, [off, cool])
  expect not may_end(master_role, :opened, [cool])
  expect not may_end(master_role, :opened, [off, read_at(-11, 99, 99)])
  expect not may_end(master_role, :opened, [off, read_at(-10, 99, 100)])
  expect not may_end(master_role, :opened, [off, estimated_at(-10, 90, 91, :bottom)])
  expect not may_end(master_role, :opened, [off, cool, dial_at(-5, 1)])
  expect not is_allowed(master_role, state => state.firings.put("new", firing(:opened)))
}

test "only a master abandons a firing, and only once it's off" {
  expect may_end(master_role, :abandoned, [off_at(0)])
  expect not may_end(apprentice_role, :abandoned, [off_at(0)])
  expect not may_end(master_role, :abandoned, [])
  expect not may_end(master_role, :abandoned, [off_at(0), dial_at(0, 1)])
}

test "a firing is never removed, and ends only once" {
  expect is_allowed(master_role, state => state.firings.put("first", firing(:abandoned)), [
    off_at(0),
  ])
  expect not is_allowed(master_role, state => state.firings.put("old", firing(:abandoned)))
  expect not is_allowed(master_role, state => state.firings.remove("old"))
}

// The log

test "the log only grows, though a reading can be struck out" {
  struck = Struck { reading, struck_by: "bo" }
  altered = Struck { ..struck, reading: Report { top: 0, bottom: 0 } }
  expect is_allowed(master_role, state => state.log.put(("first", 2), entry(:shut_off)))
  expect is_allowed(master_role, state => state.log.put(("first", 1), entry(:struck(struck))))
  expect not is_allowed(master_role, state => state.log.put(("first", 1), entry(:struck(altered))))
  expect not is_allowed(master_role, state => state.log.put(("first", 1), entry(:shut_off)))
  expect not is_allowed(master_role, state => state.log.remove(("first", 1)))
}

test "a reading of one level never gains the other, even as it's struck out" {
  (reported, filled) = (Report { top: 25, bottom: none }, Report { top: 25, bottom: 26 })
  may_become: List<(Event<Report>, Bool)> = [
    (:struck(Struck { reading: reported, struck_by: "bo" }), true),
    (:struck(Struck { reading: filled, struck_by: "bo" }), false),
    (:reading(filled), false),
  ]
  (event, is_fine) = each(may_become)
  earlier = estimated_at(0, 25, 26, :bottom)
  expect is_allowed(master_role, state => state.log.put(("first", 2), entry(event)), [earlier])
    == is_fine
}

test "a report is dated when it arrives" {
  at = each(-1, 0, 1)
  expect is_allowed(master_role, state => state.log.put(("first", 2), report_at(at, 20, 20)))
    == (at == 0)
}

// Whether the rules let the member called mara, with this role, log a waiver under this name.
fn may_waive(role: Int, name: Str) -> Bool {
  var sign_up = saved_state.fake_tx("", Moment.epoch())
  mara = members.add_account(edit sign_up, "mara", members.no_password(), database)
  var after = State {}, tx = saved_state.fake_tx(mara.id, Moment.epoch(), role)
  tx.members = sign_up.members
  after.log.put(("first", 1), Logged { ..as_logged(waive_at(0, 80, 100)), by: name })
  saved_state.run_rules(State {}, after, edit tx)
  tx.broken_rule is none
}

test "only a master waives a hold, under their own name" {
  expect may_waive(master_role, "mara")
  expect not may_waive(apprentice_role, "mara")
  expect not may_waive(master_role, "ann")
}

test "a level that was read alone isn't replaced by an estimate, unless the kiln is too hot" {
  cases: List<(Logged, Bool)> = [
    (report_at(0, 30, none), true),
    (report_at(0, 30, 30), true),
    (report_at(0, none, 1069), false),
    (report_at(0, none, 1070), true),
  ]
  (added, is_fine) = each(cases)
  top_alone = [estimated_at(0, 25, 26, :bottom), dial_at(0, 1)]
  expect is_allowed(master_role, state => state.log.put(("first", 4), added), top_alone) == is_fine
}
