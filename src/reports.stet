// The routes for a firing's log. Anyone in the crew may report, and not only the keeper, because
// the advice is safest when it knows all that was seen and done.
import error
import json { Json }
import server/http { Created, Reply, Request, Response }
import server/saved_state { Tx }
import server/verbs { Verbs }
import ./accounts { Crew, Master }
import ./guidance { Guidance }
import ./holds
import ./logbook { Event, Report, Setting, Struck, Turn, Waiver }
import ./state { State, database }
import ./units { Celsius }

pub fn add_routes(edit router: http.Router<Text>) {
  router.write("POST /firings/:id/readings", report_reading)
  router.write("DELETE /firings/:id/readings/:number", strike_reading)
  router.write("POST /firings/:id/dial", report_dial)
  router.write("POST /firings/:id/shut-off", report_shut_off)
  router.write("POST /firings/:id/waivers", waive_hold)
  router.read("GET /firings/:id/log", show_log)
  router.read("GET /firings/:id/guidance", show_guidance)
}

data Recorded is Json { number: Int, guidance: Guidance }

fn record(edit state: State, edit tx: Tx, id: Str, event: Event<Report>) -> Response {
  number = state.append(tx, id, event)

  // A repeat of the request mustn't be sent this advice again, since it may be out of date by then.
  tx.mark_response_secret()
  Created(Recorded { number, guidance: state.guide(id, tx.now) }).respond()
}

data NewReading { top: Celsius?, bottom: Celsius? }
NewReading is Json { null_is_none = false }

fn report_reading(crew: Crew, request: Request, id: Str, new: NewReading) -> Response {
  claim before State.append(_, _, _, event) {
    event is :reading(report) and report.top == new.top and report.bottom == new.bottom
  }

  error.check(
    new.top is not none or new.bottom is not none,
    "a reading needs `top`, `bottom` or both",
  )

  database.write(request, crew.caller, (state, tx) => {
    record(edit state, edit tx, id, :reading(Report { top: new.top, bottom: new.bottom }))
  })
}

data NewSetting is Json { setting: Setting }

fn report_dial(crew: Crew, request: Request, id: Str, new: NewSetting) -> Response {
  database.write(request, crew.caller, (state, tx) => {
    steps = state.firing_under_way(id).setup.kiln.dial_steps
    error.check(new.setting <= steps, "this kiln's dial only goes up to {steps}")
    record(edit state, edit tx, id, :dial(Turn { setting: new.setting }))
  })
}

fn report_shut_off(crew: Crew, request: Request, id: Str) -> Response {
  database.write(request, crew.caller, (state, tx) => record(edit state, edit tx, id, :shut_off))
}

data NewWaiver is Json { from: Celsius, to: Celsius }

fn waive_hold(master: Master, request: Request, id: Str, new: NewWaiver) -> Response {
  database.write(request, master, (state, tx) => {
    accounts.check_master(tx)
    held = holds.of_firing(state.firing_under_way(id).setup)
    if not held.any(hold => hold.from == new.from and hold.to == new.to) { fail error.not_found() }
    record(edit state, edit tx, id, :waived(Waiver { from: new.from, to: new.to }))
  })
}

fn strike_reading(crew: Crew, request: Request, id: Str, number: Int) -> Response {
  database.write(request, crew.caller, (state, tx) => {
    firing = state.firing_under_way(id)
    var entry = error.found(state.log.get((id, number)))
    :reading(reading) = entry.event else fail error.not_found()
    name = accounts.name_in(tx)
    if entry.by != name { firing.check_in_charge(tx) }

    entry.event = :struck(Struck { reading, struck_by: name })
    state.log.put((id, number), entry)
    http.empty(204)
  })
}

data Numbered is Json { number: Int, at: Moment, by: Text, event: Event<Report> }
data Entries is Json { entries: List<Numbered> }

fn show_log(_: Crew, request: Request, id: Str) -> Entries {
  database.read(request, state => {
    if not state.firings.has(id) { fail error.not_found() }
    entries = state.log.all().under(id).to_list().map((((_, number), entry)) => {
      Numbered { number, at: entry.at, by: entry.by, event: entry.event }
    })

    Entries { entries }
  })
}

fn show_guidance(_: Crew, id: Str) -> Guidance {
  // The clock is read last, so that no reading looks fresher than it is.
  state = database.state()
  state.guide(id, Clock.now())
}
