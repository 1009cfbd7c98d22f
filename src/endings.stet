// The routes that end a firing, and so free its kiln.
import error
import server/http { Request, Response }
import server/verbs { Verbs }
import ./accounts { Crew, Master }
import ./history
import ./lag { Measured }
import ./logbook
import ./state { State, Status, database }

pub fn add_routes(edit router: http.Router<Text>) {
  router.write("POST /firings/:id/opened", record_opening)
  router.write("POST /firings/:id/abandon", abandon)
}

fn record_opening(crew: Crew, request: Request, id: Str) -> Response {
  database.write(request, crew.caller, (state, tx) => {
    state.firing_under_way(id).check_in_charge(tx)
    if state.guide(id, tx.now).action is not :open {
      fail error.conflict("opening isn't advised yet", code: "keep_shut")
    }

    learn_lag(edit state, id)
    end(edit state, id, :opened)
    http.empty(204)
  })
}

// For a firing that can't be seen through, as when a thermocouple has broken.
fn abandon(master: Master, request: Request, id: Str) -> Response {
  database.write(request, master, (state, tx) => {
    accounts.check_master(tx)
    _ = state.firing_under_way(id)
    if logbook.find_shut_off(state.entries(id)) is none {
      fail error.conflict("shut the kiln off first", code: "still_on")
    }

    end(edit state, id, :abandoned)
    http.empty(204)
  })
}

fn learn_lag(edit state: State, id: Str) {
  kiln = state.firing_under_way(id).kiln
  minutes = lag.measure(history.replay(state.entries(id))) else return
  var measured = state.lags.get(kiln) else Measured {}
  measured.add(minutes)
  state.lags.put(kiln, measured)
}

fn end(edit state: State, id: Str, status: Status) {
  var firing = state.firing_under_way(id)
  (firing.status, firing.offer) = (status, none)
  state.firings.put(id, firing)
}
