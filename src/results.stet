// The routes for the master's verdict on a firing, and for comparing one with earlier successes.
import error
import format
import json { Json }
import server/http { Request, Response }
import server/verbs { Verbs }
import ./accounts { Crew, Master }
import ./comparison { Course, course, degrees_ahead }
import ./history { replay }
import ./logbook { Note }
import ./state { Outcome, Verdict, database }
import ./units { Levels }

const successes_compared = 5

pub fn add_routes(edit router: http.Router<Text>) {
  router.write("PUT /firings/:id/verdict", put_verdict)
  router.read("GET /firings/:id/comparison", compare)
}

data NewVerdict is Json { outcome: Outcome, note: Note = "" }

fn put_verdict(master: Master, request: Request, id: Str, new: NewVerdict) -> Response {
  database.write(request, master, (state, _) => {
    var firing = error.found(state.firings.get(id))
    if firing.status is not :opened {
      fail error.conflict("only a firing that was opened gets a verdict", code: "not_opened")
    }

    firing.verdict = Verdict { outcome: new.outcome, note: new.note }
    state.firings.put(id, firing)
    http.empty(204)
  })
}

data Success {
  id: Text,
  started_at: Moment,
  has_same_wares: Bool,
  note: Text,
  course: format.Flat<Course>,
  degrees_ahead: Levels<Int>?,
}

data Comparison { firing: Course, successes: List<Success> }
Comparison is Json { writes_null = true }

// The successes are the latest that came before this firing, with the same kiln and glaze.
fn compare(_: Crew, request: Request, id: Str) -> Comparison {
  database.read(request, state => {
    firing = error.found(state.firings.get(id))
    current = replay(state.entries(id))
    alike = state.firings.all_with_key(it => it.success, (firing.kiln, firing.glaze))
    latest = alike.before(id).reversed().limit(successes_compared).to_list()
    successes = latest.map(((other_id, other)) => {
      earlier = replay(state.entries(other_id))
      Success {
        id: other_id,
        started_at: other.started_at,
        has_same_wares: Set.of(other.wares) == Set.of(firing.wares),
        note: other.verdict?.note else panic("a success has a verdict"),
        course: format.Flat(course(earlier, firing.setup.glaze)),
        degrees_ahead: degrees_ahead(current, earlier),
      }
    })

    Comparison { firing: course(current, firing.setup.glaze), successes }
  })
}
