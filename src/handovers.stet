// The routes for changing shifts. The keeper offers the firing, and stays responsible for it until
// the next one accepts.
import error
import json { Json }
import server/http { Request, Response }
import server/verbs { Verbs }
import ./accounts { Crew, apprentice_role }
import ./logbook { Note, Offer }
import ./state { database }

pub fn add_routes(edit router: http.Router<Text>) {
  router.write("POST /firings/:id/handover", offer)
  router.write("DELETE /firings/:id/handover", withdraw)
  router.write("POST /firings/:id/handover/accept", accept)
}

data NewOffer is Json { to: Text, note: Note = "" }

// A new offer replaces the last. A master can offer any firing, even to themselves, which covers a
// keeper who has gone.
fn offer(crew: Crew, request: Request, id: Str, new: NewOffer) -> Response {
  database.write(request, crew.caller, (state, tx) => {
    var firing = state.firing_under_way(id)
    firing.check_in_charge(tx)
    next = error.check_field("to", tx.members.by_name(new.to), "isn't in the crew")
    if next.role < apprentice_role {
      fail error.with_field(error.bad_request("isn't in the crew"), "to")
    }

    error.check(next.name != firing.keeper, "they already keep this firing")
    firing.offer = Offer { to: next.name, note: new.note }
    _ = state.append(tx, id, :offered(Offer { to: next.name, note: new.note }))
    state.firings.put(id, firing)
    http.empty(204)
  })
}

// Whoever it was offered to may decline it in the same way.
fn withdraw(crew: Crew, request: Request, id: Str) -> Response {
  database.write(request, crew.caller, (state, tx) => {
    var firing = state.firing_under_way(id)
    pending = error.found(firing.offer.take())
    if pending.to != accounts.name_in(tx) { firing.check_in_charge(tx) }

    _ = state.append(tx, id, :withdrawn)
    state.firings.put(id, firing)
    http.empty(204)
  })
}

fn accept(crew: Crew, request: Request, id: Str) -> Response {
  database.write(request, crew.caller, (state, tx) => {
    var firing = state.firing_under_way(id)
    name = accounts.name_in(tx)
    if firing.offer?.to != name {
      fail error.conflict("this firing isn't on offer to you", code: "not_offered")
    }

    (firing.keeper, firing.offer) = (name, none)
    _ = state.append(tx, id, :accepted)
    state.firings.put(id, firing)
    http.empty(204)
  })
}
