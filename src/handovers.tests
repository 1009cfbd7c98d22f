// Offering a firing, and accepting or withdrawing the offer.
import json
import tasks
import server/scenarios { TestClient }
import ./main { with_server }
import ./workshop {
  abandon_firing, advice_in, apprentice, conflict_in, report, signed_in, start_firing,
  stock_workshop, success, turn,
}

with scenarios

test "the keeper stays responsible until the next one accepts" {
  with_server(() => {
    (_, ann, bo, cy) = (stock_workshop(), apprentice("ann"), apprentice("bo"), apprentice("cy"))
    firing = start_firing(ann)
    handover = "{firing}/handover"
    _ = signed_in("/join", "eve")
    for to in ["eve", "nobody", "ann"] {
      expect ann.post(handover, json.object().put("to", to).finish()).status() == 400
    }

    expect bo.post(handover, `{"to":"bo"}`).text_at("error") == "not_keeper"
    expect ann.post(handover, `{"to":"Bo","note":"The dial sticks at 7."}`).status() == 204
    expect bo.get(firing).text_at("offer.note") == "The dial sticks at 7."
    expect bo.get(firing).text_at("keeper") == "ann"
    expect cy.post("{handover}/accept", "").text_at("error") == "not_offered"
    expect cy.delete(handover).text_at("error") == "not_keeper"

    expect bo.post("{handover}/accept", "").status() == 204
    expect bo.get(firing).text_at("keeper") == "bo"
    expect ann.post(handover, `{"to":"cy"}`).text_at("error") == "not_keeper"
    expect bo.get("{firing}/log").text_at("entries.0.event.note") == "The dial sticks at 7."

    expect bo.post(handover, `{"to":"cy"}`).status() == 204
    expect cy.delete(handover).status() == 204
    expect cy.post("{handover}/accept", "").text_at("error") == "not_offered"
  })
}

test "a master can pass on the firing of a keeper who has gone" {
  with_server(() => {
    mara = stock_workshop()
    firing = start_firing(apprentice("ann"))
    expect mara.delete("/apprentices/ann").status() == 204
    expect mara.post("{firing}/handover", `{"to":"mara"}`).status() == 204
    expect mara.post("{firing}/handover/accept", "").status() == 204
    expect mara.get(firing).text_at("keeper") == "mara"
  })
}

fn offer_with_note(to: Str, bytes: Size) -> Text {
  json.object().put("to", to).put("note", "x".repeat(bytes)).finish()
}

test "an offer has a note of up to 4,000 bytes, and lasts until the next or the firing's end" {
  with_server(() => {
    (mara, ann, bo) = (stock_workshop(), apprentice("ann"), apprentice("bo"))
    firing = start_firing(mara)
    handover = "{firing}/handover"
    expect mara.post(handover, offer_with_note("ann", 4_001)).status() == 400
    expect mara.post(handover, offer_with_note("ann", 4_000)).status() == 204
    expect mara.post(handover, `{"to":"bo"}`).status() == 204
    expect conflict_in(ann.post("{handover}/accept", "")) == "not_offered"

    abandon_firing(mara, firing)
    ended = mara.get(firing)
    expect not ended.body.contains("offer") and ended.text_at("keeper") == "mara"
    expect conflict_in(bo.post("{handover}/accept", "")) == "over"
    expect conflict_in(mara.put("{firing}/verdict", success)) == "not_opened"
  })
}

test "an offer that's accepted as it's withdrawn goes just one way" {
  with_server(() => {
    (_, ann, bo) = (stock_workshop(), apprentice("ann"), apprentice("bo"))
    firing = start_firing(ann)
    expect ann.post("{firing}/handover", `{"to":"bo"}`).status() == 204
    (withdrawn, accepted) = simulate(only: [], () => {
      tasks.all(
        () => ann.delete("{firing}/handover"),
        () => bo.post("{firing}/handover/accept", ""),
      )
    })

    outcome = (withdrawn.status(), accepted.status(), ann.get(firing).text_at("keeper"))
    expect outcome == (204, 409, "ann") or outcome == (404, 204, "bo")
  })
}

// The master offers the firing to a new apprentice, who accepts it and is returned.
fn hand_over(mara: TestClient, firing: Str) -> TestClient {
  bo = apprentice("bo")
  expect mara.post("{firing}/handover", `{"to":"bo"}`).status() == 204
  expect bo.post("{firing}/handover/accept", "").status() == 204
  bo
}

test "a firing that's handed over still obeys every ware that was loaded" {
  with_server(() => {
    mara = stock_workshop()
    bowl = `{"max_rate":40,"max_temperature":1070,"open_below":100}`
    expect mara.put("/wares/bowl", bowl).status() == 200
    firing = start_firing(mara, ["tile", "bowl"])
    bo = hand_over(mara, firing)

    expect bo.get(firing).json_at("wares") == `["tile","bowl"]`
    told = report(bo, firing, 21, 19)
    expect told.int_at("guidance.plan.legs.size") == 1
    expect told.int_at("guidance.plan.legs.0.rate") == 40
  })
}

test "a firing that's handed over keeps its kiln's figures" {
  with_server(() => {
    mara = stock_workshop()
    firing = start_firing(mara)
    bo = hand_over(mara, firing)

    expect bo.get(firing).json_at("setup.kiln")
      == `{"dial_steps":20,"rate_per_step":20,"lag_minutes":10}`
    expect report(bo, firing, 21, 19).status() == 201
    expect advice_in(turn(bo, firing, 20)) == ("turn_down", "too_fast", 3)
  })
}
