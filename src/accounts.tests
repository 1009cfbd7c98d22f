// Joining the crew and leaving it.
import server/scenarios
import ./main { with_server }
import ./workshop { master, signed_in, tile }

with scenarios

test "an account sees the workshop only while it's in the crew" {
  with_server(() => {
    (mara, ann) = (master(), signed_in("/join", "ann"))
    expect mara.put("/wares/tile", tile).status() == 200
    expect ann.get("/wares").status() == 403
    expect ann.put("/apprentices/ann", "").status() == 403

    expect mara.put("/apprentices/ann", "").status() == 204
    expect ann.get("/wares").int_at("tile.max_rate") == 120

    expect mara.delete("/apprentices/ann").status() == 204
    expect ann.get("/wares").status() == 403
    expect mara.delete("/apprentices/mara").status() == 403
    expect mara.put("/apprentices/nobody", "").status() == 404
  })
}
