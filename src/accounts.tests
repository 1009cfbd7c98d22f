// Joining the crew and leaving it, logging out, and adding a master.
import server/scenarios { kill, start }
import ./main { with_server }
import ./workshop { apprentice, master, signed_in, tile }

with scenarios

test "an account sees the workshop only while it's in the crew" {
  with_server(() => {
    (mara, ann) = (master(), signed_in("/join", "ann"))
    expect mara.put("/wares/tile", tile).status() == 200
    expect ann.get("/wares").status() == 403
    expect ann.put("/apprentices/ann", "").status() == 403

    expect mara.put("/apprentices/ann", "").status() == 204
    expect ann.get("/wares").int_at("tile.max_rate") == 120

    expect mara.delete("/apprentices/ann").status() == 204
    expect ann.get("/wares").status() == 403
    expect mara.delete("/apprentices/mara").status() == 403
    expect mara.put("/apprentices/nobody", "").status() == 404
  })
}

test "logging out ends that token" {
  with_server(() => {
    ann = apprentice("ann")
    expect ann.get("/wares").status() == 200
    expect ann.post("/logout", "").status() == 204
    expect ann.get("/wares").status() == 401
  })
}

test "starting with another master's name adds that master, and keeps the first" {
  with_server(() => {
    kill()
    start(["MASTER_NAME=otto", "MASTER_PASSWORD=otto password"])
    for name in ["mara", "otto"] {
      expect signed_in("/login", name).put("/wares/tile", tile).status() == 200
    }
  })
}
