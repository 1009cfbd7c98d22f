// Starting a firing, and looking it up.
import tasks
import server/scenarios
import ./main { with_server }
import ./workshop {
  apprentice, ask_to_start, electric, majolica, master, start_firing, stock_workshop, tile,
}

with scenarios

test "whoever starts a firing keeps it, and the newest is listed first" {
  with_server(() => {
    (mara, ann) = (stock_workshop(), apprentice("ann"))
    firing = start_firing(ann)
    expect mara.get(firing).text_at("keeper") == "ann"
    expect mara.get(firing).int_at("setup.glaze.peak") == 1040
    expect mara.put("/kilns/big", electric).text_at("error") == "kiln_busy"

    expect mara.put("/kilns/small", electric).status() == 200
    expect ask_to_start(mara, kiln: "small").status() == 201
    first_page = ann.get("/firings?limit=1")
    expect first_page.text_at("firings.0.kiln") == "small"
    expect ann.get("/firings?from={first_page.text_at("next")}").text_at("firings.0.kiln") == "big"
  })
}

test "a page has from 1 to 200 firings" {
  with_server(() => {
    mara = master()
    for (limit, status) in [(0, 400), (1, 200), (200, 200), (201, 400)] {
      expect mara.get("/firings?limit={limit}").status() == status
    }
  })
}

test "a load that can't be fired safely isn't started" {
  with_server(() => {
    mara = stock_workshop()
    expect ask_to_start(mara, ["vase"]).status() == 400
    expect ask_to_start(mara, []).status() == 400

    expect mara.put("/kilns/big", electric.replace(`step":20`, `step":61`)).status() == 200
    expect ask_to_start(mara).text_at("error") == "dial_too_coarse"
    expect mara.put("/wares/tile", tile.replace("1070", "1040")).status() == 200
    expect ask_to_start(mara).text_at("error") == "peak_too_hot"
  })
}

test "a glaze that peaks at its first row needs room above it to start, though not to carry on" {
  with_server(() => {
    mara = stock_workshop()
    low = majolica.replace(`"peak":1040`, `"peak":960`)
    expect mara.put("/glazes/low", low).status() == 200
    expect mara.put("/wares/tile", tile.replace("1070", "971")).status() == 200
    refused = ask_to_start(mara, glaze: "low")
    expect refused.status() == 409 and refused.text_at("error") == "no_room_to_soak"

    expect mara.put("/wares/tile", tile.replace("1070", "972")).status() == 200
    expect ask_to_start(mara, glaze: "low").status() == 201
    expect mara.put("/wares/tile", tile.replace("1070", "961")).status() == 200
  })
}

test "when two people start the same kiln, only one succeeds" {
  with_server(() => {
    crew = [stock_workshop(), apprentice("ann")]
    statuses = simulate(only: [], () => tasks.map_index(2, i => ask_to_start(crew[i]).status()))
    expect statuses.sorted() == [201, 409]
  })
}
