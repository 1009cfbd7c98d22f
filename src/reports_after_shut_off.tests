// What readings are told after a shut-off: checking that it's off, the maturity, and opening.
import server/scenarios { TestClient, move_clock }
import ./main { with_server }
import ./workshop { advice_in, report, shut_off, shut_off_at_peak, stock_workshop, wait_after }

with scenarios

test "a kiln that's too hot after its shut-off has to be checked, until that's reported again" {
  with_server(() => {
    mara = stock_workshop()
    firing = shut_off_at_peak(mara)
    move_clock(5m)
    expect advice_in(report(mara, firing, 1069, 1060)) == ("keep_shut", "coasting", 0)
    expect advice_in(report(mara, firing, 1070, 1060)) == ("shut_off", "check_off", 0)

    move_clock(1m)
    again = shut_off(mara, firing)
    expect advice_in(again) == ("keep_shut", "coasting", 0)
    expect wait_after(mara, firing, again) == 10m
  })
}

test "a kiln that hasn't cooled since its shut-off has to be checked" {
  with_server(() => {
    mara = stock_workshop()
    firing = shut_off_at_peak(mara)
    move_clock(10m)
    settled = report(mara, firing, 1039, 1036)
    expect advice_in(settled) == ("keep_shut", "still_hot", 0)
    expect wait_after(mara, firing, settled) == 30m

    move_clock(30m)
    expect advice_in(report(mara, firing, 1035, 1030)) == ("shut_off", "check_off", 0)
    expect mara.delete("{firing}/readings/4").status() == 204
    expect advice_in(report(mara, firing, 1031, 1028)) == ("keep_shut", "still_hot", 0)
  })
}

// A firing that was shut off at 1040, and has just been read at minute 10.
fn settled_at_peak(keeper: TestClient) -> Text {
  firing = shut_off_at_peak(keeper)
  move_clock(10m)
  expect report(keeper, firing, 1039, 1036).status() == 201
  firing
}

test "a kiln that has lost 5 degrees, but under 15 an hour, has to be checked" {
  (top, bottom) = each((1034, 1031), (1032, 1029))
  with_server(() => {
    mara = stock_workshop()
    firing = settled_at_peak(mara)
    move_clock(30m)
    expect advice_in(report(mara, firing, top, bottom)) == ("shut_off", "check_off", 0)
  })
}

test "a kiln that's still maturing its glaze is read every half hour, in case it levels off" {
  with_server(() => {
    mara = stock_workshop()
    firing = settled_at_peak(mara)
    move_clock(30m)
    sinking = report(mara, firing, 1031, 1028)
    expect advice_in(sinking) == ("keep_shut", "still_hot", 0)
    expect wait_after(mara, firing, sinking) == 30m

    move_clock(30m)
    expect advice_in(report(mara, firing, 1031, 1028)) == ("shut_off", "check_off", 0)
  })
}

test "a kiln that stops cooling hours later has to be checked, if it's at 500 or more" {
  (earlier, wait, later, reason) = each(
    (504, 20m, 500, "check_off"),
    (504, 19m, 500, "still_hot"),
    (505, 20m, 500, "still_hot"),
    (503, 20m, 499, "still_hot"),
  )
  with_server(() => {
    mara = stock_workshop()
    firing = settled_at_peak(mara)
    move_clock(30m)
    cooling = report(mara, firing, 950, 945)
    expect advice_in(cooling) == ("keep_shut", "still_hot", 0)
    expect wait_after(mara, firing, cooling) == 240m

    move_clock(240m)
    expect report(mara, firing, earlier, earlier - 5).status() == 201
    move_clock(wait)
    expect report(mara, firing, later, later - 5).text_at("guidance.reason") == reason
  })
}

test "a kiln that's left after its shut-off has cooled by at least 50 degrees an hour" {
  cases: List<(Duration, Int, Text)> = [
    (62h, 20, `{"top":53,"bottom":53}`),
    (12h, 300, `{"top":43,"bottom":43}`),
  ]
  (absence, degrees, maturity) = each(cases)
  with_server(() => {
    mara = stock_workshop()
    firing = shut_off_at_peak(mara)
    move_clock(absence)
    expect report(mara, firing, degrees, degrees).json_at("guidance.maturity_percent") == maturity
    expect mara.get("{firing}/comparison").json_at("firing.maturity_percent") == maturity
  })
}

// This is a limit, which README.md gives.
test "a false cool reading that's sent twice is taken at its word" {
  with_server(() => {
    mara = stock_workshop()
    firing = shut_off_at_peak(mara)
    move_clock(10m)
    expect advice_in(report(mara, firing, 20, 20)) == ("look_again", "sudden_drop", 0)
    expect advice_in(report(mara, firing, 20, 20)) == ("open", "cool", 0)
  })
}
