import ./samples { dial_at, minute, off_at, read_at, tiles_and_bowls }

fn guide_at(now: Int, log: [Entry]) -> Guidance { guide(tiles_and_bowls, log, minute(now)) }

fn plan_at(now: Int, log: [Entry]) -> Plan {
  guide_at(now, log).plan else panic("the firing has a plan")
}

test "a delay moves the end by as much, and changes no rate" {
  start = [read_at(0, 20, 20), dial_at(0, 3)]
  on_time = plan_at(60, start + [read_at(60, 80, 80)])
  late = plan_at(180, start + [read_at(180, 80, 80)])
  expect (on_time.delay_minutes, late.delay_minutes) == (0, 120)
  expect late.ends_at == on_time.ends_at + 2h
  expect late.legs == on_time.legs
}

test "while a reading is overdue, the plan waits for it" {
  log = [read_at(0, 20, 20), dial_at(0, 3)]
  expect plan_at(5, log).delay_minutes == 0
  expect plan_at(300, log).delay_minutes == 300
}

test "a kiln that has cooled goes through its slow zones again" {
  log = [read_at(0, 620, 620), read_at(120, 500, 500)]
  expect plan_at(120, log).legs.map(leg => Int(leg.rate)) == [100, 70, 100]
}

test "a cool kiln may be opened only while it's shut off" {
  cool = read_at(60, 50, 50)
  expect guide_at(60, [off_at(0), cool]).action == :open
  expect guide_at(60, [off_at(0), dial_at(1, 0), cool]).action == :open
  expect guide_at(60, [dial_at(0, 0), cool]).action == :turn_up
  expect guide_at(60, [off_at(0), cool, dial_at(60, 1)]).action != :open
  expect guide_at(60, [off_at(0), cool]).plan is none
}
