fn bad_line(number: Int) -> Trouble { :file("a.area", :not_a_corner(number)) }

fn save(number: Int) -> Save {
  Save { number, area: "a.area", kind: :changed, time: Moment.epoch() }
}

test "a fault is warned about once, when its wait is up, however it changed meanwhile" {
  start = Clock.monotonic()
  var ledger = Ledger.new("", 1, 30s)
  id = ledger.open(bad_line(1), [save(1)], start)
  ledger.amend(id, bad_line(2), [save(2)], start + 29s)
  expect ledger.next_due() == start + 30s and ledger.warn(id, start + 30s - 1us) is none

  warning = ledger.warn(id, start + 30s) else panic("it's due")
  expect warning.trouble == bad_line(2)
  expect warning.opened_by == [save(1)] and warning.changed_by == [save(2)]
  expect ledger.next_due() is none and ledger.warn(id, start + 1h) is none
  expect ledger.close(id)
}

test "a fault that's repaired in time leaves nothing to say" {
  var ledger = Ledger.new("", 1, 30s)
  id = ledger.open(bad_line(1), [save(1)], Clock.monotonic())
  expect not ledger.close(id) and ledger.next_due() is none
}

test "a change after a warning gets its own wait, and no warning if it's undone" {
  start = Clock.monotonic()
  var ledger = Ledger.new("", 1, 30s)
  id = ledger.open(bad_line(1), [], start)
  _ = ledger.warn(id, start + 30s)
  ledger.amend(id, bad_line(2), [save(1)], start + 40s)
  expect ledger.next_due() == start + 70s

  last_line = each(1, 2)
  ledger.amend(id, bad_line(last_line), [save(2)], start + 50s)
  expect (ledger.warn(id, start + 70s) is none) == (last_line == 1)
}
