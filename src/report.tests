import ./fleet { CheckIn }
import ./samples { after, example_plan, idle, midnight, ready, updated }

fn hear(edit gate: Gate, uptime: Duration, check_ins: [CheckIn]) {
  _ = gate.advance(after(uptime))
  for check_in in check_ins { _ = gate.answer(check_in) }
}

test "every terminal is listed under the reason that holds now" {
  var gate = Gate.new(example_plan(), midnight())
  hear(edit gate, 0s, [CheckIn { ..idle("gone"), battery: 5 }])
  hear(edit gate, 6m, [ready("first"), idle("a"), idle("b"), ready("c"), updated("new")])
  hear(edit gate, 6m, ["d", "e", "f", "g"].map(id => idle(id)))
  hear(edit gate, 6m, [CheckIn { ..idle("odd\nname"), model: "V200" }])
  expect progress(gate) == """
    Progress at 2027-01-07T00:06:00.000Z, with 2 of 2 download slots in use
    P400 to 2.0: wave 1 of 3, 1 of 3 told to install, 0 passed (2 to grow), 0 failed (1 allowed)
      4 no_download_slot: every download slot is taken (d, e, f, …)
      2 downloading: it has a download slot (a, b)
      1 offline: it hasn't checked in lately (gone)
      1 ready: it can go ahead at its next check-in (first)
      1 installing: it was told to install, and isn't back yet (c)
      1 up_to_date: it's on the new version (new)
    V200:
      1 no_update: the plan has no update for its model (odd�name)
    """
}

test "a halt is reported with each failure's cause" {
  var gate = Gate.new(example_plan(), midnight())
  hear(edit gate, 0s, [idle("spare"), ready("a"), ready("b")])
  hear(edit gate, 20m, [CheckIn { ..updated("b"), healthy: false }])
  hear(edit gate, 31m, [])
  expect progress(gate) == """
    Progress at 2027-01-07T00:31:00.000Z, with 0 of 2 download slots in use
    P400 to 2.0: HALTED in wave 1 of 3, 2 of 3 told to install, 0 passed (2 to grow), 2 failed (1 allowed)
      1 halted: too many terminals of its model have failed (spare)
      1 failed: it went silent after it was told to install (a)
      1 failed: it was unhealthy after it was told to install (b)
    """
}
