// Rule 11, retired terminals, and rule 12, retired neighbors.
import server/scenarios { run_command, start_command, wait }
import ../fleet { CheckIn }
import ../report
import ../support/gates {
  Reached, ask, gate_where_a_is, new_gate, restarted_with, retiring, retiring_nobody, totals,
}
import ../support/old_journals { journal_with_a_installing }
import ../support/samples { example_plan, idle, plan_with, ready, unhealthy, updated }
import ../support/tool { command, expect_run, with_tool, write_journal, write_plan }
import ../support/wire { input_for, join_lines, line, line_at, line_with_battery, words }

test "retired comes before every other reason, but not before a rejection" with scenarios {
  with_tool(() => {
    write_plan(retired: `["a", "never-seen", "a"]`)
    input = input_for([
      CheckIn { ..ready("a"), model: "V200" },
      ready("a", "nowhere"),
      CheckIn { ..ready("a"), version: "2.0" },
      unhealthy(ready("a")),
      idle("a"),
    ])
      + join_lines([
        line_with_battery(ready("a"), "101"),
        line(CheckIn { ..ready("A"), battery: 10 }),
        line(CheckIn { ..ready("a1"), unsent_sales: 2 }),
        line_at(ready("a"), `"2020-01-01T09:00:00Z"`),
      ])
    result = run_command(command, input: input)
    expect result.exit_code == 0 and result.stderr.contains("0 of 2 download slots in use")
    for answer in result.stdout.lines()[..5] {
      expect answer == `{"terminal":"a","action":"wait","reason":"retired"}`
    }

    expect result.stdout.lines()[5..] == [
      `{"action":"reject","error":"\"battery\": must be 0 to 100"}`,
      `{"terminal":"A","action":"wait","reason":"low_battery"}`,
      `{"terminal":"a1","action":"wait","reason":"unsent_sales"}`,
      `{"action":"reject","error":"at is more than 30s from the worker's clock"}`,
    ]
  })
}

test "a retired terminal that checks in is no cover" with scenarios {
  with_tool(() => {
    write_plan(retired: `["b"]`)
    expect_run(
      [CheckIn { ..ready("b"), version: "2.0" }, ready("a"), ready("b"), ready("a")],
      "retired last_working_terminal retired last_working_terminal",
      reported: "wave 1 of 1, 0 told to install",
    )
  })
}

test "a terminal that was taken away partway through an update keeps nobody waiting" {
  var gate = new_gate()
  expect ask(edit gate, 0s, [ready("gone", "bakery"), ready("new", "bakery")])
    == "install neighbor_not_back"

  gate = retiring(gate, ["gone"])
  if each(false, true) { gate = retiring_nobody(gate) }
  expect not report.progress(gate).contains("gone")
  expect ask(edit gate, 0s, [ready("new", "bakery")]) == "install"
}

test "a retired terminal is in no report, and then unknown until it checks in" with scenarios {
  with_tool(() => {
    [a, b, c] = ["a", "b", "c"].map(id => CheckIn { ..ready(id), battery: 10 }) else panic("three")
    write_plan()
    expect_run([a, b, c], "low_battery low_battery low_battery", reported: "3 low_battery")

    write_plan(retired: `["b"]`)
    expect_run(
      [b, a],
      "retired low_battery",
      reported: "1 offline: it hasn't checked in lately (c)",
    )

    write_plan(retired: "[]")
    expect_run([c], "low_battery", reported: "1 offline: it hasn't checked in lately (a)")

    write_plan()
    expect_run([ready("b")], "last_working_terminal", reported: "2 offline")
  })
}

test "a retired terminal's slot is held until its time is up, whatever it says" {
  var gate = new_gate()
  expect ask(edit gate, 0s, [idle("x"), idle("y")]) == "download download"

  gate = retiring(gate, ["x", "y"])
  expect ask(edit gate, 29m, [ready("x"), idle("y"), idle("z")])
    == "retired retired no_download_slot"
  expect ask(edit gate, 30m, [idle("z")]) == "download"
}

test "a retired terminal's permission is held over restarts only until it has run out"
    with scenarios {
  with_tool(() => {
    write_journal(journal_with_a_installing)
    write_plan(retired: `["a"]`)
    (minutes, expected) = each((14, "installing"), (16, "install"), (40, "install"))
    _ = start_command(command)
    for _ in 0..minutes { wait(1m) }
    scenarios.power_loss()

    write_plan()
    result = run_command(command, input: input_for([ready("b"), ready("a")]))
    expect words(result.stdout.lines()) == "last_working_terminal {expected}"
    expect result.exit_code == 0 and result.stderr.contains("1 told to install, 0 passed, 0 failed")
  })
}

test "a retired terminal's silence is no failure, and its place and result still count" {
  var gate = gate_where_a_is(each(Reached.all))
  before = totals(gate)
  gate = retiring(gate, ["a"])
  expect ask(edit gate, 9h, [unhealthy(updated("a"))]) == "retired"
  expect totals(gate) == before

  gate = retiring_nobody(gate)
  expect ask(edit gate, 9h, []) == "" and totals(gate) == before
}

test "a terminal that's retired while its model is left out isn't expected when that returns" {
  var gate =
    retiring(restarted_with(gate_where_a_is(:observing), plan_with(`"P400"`, `"V200"`)), ["a"])
  gate = restarted_with(gate, example_plan())
  expect ask(edit gate, 9h, []) == "" and totals(gate) == (1, 0, 0)
}

test "retiring terminals neither lifts a halt nor makes room in a wave" {
  var gate = new_gate()
  expect ask(edit gate, 0s, [idle("spare"), ready("a"), ready("b"), ready("c")])
    == "download install install install"

  (silence, expected) = each((0s, "wave_full"), (31m, "halted"))
  _ = ask(edit gate, silence, [])
  for ids in [["a", "b", "c"], ["x", "y", "z"]] {
    gate = retiring(gate, ids.map(id => copy id))
    expect ask(edit gate, 0s, [idle("spare"), ready("d")]) == "{expected} {expected}"
  }
}

test "it doesn't start with a bad list of retired terminals" with scenarios {
  with_tool(() => {
    write_plan(retired: each(`["a", ""]`, `"a"`))
    result = run_command(command, input: input_for([ready("a")]))
    expect result.exit_code == 2 and result.stdout == "" and result.stderr.contains("retired")
  })
}
