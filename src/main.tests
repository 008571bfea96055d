// These tests run the real main on a simulated machine.
import crc
import server/scenarios { CommandResult, run_command, start_command, wait, write_file }
import ./fleet { CheckIn }
import ./support/old_journals {
  journal_with_a_installing, journal_with_a_passed, journal_with_a_to_retry,
  journal_with_passes_retired,
}
import ./support/samples { example_json, idle, ready, sold, unhealthy, updated }
import ./support/tool {
  command, expect_run, no_failures_allowed, replies_to, send, with_tool, write_journal, write_plan,
}
import ./support/wire { input_for, join_lines, line, line_at, line_with_battery, words }

// One wave, for `write_plan`.
const three_sales_needed = `[{"min_sales": 3, "max_failures": 1}]`

test "each line gets one reply, in order" with scenarios {
  with_tool(() => {
    result = run_command(command, input: input_for([ready("a")]) + "oops\n" + line(idle("b")))
    expect result.exit_code == 0
    expect words(result.stdout.lines()) == "last_working_terminal reject download"
    expect result.stdout.lines()[0]
      == `{"terminal":"a","action":"wait","reason":"last_working_terminal"}`
  })
}

test "check-ins are answered as they come, and silence halts the rollout" with scenarios {
  with_tool(() => {
    process = start_command(command)
    expect send(process, [idle("spare"), ready("a"), ready("b")]) == "download install install"
    wait(31m)
    expect send(process, [updated("a"), ready("c")]) == "failed halted"

    process.signal(each(:term, :int))
    expect process.wait_for_exit(1s) == 0
  })
}

test "it stops if nobody takes its answers" with scenarios {
  with_tool(() => {
    process = start_command(command)
    process.close_output()
    process.type_text(input_for([idle("a")]))
    expect process.wait_for_exit(1s) == 1
  })
}

test "it doesn't start without a good plan" with scenarios {
  with_tool(() => {
    expect run_command(command.replace("plan.json", "x"))
      == CommandResult { exit_code: 2, stderr: "update-gate: \"x\": no such file or folder\n" }

    write_file("plan.json", "\{}")
    result = run_command(command)
    expect result.exit_code == 2 and result.stderr.starts_with("update-gate: invalid plan: ")
  })
}

test "progress is reported at each interval, at a halt and at the end, with no input"
    with scenarios {
  with_tool(() => {
    process = start_command("{command} --report-every 12m")
    expect send(process, [idle("spare"), ready("a"), ready("b")]) == "download install install"
    for _ in 0..29 { wait(1m) }
    expect process.stderr().count("Progress at") == 2 and not process.stderr().contains("HALTED")

    wait(2m)
    expect process.stderr().count("Progress at") == 3 and process.stderr().contains("HALTED")

    process.close_input()
    expect process.wait_for_exit(1s) == 0 and process.stderr().count("Progress at") == 4
  })
}

test "a rollout that grows is reported at once" with scenarios {
  with_tool(() => {
    write_file("plan.json", example_json.replace(`"2h"`, `"10s"`))
    process = start_command(command)
    expect send(process, [idle("spare"), ready("a"), ready("b"), updated("a"), updated("b")])
      == "download install install observing observing"
    wait(11s)
    expect process.stderr() == ""
    expect send(process, [updated("a"), updated("b")]) == "up_to_date up_to_date"
    expect process.stderr().contains("wave 2 of 3")
  })
}

test "a check-in that's being saved when a signal comes is still answered" with scenarios {
  with_tool(() => {
    process = start_command(command)
    expect send(process, [idle("spare")]) == "download"
    scenarios.set_disk_fault(:slow(500ms))
    process.type_text(input_for([ready("a")]))
    wait(200ms)
    expect process.stdout().lines().size == 1

    process.signal(:term)
    expect process.wait_for_exit(10s) == 0
    expect words(process.stdout().lines()) == "download install"
    scenarios.set_disk_fault(:ok)
  })
}

test "a terminal waits until its count has risen, and again after a restart" with scenarios {
  with_tool(() => {
    write_plan(waves: three_sales_needed, open_hours_only: true)
    a = ready("a")
    input = input_for([a, sold(a, 100), sold(a, 100), sold(a, 3)])
      + input_for([a]).replace("}", `,"total_sales":null}`)
      + input_for([sold(a, 4), sold(a, 0), a])
    expect replies_to(input) == "not_selling ".repeat(5) + "last_working_terminal ".repeat(3).trim()
    expect replies_to(input_for([sold(a, 9), sold(a, 10)])) == "not_selling last_working_terminal"
  })
}

test "an unsent sale shows that a terminal sells, and one with none is reported" with scenarios {
  with_tool(() => {
    write_plan(waves: three_sales_needed, open_hours_only: true)
    expect_run(
      [sold(ready("a"), 200), sold(ready("a"), 201, 1), sold(ready("b"), 300)],
      "not_selling unsent_sales not_selling",
      reported: "1 not_selling: it hasn't been seen to sell, so its update would show nothing (b)",
    )
  })
}

test "not_selling comes after a terminal's health, and before its battery" with scenarios {
  with_tool(() => {
    write_plan(waves: three_sales_needed, open_hours_only: true)
    flat = CheckIn { ..ready("a"), battery: 10 }
    expect replies_to(input_for([
      sold(unhealthy(ready("a")), 5),
      sold(flat, 5),
      sold(idle("a"), 5),
      sold(flat, 6),
      CheckIn { ..ready("b"), version: "2.0" },
      sold(CheckIn { ..ready("c"), model: "V200" }, 1),
    ])) == "unhealthy not_selling not_selling low_battery up_to_date no_update"
  })
}

test "a rejected line's count is ignored, and the one before it stands" with scenarios {
  with_tool(() => {
    write_plan(waves: three_sales_needed, open_hours_only: true)
    (five, six) = (input_for([sold(ready("a"), 5)]), input_for([sold(ready("a"), 6)]))
    rejected =
      five.replace(":5}", ":-1}") + line_at(sold(ready("a"), 9), `"2020-01-01T00:00:00Z"`) + "\n"
    result = run_command(command, input: five + rejected + five + six)
    expect result.exit_code == 0
    expect words(result.stdout.lines())
      == "not_selling reject reject not_selling last_working_terminal"
    expect result.stdout.lines()[1]
      == `{"action":"reject","error":"\"total_sales\": must be at least 0, and not too large"}`
    expect replies_to(five + rejected + six + rejected + six)
      == "not_selling reject reject last_working_terminal reject reject last_working_terminal"
  })
}

test "a terminal with a place needn't be seen to sell, and a full wave comes first" with scenarios {
  with_tool(() => {
    write_plan(waves: `[{"size": 1, "min_sales": 3, "max_failures": 0}]`)
    write_journal(journal_with_a_to_retry)
    expect replies_to(input_for([ready("a"), sold(ready("b"), 7)]))
      == "last_working_terminal wave_full"
  })
}

test "a pass stands when the plan begins to ask for a day's trading" with scenarios {
  with_tool(() => {
    write_plan(
      waves: `[{"size": 1, "max_failures": 0, "min_sales": 3}, {"after_passed": 1, "max_failures": 0}]`,
      open_hours_only: true,
    )
    write_journal(journal_with_a_passed)
    expect_run(
      [ready("b"), sold(updated("a"), 0)],
      "last_working_terminal up_to_date",
      reported: "wave 2 of 2, 1 told to install, 1 passed",
    )
  })
}

test "sales alone pass nobody, and don't excuse a bad check-in" with scenarios {
  with_tool(() => {
    write_plan(waves: three_sales_needed, open_hours_only: true)
    write_journal(journal_with_a_installing)
    a = CheckIn { ..ready("a"), version: "2.0" }
    expect replies_to(input_for([
      sold(a, 100),
      sold(a, 150),
      sold(ready("b"), 1),
      sold(ready("b"), 2),
      sold(unhealthy(a), 151),
    ])) == "observing observing not_selling last_working_terminal failed"
  })
}

test "it doesn't start with a bad min_sales" with scenarios {
  with_tool(() => {
    write_plan(waves: `[{"min_sales": -1, "max_failures": 1}]`)
    result = run_command(command, input: input_for([sold(ready("a"), 1)]))
    expect result.exit_code == 2 and result.stdout == "" and result.stderr.contains("min_sales")
  })
}

test "an update made at night passes after the next morning's trading" with scenarios {
  with_tool(() => {
    write_plan(
      waves: three_sales_needed,
      open_hours_only: true,
      open: "08:00-18:00",
      observation: "3m",
    )
    scenarios.move_clock(Clock.now().round_up(24h) + 7h - Clock.now())
    process = start_command(command)
    a = updated("a")
    expect send(process, [sold(ready("a"), 1), sold(ready("a"), 2), sold(a, 2)])
      == "not_selling install observing"

    wait(62m)
    expect send(process, [sold(a, 3)]) == "observing"

    wait(2m)
    expect send(process, [sold(a, 5, unsent: 1), sold(a, 5)]) == "awaiting_sales up_to_date"
  })
}

test "retired comes before every other reason, but not before a rejection" with scenarios {
  with_tool(() => {
    write_plan(retired: `["a", "never-seen", "a"]`)
    input = input_for([
      CheckIn { ..ready("a"), model: "V200" },
      ready("a", "nowhere"),
      CheckIn { ..ready("a"), version: "2.0" },
      unhealthy(ready("a")),
      idle("a"),
    ])
      + join_lines([
        line_with_battery(ready("a"), "101"),
        line(CheckIn { ..ready("A"), battery: 10 }),
        line(CheckIn { ..ready("a1"), unsent_sales: 2 }),
        line_at(ready("a"), `"2020-01-01T09:00:00Z"`),
      ])
    result = run_command(command, input: input)
    expect result.exit_code == 0 and result.stderr.contains("0 of 2 download slots in use")
    for answer in result.stdout.lines()[..5] {
      expect answer == `{"terminal":"a","action":"wait","reason":"retired"}`
    }

    expect result.stdout.lines()[5..] == [
      `{"action":"reject","error":"\"battery\": must be 0 to 100"}`,
      `{"terminal":"A","action":"wait","reason":"low_battery"}`,
      `{"terminal":"a1","action":"wait","reason":"unsent_sales"}`,
      `{"action":"reject","error":"at is more than 30s from the worker's clock"}`,
    ]
  })
}

test "a retired terminal that checks in is no cover" with scenarios {
  with_tool(() => {
    write_plan(retired: `["b"]`)
    expect_run(
      [CheckIn { ..ready("b"), version: "2.0" }, ready("a"), ready("b"), ready("a")],
      "retired last_working_terminal retired last_working_terminal",
      reported: "wave 1 of 1, 0 told to install",
    )
  })
}

test "it doesn't start with a bad list of retired terminals" with scenarios {
  with_tool(() => {
    write_plan(retired: each(`["a", ""]`, `"a"`))
    result = run_command(command, input: input_for([ready("a")]))
    expect result.exit_code == 2 and result.stdout == "" and result.stderr.contains("retired")
  })
}

test "a retired terminal is in no report, and then unknown until it checks in" with scenarios {
  with_tool(() => {
    [a, b, c] = ["a", "b", "c"].map(id => CheckIn { ..ready(id), battery: 10 }) else panic("three")
    write_plan()
    expect_run([a, b, c], "low_battery low_battery low_battery", reported: "3 low_battery")

    write_plan(retired: `["b"]`)
    expect_run(
      [b, a],
      "retired low_battery",
      reported: "1 offline: it hasn't checked in lately (c)",
    )

    write_plan(retired: "[]")
    expect_run([c], "low_battery", reported: "1 offline: it hasn't checked in lately (a)")

    write_plan()
    expect_run([ready("b")], "last_working_terminal", reported: "2 offline")
  })
}

test "a retired terminal's permission is held over restarts only until it has run out"
    with scenarios {
  with_tool(() => {
    write_journal(journal_with_a_installing)
    write_plan(retired: `["a"]`)
    (minutes, expected) = each((14, "installing"), (16, "install"), (40, "install"))
    _ = start_command(command)
    for _ in 0..minutes { wait(1m) }
    scenarios.power_loss()

    write_plan()
    result = run_command(command, input: input_for([ready("b"), ready("a")]))
    expect words(result.stdout.lines()) == "last_working_terminal {expected}"
    expect result.exit_code == 0 and result.stderr.contains("1 told to install, 0 passed, 0 failed")
  })
}

test "a terminal that passed only fails after retirement if it has returned healthy"
    with scenarios {
  with_tool(() => {
    write_plan(waves: no_failures_allowed)
    write_journal(journal_with_passes_retired)
    check_ins = [
      CheckIn { ..ready("c"), battery: 10 },
      unhealthy(updated("d")),
      CheckIn { ..ready("b"), battery: 10 },
      updated("a"),
      unhealthy(updated("a")),
      ready("b"),
    ]

    expect_run(
      check_ins,
      "low_battery unhealthy low_battery up_to_date failed halted",
      reported: "HALTED in wave 1 of 1, 3 told to install, 0 passed, 1 failed",
    )
  })
}

test "a return that an earlier release saw counts too" with scenarios {
  with_tool(() => {
    // That release left "a" like this, once it had returned healthy.
    body = journal_with_passes_retired[9..].replace(`true},"c"`, `false},"c"`)
    write_file("state/journal", "{Int(crc.crc32(0, body)).hex(8)} {body}\n")
    write_plan(waves: no_failures_allowed)
    expect replies_to(input_for([CheckIn { ..ready("c"), battery: 10 }])) == "low_battery"
    expect replies_to(input_for([unhealthy(updated("a")), ready("b")])) == "failed halted"
  })
}

test "a terminal that returns unhealthy while its model is left out only loses its pass"
    with scenarios {
  with_tool(() => {
    write_journal(journal_with_a_passed)
    broken = input_for([unhealthy(updated("a"))])
    write_plan(retired: `["a"]`)
    expect replies_to(broken) == "retired"
    write_plan(model: "V200")
    expect replies_to(broken) == "no_update"
    write_plan()
    expect run_command(command, input: broken).stderr.contains("0 passed, 0 failed")
  })
}

test "a report shows a terminal as offline, even if it needs no update" with scenarios {
  with_tool(() => {
    write_plan(waves: no_failures_allowed)
    input = input_for([updated("a"), updated("b"), CheckIn { ..ready("x"), model: "V200" }])
      + join_lines([line_with_battery(updated("a"), "101")])
    first = run_command(command, input: input)
    expect first.exit_code == 0
    expect words(first.stdout.lines()) == "up_to_date up_to_date no_update reject"
    expect first.stderr.contains(
      "1 offline: it's on the new version, but hasn't checked in lately (a)"
    )

    second = run_command(command, input: input_for([updated("a")]))
    expect second.exit_code == 0 and words(second.stdout.lines()) == "up_to_date"
    expect second.stderr.contains("1 offline: it hasn't checked in lately (x)")
  })
}
