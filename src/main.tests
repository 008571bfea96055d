// These tests run the real main on a simulated machine.
import crc
import server/scenarios { CommandResult, run_command, start_command, wait, write_file }
import ./fleet { CheckIn }
import ./support/old_journals {
  journal_with_a_installing, journal_with_a_passed, journal_with_passes_retired,
}
import ./support/samples { idle, ready, unhealthy, updated }
import ./support/tool {
  command, expect_run, no_failures_allowed, replies_to, send, with_tool, write_journal, write_plan,
}
import ./support/wire { input_for, join_lines, line, line_at, line_with_battery, words }

test "each line gets one reply, in order" with scenarios {
  with_tool(() => {
    result = run_command(command, input: input_for([ready("a")]) + "oops\n" + line(idle("b")))
    expect result.exit_code == 0
    expect words(result.stdout.lines()) == "last_working_terminal reject download"
    expect result.stdout.lines()[0]
      == `{"terminal":"a","action":"wait","reason":"last_working_terminal"}`
  })
}

test "check-ins are answered as they come, and silence halts the rollout" with scenarios {
  with_tool(() => {
    process = start_command(command)
    expect send(process, [idle("spare"), ready("a"), ready("b")]) == "download install install"
    wait(31m)
    expect send(process, [updated("a"), ready("c")]) == "failed halted"

    process.signal(each(:term, :int))
    expect process.wait_for_exit(1s) == 0
  })
}

test "it stops if nobody takes its answers" with scenarios {
  with_tool(() => {
    process = start_command(command)
    process.close_output()
    process.type_text(input_for([idle("a")]))
    expect process.wait_for_exit(1s) == 1
  })
}

test "it doesn't start without a good plan" with scenarios {
  with_tool(() => {
    expect run_command(command.replace("plan.json", "x"))
      == CommandResult { exit_code: 2, stderr: "update-gate: \"x\": no such file or folder\n" }

    write_file("plan.json", "\{}")
    result = run_command(command)
    expect result.exit_code == 2 and result.stderr.starts_with("update-gate: invalid plan: ")
  })
}

test "a check-in that's being saved when a signal comes is still answered" with scenarios {
  with_tool(() => {
    process = start_command(command)
    expect send(process, [idle("spare")]) == "download"
    scenarios.set_disk_fault(:slow(500ms))
    process.type_text(input_for([ready("a")]))
    wait(200ms)
    expect process.stdout().lines().size == 1

    process.signal(:term)
    expect process.wait_for_exit(10s) == 0
    expect words(process.stdout().lines()) == "download install"
    scenarios.set_disk_fault(:ok)
  })
}

test "retired comes before every other reason, but not before a rejection" with scenarios {
  with_tool(() => {
    write_plan(retired: `["a", "never-seen", "a"]`)
    input = input_for([
      CheckIn { ..ready("a"), model: "V200" },
      ready("a", "nowhere"),
      CheckIn { ..ready("a"), version: "2.0" },
      unhealthy(ready("a")),
      idle("a"),
    ])
      + join_lines([
        line_with_battery(ready("a"), "101"),
        line(CheckIn { ..ready("A"), battery: 10 }),
        line(CheckIn { ..ready("a1"), unsent_sales: 2 }),
        line_at(ready("a"), `"2020-01-01T09:00:00Z"`),
      ])
    result = run_command(command, input: input)
    expect result.exit_code == 0 and result.stderr.contains("0 of 2 download slots in use")
    for answer in result.stdout.lines()[..5] {
      expect answer == `{"terminal":"a","action":"wait","reason":"retired"}`
    }

    expect result.stdout.lines()[5..] == [
      `{"action":"reject","error":"\"battery\": must be 0 to 100"}`,
      `{"terminal":"A","action":"wait","reason":"low_battery"}`,
      `{"terminal":"a1","action":"wait","reason":"unsent_sales"}`,
      `{"action":"reject","error":"at is more than 30s from the worker's clock"}`,
    ]
  })
}

test "a retired terminal that checks in is no cover" with scenarios {
  with_tool(() => {
    write_plan(retired: `["b"]`)
    expect_run(
      [CheckIn { ..ready("b"), version: "2.0" }, ready("a"), ready("b"), ready("a")],
      "retired last_working_terminal retired last_working_terminal",
      reported: "wave 1 of 1, 0 told to install",
    )
  })
}

test "it doesn't start with a bad list of retired terminals" with scenarios {
  with_tool(() => {
    write_plan(retired: each(`["a", ""]`, `"a"`))
    result = run_command(command, input: input_for([ready("a")]))
    expect result.exit_code == 2 and result.stdout == "" and result.stderr.contains("retired")
  })
}

test "a retired terminal is in no report, and then unknown until it checks in" with scenarios {
  with_tool(() => {
    [a, b, c] = ["a", "b", "c"].map(id => CheckIn { ..ready(id), battery: 10 }) else panic("three")
    write_plan()
    expect_run([a, b, c], "low_battery low_battery low_battery", reported: "3 low_battery")

    write_plan(retired: `["b"]`)
    expect_run(
      [b, a],
      "retired low_battery",
      reported: "1 offline: it hasn't checked in lately (c)",
    )

    write_plan(retired: "[]")
    expect_run([c], "low_battery", reported: "1 offline: it hasn't checked in lately (a)")

    write_plan()
    expect_run([ready("b")], "last_working_terminal", reported: "2 offline")
  })
}

test "a retired terminal's permission is held over restarts only until it has run out"
    with scenarios {
  with_tool(() => {
    write_journal(journal_with_a_installing)
    write_plan(retired: `["a"]`)
    (minutes, expected) = each((14, "installing"), (16, "install"), (40, "install"))
    _ = start_command(command)
    for _ in 0..minutes { wait(1m) }
    scenarios.power_loss()

    write_plan()
    result = run_command(command, input: input_for([ready("b"), ready("a")]))
    expect words(result.stdout.lines()) == "last_working_terminal {expected}"
    expect result.exit_code == 0 and result.stderr.contains("1 told to install, 0 passed, 0 failed")
  })
}

test "a terminal that passed only fails after retirement if it has returned healthy"
    with scenarios {
  with_tool(() => {
    write_plan(waves: no_failures_allowed)
    write_journal(journal_with_passes_retired)
    check_ins = [
      CheckIn { ..ready("c"), battery: 10 },
      unhealthy(updated("d")),
      CheckIn { ..ready("b"), battery: 10 },
      updated("a"),
      unhealthy(updated("a")),
      ready("b"),
    ]

    expect_run(
      check_ins,
      "low_battery unhealthy low_battery up_to_date failed halted",
      reported: "HALTED in wave 1 of 1, 3 told to install, 0 passed, 1 failed",
    )
  })
}

test "a return that an earlier release saw counts too" with scenarios {
  with_tool(() => {
    // That release left "a" like this, once it had returned healthy.
    body = journal_with_passes_retired[9..].replace(`true},"c"`, `false},"c"`)
    write_file("state/journal", "{Int(crc.crc32(0, body)).hex(8)} {body}\n")
    write_plan(waves: no_failures_allowed)
    expect replies_to(input_for([CheckIn { ..ready("c"), battery: 10 }])) == "low_battery"
    expect replies_to(input_for([unhealthy(updated("a")), ready("b")])) == "failed halted"
  })
}

test "a terminal that returns unhealthy while its model is left out only loses its pass"
    with scenarios {
  with_tool(() => {
    write_journal(journal_with_a_passed)
    broken = input_for([unhealthy(updated("a"))])
    write_plan(retired: `["a"]`)
    expect replies_to(broken) == "retired"
    write_plan(model: "V200")
    expect replies_to(broken) == "no_update"
    write_plan()
    expect run_command(command, input: broken).stderr.contains("0 passed, 0 failed")
  })
}
