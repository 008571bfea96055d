// Rule 10, sales to pass, and who waits with `not_selling`. trading.tests has a slow model too.
import server/scenarios { run_command, start_command, wait }
import ../fleet { CheckIn }
import ../report
import ../support/gates { ask, gate_needing_sales, keep_asking, new_gate, restarted }
import ../support/old_journals {
  journal_with_a_installing, journal_with_a_passed, journal_with_a_to_retry,
}
import ../support/samples { idle, plan_with, ready, sold, unhealthy, updated }
import ../support/tool {
  command, expect_run, replies_to, send, with_tool, write_journal, write_plan,
}
import ../support/wire { input_for, line_at, words }

// One wave, for `write_plan`.
const three_sales_needed = `[{"min_sales": 3, "max_failures": 1}]`

test "a pass needs the sales to be made and sent" {
  var gate = gate_needing_sales()
  a = updated("a")
  keep_asking(edit gate, 8h + 1m, 9h + 59m, [sold(a, 102)], "observing")
  expect ask(edit gate, 10h, [sold(a, 102)]) == "awaiting_sales"
  expect ask(edit gate, 10h + 1m, [sold(a, 103, unsent: 1)]) == "awaiting_sales"
  expect ask(edit gate, 10h + 2m, [a]) == "awaiting_sales"
  expect ask(edit gate, 10h + 3m, [sold(a, 103)]) == "up_to_date"
}

test "a count that falls becomes the starting count, and the time runs on" {
  var gate = gate_needing_sales()
  a = updated("a")
  keep_asking(edit gate, 8h + 1m, 9h, [sold(a, 110)], "observing")
  keep_asking(edit gate, 9h + 1m, 9h + 59m, [sold(a, 4)], "observing")
  expect ask(edit gate, 10h, [sold(a, 6)]) == "awaiting_sales"
  expect ask(edit gate, 10h + 1m, [sold(a, 7)]) == "up_to_date"
}

test "whatever starts the observation again discards the starting count" {
  var gate = gate_needing_sales(), start = 8h + 1m
  a = updated("a")
  match each(0..4) {
    0 => start = 8h + 6m
    1 => gate.distrust("a")
    2 => _ = gate.answer(CheckIn { ..a, model: "V200" })
    else => (gate, start) = (restarted(gate), 0s)
  }

  keep_asking(edit gate, start, start + 119m, [sold(a, 200)], "observing")
  expect ask(edit gate, start + 2h, [sold(a, 202), sold(a, 203)]) == "awaiting_sales up_to_date"
}

test "a terminal that sells nothing is no cover, and passes in a wave without min_sales" {
  var gate = gate_needing_sales()
  a = sold(updated("a"), 100)
  keep_asking(edit gate, 8h + 1m, 9h + 59m, [a], "observing")
  keep_asking(edit gate, 10h, 30h, [a], "awaiting_sales")
  expect report.progress(gate)
    .contains("1 awaiting_sales: it's updated, and has yet to make and send enough sales (a)")
  expect ask(edit gate, 30h, [sold(ready("b"), 1), sold(ready("b"), 2)])
    == "not_selling last_working_terminal"

  for id in ["b", "c"] {
    _ = ask(edit gate, 30h, [
      idle("spare"),
      sold(ready(id), 1),
      sold(ready(id), 2),
      sold(updated(id), 2),
    ])
  }

  all_three = [a, sold(updated("b"), 5), sold(updated("c"), 5)]
  keep_asking(edit gate, 30h, 31h + 59m, all_three, "awaiting_sales observing observing")
  expect ask(edit gate, 32h, all_three) == "awaiting_sales up_to_date up_to_date"
  expect gate.status_of("a") == :waiting(:observing)
  expect ask(edit gate, 32h, [updated("a")]) == "up_to_date"
}

test "a later wave's min_sales applies to a terminal that an earlier wave admitted" {
  var gate = new_gate(plan_with(`"size": 50,`, `"size": 50, "min_sales": 3,`))
  expect ask(edit gate, 0s, [idle("spare"), ready("a"), ready("b"), ready("c")])
    == "download install install install"

  all_three = [updated("b"), updated("c"), sold(updated("a"), 102)]
  expect ask(edit gate, 0s, [sold(updated("a"), 100)]) == "observing"
  keep_asking(edit gate, 0s, 119m, all_three, "observing observing observing")
  expect ask(edit gate, 2h, all_three) == "up_to_date up_to_date awaiting_sales"
  expect ask(edit gate, 2h, [sold(updated("a"), 103), ready("d")]) == "up_to_date not_selling"
}

test "a pass stands when the plan begins to ask for a day's trading" with scenarios {
  with_tool(() => {
    write_plan(
      waves: `[{"size": 1, "max_failures": 0, "min_sales": 3}, {"after_passed": 1, "max_failures": 0}]`,
      open_hours_only: true,
    )
    write_journal(journal_with_a_passed)
    expect_run(
      [ready("b"), sold(updated("a"), 0)],
      "last_working_terminal up_to_date",
      reported: "wave 2 of 2, 1 told to install, 1 passed",
    )
  })
}

test "sales alone pass nobody, and don't excuse a bad check-in" with scenarios {
  with_tool(() => {
    write_plan(waves: three_sales_needed, open_hours_only: true)
    write_journal(journal_with_a_installing)
    a = CheckIn { ..ready("a"), version: "2.0" }
    expect replies_to(input_for([
      sold(a, 100),
      sold(a, 150),
      sold(ready("b"), 1),
      sold(ready("b"), 2),
      sold(unhealthy(a), 151),
    ])) == "observing observing not_selling last_working_terminal failed"
  })
}

test "an update made at night passes after the next morning's trading" with scenarios {
  with_tool(() => {
    write_plan(
      waves: three_sales_needed,
      open_hours_only: true,
      open: "08:00-18:00",
      observation: "3m",
    )
    scenarios.move_clock(Clock.now().round_up(24h) + 7h - Clock.now())
    process = start_command(command)
    a = updated("a")
    expect send(process, [sold(ready("a"), 1), sold(ready("a"), 2), sold(a, 2)])
      == "not_selling install observing"

    wait(62m)
    expect send(process, [sold(a, 3)]) == "observing"

    wait(2m)
    expect send(process, [sold(a, 5, unsent: 1), sold(a, 5)]) == "awaiting_sales up_to_date"
  })
}

test "a terminal waits until its count has risen, and again after a restart" with scenarios {
  with_tool(() => {
    write_plan(waves: three_sales_needed, open_hours_only: true)
    a = ready("a")
    input = input_for([a, sold(a, 100), sold(a, 100), sold(a, 3)])
      + input_for([a]).replace("}", `,"total_sales":null}`)
      + input_for([sold(a, 4), sold(a, 0), a])
    expect replies_to(input) == "not_selling ".repeat(5) + "last_working_terminal ".repeat(3).trim()
    expect replies_to(input_for([sold(a, 9), sold(a, 10)])) == "not_selling last_working_terminal"
  })
}

test "an unsent sale shows that a terminal sells, and one with none is reported" with scenarios {
  with_tool(() => {
    write_plan(waves: three_sales_needed, open_hours_only: true)
    expect_run(
      [sold(ready("a"), 200), sold(ready("a"), 201, 1), sold(ready("b"), 300)],
      "not_selling unsent_sales not_selling",
      reported: "1 not_selling: it hasn't been seen to sell, so its update would show nothing (b)",
    )
  })
}

test "not_selling comes after a terminal's health, and before its battery" with scenarios {
  with_tool(() => {
    write_plan(waves: three_sales_needed, open_hours_only: true)
    flat = CheckIn { ..ready("a"), battery: 10 }
    expect replies_to(input_for([
      sold(unhealthy(ready("a")), 5),
      sold(flat, 5),
      sold(idle("a"), 5),
      sold(flat, 6),
      CheckIn { ..ready("b"), version: "2.0" },
      sold(CheckIn { ..ready("c"), model: "V200" }, 1),
    ])) == "unhealthy not_selling not_selling low_battery up_to_date no_update"
  })
}

test "a rejected line's count is ignored, and the one before it stands" with scenarios {
  with_tool(() => {
    write_plan(waves: three_sales_needed, open_hours_only: true)
    (five, six) = (input_for([sold(ready("a"), 5)]), input_for([sold(ready("a"), 6)]))
    rejected =
      five.replace(":5}", ":-1}") + line_at(sold(ready("a"), 9), `"2020-01-01T00:00:00Z"`) + "\n"
    result = run_command(command, input: five + rejected + five + six)
    expect result.exit_code == 0
    expect words(result.stdout.lines())
      == "not_selling reject reject not_selling last_working_terminal"
    expect result.stdout.lines()[1]
      == `{"action":"reject","error":"\"total_sales\": must be at least 0, and not too large"}`
    expect replies_to(five + rejected + six + rejected + six)
      == "not_selling reject reject last_working_terminal reject reject last_working_terminal"
  })
}

test "a terminal with a place needn't be seen to sell, and a full wave comes first" with scenarios {
  with_tool(() => {
    write_plan(waves: `[{"size": 1, "min_sales": 3, "max_failures": 0}]`)
    write_journal(journal_with_a_to_retry)
    expect replies_to(input_for([ready("a"), sold(ready("b"), 7)]))
      == "last_working_terminal wave_full"
  })
}

test "it doesn't start with a bad min_sales" with scenarios {
  with_tool(() => {
    write_plan(waves: `[{"min_sales": -1, "max_failures": 1}]`)
    result = run_command(command, input: input_for([sold(ready("a"), 1)]))
    expect result.exit_code == 2 and result.stdout == "" and result.stderr.contains("min_sales")
  })
}
