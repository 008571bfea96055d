// Rule 3, growth, and rule 15, earned waves. trial.tests and rollout.tests have the simplest cases.
import server/scenarios { start_command, wait }
import ../fleet { CheckIn }
import ../support/gates { ask, new_gate, restarted }
import ../support/old_journals { journal_with_a_late_pass }
import ../support/samples { idle, ready, unhealthy, updated }
import ../support/tool { command, expect_run, send, with_tool, write_journal, write_plan }

test "a restart begins an observation again" {
  var gate = new_gate()
  expect ask(edit gate, 0s, [ready("a", "bakery")]) == "install"
  for step in 0..24 {
    expect ask(edit gate, 5m * step, [updated("a", "bakery")]) == "observing"
  }

  gate = restarted(gate)
  for step in 1..25 {
    expect ask(edit gate, 5m * step, [updated("a", "bakery")]) == "observing"
  }

  expect ask(edit gate, 125m, [updated("a", "bakery")]) == "up_to_date"
}

test "a bad check-in that names another model starts the observation again" {
  var gate = new_gate()
  expect ask(edit gate, 0s, [ready("a", "bakery")]) == "install"
  for step in 0..24 {
    expect ask(edit gate, 5m * step, [updated("a", "bakery")]) == "observing"
  }

  confused = CheckIn { ..unhealthy(updated("a", "bakery")), model: "unknown" }
  expect ask(edit gate, 117m, [confused]) == "no_update"
  for step in 24..48 {
    expect ask(edit gate, 5m * step, [updated("a", "bakery")]) == "observing"
  }

  expect ask(edit gate, 4h, [updated("a", "bakery")]) == "up_to_date"
}

test "setting the clock forward neither passes a terminal nor fails it" with scenarios {
  with_tool(() => {
    process = start_command(command)
    expect send(process, [idle("spare"), ready("a"), updated("a")]) == "download install observing"
    scenarios.move_clock(48h)
    wait(5s)
    expect send(process, [updated("a")]) == "observing"
  })
}

test "a pass from during a halt grows the rollout once that's lifted, and not before"
    with scenarios {
  with_tool(() => {
    write_journal(journal_with_a_late_pass)
    flat = CheckIn { ..ready("c"), battery: 10 }
    write_plan(waves: `[{"size": 2, "max_failures": 0}, {"after_passed": 1, "max_failures": 5}]`)
    expect_run([flat], "halted", reported: "HALTED in wave 1 of 2")

    lifted = `[{"size": 2, "max_failures": 1}, {"after_passed": 1, "max_failures": 5}]`
    write_plan(waves: lifted, retired: `["a"]`)
    expect_run(
      [flat],
      "low_battery",
      reported: "wave 2 of 2, 2 told to install, 1 passed, 1 failed (5 allowed)",
    )
  })
}
