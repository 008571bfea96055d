// Rule 4, waves and halts, and what fails a terminal.
import server/scenarios { run_command }
import ../fleet { CheckIn }
import ../support/gates { ask, halted_gate, new_gate, restarted, restarted_with }
import ../support/old_journals { journal_with_a_passed }
import ../support/samples { idle, plan_with, ready, unhealthy, updated }
import ../support/tool { command, expect_run, with_tool, write_journal, write_plan }
import ../support/wire { input_for }

test "a terminal has until its permission ends to come back healthy" {
  var gate = new_gate()
  broken = unhealthy(updated("a", "bakery"))
  expect ask(edit gate, 0s, [ready("a", "bakery")]) == "install"
  expect ask(edit gate, 14m, [broken]) == "installing"
  expect ask(edit gate, 15m, [broken]) == "failed"
}

test "a terminal that didn't install is told once more, if it has no unsent sales by then" {
  var gate = new_gate()
  again = ready("a", "bakery")
  expect ask(edit gate, 0s, [again]) == "install"
  expect ask(edit gate, 15m, [CheckIn { ..again, unsent_sales: 2 }, again])
    == "unsent_sales install"
  expect ask(edit gate, 30m, [again]) == "failed"
}

test "silence halts one model, and leaves the other alone" {
  second_model = `"models": { "V200": { "version": "2.0", "waves": [{ "max_failures": 0 }] },`
  var gate = new_gate(plan_with(`"models": {`, second_model))
  expect ask(edit gate, 0s, [
    idle("spare"),
    ready("a"),
    ready("b"),
    ready("c"),
    ready("d"),
    idle("e"),
  ]) == "download install install install wave_full wave_full"
  expect ask(edit gate, 31m, [ready("d"), idle("e"), CheckIn { ..ready("v"), model: "V200" }])
    == "halted halted install"
}

test "a halt outlasts a restart, unless the plan allows more failures" {
  var gate = restarted(halted_gate())
  expect ask(edit gate, 0s, [idle("c"), updated("a")]) == "halted failed"

  gate =
    restarted_with(gate, plan_with(`"size": 3, "max_failures": 1`, `"size": 4, "max_failures": 2`))
  expect ask(edit gate, 0s, [idle("c"), updated("a")]) == "download failed"
}

test "a terminal that leaves the update after it passed fails, and can halt it" with scenarios {
  with_tool(() => {
    write_plan(waves: `[{"size": 1, "max_failures": 0}, {"after_passed": 1, "max_failures": 0}]`)
    write_journal(journal_with_a_passed)
    expect_run(
      [ready("a"), updated("a"), ready("b")],
      "failed failed halted",
      reported: "1 failed: it left the new version (a)",
    )
  })
}

test "it doesn't start if a wave allows too many failures for its size" with scenarios {
  with_tool(() => {
    write_plan(waves: `[{"size": 3, "max_failures": 2}, {"after_passed": 2, "max_failures": 3}]`)
    result = run_command(command, input: input_for([ready("b")]))
    expect result.exit_code == 2 and result.stdout == ""
    expect result.stderr.contains(
      "wave 2: after_passed can't be more than the wave before's size less its max_failures"
    )
  })
}
