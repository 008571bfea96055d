// Rule 4, waves and halts, and what fails a terminal.
import ../fleet { CheckIn }
import ../support/gates { ask, halted_gate, new_gate, restarted, restarted_with }
import ../support/samples { idle, plan_with, ready, unhealthy, updated }

test "a terminal has until its permission ends to come back healthy" {
  var gate = new_gate()
  broken = unhealthy(updated("a", "bakery"))
  expect ask(edit gate, 0s, [ready("a", "bakery")]) == "install"
  expect ask(edit gate, 14m, [broken]) == "installing"
  expect ask(edit gate, 15m, [broken]) == "failed"
}

test "a terminal that didn't install is told once more, if it has no unsent sales by then" {
  var gate = new_gate()
  again = ready("a", "bakery")
  expect ask(edit gate, 0s, [again]) == "install"
  expect ask(edit gate, 15m, [CheckIn { ..again, unsent_sales: 2 }, again])
    == "unsent_sales install"
  expect ask(edit gate, 30m, [again]) == "failed"
}

test "silence halts one model, and leaves the other alone" {
  second_model = `"models": { "V200": { "version": "2.0", "waves": [{ "max_failures": 0 }] },`
  var gate = new_gate(plan_with(`"models": {`, second_model))
  expect ask(edit gate, 0s, [
    idle("spare"),
    ready("a"),
    ready("b"),
    ready("c"),
    ready("d"),
    idle("e"),
  ]) == "download install install install wave_full wave_full"
  expect ask(edit gate, 31m, [ready("d"), idle("e"), CheckIn { ..ready("v"), model: "V200" }])
    == "halted halted install"
}

test "a halt outlasts a restart, unless the plan allows more failures" {
  var gate = restarted(halted_gate())
  expect ask(edit gate, 0s, [idle("c"), updated("a")]) == "halted failed"

  gate =
    restarted_with(gate, plan_with(`"size": 3, "max_failures": 1`, `"size": 4, "max_failures": 2`))
  expect ask(edit gate, 0s, [idle("c"), updated("a")]) == "download failed"
}
