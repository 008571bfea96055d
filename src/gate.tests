// Most of the gate's tests are in rules/, by the rule that they check.
import random
import ./report
import ./support/gates { ask, new_gate, restarted_with }
import ./support/samples { after, idle, midnight, plan_with, quick_plan, ready, updated }

test "a terminal downloads, installs, is observed and is done" {
  var gate = new_gate()
  expect gate.answer(idle("a", "bakery"))
    == :download(Permission { version: "2.0", until: midnight() + 30m })
  _ = gate.advance(after(10m))
  expect gate.answer(idle("a", "bakery"))
    == :download(Permission { version: "2.0", until: midnight() + 30m })
  expect gate.answer(ready("a", "bakery"))
    == :install(Permission { version: "2.0", until: midnight() + 25m })
  expect ask(edit gate, 11m, [ready("a", "bakery")]) == "installing"
  for step in 0..24 {
    expect ask(edit gate, 20m + 5m * step, [updated("a", "bakery")]) == "observing"
  }

  expect ask(edit gate, 140m, [updated("a", "bakery")]) == "up_to_date"
}

test "results that are left out don't change, and affect no answer or report" {
  shop = each("airport", "bakery")
  var earlier = new_gate(quick_plan())
  _ = ask(edit earlier, 0s, [
    idle("spare", shop),
    ready("a", shop),
    ready("b", shop),
    ready("c", shop),
  ])
  for step in 0..=2 {
    _ = ask(edit earlier, 1s * step, [updated("a", shop), updated("b", shop)])
  }

  _ = ask(edit earlier, 3s, [
    idle("spare", shop),
    ready("d", shop),
    updated("d", shop),
    ready("e", shop),
  ])
  results = earlier.all_records()
  expect earlier.rollouts["P400"].trials.map((_, trial) => trial.stage)
    == [:passed, :passed, :failed(:silent), :observing, :installing]

  for seed in 0..50 {
    var rng = random.new(u64(seed)), gate = restarted_with(earlier, plan_with(`"P400"`, `"V200"`))
    var without = Gate { ..gate, left_out: Map() }
    for minute in 0..60 {
      check_in = CheckIn {
        ..ready(["a", "b", "c", "d", "e", "f"][rng.below(6)], shop),
        model: ["P400", "V200"][rng.below(2)],
        version: ["1.0", "2.0"][rng.below(2)],
        healthy: rng.below(4) > 0,
      }

      expect ask(edit gate, 1m * minute, [check_in]) == ask(edit without, 1m * minute, [check_in])
      expect report.progress(gate) == report.progress(without)
    }

    kept = gate.all_records()
    expect kept.rollouts["P400"] == results.rollouts["P400"]
    for id, record in results.terminals {
      expect kept.terminals[id].trials.get("P400") == record.trials.get("P400")
    }
  }
}
