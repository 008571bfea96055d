import ./support/samples { example_plan }

const no_sales = Sales { total: none, unsent: 0 }

// The first wave is full. It allows one failure, and the second needs two passes.
fn first_wave() -> Rollout {
  plan = example_plan()
  var rollout = Rollout.new(plan.updates["P400"], plan.timing)
  for id in ["a", "b", "c"] { rollout.start_trial(id, 0s) }
  rollout
}

fn Rollout.stay_healthy(edit self, ids: [Str], from: Duration, to: Duration) {
  for step in 0..=(to - from) / 5m {
    for id in ids { @observe(id, :healthy, no_sales, from + 5m * step) }
  }
}

test "it grows once two different terminals have passed" {
  var rollout = first_wave()
  expect rollout.has_room_for("a") and not rollout.has_room_for("d")

  // "d" was never told to install, so it doesn't count.
  rollout.stay_healthy(["a", "a", "d"], 0s, 9h)
  expect rollout.passed == 1 and not rollout.has_room_for("d")

  rollout.stay_healthy(["b"], 9h, 11h)
  expect rollout.wave_index() == 1 and rollout.has_room_for("d")
}

test "a terminal that fails after passing no longer counts toward the next wave" {
  var rollout = first_wave()
  rollout.stay_healthy(["a"], 0s, 2h)
  rollout.observe("a", :unhealthy, no_sales, 2h)
  rollout.stay_healthy(["b"], 2h, 4h)
  expect (rollout.passed, rollout.failed, rollout.wave_index()) == (1, 1, 0)
}

test "each silent terminal fails once, and the second halts the rollout" {
  var rollout = first_wave()
  rollout.observe("b", :healthy, no_sales, 10m)
  rollout.observe("c", :healthy, no_sales, 20m)
  expect rollout.expire(Fleet.new(), 30m) == []
  expect rollout.expire(Fleet.new(), 31m) == ["a"] and not rollout.is_halted()
  expect rollout.expire(Fleet.new(), 41m) == ["b"] and rollout.is_halted()
  expect rollout.failed == 2
}

test "passes after a halt don't lift it" {
  waves: List<Wave> = [Wave { size: 3, max_failures: 0 }, Wave { after_passed: 2, max_failures: 9 }]
  var rollout = Rollout.new(Update { version: "2.0", waves }, example_plan().timing)
  for id in ["a", "b", "c"] { rollout.start_trial(id, 0s) }
  rollout.observe("c", :unhealthy, no_sales, 0s)
  rollout.stay_healthy(["a", "b"], 0s, 3h)
  expect rollout.passed == 2 and rollout.is_halted() and rollout.wave_index() == 0
}

test "a rollout resumes in the last wave that its passes earn, unless it's still halted" {
  (passes, allowed) = (each(0..=3), each(0, 1))
  waves: List<Wave> = [
    Wave { size: 4, max_failures: allowed },
    Wave { after_passed: 1, size: 8, max_failures: 5 },
    Wave { after_passed: 3, max_failures: 5 },
  ]

  var trials = Map<Text, Trial>()
  trials["broken"] = Trial.restore(:failed(:unhealthy), 1, none)
  for number in 0..passes {
    trials["{number}"] = Trial.restore(each(:passed, :withdrawn(has_passed: true)), 1, none)
  }

  rollout = Rollout.restore(Update { version: "2.0", waves }, example_plan().timing, 0, trials)
  expect rollout.is_halted() == (allowed == 0)
  expect rollout.wave_index() == if allowed == 0 { 0 } else { [0, 1, 1, 2][passes] }
}
