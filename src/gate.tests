import random
import ./report
import ./support/gates {
  Reached, ask, gate_where_a_is, new_gate, restarted, restarted_with, retired_and_repaired,
  retiring, retiring_nobody, stays_healthy, totals,
}
import ./support/samples {
  after, example_plan, idle, midnight, plan_with, quick_plan, ready, sold, unhealthy, updated,
}

test "a terminal downloads, installs, is observed and is done" {
  var gate = new_gate()
  expect gate.answer(idle("a", "bakery"))
    == :download(Permission { version: "2.0", until: midnight() + 30m })
  _ = gate.advance(after(10m))
  expect gate.answer(idle("a", "bakery"))
    == :download(Permission { version: "2.0", until: midnight() + 30m })
  expect gate.answer(ready("a", "bakery"))
    == :install(Permission { version: "2.0", until: midnight() + 25m })
  expect ask(edit gate, 11m, [ready("a", "bakery")]) == "installing"
  for step in 0..24 {
    expect ask(edit gate, 20m + 5m * step, [updated("a", "bakery")]) == "observing"
  }

  expect ask(edit gate, 140m, [updated("a", "bakery")]) == "up_to_date"
}

test "results that are left out don't change, and affect no answer or report" {
  shop = each("airport", "bakery")
  var earlier = new_gate(quick_plan())
  _ = ask(edit earlier, 0s, [
    idle("spare", shop),
    ready("a", shop),
    ready("b", shop),
    ready("c", shop),
  ])
  for step in 0..=2 {
    _ = ask(edit earlier, 1s * step, [updated("a", shop), updated("b", shop)])
  }

  _ = ask(edit earlier, 3s, [
    idle("spare", shop),
    ready("d", shop),
    updated("d", shop),
    ready("e", shop),
  ])
  results = earlier.all_records()
  expect earlier.rollouts["P400"].trials.map((_, trial) => trial.stage)
    == [:passed, :passed, :failed(:silent), :observing, :installing]

  for seed in 0..50 {
    var rng = random.new(u64(seed)), gate = restarted_with(earlier, plan_with(`"P400"`, `"V200"`))
    var without = Gate { ..gate, left_out: Map() }
    for minute in 0..60 {
      check_in = CheckIn {
        ..ready(["a", "b", "c", "d", "e", "f"][rng.below(6)], shop),
        model: ["P400", "V200"][rng.below(2)],
        version: ["1.0", "2.0"][rng.below(2)],
        healthy: rng.below(4) > 0,
      }

      expect ask(edit gate, 1m * minute, [check_in]) == ask(edit without, 1m * minute, [check_in])
      expect report.progress(gate) == report.progress(without)
    }

    kept = gate.all_records()
    expect kept.rollouts["P400"] == results.rollouts["P400"]
    for id, record in results.terminals {
      expect kept.terminals[id].trials.get("P400") == record.trials.get("P400")
    }
  }
}

test "a terminal that was taken away partway through an update keeps nobody waiting" {
  var gate = new_gate()
  expect ask(edit gate, 0s, [ready("gone", "bakery"), ready("new", "bakery")])
    == "install neighbor_not_back"

  gate = retiring(gate, ["gone"])
  if each(false, true) { gate = retiring_nobody(gate) }
  expect not report.progress(gate).contains("gone")
  expect ask(edit gate, 0s, [ready("new", "bakery")]) == "install"
}

test "a terminal that returns is a neighbor again, in whichever shop it names" {
  var gate = new_gate()
  expect ask(edit gate, 0s, [idle("spare", each("airport", "bakery"))]) == "download"

  gate = retired_and_repaired(gate, "spare")
  expect ask(edit gate, 0s, [ready("a"), idle("spare"), ready("a")])
    == "last_working_terminal download install"
}

test "a retired terminal's slot is held until its time is up, whatever it says" {
  var gate = new_gate()
  expect ask(edit gate, 0s, [idle("x"), idle("y")]) == "download download"

  gate = retiring(gate, ["x", "y"])
  expect ask(edit gate, 29m, [ready("x"), idle("y"), idle("z")])
    == "retired retired no_download_slot"
  expect ask(edit gate, 30m, [idle("z")]) == "download"
}

test "a terminal that's retired and returns within its permission to install is still out" {
  var gate = new_gate()
  expect ask(edit gate, 0s, [ready("a"), ready("b")]) == "last_working_terminal install"

  gate = retired_and_repaired(gate, "b")
  expect ask(edit gate, 0s, [ready("b"), ready("a")]) == "installing last_working_terminal"
}

test "a retired terminal's silence is no failure, and its place and result still count" {
  var gate = gate_where_a_is(each(Reached.all))
  before = totals(gate)
  gate = retiring(gate, ["a"])
  expect ask(edit gate, 9h, [unhealthy(updated("a"))]) == "retired"
  expect totals(gate) == before

  gate = retiring_nobody(gate)
  expect ask(edit gate, 9h, []) == "" and totals(gate) == before
}

test "a terminal that's retired while its model is left out isn't expected when that returns" {
  var gate =
    retiring(restarted_with(gate_where_a_is(:observing), plan_with(`"P400"`, `"V200"`)), ["a"])
  gate = restarted_with(gate, example_plan())
  expect ask(edit gate, 9h, []) == "" and totals(gate) == (1, 0, 0)
}

test "retiring terminals neither lifts a halt nor makes room in a wave" {
  var gate = new_gate()
  expect ask(edit gate, 0s, [idle("spare"), ready("a"), ready("b"), ready("c")])
    == "download install install install"

  (silence, expected) = each((0s, "wave_full"), (31m, "halted"))
  _ = ask(edit gate, silence, [])
  for ids in [["a", "b", "c"], ["x", "y", "z"]] {
    gate = retiring(gate, ids.map(id => copy id))
    expect ask(edit gate, 0s, [idle("spare"), ready("d")]) == "{expected} {expected}"
  }
}

test "a terminal that returns on its old version is updated, and counted once" {
  stage = each(Reached.all)
  failures = if stage is :failed { 1 } else { 0 }
  var gate = retired_and_repaired(gate_where_a_is(stage), "a")

  // Until it's told to install, it can't fail or hold anyone back.
  expect ask(edit gate, 1s, [unhealthy(ready("a"))]) == "unhealthy"
  expect ask(edit gate, 1h, [ready("a"), idle("spare"), ready("a")])
    == "last_working_terminal download install"
  expect totals(gate) == (1, 0, failures)

  if each(true, false) {
    stays_healthy(edit gate, "a", 1h)
    expect totals(gate) == (1, 1, failures)
  } else {
    expect ask(edit gate, each(1h + 1s, 2h), [ready("a")]) == "failed"
    expect totals(gate) == (1, 0, 1)
  }

  before = totals(gate)
  expect totals(restarted(gate)) == before

  // Those were its two tries.
  gate = retired_and_repaired(gate, "a")
  expect ask(edit gate, 1h, [idle("spare"), ready("a"), idle("a")]) == "download failed failed"
  expect totals(gate) == (1, 0, before.2)
}

test "a terminal that returns on the update only covers once it has passed" {
  stage = each(Reached.all)
  var gate = retired_and_repaired(gate_where_a_is(stage), "a")
  if stage is :passed {
    expect ask(edit gate, 1h, [updated("a")]) == "up_to_date"
  } else {
    expect ask(edit gate, 1h, [updated("a"), ready("b")]) == "observing last_working_terminal"
    stays_healthy(edit gate, "a", 1h)
  }

  expect totals(gate) == (1, 1, if stage is :failed { 1 } else { 0 })
  expect ask(edit gate, 1h + 2s, [updated("a"), ready("b")]) == "up_to_date install"
}

test "a terminal that has returned, and isn't being tried, keeps nobody waiting" {
  var gate = retired_and_repaired(gate_where_a_is(each(Reached.all)), "a")
  expect ask(edit gate, 1m, [CheckIn { ..ready("a", "bakery"), battery: 5 }, ready("b", "bakery")])
    == "low_battery install"
}

test "a terminal that returns has its place in a full wave, but has to be seen to sell" {
  gate = retiring(gate_where_a_is(:observing), ["a"])
  var rules = quick_plan()
  rules.updates["P400"].waves[0].size = 1
  rules.updates["P400"].waves[0].min_sales = 3
  var resumed = restarted_with(gate, rules)
  expect ask(edit resumed, 1m, [ready("spare"), sold(ready("a"), 1), sold(ready("a"), 2)])
    == "wave_full not_selling install"
}

type Sequel =
  | good
  | unhealthy
  | reverted
  | other_model
  | neighbor
  | silence
  | restart
  | retirement
  | repair

test "once it has returned healthy, a terminal that passed is like one that was never retired" (
  sequels: List<Sequel>,
) {
  var stayed = restarted(gate_where_a_is(:passed)), returned = retired_and_repaired(stayed, "a")
  var at = 0s
  a = updated("a", "bakery")
  expect ask(edit stayed, at, [a]) == "up_to_date" and ask(edit returned, at, [a]) == "up_to_date"
  for sequel in sequels {
    var check_ins = List<CheckIn>()
    match sequel {
      :good => check_ins.push(a)
      :unhealthy => check_ins.push(unhealthy(a))
      :reverted => check_ins.push(ready("a", "bakery"))
      :other_model => check_ins.push(CheckIn { ..a, model: "V200" })
      :neighbor => check_ins.push(ready("b", "bakery"))
      :silence => at += 1h
      :restart => (stayed, returned) = (restarted(stayed), restarted(returned))
      :retirement => (stayed, returned) = (retiring(stayed, ["a"]), retiring(returned, ["a"]))
      :repair => (stayed, returned) = (retiring_nobody(stayed), retiring_nobody(returned))
    }

    expect ask(edit returned, at, check_ins) == ask(edit stayed, at, check_ins)
    expect totals(returned) == totals(stayed)
  }
}

test "a terminal that failed, passed and then breaks after another return is one failure" {
  var gate = retired_and_repaired(gate_where_a_is(:failed), "a")
  stays_healthy(edit gate, "a", 0s)

  gate = retired_and_repaired(gate, "a")
  expect ask(edit gate, 0s, [updated("a"), unhealthy(updated("a"))]) == "up_to_date failed"
  expect totals(gate) == (1, 0, 1)
}
