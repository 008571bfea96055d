// A terminal that an update broke gets the next one, in the end even with no cover.
import random
import server/scenarios { start_command, wait }
import ../fleet { CheckIn }
import ../gate { Gate }
import ../support/gates {
  Reached, ask, gate_where_a_is, halted_gate, new_gate, restarted, restarted_with, retiring,
  retiring_nobody,
}
import ../support/old_journals { journal_with_a_failed }
import ../support/samples { idle, needing_fix, plan_with, quick_plan, ready, unhealthy, updated }
import ../support/tool {
  command, expect_run, no_failures_allowed, send, with_tool, write_journal, write_plan,
}

// How many versions behind the last that it was given a terminal is, when the next release comes.
// So 0 means that the install took, and more that it didn't, or that the terminal fell back.
type Setback = Int where 0 <= it <= 3
type Releases = List<Setback> where it.size <= 8

// "a" and "b" run the 2.0 that they were given, and nothing else in their shop has checked in since
// the plan named 2.1.
fn gate_with_a_fix(shop: Str) -> Gate {
  var gate = new_gate(quick_plan())
  expect ask(edit gate, 0s, [idle("spare", shop), ready("a", shop), ready("b", shop)])
    == "download install install"
  expect ask(edit gate, 0s, [updated("a", shop), updated("b", shop)]) == "observing observing"

  var fixed = quick_plan()
  fixed.updates["P400"].version = "2.1"
  restarted_with(gate, fixed)
}

type Event = unhealthy | healthy | rejected_line | restart
data Step { at: Duration, event: Event }

// Whether the history ends with 2s or more of nothing but unhealthy check-ins, at most 1s apart.
fn ends_broken(history: [Step]) -> Bool {
  last = history.last() else return false
  var next = last.at
  for step in reverse history {
    if step.event is not :unhealthy or next - step.at > 1s { return false }
    if last.at - step.at >= 2s { return true }
    next = step.at
  }

  false
}

test "a new version starts afresh, and reaches a terminal that the last one broke" {
  var gate = halted_gate()
  broken = needing_fix("a")
  expect ask(edit gate, 32m, [broken]) == "failed"

  gate = restarted_with(gate, plan_with(`"2.0"`, `"2.1"`))
  expect ask(edit gate, 0s, [idle("spare"), broken]) == "download install"
}

test "a terminal that an update broke, and that missed one fix, still gets the next" {
  var gate = new_gate()
  broken = needing_fix("a", "bakery")
  expect ask(edit gate, 0s, [ready("a", "bakery")]) == "install"

  gate = restarted_with(gate, plan_with(`"2.0"`, `"2.1"`))
  expect ask(edit gate, 15m, [broken]) == "install"
  expect ask(edit gate, 30m, [broken]) == "failed"

  gate = restarted_with(gate, plan_with(`"2.0"`, `"2.2"`))
  expect ask(edit gate, 0s, [broken]) == "download"
}

test "an unhealthy terminal is updated just when it runs a version that it was given" (
  releases: Releases,
) {
  var gate = new_gate()
  for index, setback in releases {
    var rules = copy gate.plan
    rules.updates["P400"].version = "v{index}"
    gate = restarted_with(gate, rules)

    // The versions from v0 on are those that it was given.
    running = index - 1 - setback
    sound = CheckIn { ..idle("a", "bakery"), version: "v{running}" }
    expect ask(edit gate, 15m, [unhealthy(sound)])
      == if running >= 0 { "download" } else { "unhealthy" }
    expect ask(edit gate, 15m, [CheckIn { ..sound, downloaded: "v{index}" }]) == "install"
  }
}

test "however it was retired, a terminal that an update broke gets the fix" {
  var gate = gate_where_a_is(each(Reached.all)), rules = quick_plan()
  broken = unhealthy(updated("a"))

  // It may have been given an earlier fix, which didn't take.
  if each(false, true) {
    rules.updates["P400"].version = "2.1"
    gate = restarted_with(gate, rules)
    expect ask(edit gate, 1s, [broken, idle("spare"), needing_fix("a")])
      == "download download install"
  }

  for _ in 0..each(1, 2, 3) {
    gate = retiring(gate, ["a"])
    expect ask(edit gate, 1h, [broken]) == "retired"
  }

  gate = retiring_nobody(gate)
  if each(false, true) { _ = ask(edit gate, 1s, [updated("a")]) }
  if each(false, true) { expect ask(edit gate, 1s, [broken]) != "up_to_date" }

  rules.updates["P400"].version = "2.2"
  gate = restarted_with(gate, rules)
  expect ask(edit gate, 1s, [broken]) == "download"
}

test "a terminal that failed and was retired is unhealthy when it returns, and gets its fix"
    with scenarios {
  with_tool(() => {
    write_journal(journal_with_a_failed)
    (a, n) = (unhealthy(updated("a")), unhealthy(updated("n")))
    write_plan(waves: no_failures_allowed, retired: `["a"]`)
    expect_run([a, n, updated("n")], "retired unhealthy up_to_date", reported: "0 passed, 1 failed")

    write_plan(waves: no_failures_allowed)
    expect_run([a], "unhealthy", reported: "1 unhealthy")

    write_plan(version: "2.1", waves: no_failures_allowed)
    with_fix = ["a", "n"].map(id => CheckIn { ..needing_fix(id), unsent_sales: 1 })
    expect_run(with_fix, "unsent_sales unhealthy", reported: "0 passed, 0 failed")
  })
}

test "one bad check-in doesn't cost an open shop its last terminal" {
  var gate = restarted_with(halted_gate(), plan_with(`"2.0"`, `"2.1"`))
  _ = ask(edit gate, 20m, [updated("a")])
  expect ask(edit gate, 21m, [needing_fix("a")]) == "last_working_terminal"
}

test "an open shop whose terminals are all broken gets its fix" {
  var gate = gate_with_a_fix("airport")
  for step in 0..10 {
    expect ask(edit gate, 200ms * step, [needing_fix("a"), needing_fix("b")])
      == "last_working_terminal last_working_terminal"
  }

  expect ask(edit gate, 2s, [needing_fix("a"), needing_fix("b")]) == "install install"
}

test "a broken terminal in a closed shop doesn't wait for good for its neighbor" {
  var gate = gate_with_a_fix("bakery")
  expect ask(edit gate, 0s, [needing_fix("b", "bakery")]) == "install"
  for step in 0..10 {
    expect ask(edit gate, 200ms * step, [needing_fix("a", "bakery")]) == "neighbor_not_back"
  }

  expect ask(edit gate, 2s, [needing_fix("a", "bakery")]) == "install"
}

test "a terminal that needs no cover still waits for every other reason" {
  (check_in, expected) = each(
    (CheckIn { ..needing_fix("a"), unsent_sales: 1 }, "unsent_sales"),
    (CheckIn { ..needing_fix("a"), battery: 39 }, "low_battery"),
    (CheckIn { ..needing_fix("a"), version: "1.0" }, "unhealthy"),
    (CheckIn { ..needing_fix("a"), downloaded: none }, "download"),
  )
  var gate = gate_with_a_fix("airport")
  for step in 0..20 { expect ask(edit gate, 200ms * step, [check_in]) == expected }
}

test "a terminal goes without cover just when it has been broken for silence_limit" {
  (shop, reason) = each(("airport", "last_working_terminal"), ("bakery", "neighbor_not_back"))
  gaps = [0s, 1ms, 500ms, 1s - 1ms, 1s, 1s + 1ms]
  var installs = 0
  for seed in 0..300 {
    var rng = random.new(u64(seed)), gate = gate_with_a_fix(shop), history = List<Step>(), at = 0s
    if shop == "bakery" {
      expect ask(edit gate, 0s, [needing_fix("b", shop)]) == "install"
    }

    while history.size < 20 and not ends_broken(history) {
      at += gaps[rng.below(gaps.size)]
      event: Event = if rng.below(3) > 0 { :unhealthy } else { Event.all[rng.below(4)] }
      history.push(Step { at, event })
      match event {
        :unhealthy | :healthy => {
          check_in = CheckIn { ..needing_fix("a", shop), healthy: event is :healthy }
          expect ask(edit gate, at, [check_in])
            == if ends_broken(history) { "install" } else { reason }
        }
        :rejected_line => gate.distrust("a")
        :restart => gate = restarted(gate)
      }
    }

    if ends_broken(history) { installs += 1 }
  }

  // The runs have to end in both ways, or they'd show little.
  expect 30 < installs < 270
}

test "a broken terminal gets its fix with no cover, but not at once" with scenarios {
  with_tool(() => {
    write_plan(version: "2.1")
    write_journal(journal_with_a_failed)
    broken = needing_fix("a")
    process = start_command(command)
    expect send(process, [broken, broken]) == "last_working_terminal last_working_terminal"
    for _ in 0..7 {
      wait(4m)
      expect send(process, [broken]) == "last_working_terminal"
    }

    wait(2m)
    expect send(process, [broken]) == "install"
  })
}
