// Rule 2, cover. fixes.tests has the broken terminals that need none.
import server/scenarios
import ../fleet { CheckIn }
import ../support/gates { ask, new_gate, restarted_with }
import ../support/old_journals { journal_with_a_installing }
import ../support/samples { idle, plan_with, quick_plan, ready, unhealthy, updated }
import ../support/tool { replies_to, with_tool, write_journal, write_plan }
import ../support/wire { input_for }

test "an open shop's terminals take turns" {
  var gate = new_gate()
  expect ask(edit gate, 0s, [ready("a"), ready("b"), ready("a")])
    == "last_working_terminal install last_working_terminal"
  expect ask(edit gate, 1m, [ready("b"), ready("a")]) == "installing last_working_terminal"
  for step in 0..24 {
    expect ask(edit gate, 9m + 5m * step, [updated("b"), ready("a")])
      == "observing last_working_terminal"
  }

  expect ask(edit gate, 129m, [updated("b"), ready("a")]) == "up_to_date install"
}

test "a shop that's about to open keeps its only terminal" {
  (uptime, expected) = each((6h + 44m, "install"), (6h + 46m, "last_working_terminal"))
  var gate = new_gate(plan_with("22:00-05:00", "22:00-09:00"))
  expect ask(edit gate, uptime, [ready("a", "bakery")]) == expected
}

test "an updated terminal only covers for another once it has passed" {
  (shop, reason) = each(("airport", "last_working_terminal"), ("bakery", "neighbor_not_back"))
  var gate = new_gate(quick_plan())
  expect ask(edit gate, 0s, [idle("b", shop), ready("a", shop)]) == "download install"
  for step in 1..=10 {
    expect ask(edit gate, 200ms * step, [updated("a", shop), ready("b", shop)])
      == "observing {reason}"
  }

  expect ask(edit gate, 2200ms, [updated("a", shop), ready("b", shop)]) == "up_to_date install"
}

test "a terminal that has failed covers again once it's on another version" {
  var gate = new_gate(quick_plan())
  expect ask(edit gate, 0s, [ready("b"), ready("a")]) == "last_working_terminal install"
  expect ask(edit gate, 600ms, [unhealthy(updated("a"))]) == "failed"
  expect ask(edit gate, 800ms, [updated("a"), ready("b")]) == "failed last_working_terminal"
  expect ask(edit gate, 1s, [idle("a"), ready("b")]) == "failed install"
}

test "a terminal that already had the new version covers" {
  var gate = new_gate()
  expect ask(edit gate, 0s, [updated("a"), ready("b")]) == "up_to_date install"
}

test "naming another model doesn't make an untried update into cover" {
  var gate = new_gate()
  expect ask(edit gate, 0s, [ready("b"), ready("a")]) == "last_working_terminal install"
  expect ask(edit gate, 1m, [CheckIn { ..updated("a"), model: "V200" }, ready("b")])
    == "no_update last_working_terminal"
}

test "an update that's being observed, or has failed, is no cover" with scenarios {
  with_tool(() => {
    write_plan()
    write_journal(journal_with_a_installing)
    good = CheckIn { ..ready("a"), version: "2.0" }
    expect replies_to(input_for([good, ready("b")])) == "observing last_working_terminal"

    write_journal(journal_with_a_installing)
    expect replies_to(input_for([good, unhealthy(good), good, ready("b")]))
      == "observing failed failed last_working_terminal"
  })
}

test "a bad update can't take both of a closed shop's terminals" {
  var gate = new_gate()
  expect ask(edit gate, 0s, [ready("a", "bakery"), ready("b", "bakery")])
    == "install neighbor_not_back"
  expect ask(edit gate, 2h, [ready("b", "bakery")]) == "neighbor_not_back"
}

test "a closed shop's last terminal waits for a neighbor that's installing an earlier version" {
  var gate = new_gate()
  expect ask(edit gate, 0s, [ready("a", "bakery")]) == "install"

  // Either way, the neighbor no longer has a trial that counts.
  (part, replacement, last) = each(
    (`"2.0"`, `"2.1"`, CheckIn { ..idle("b", "bakery"), downloaded: "2.1" }),
    (`"P400"`, `"V200"`, CheckIn { ..ready("b", "bakery"), model: "V200" }),
  )
  gate = restarted_with(gate, plan_with(part, replacement))
  expect ask(edit gate, 15m - 1ms, [last]) == "neighbor_not_back"
  expect ask(edit gate, 15m, [last]) == "install"
}

test "a closed shop's last terminal waits for a broken neighbor that names another model" {
  var gate = new_gate()
  expect ask(edit gate, 0s, [ready("a", "bakery")]) == "install"

  confused = CheckIn { ..unhealthy(updated("a", "bakery")), model: "unknown" }
  expect ask(edit gate, 20m, [confused, ready("b", "bakery")]) == "no_update neighbor_not_back"
}
