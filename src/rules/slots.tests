// Rule 5, slots.
import server/scenarios { write_file }
import ../fleet { CheckIn }
import ../gate { Permission }
import ../support/gates { ask, new_gate, restarted_with }
import ../support/old_journals { journal_with_two_slots }
import ../support/samples { after, idle, midnight, plan_with, ready, updated }
import ../support/tool { expect_run, with_tool, write_plan }

test "downloads wait for a slot" {
  var gate = new_gate()
  expect ask(edit gate, 0s, [idle("a"), idle("b"), idle("c")])
    == "download download no_download_slot"
  expect ask(edit gate, 1m, [ready("a"), idle("c")]) == "install download"
  expect ask(edit gate, 30m, [idle("b"), idle("d")]) == "download_timed_out download"
}

test "a terminal that holds an older download keeps its slot while it fetches the new one" {
  var gate = new_gate()
  stale = CheckIn { ..idle("a"), downloaded: "1.9" }
  expect ask(edit gate, 0s, [stale, idle("b")]) == "download download"

  // It's told to wait, so that it can't just be given a slot again.
  expect ask(edit gate, 1m, [CheckIn { ..stale, battery: 39 }, idle("c")])
    == "low_battery no_download_slot"

  // Nor does checking in buy it more time.
  _ = gate.advance(after(10m))
  expect gate.answer(stale) == :download(Permission { version: "2.0", until: midnight() + 30m })
}

test "a restart that shortens download_time doesn't free a slot early" {
  var gate = new_gate()
  expect ask(edit gate, 0s, [idle("a"), idle("b")]) == "download download"

  shorter = plan_with(`"download_time": "30m"`, `"download_time": "1m"`)
  gate = restarted_with(restarted_with(gate, shorter), shorter)
  expect ask(edit gate, 30m - 1ms, [idle("c")]) == "no_download_slot"
  expect ask(edit gate, 30m, [idle("c")]) == "download"
}

test "a rollback doesn't free the slots of terminals that are still downloading" {
  var gate = new_gate()
  expect ask(edit gate, 0s, [idle("a"), idle("b")]) == "download download"

  gate = restarted_with(gate, plan_with(`"2.0"`, `"1.0"`))
  expect ask(edit gate, 0s, [idle("a"), idle("b"), updated("c")])
    == "up_to_date up_to_date no_download_slot"
  expect ask(edit gate, 1m, [ready("a"), updated("c")]) == "up_to_date download"
}

test "a slot goes on to a new version, and is then held until that's downloaded" {
  var gate = new_gate()
  expect ask(edit gate, 0s, [idle("a"), idle("b")]) == "download download"

  gate = restarted_with(gate, plan_with(`"2.0"`, `"2.1"`))
  expect ask(edit gate, 0s, [idle("a"), CheckIn { ..ready("a"), battery: 39 }, idle("c")])
    == "download low_battery no_download_slot"
  expect ask(edit gate, 1m, [CheckIn { ..idle("a"), downloaded: "2.1" }, idle("c")])
    == "install download"
}

test "after a restart with fewer slots, none is given until enough are free" {
  var gate = new_gate()
  expect ask(edit gate, 0s, [idle("a"), idle("b")]) == "download download"

  gate = restarted_with(gate, plan_with(`"download_slots": 2`, `"download_slots": 1`))
  expect ask(edit gate, 0s, [idle("a"), updated("b"), idle("c")])
    == "download up_to_date no_download_slot"
  expect ask(edit gate, 1m, [updated("a"), idle("c")]) == "up_to_date download"
}

test "slots beyond the limit are kept from a journal whose end was cut short" with scenarios {
  with_tool(() => {
    write_plan(download_slots: 1)
    write_file("state/journal", journal_with_two_slots + "\n" + `0badf00d {"rollouts":{},"termi`)
    check_ins = [
      idle("a"),
      CheckIn { ..ready("x"), unsent_sales: 1 },
      CheckIn { ..idle("b"), downloaded: "1.9" },
      CheckIn { ..idle("c"), version: "3.0" },
      idle("d"),
    ]

    expect_run(
      check_ins,
      "no_download_slot unsent_sales no_download_slot no_download_slot no_download_slot",
      reported: "4 no_download_slot: every download slot is taken (a, b, c, …)",
    )
  })
}
