// Rule 1, unsent sales, rule 6, quiet hours, and the order of the reasons to wait.
import server/scenarios { write_file }
import ../fleet { CheckIn }
import ../support/gates { ask, new_gate }
import ../support/samples { idle, ready, unhealthy }
import ../support/tool { expect_run, with_tool }

// It has no download slots, and the kiosk is never quiet for long enough to install.
const obstructive_plan = """
  \{"download_slots": 0, "download_time": "30m", "install_time": "15m", "min_battery": 40,
   "offline_after": "5m", "silence_limit": "30m", "observation": "2h",
   "shops": \{
     "airport": \{"zone": "UTC", "open": ["00:00-24:00"], "quiet": ["00:00-24:00"]},
     "kiosk": \{"zone": "UTC", "open": ["00:00-24:00"], "quiet": ["03:00-03:10"]}},
   "models": \{"P400": \{"version": "2.0", "waves": [\{"max_failures": 5}]}}}
  """

test "each thing that's wrong with a terminal holds it back" {
  fine = ready("a", "bakery")
  (check_in, expected) = each(
    (CheckIn { ..fine, unsent_sales: 1 }, "unsent_sales"),
    (CheckIn { ..fine, battery: 39 }, "low_battery"),
    (CheckIn { ..fine, battery: 40 }, "install"),
    (unhealthy(fine), "unhealthy"),
    (CheckIn { ..fine, downloaded: "1.9" }, "download"),
    (CheckIn { ..fine, shop: "moon" }, "unknown_shop"),
    (CheckIn { ..fine, model: "V200" }, "no_update"),
  )
  var gate = new_gate()
  expect ask(edit gate, 0s, [check_in]) == expected
}

test "the whole install has to fit in the quiet hours" {
  (uptime, expected) = each(
    (4h + 44m, "install"),
    (4h + 46m, "outside_quiet_hours"),
    (22h - 1s, "outside_quiet_hours"),
    (22h, "install"),
  )
  var gate = new_gate()
  expect ask(edit gate, uptime, [ready("a", "bakery")]) == expected
}

test "an id that's reused for another model gets none of the old model's update" {
  var gate = new_gate()
  expect ask(edit gate, 0s, [
    idle("a", "bakery"),
    CheckIn { ..ready("a", "bakery"), model: "V200" },
  ]) == "download no_update"
}

test "a terminal with everything wrong is told one reason at a time, in order" with scenarios {
  with_tool(() => {
    write_file("plan.json", obstructive_plan)
    flat = CheckIn { ..idle("a", "kiosk"), battery: 39, unsent_sales: 1 }
    charged = CheckIn { ..flat, battery: 40 }
    downloaded = CheckIn { ..charged, downloaded: "2.0" }
    sent = CheckIn { ..downloaded, unsent_sales: 0 }
    steps = [
      (CheckIn { ..unhealthy(flat), shop: "moon" }, "unknown_shop"),
      (unhealthy(flat), "unhealthy"),
      (flat, "low_battery"),
      (charged, "no_download_slot"),
      (downloaded, "unsent_sales"),
      (sent, "outside_quiet_hours"),
      (CheckIn { ..sent, shop: "airport" }, "last_working_terminal"),
    ]

    reasons = steps.map(step => step.1).join(" ")
    expect_run(steps.map(step => step.0), reasons, reported: "0 of 0 download slots in use")
  })
}
