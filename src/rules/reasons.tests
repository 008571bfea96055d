// Rule 1, unsent sales, rule 6, quiet hours, and the order of the reasons to wait.
import ../fleet { CheckIn }
import ../support/gates { ask, new_gate }
import ../support/samples { idle, ready, unhealthy }

test "each thing that's wrong with a terminal holds it back" {
  fine = ready("a", "bakery")
  (check_in, expected) = each(
    (CheckIn { ..fine, unsent_sales: 1 }, "unsent_sales"),
    (CheckIn { ..fine, battery: 39 }, "low_battery"),
    (CheckIn { ..fine, battery: 40 }, "install"),
    (unhealthy(fine), "unhealthy"),
    (CheckIn { ..fine, downloaded: "1.9" }, "download"),
    (CheckIn { ..fine, shop: "moon" }, "unknown_shop"),
    (CheckIn { ..fine, model: "V200" }, "no_update"),
  )
  var gate = new_gate()
  expect ask(edit gate, 0s, [check_in]) == expected
}

test "the whole install has to fit in the quiet hours" {
  (uptime, expected) = each(
    (4h + 44m, "install"),
    (4h + 46m, "outside_quiet_hours"),
    (22h - 1s, "outside_quiet_hours"),
    (22h, "install"),
  )
  var gate = new_gate()
  expect ask(edit gate, uptime, [ready("a", "bakery")]) == expected
}

test "an id that's reused for another model gets none of the old model's update" {
  var gate = new_gate()
  expect ask(edit gate, 0s, [
    idle("a", "bakery"),
    CheckIn { ..ready("a", "bakery"), model: "V200" },
  ]) == "download no_update"
}
