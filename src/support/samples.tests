// The plan and the check-ins that the tests start from.
import time
import ../fleet { CheckIn }
import ../plan { Plan, Timing }
import ../timekeeping { Now }

pub const example_json: [u8] = embed "../../example/plan.json"

pub fn example_plan() -> Plan {
  plan.parse(example_json) catch e { panic("{e.message}") }
}

// A healthy terminal that hasn't downloaded the update.
pub fn idle(terminal: Str, shop: Str = "airport") -> CheckIn {
  CheckIn {
    terminal,
    model: "P400",
    shop,
    version: "1.0",
    battery: 90,
    unsent_sales: 0,
    healthy: true,
    downloaded: none,
  }
}

pub fn ready(terminal: Str, shop: Str = "airport") -> CheckIn {
  CheckIn { ..idle(terminal, shop), downloaded: "2.0" }
}

pub fn updated(terminal: Str, shop: Str = "airport") -> CheckIn {
  CheckIn { ..idle(terminal, shop), version: "2.0" }
}

pub fn unhealthy(check_in: CheckIn) -> CheckIn { CheckIn { ..check_in, healthy: false } }

// It's unhealthy on 2.0, and has downloaded the fix.
pub fn needing_fix(terminal: Str, shop: Str = "airport") -> CheckIn {
  CheckIn { ..unhealthy(updated(terminal, shop)), downloaded: "2.1" }
}

pub fn sold(check_in: CheckIn, total: Size, unsent: Size = 0) -> CheckIn {
  CheckIn { ..check_in, total_sales: total, unsent_sales: unsent }
}

// It's midnight in London, so the bakery is closed and quiet. The airport is always open and quiet.
pub fn midnight() -> Moment { time.parse("2027-01-07T00:00:00Z") else panic("a bad time") }

pub fn after(uptime: Duration) -> Now { Now { uptime, wall: midnight() + uptime } }

// The example plan, with one part of its text replaced.
pub fn plan_with(part: Str, replacement: Str) -> Plan {
  plan.parse(example_json.replace(part, replacement)) catch e { panic("{e.message}") }
}

// The example plan, with times short enough to follow a terminal that checks in every 200ms.
pub fn quick_plan() -> Plan {
  var quick = example_plan()
  quick.timing = Timing {
    ..quick.timing,
    install_time: 500ms,
    offline_after: 1s,
    silence_limit: 2s,
    observation: 2s,
  }

  quick
}
