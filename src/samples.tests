// The plan and the check-ins that the tests start from.
import ./fleet { CheckIn }
import ./plan { Plan }

pub const example_json: [u8] = embed "../example/plan.json"

pub fn example_plan() -> Plan {
  plan.parse(example_json) catch e { panic("{e.message}") }
}

// A healthy terminal that hasn't downloaded the update.
pub fn idle(terminal: Str, shop: Str = "airport") -> CheckIn {
  CheckIn {
    terminal,
    model: "P400",
    shop,
    version: "1.0",
    battery: 90,
    unsent_sales: 0,
    healthy: true,
    downloaded: none,
  }
}

pub fn ready(terminal: Str, shop: Str = "airport") -> CheckIn {
  CheckIn { ..idle(terminal, shop), downloaded: "2.0" }
}

pub fn updated(terminal: Str, shop: Str = "airport") -> CheckIn {
  CheckIn { ..idle(terminal, shop), version: "2.0" }
}
