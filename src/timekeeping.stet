// The worker's two clocks, and how much of the time between two readings counts in a shop.
import ./hours
import ./plan { Plan }

// Waits are measured by `uptime`. Only shops' hours and the answers use `wall`.
pub data Now { uptime: Duration, wall: Moment }

pub type Stopwatch = running(since: Duration) | paused(length: Duration)

// One that shows this length now, and runs on.
pub fn Stopwatch.running_from(length: Duration, now: Duration) -> Stopwatch {
  require 0s <= length <= now

  :running(now - length)
}

pub fn Stopwatch.elapsed(self, now: Duration) -> Duration {
  match self {
    :running(since) => now - since
    :paused(length) => length
  }
}

// The time between two readings, less any when the shop was shut. The clock may have been set at
// any point between them, so this is the lesser of what the two settings give.
pub fn time_not_shut(plan: Plan, shop_name: Str, before: Now, now: Now) -> Duration {
  claim result == counted_time(plan, shop_name, before, now)

  elapsed = now.uptime - before.uptime
  shop = plan.shops.get(shop_name) else return elapsed
  min(
    hours.time_included(shop.open, shop.zone, before.wall, before.wall + elapsed),
    hours.time_included(shop.open, shop.zone, now.wall - elapsed, now.wall),
  )
}

pub spec fn counted_time(plan: Plan, shop_name: Str, before: Now, now: Now) -> Duration {
  elapsed = now.uptime - before.uptime
  shop = plan.shops.get(shop_name) else return elapsed
  min(
    shop.open_time(before.wall, before.wall + elapsed),
    shop.open_time(now.wall - elapsed, now.wall),
  )
}
