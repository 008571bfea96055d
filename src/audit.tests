// Plays an unreliable fleet against the gate for some hours, with restarts. Each permission is
// judged by the rules in NOTES.md, from nothing but the history of check-ins and answers.
import random
import ./fleet { CheckIn }
import ./gate { Answer, Gate }
import ./plan
import ./support/samples { after, idle, midnight }
import ./timekeeping { Now }

const plan_json = """
  \{"download_slots": 2, "download_time": "6m", "install_time": "5m", "min_battery": 40,
   "offline_after": "3m", "silence_limit": "8m", "observation": "10m",
   "shops": \{
     "station": \{"zone": "UTC", "open": ["00:00-24:00"], "quiet": ["00:00-24:00"]},
     "cafe": \{"zone": "UTC", "open": ["00:30-01:30"], "quiet": ["00:15-01:00", "01:20-06:00"]}},
   "models": \{"P400": \{"version": "2.0", "waves": [
     \{"size": 3, "max_failures": 1},
     \{"after_passed": 2, "size": 6, "max_failures": 2},
     \{"after_passed": 4, "max_failures": 2}]}}}
  """

const ids: List<Text> = ["a", "b", "c", "d", "e", "f", "g", "h"]

// `run` counts the restarts before it.
data Exchange { minute: Int, run: Int, check_in: CheckIn, answer: Answer }

fn is_open(shop: Str, minute: Int) -> Bool { shop == "station" or 30 <= minute < 90 }

fn is_quiet(shop: Str, minute: Int) -> Bool {
  shop == "station" or 15 <= minute < 60 or minute >= 80
}

fn Exchange.is_good(self) -> Bool { @check_in.healthy and @check_in.version == "2.0" }

// In these, `own` is one terminal's part of the history.
fn was_told(own: [Exchange]) -> Bool { own.any(exchange => exchange.answer is :install(_)) }

fn is_working(own: [Exchange], shop: Str, minute: Int) -> Bool {
  last = own.last() else return false
  if last.check_in.shop != shop or not last.check_in.healthy or minute - last.minute > 3 {
    return false
  }

  told = own.find_last_where(exchange => exchange.answer is :install(_)) else return true
  own[told + 1..].any(later => later.is_good() or later.minute >= own[told].minute + 5)
}

fn is_downloading(own: [Exchange], minute: Int) -> Bool {
  told = own.find_last_where(exchange => exchange.answer is :download(_)) else return false
  own[told].answer is :download(permission)
    and after(1m * minute).wall < permission.until
    and own[told..].all(
      later => later.check_in.downloaded is none and later.check_in.version != "2.0"
    )
}

fn has_stayed_healthy(own: [Exchange]) -> Bool {
  told = own.find_where(exchange => exchange.answer is :install(_)) else return false
  for start in told + 1..own.size {
    for end in start..own.size {
      is_broken = end > start and own[end].minute - own[end - 1].minute > 3
      if is_broken or not own[end].is_good() or own[end].run != own[start].run { break }
      if own[end].minute - own[start].minute >= 10 { return true }
    }
  }

  false
}

// It works, and isn't on an update that it was given, unless it has stayed healthy on that.
fn can_cover(own: [Exchange], shop: Str, minute: Int, run: Int) -> Bool {
  if not is_working(own, shop, minute) { return false }
  if not was_told(own) or own.last()?.check_in.version != "2.0" { return true }
  has_stayed_healthy(own) and not has_plainly_failed(own, minute, run)
}

// It came back and then went wrong, or was silent for too long before it had passed.
fn has_plainly_failed(own: [Exchange], minute: Int, run: Int) -> Bool {
  told = own.find_where(exchange => exchange.answer is :install(_)) else return false
  if own[told..].find_where(exchange => exchange.is_good()) is some(back) {
    if own[told + back..].any(later => not later.is_good()) { return true }
  }

  for index in told..own.size {
    (next_minute, next_run) = if own.get(index + 1) is some(next) {
      (next.minute, next.run)
    } else {
      (minute, run)
    }

    is_silent = next_run == own[index].run and next_minute - own[index].minute > 8
    if is_silent and not has_stayed_healthy(own[..index + 1]) { return true }
  }

  false
}

// `history` has each terminal's exchanges, up to and including the latest.
fn audit(history: Map<Text, List<Exchange>>, latest: Exchange) {
  if latest.answer is :wait(_) { return }
  (minute, check_in) = (latest.minute, latest.check_in)
  passed = history.count((_, own) => has_stayed_healthy(own))
  (size, max_failures) = if passed >= 4 {
    (ids.size, 2)
  } else if passed >= 2 {
    (6, 2)
  } else {
    (3, 1)
  }

  expect history.count((_, own) => was_told(own)) <= size
  expect history.count((_, own) => has_plainly_failed(own, minute, latest.run)) <= max_failures
  expect history.count((_, own) => is_downloading(own, minute)) <= 2
  expect check_in.battery >= 40
  if latest.answer is :download(_) { return }

  expect check_in.unsent_sales == 0 and check_in.downloaded == "2.0"
  for during in minute..=minute + 5 {
    expect is_quiet(check_in.shop, during)
    if is_open(check_in.shop, during) {
      expect history.any((_, own) => can_cover(own, check_in.shop, minute, latest.run))
    }
  }
}

data Device { check_in: CheckIn, silent_until: Int = 0 }

// Each mishap has `risk` chances in 1,000. With no risk, a device is only ever busy or flat.
fn Device.next_check_in(edit self, minute: Int, risk: Int, edit rng: random.Rng) -> CheckIn? {
  if rng.below(1000) < risk { @silent_until = minute + rng.below(12) }
  if minute < @silent_until { return none }
  if rng.below(1000) < risk {
    @check_in.shop = if @check_in.shop == "cafe" { "station" } else { "cafe" }
  }

  if rng.below(4000) < risk { @check_in.version = "1.0" }
  CheckIn {
    ..@check_in,
    healthy: rng.below(2000) >= risk,
    unsent_sales: if rng.below(3) == 0 { 1 } else { 0 },
    battery: if rng.below(8) == 0 { 39 } else { 40 },
  }
}

fn Device.obey(edit self, answer: Answer, minute: Int, risk: Int, edit rng: random.Rng) {
  if rng.below(200) < risk { return }  // The answer was lost.
  match answer {
    :download(permission) => if risk == 0 or rng.below(3) == 0 {
      @check_in.downloaded = permission.version
    }
    :install(permission) =>
      (@check_in.version, @silent_until) = (permission.version, minute + rng.below(6))
    :wait(_) => {}
  }
}

fn play(seed: u64, risk: Int) -> Gate {
  rules = plan.parse(plan_json) catch e { panic("{e.message}") }
  var rng = random.new(seed), gate = Gate.new(rules, midnight()), run = 0, started = 0
  var devices =
    ids.map(id => Device { check_in: idle(id, if id < "d" { "station" } else { "cafe" }) })
  var history = Map<Text, List<Exchange>>()

  for minute in 0..180 {
    wall = after(1m * minute).wall
    if rng.below(1000) < risk {
      (gate, run, started) = (Gate.new(rules, wall, gate.all_records()), run + 1, minute)
    }

    _ = gate.advance(Now { uptime: 1m * (minute - started), wall })
    rng.shuffle(edit devices)
    for edit device in devices {
      check_in = device.next_check_in(minute, risk, edit rng) else continue
      exchange = Exchange { minute, run, check_in, answer: gate.answer(check_in) }
      history.get_or_insert(check_in.terminal, []).push(exchange)
      audit(history, exchange)
      device.obey(exchange.answer, minute, risk, edit rng)
    }
  }

  gate
}

test "a sound fleet is all updated" {
  gate = play(u64(each(0..20)), 0)
  expect gate.rollouts["P400"].passed == ids.size
}

test "no permission breaks a rule, whatever the terminals do" {
  set_time_limit(120s)

  // The runs have to end in every way, or they'd show little.
  var endings = Set<(Int, Bool)>()
  for seed in 0..600 {
    rollout = copy play(u64(seed), 1 + seed % 60).rollouts["P400"]
    endings.add((rollout.wave_index(), rollout.is_halted()))
  }

  expect endings.has_all(Set.of([(0, true), (1, true), (2, true), (2, false)]))
}
