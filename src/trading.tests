// Follows updated terminals through closings, moves, restarts and settings of the clock. Each is
// compared with a slow model, which counts open time a minute at a time and keeps every count.
import random
import ./fleet { CheckIn }
import ./gate { Gate }
import ./plan { Plan }
import ./reason { Reason }
import ./support/samples { midnight, ready, sold, updated }
import ./timekeeping { Now }

const ids: List<Text> = ["a", "b", "c", "d"]
const shops: List<Text> = ["cafe", "kiosk", "cafe", "station", "moon"]

// The second wave begins at the first pass.
data Settings { open_hours_only: Bool, min_sales: [Int; 2] }

fn random_settings(edit rng: random.Rng) -> Settings {
  Settings { open_hours_only: rng.below(4) > 0, min_sales: [rng.below(3) * 3, rng.below(3) * 3] }
}

fn Settings.plan(self) -> Plan {
  plan.parse("""
    \{"download_slots": 2, "download_time": "6m", "install_time": "5m", "min_battery": 40,
     "offline_after": "3m", "silence_limit": "12m", "observation": "25m",
     "shops": \{
       "station": \{"zone": "UTC", "open": ["00:00-24:00"], "quiet": ["00:00-24:00"]},
       "kiosk": \{"zone": "Asia/Kolkata", "open": ["06:10-07:30"], "quiet": ["00:00-24:00"]},
       "cafe": \{"zone": "UTC", "open": ["00:10-00:30", "01:00-01:02", "01:20-02:30"],
         "quiet": ["00:00-24:00"]}},
     "models": \{"P400": \{"version": "2.0", "open_hours_only": {@open_hours_only}, "waves": [
       \{"size": 5, "max_failures": 4, "min_sales": {@min_sales[0]}},
       \{"after_passed": 1, "max_failures": 4, "min_sales": {@min_sales[1]}}]}}}
    """) catch e {
    panic("{e.message}")
  }
}

fn is_open(shop: Str, minute: Int) -> Bool {
  match shop {
    "station" => true
    "kiosk" => 40 <= minute < 120
    "cafe" => 10 <= minute < 30 or 60 <= minute < 62 or 80 <= minute < 150
    else => false
  }
}

// What should be known of one terminal. Times are in minutes.
data Model {
  shop: Text = "station",
  has_passed: Bool = false,
  has_failed: Bool = false,
  silence: Int = 0,
  observed: Int? = 0,
  counts: List<Int> = [],  // all that it has given in this observation
}

fn Model.start_again(edit self) { (@observed, @counts) = (none, []) }

// `minutes` are what the clock called this minute, before and after it was set.
fn Model.spend_minute(edit self, minutes: [Int], settings: Settings) {
  counts = not settings.open_hours_only or minutes.all(minute => is_open(@shop, minute))
  if counts and @observed is some(so_far) { @observed = so_far + 1 }
  if counts or @shop == "moon" { @silence += 1 }
  if @silence > 3 { @start_again() }
  if @silence > 12 and not @has_passed { @has_failed = true }
}

fn Model.hear(edit self, check_in: CheckIn, settings: Settings, min_sales: Int) -> Reason {
  if settings.open_hours_only and check_in.shop != @shop { @start_again() }
  @shop = check_in.shop
  if check_in.model != "P400" {
    @start_again()
    return :no_update
  }

  if not check_in.healthy { @has_failed = true }
  if @has_failed { return :failed }
  if @has_passed { return :up_to_date }

  observed = @observed else 0
  (@silence, @observed) = (0, observed)
  var sent = 0
  if check_in.total_sales is some(total) {
    @counts.push(total)
    var start = @counts.size - 1
    while start > 0 and @counts[start - 1] <= @counts[start] { start -= 1 }
    sent = total - check_in.unsent_sales - @counts[start]
  }

  if observed < 25 { return :observing }
  if min_sales > 0 and sent < min_sales { return :awaiting_sales }
  @has_passed = true
  :up_to_date
}

data Device { id: Text, shop: Text, total: Size = 20, off_until: Int = 0, model: Model = Model {} }

fn Device.next_check_in(edit self, minute: Int, edit rng: random.Rng) -> CheckIn? {
  if rng.below(40) == 0 { @off_until = minute + rng.below([6, 40][rng.below(2)]) }
  if minute < @off_until { return none }
  if rng.below(80) == 0 { @shop = shops[rng.below(shops.size)] }
  if rng.below(8) == 0 { @total += 1 }
  if rng.below(60) == 0 { @total = @total / 2 }
  if rng.below(100) == 0 {
    return CheckIn { ..updated(@id, shops[rng.below(shops.size)]), model: "V200" }
  }

  CheckIn {
    ..updated(@id, @shop),
    healthy: rng.below(500) > 0,
    unsent_sales: rng.below(2),
    total_sales: if rng.below(4) > 0 { @total } else { none },
  }
}

// Returns the answers that were given.
fn play(seed: u64) -> Set<Text> {
  var rng = random.new(seed), settings = random_settings(edit rng)
  var gate = Gate.new(settings.plan(), midnight())
  _ = gate.answer(updated("spare", "station"))
  for id in ids {
    for count in [1, 2] { _ = gate.answer(sold(ready(id, "station"), count)) }
    expect gate.answer(updated(id, "station")) == :wait(:observing)
  }

  var devices = List.filled_by(ids.size, index => Device { id: ids[index], shop: shops[index] })
  var answers = Set<Text>(), minute = 0, started = 0, clock_ahead = 0, wave = 0
  while minute < 180 {
    was_ahead = clock_ahead
    if rng.below(60) == 0 { clock_ahead += rng.below(81) - 40 }

    // Now and then the worker is paused.
    for _ in 0..if rng.below(80) == 0 { rng.below(50) } else { 1 } {
      for edit device in devices {
        device.model.spend_minute([minute + was_ahead, minute + clock_ahead], settings)
      }

      minute += 1
      if clock_ahead != was_ahead { break }
    }

    wall = midnight() + 1m * (minute + clock_ahead)
    _ = gate.advance(Now { uptime: 1m * (minute - started), wall })
    if rng.below(150) == 0 {
      (settings, started) = (random_settings(edit rng), minute)
      gate = Gate.new(settings.plan(), wall, gate.all_records())
      for edit device in devices {
        device.model.start_again()
        device.model.silence = 0
      }
    }

    for edit device in devices {
      expect gate.rollouts["P400"].trials[device.id].has_failed() == device.model.has_failed
      if rng.below(150) == 0 {
        gate.distrust(device.id)
        device.model.start_again()
      }

      check_in = device.next_check_in(minute, edit rng) else continue
      expected = device.model.hear(check_in, settings, settings.min_sales[wave])
      expect gate.answer(check_in) == :wait(expected)
      if expected is :up_to_date { wave = 1 }
      answers.add(expected.name)
    }
  }

  answers
}

test "terminals pass and fail just when the slow model says" {
  set_time_limit(120s)

  // Each answer has to be common, or the runs would show little.
  var runs_with = Map<Text, Int>()
  for seed in 0..1000 {
    for answer in play(u64(seed)) { runs_with.increment(answer) }
  }

  expect runs_with.size == 5 and runs_with.all((_, runs) => runs > 200)
}
