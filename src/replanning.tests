// Plays a fleet of two models against the gate, while the operator keeps restarting it with other
// versions, limits and retired terminals. Each permission is judged by what the terminals are
// really doing, which they know from the answers alone.
import json
import random
import ./fleet { CheckIn }
import ./gate { Gate, Permission }
import ./plan { Plan }
import ./records { Records }
import ./support/samples { after, idle }
import ./timekeeping { Now }

fn pick(choices: [Str], edit rng: random.Rng) -> Text { choices[rng.below(choices.size)] }

// The terminals start on 1.0, so naming that is a rollback.
fn random_plan(edit rng: random.Rng) -> Plan {
  var models = List<Text>()
  for model in ["P400", "V200"] {
    version = pick(["1.0", "2.0", "2.1", "left out"], edit rng)
    if version == "left out" { continue }
    models.push("""
      "{model}": \{"version": "{version}", "waves": [\{"max_failures": 3}]}
      """)
  }

  plan.parse("""
    \{"download_slots": 2, "min_battery": 40,
     "download_time": "{pick(["2m", "9m"], edit rng)}",
     "install_time": "{pick(["2m", "9m"], edit rng)}",
     "offline_after": "3m", "silence_limit": "12m", "observation": "5m",
     "shops": \{
       "station": \{"zone": "UTC", "open": ["00:00-24:00"], "quiet": ["00:00-24:00"]},
       "kiosk": \{"zone": "UTC", "open": ["00:40-01:20"], "quiet": ["00:00-24:00"]},
       "cafe": \{"zone": "UTC", "open": ["00:40-01:20"], "quiet": ["00:00-24:00"]}},
     "models": \{{models.join(", ")}}}
    """) catch e {
    panic("{e.message}")
  }
}

data Device {
  check_in: CheckIn,
  download: Permission? = none,  // what it's busy with
  install: Permission? = none,
  named: Text? = none,         // the last version that a plan named for its model
  tries: Int = 0,              // how often it has been told to install in that rollout
  is_forgotten: Bool = false,  // from when it's retired, until it checks in off the list
}

fn new_device(id: Str, model: Str, shop: Str) -> Device {
  Device { check_in: CheckIn { ..idle(id, shop), model } }
}

// It finishes at any time that its permission allows, or else gives up when that ends.
fn Device.work(edit self, wall: Moment, edit rng: random.Rng) {
  if @download is some(permission) and (wall >= permission.until or rng.below(5) == 0) {
    if wall < permission.until { @check_in.downloaded = permission.version }
    @download = none
  }

  if @install is some(permission) and (wall >= permission.until or rng.below(5) == 0) {
    if wall < permission.until { @check_in.version = permission.version }
    @install = none
  }
}

fn restart(
  gate: Gate,
  edit devices: List<Device>,
  wall: Moment,
  retires: Bool,
  edit rng: random.Rng,
) -> Gate {
  var rules = if rng.below(2) == 0 { random_plan(edit rng) } else { copy gate.plan }
  if retires {
    rules.retired =
      Set.of(List.filled_by(rng.below(4), _ => pick(["a", "b", "c", "d", "e"], edit rng)))
  }

  for edit device in devices {
    if rules.retired.has(device.check_in.terminal) { device.is_forgotten = true }
    model = device.check_in.model
    if gate.plan.updates.get(model) is some(update) { device.named = update.version }
    if rules.updates.get(model) is some(update) and device.named != update.version {
      device.tries = 0
    }
  }

  saved = json.decode_saved<Records>(json.encode(gate.all_records())) catch e { panic("{e}") }
  Gate.new(rules, wall, saved)
}

fn is_open(shop: Str, from: Moment, to: Moment) -> Bool {
  shop == "station" or (to >= after(40m).wall and from < after(80m).wall)
}

// Sends one device's check-in, has it start on what it's allowed to do, and looks for any harm.
fn exchange(edit gate: Gate, edit devices: List<Device>, index: Int) {
  check_in = copy devices[index].check_in
  answer = gate.answer(check_in)
  expect (answer is :wait(:retired)) == gate.plan.retired.has(check_in.terminal)
  if answer is not :wait(:retired) { devices[index].is_forgotten = false }

  match answer {
    :download(permission) => {
      devices[index].download = permission
      expect permission.version == gate.plan.updates[check_in.model].version
      expect devices.count(device => device.download is not none) <= 2
    }
    :install(permission) => {
      expect check_in.downloaded == permission.version and devices[index].install is none
      devices[index].install = permission
      devices[index].tries += 1
      expect devices[index].tries <= 2

      in_shop =
        devices.filter(device => device.check_in.shop == check_in.shop and not device.is_forgotten)
      if in_shop.size > 1 or is_open(check_in.shop, gate.now.wall, permission.until) {
        expect in_shop.any(device => device.install is none)
      }
    }
    :wait(:neighbor_not_back) => expect devices.count(
      device => device.check_in.shop == check_in.shop and not device.is_forgotten
    ) > 1
    :wait(_) => {}
  }
}

fn play(seed: u64, retires: Bool) -> List<Device> {
  var rng = random.new(seed), started = 0
  var gate = Gate.new(random_plan(edit rng), after(0s).wall)
  var devices: List<Device> = [
    new_device("a", "P400", "station"),
    new_device("b", "V200", "station"),
    new_device("c", "P400", "cafe"),
    new_device("d", "P400", "cafe"),
    new_device("e", "V200", "kiosk"),
  ]

  for minute in 0..120 {
    wall = after(1m * minute).wall
    if rng.below(8) == 0 {
      (gate, started) = (restart(gate, edit devices, wall, retires, edit rng), minute)
    }

    _ = gate.advance(Now { uptime: 1m * (minute - started), wall })
    rng.shuffle(edit devices)
    for edit device in devices { device.work(wall, edit rng) }
    for index in 0..devices.size {
      if rng.below(4) > 0 { exchange(edit gate, edit devices, index) }
    }
  }

  devices
}

test "no edit to the plan overfills the slots, empties a shop or gives a third try" {
  set_time_limit(120s)

  // Every terminal has to get every version in some run, or the runs would show little.
  var endings = Set<(Text, Text)>()
  retires = each(false, true)
  for seed in 0..300 {
    for device in play(u64(seed), retires) {
      endings.add((device.check_in.terminal, device.check_in.version))
    }
  }

  expect endings.size == 5 * 3
}
