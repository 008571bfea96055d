// The operator's plan: the limits, each shop's hours, and the update that each model should get.
import json { Json }
import time
import tzdata
import zone { Zone }
import ./hours { Hours }

pub type Percent = Int where 0 <= it <= 100
pub type Name = Text where not it.is_empty(), "can't be empty"

// One step of a rollout. The first three numbers count from the rollout's start, not the wave's.
pub data Wave {
  after_passed: Size = 0,  // It begins once this many terminals have passed their observation.
  size: Size? = none,      // This many may be told to install, or all of them if it's none.
  max_failures: Size,      // One failure more than this halts the model.
  min_sales: Size = 0,     // While it's the current wave, a pass needs this many sales.
}

pub data Update {
  version: Name,
  waves: List<Wave>,
  // A terminal that's being observed is timed by its shop's open time.
  open_hours_only: Bool = false,
} where waves.size > 0 and waves[0].after_passed == 0, "needs a first wave, with no after_passed"

pub data Timing {
  download_time: Duration,
  install_time: Duration,
  offline_after: Duration,
  silence_limit: Duration,
  observation: Duration,
}

pub data Shop { zone: Frozen<Zone>, open: List<Hours>, quiet: List<Hours> }

pub data Plan {
  download_slots: Size,
  min_battery: Percent,
  timing: Timing,
  shops: Map<Text, Shop>,
  updates: Map<Text, Update>,  // by model
  retired: Set<Text>,          // terminals' ids (see retirement.stet)
}

pub data InvalidPlan { message: Text }

pub fn Shop.is_open_at(self, moment: Moment) -> Bool { hours.include(@open, @zone, moment) }
pub fn Shop.is_quiet_at(self, moment: Moment) -> Bool { hours.include(@quiet, @zone, moment) }

pub fn Plan.is_shut_at(self, shop_name: Str, moment: Moment) -> Bool {
  @shops.get(shop_name) is some(shop) and not shop.is_open_at(moment)
}

// The next time at which any shop may open or shut.
pub fn Plan.next_hours_change(self, moment: Moment) -> Moment {
  claim every _, shop in @shops { hours.is_steady(shop.open, shop.zone, moment, result) }

  var next = moment + 24h
  for _, shop in @shops {
    next = min(next, hours.next_change(shop.open, shop.zone, moment))
  }

  next
}

pub spec fn Shop.open_time(self, start: Moment, end: Moment) -> Duration {
  hours.count_included(@open, @zone, start, end)
}

// Hours only change on a whole minute, so a shop that opens at all is open for a minute.
pub spec fn Shop.opens_during(self, start: Moment, length: Duration) -> Bool {
  any from: Moment {
    hours.overlaps(from, start, length) and every moment: Moment {
      if hours.is_in_minute(moment, from) { @is_open_at(moment) }
    }
  }
}

pub spec fn Shop.leaves_quiet_hours_during(self, start: Moment, length: Duration) -> Bool {
  any from: Moment {
    hours.overlaps(from, start, length) and every moment: Moment {
      if hours.is_in_minute(moment, from) { not @is_quiet_at(moment) }
    }
  }
}

pub fn Shop.stays_closed(self, start: Moment, length: Duration) -> Bool {
  claim if result { not @is_open_at(start) and not @opens_during(start, length) }

  hours.holds_throughout(start, length, moment => not @is_open_at(moment))
}

pub fn Shop.stays_quiet(self, start: Moment, length: Duration) -> Bool {
  claim if result {
    @is_quiet_at(start) and not @leaves_quiet_hours_during(start, length)
  }

  hours.holds_throughout(start, length, moment => @is_quiet_at(moment))
}

type Period = time.NanoDuration where it.ns >= 1_000_000, "must be at least 1ms"
type SomeHours = List<Hours> where not it.is_empty(), "can't be empty"

data ShopEntry { zone: Text, open: SomeHours, quiet: SomeHours }

data PlanFile is Json {
  download_slots: Size,
  download_time: Period,
  install_time: Period,
  min_battery: Percent,
  offline_after: Period,
  silence_limit: Period,
  observation: Period,
  shops: Map<Text, ShopEntry>,
  models: Map<Text, Update>,
  retired: List<Name> = [],
}

pub fn parse(bytes: [u8]) -> Plan {
  file = json.decode_strict<PlanFile>(bytes) catch e { fail InvalidPlan { message: "{e}" } }
  timing = Timing {
    download_time: file.download_time.duration(),
    install_time: file.install_time.duration(),
    offline_after: file.offline_after.duration(),
    silence_limit: file.silence_limit.duration(),
    observation: file.observation.duration(),
  }

  if timing.silence_limit < max(timing.install_time, timing.offline_after) {
    fail InvalidPlan { message: "silence_limit can't be less than install_time or offline_after" }
  }

  for model, update in file.models {
    for index in 1..update.waves.size {
      if wave_problem(update.waves[index - 1], update.waves[index]) is some(problem) {
        fail InvalidPlan { message: "model {model}, wave {index + 1}: {problem}" }
      }
    }
  }

  Plan {
    download_slots: file.download_slots,
    min_battery: file.min_battery,
    timing,
    shops: load_shops(file.shops),
    updates: file.models,
    retired: Set.of(file.retired),
  }
}

fn wave_problem(previous: Wave, wave: Wave) -> Str? {
  previous_size = previous.size else return "the wave before it needs a size"
  if wave.size is some(size) and size <= previous_size {
    "size has to be more than in the wave before"
  } else if wave.after_passed <= previous.after_passed {
    "after_passed has to be more than in the wave before"
  } else if wave.max_failures < previous.max_failures {
    "max_failures can't be less than in the wave before"
  } else if wave.after_passed + previous.max_failures > previous_size {
    // Otherwise a full wave could end with too few passes to grow, and too few failures to halt.
    "after_passed can't be more than the wave before's size less its max_failures"
  } else {
    none
  }
}

fn load_shops(entries: Map<Text, ShopEntry>) -> Map<Text, Shop> {
  var shops = Map<Text, Shop>(), zones = Map<Text, Frozen<Zone>>()
  for name, entry in entries {
    if not zones.has(entry.zone) {
      zones[entry.zone] = Frozen.of(tzdata.load(entry.zone)
        else fail InvalidPlan { message: "shop {name}: there's no time zone named {entry.zone}" })
    }

    shops[name] = Shop { zone: zones[entry.zone], open: entry.open, quiet: entry.quiet }
  }

  shops
}
