// What's known about each terminal, and which of them can sell right now.
//
// Here and in the other rules, a time is a Duration since the worker started, so that setting the
// machine's clock can't cut a wait short.
import json { Json }
import ./plan { Name, Percent, Plan }

pub data CheckIn is Json {
  terminal: Name,
  model: Name,
  shop: Name,
  version: Name,
  battery: Percent,
  unsent_sales: Size,
  healthy: Bool,              // whether it could take a payment
  downloaded: Text?,          // the version that it has downloaded, and could install
  at: Moment? = none,         // when the gateway received it
  total_sales: Size? = none,  // its running count of sales made, sent or not
}

// The part of a check-in that goes out of date.
pub data Reading {
  at: Duration,
  battery: Percent,
  unsent_sales: Size,
  is_healthy: Bool,
  unhealthy_since: Duration?,  // the start of its unbroken run of unhealthy check-ins
  downloaded: Text?,
}

// A permission to install. It keeps its length, even if a restart brings a plan with another.
pub data Install { since: Duration, length: Duration }

pub data Terminal {
  model: Text,
  shop: Text,
  version: Text,
  reading: Reading? = none,           // none after a restart or a rejected line, until it checks in
  given_version: Text? = none,        // the last version that it was told to install
  install: Install? = none,           // set from then until it's back
  earlier_versions: List<Text> = [],  // those that it was told to install before `given_version`
  total_sales: Size? = none,          // the last count that it gave since the worker started
  has_sold: Bool = false,             // whether that count has ever risen
  is_forgotten: Bool = false,         // See retirement.stet.
}

pub fn Terminal.runs_given_version(self) -> Bool {
  @given_version == @version or @earlier_versions.has(@version)
}

// Its latest reading, unless that's too old to rely on.
pub fn Terminal.fresh_reading(self, plan: Plan, now: Duration) -> read Reading? {
  if @reading is some(reading) and now - reading.at <= plan.timing.offline_after {
    reading
  } else {
    none
  }
}

// Whether it's known to be able to sell, with the charge to go on while another terminal installs.
pub fn Terminal.is_working(self, plan: Plan, now: Duration) -> Bool {
  reading = @fresh_reading(plan, now) else return false
  @install is none and reading.is_healthy and reading.battery >= plan.min_battery
}

// Whether it has been unhealthy for too long to be a fluke, so that its shop has nothing to lose.
pub fn Terminal.is_broken(self, plan: Plan) -> Bool {
  @reading is some(reading)
    and not reading.is_healthy
    and reading.unhealthy_since is some(since)
    and reading.at - since >= plan.timing.silence_limit
}

// Whether it may still act on a permission to install.
pub fn Terminal.is_installing(self, now: Duration) -> Bool {
  @install is some(install) and now - install.since < install.length
}

fn Terminal.hear(edit self, check_in: CheckIn, plan: Plan, now: Duration) {
  // A check-in on the old version may have crossed the permission on its way, so it doesn't show
  // that the terminal is back.
  is_back = check_in.healthy and @given_version == check_in.version
  if is_back or not @is_installing(now) { @install = none }

  if check_in.total_sales is some(count) {
    if @total_sales is some(before) and count > before { @has_sold = true }
    @total_sales = count
  }

  unhealthy_since = @fresh_reading(plan, now)?.unhealthy_since else now
  @is_forgotten = false
  @model = check_in.model
  @shop = check_in.shop
  @version = check_in.version
  @reading = Reading {
    at: now,
    battery: check_in.battery,
    unsent_sales: check_in.unsent_sales,
    is_healthy: check_in.healthy,
    unhealthy_since: if check_in.healthy { none } else { unhealthy_since },
    downloaded: check_in.downloaded,
  }
}

pub type Fleet {
  pub readonly terminals: Map<Text, Terminal> = Map(),
  ids_by_shop: Map<Text, Set<Text>> = Map(),  // leaves out those that are forgotten
}
  claim every shop, ids in @ids_by_shop {
    every id in ids {
      @terminals.get(id) is some(terminal) and terminal.shop == shop and not terminal.is_forgotten
    }
  }
  claim every id, terminal in @terminals {
    terminal.is_forgotten or (@ids_by_shop.get(terminal.shop) is some(ids) and ids.has(id))
  }

pub fn Fleet.new() -> Fleet { Fleet {} }

// Adds a terminal, or replaces what was known about it.
pub fn Fleet.put(edit self, id: Str, take terminal: Terminal) {
  if @terminals.get(id) is some(known) and (known.shop != terminal.shop or terminal.is_forgotten) {
    if edit @ids_by_shop.get(known.shop) is some(ids) { ids.swap_remove(id) }
  }

  if not terminal.is_forgotten { @ids_by_shop.get_or_insert(terminal.shop, Set()).add(id) }
  @terminals[id] = terminal
}

pub fn Fleet.hear(edit self, check_in: CheckIn, plan: Plan, now: Duration) {
  // Nearly every check-in leaves the index of shops as it is.
  if edit @terminals.get(check_in.terminal) is some(known)
      and known.shop == check_in.shop
      and not known.is_forgotten {
    known.hear(check_in, plan, now)
    return
  }

  var terminal = copy @terminals.get(check_in.terminal)
    else Terminal { model: check_in.model, shop: check_in.shop, version: check_in.version }
  terminal.hear(check_in, plan, now)
  @put(check_in.terminal, terminal)
}

// The terminal counts as offline until it next checks in.
pub fn Fleet.mark_offline(edit self, id: Str) {
  if edit @terminals.get(id) is some(terminal) { terminal.reading = none }
}

pub fn Fleet.start_install(edit self, id: Str, version: Str, install: Install) {
  require @terminals.has(id)

  edit terminal = @terminals[id]
  if terminal.given_version is some(earlier) and earlier != version {
    terminal.earlier_versions.push_unique(earlier)
  }

  terminal.given_version = version
  terminal.install = install
}

pub fn Fleet.is_installing(self, id: Str, now: Duration) -> Bool {
  @terminals.get(id) is some(terminal) and terminal.is_installing(now)
}

// Whether the test holds for any other terminal in this one's shop.
pub fn Fleet.has_neighbor(self, id: Str, test: fn(Str, Terminal) -> Bool) -> Bool {
  require @terminals.has(id)

  @ids_by_shop[@terminals[id].shop].any(other => other != id and test(other, @terminals[other]))
}
